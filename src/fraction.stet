// Exact fractions above zero, and how they're shown to players. Something impossible has no
// Fraction at all, so nothing here ever shows a zero.
import big { Nat }

pub type Fraction { pub readonly numerator: Nat, pub readonly denominator: Nat }
  claim @numerator.value() > 0 and @denominator.value() > 0

pub fn Fraction.new(take numerator: Nat, take denominator: Nat) -> Fraction {
  proved require numerator.value() > 0 and denominator.value() > 0
  claim result.numerator == numerator and result.denominator == denominator

  Fraction { numerator, denominator }
}

// A fraction for claims, which may be zero and has no limit on its size.
pub spec data Ratio { top: Int, bottom: Int }

pub spec fn Ratio.equals(self, other: Ratio) -> Bool {
  @bottom > 0 and other.bottom > 0 and @top * other.bottom == other.top * @bottom
}

pub fn nat(number: Size) -> Nat {
  claim result.value() == number

  Nat.from_u64(u64(number))
}

// Divides by a number that's known to be a factor, such as a greatest common divisor.
pub fn divide_exactly(number: Nat, factor: Nat) -> Nat {
  claim result.value() * factor.value() == number.value() and factor.value() > 0

  division = number.div_rem(factor) else panic("a factor isn't zero")
  if not division.remainder.is_zero() { panic("a factor leaves no remainder") }
  division.quotient
}

pub fn Fraction.in_lowest_terms(self) -> Fraction {
  claim result.numerator.value() * @denominator.value()
    == @numerator.value() * result.denominator.value()

  common = @numerator.gcd(@denominator)
  Fraction(divide_exactly(@numerator, common), divide_exactly(@denominator, common))
}

pub fn Fraction.inverse(self) -> Fraction { Fraction(@denominator, @numerator) }

// The exact value, as in "3/40".
pub fn Fraction.exact_text(self) -> Text {
  lowest = @in_lowest_terms()
  "{lowest.numerator}/{lowest.denominator}"
}

// Returns the nearest whole number to this fraction times `scale`. A half goes up.
fn Fraction.rounded_times(self, scale: Size) -> Nat {
  claim result.value()
    == (2 * scale * @numerator.value() + @denominator.value()) / (2 * @denominator.value())

  two = nat(2)
  raised = @numerator.mul(nat(scale)).mul(two).add(@denominator)
  division = raised.div_rem(@denominator.mul(two)) else panic("a denominator isn't zero")
  division.quotient
}

// A percentage has six decimal places, so a certainty is this many of its units.
const whole = 100_000_000

type Percent = Decimal(6)

// Rounding would turn the first of these into 0%, and the second into 100%.
type Rounded = tiny | nearly_certain | about(Percent)

fn Fraction.rounded_percent(self) -> Rounded {
  require @numerator.compare(@denominator) <= 0
  spec top = @numerator.value()
  spec bottom = @denominator.value()

  // A chance is never shown as 0%, and only a certainty is shown as 100%.
  claim if result is :about(shown) {
    shown.units > 0 and (shown.units == whole) == (top == bottom)
  }

  // What's shown is true, to half of its last place.
  claim match result {
    :tiny => top * whole < bottom
    :nearly_certain => (whole - 1) * bottom < top * whole < whole * bottom
    :about(shown) => 2 * (shown.units * bottom - top * whole).abs() <= bottom
  }

  scaled = @numerator.mul(nat(whole))
  if scaled.compare(@denominator) < 0 { return :tiny }
  is_certain = @numerator.compare(@denominator) == 0
  if not is_certain and scaled.compare(@denominator.mul(nat(whole - 1))) > 0 {
    return :nearly_certain
  }

  :about(Percent.units(@rounded_times(whole).to_integer().to_int() else panic("it's at most 100%")))
}

// A chance as a percentage, as in "7.5%".
pub fn Fraction.percent_text(self) -> Text {
  match @rounded_percent() {
    :tiny => "<0.000001%"
    :nearly_certain => ">99.999999%"
    :about(shown) => "{shown.text().without_trailing_zeros()}%"
  }
}

// An exact wait can have thousands of digits, so one that's longer than this is shown as a bound.
const longest_shown = 1_000_000_000_000_000

type DrawCount = Decimal(2)

// A number of draws to two places, as in "13.33".
pub fn Fraction.draws_text(self) -> Text {
  if @numerator.compare(@denominator.mul(nat(longest_shown))) > 0 { return ">{longest_shown}" }
  hundredths = @rounded_times(100).to_integer().to_int() else panic("it's at most longest_shown")
  DrawCount.units(hundredths).text().without_trailing_zeros()
}
