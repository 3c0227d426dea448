// Exact fractions above zero, and how they're shown to players. Something impossible has no
// Fraction at all, so nothing here ever shows a zero.
import big { Nat }
import decimal as decimals

pub type Fraction { pub readonly numerator: Nat, pub readonly denominator: Nat }
  claim @numerator.value() > 0 and @denominator.value() > 0

pub fn Fraction.new(take numerator: Nat, take denominator: Nat) -> Fraction {
  proved require numerator.value() > 0 and denominator.value() > 0
  claim result.numerator == numerator and result.denominator == denominator

  Fraction { numerator, denominator }
}

// A fraction for claims, which may be zero and has no limit on its size.
pub spec data Ratio { top: Int, bottom: Int }

pub spec fn Ratio.equals(self, other: Ratio) -> Bool {
  @bottom > 0 and other.bottom > 0 and @top * other.bottom == other.top * @bottom
}

pub spec fn Fraction.ratio(self) -> Ratio {
  Ratio { top: @numerator.value(), bottom: @denominator.value() }
}

pub fn nat(number: Size) -> Nat {
  claim result.value() == number

  Nat.from_u64(u64(number))
}

// Divides by a number that's known to be a factor, such as a greatest common divisor.
pub fn divide_exactly(number: Nat, factor: Nat) -> Nat {
  claim result.value() * factor.value() == number.value() and factor.value() > 0

  division = number.div_rem(factor) else panic("a factor isn't zero")
  if not division.remainder.is_zero() { panic("a factor leaves no remainder") }
  division.quotient
}

pub fn Fraction.in_lowest_terms(self) -> Fraction {
  claim result.numerator.value() * @denominator.value()
    == @numerator.value() * result.denominator.value()

  common = @numerator.gcd(@denominator)
  Fraction(divide_exactly(@numerator, common), divide_exactly(@denominator, common))
}

pub fn Fraction.inverse(self) -> Fraction { Fraction(@denominator, @numerator) }

pub fn Fraction.times(self, other: Fraction) -> Fraction {
  Fraction(@numerator.mul(other.numerator), @denominator.mul(other.denominator))
}

// The text is two numbers above zero with a slash between them, and has exactly this value.
pub spec fn is_fraction_text(text: [u8], value: Ratio) -> Bool {
  opaque

  any written: Ratio {
    written.top > 0
      and written.equals(value)
      and text == decimal(written.top) + "/" + decimal(written.bottom)
  }
}

// The exact value, as in "3/40".
pub fn Fraction.exact_text(self) -> Text {
  claim is_fraction_text(result, @ratio())

  lowest = @in_lowest_terms()
  prove lowest.ratio().equals(@ratio())
  "{lowest.numerator}/{lowest.denominator}"
}

// The text is `units` over 10^`places`, with all of its places or without some zeros at the end.
pub spec fn is_decimal_text(text: [u8], units: Int, places: Int) -> Bool {
  text == fixed_point_text(units, places)
    or (places > 0 and units % 10 == 0 and is_decimal_text(text, units / 10, places - 1))
}

// This doesn't use `without_trailing_zeros`, since a proof knows nothing of what that returns.
pub fn decimal_text(units: Int, places: decimals.Places) -> Text {
  claim is_decimal_text(result, units, places)
  decreases places

  if places > 0 and units % 10 == 0 { return decimal_text(units / 10, places - 1) }
  decimals.text(units, places)
}

// Returns the nearest whole number to this fraction times `scale`. A half goes up.
fn Fraction.rounded_times(self, scale: Size) -> Nat {
  claim result.value()
    == (2 * scale * @numerator.value() + @denominator.value()) / (2 * @denominator.value())

  two = nat(2)
  raised = @numerator.mul(nat(scale)).mul(two).add(@denominator)
  division = raised.div_rem(@denominator.mul(two)) else panic("a denominator isn't zero")
  division.quotient
}

// A percentage has six decimal places, so a certainty is this many of its units.
pub const whole = 100_000_000

type Percent = Decimal(6)

// Rounding would turn the first of these into 0%, and the second into 100%.
type Rounded = tiny | nearly_certain | about(Percent)

fn Fraction.rounded_percent(self) -> Rounded {
  require @numerator.compare(@denominator) <= 0
  spec top = @numerator.value()
  spec bottom = @denominator.value()

  // A chance is never shown as 0%, and only a certainty is shown as 100%.
  claim if result is :about(shown) {
    shown.units > 0 and (shown.units == whole) == (top == bottom)
  }

  // What's shown is true, to half of its last place.
  claim match result {
    :tiny => top * whole < bottom
    :nearly_certain => (whole - 1) * bottom < top * whole < whole * bottom
    :about(shown) => 2 * (shown.units * bottom - top * whole).abs() <= bottom
  }

  scaled = @numerator.mul(nat(whole))
  if scaled.compare(@denominator) < 0 { return :tiny }
  is_certain = @numerator.compare(@denominator) == 0
  if not is_certain and scaled.compare(@denominator.mul(nat(whole - 1))) > 0 {
    return :nearly_certain
  }

  :about(Percent.units(@rounded_times(whole).to_integer().to_int() else panic("it's at most 100%")))
}

// The text is this chance as a percentage, which is true to half of its sixth place. It's never 0%,
// and it's 100% only for a certainty. Where rounding would give one of those, it's a true bound.
pub spec fn is_percent_text(text: [u8], chance: Ratio) -> Bool {
  opaque

  Ratio { top, bottom } = chance
  if top * 100_000_000 < bottom { return text == "<0.000001%" }
  if 99_999_999 * bottom < top * 100_000_000 and top < bottom { return text == ">99.999999%" }
  text.ends_with("%") and any millionths in 1..=100_000_000 {
    is_decimal_text(text[..text.size - 1], millionths, 6)
      and (millionths == 100_000_000) == (top == bottom)
      and 2 * (millionths * bottom - top * 100_000_000).abs() <= bottom
  }
}

// A chance as a percentage, as in "7.5%".
pub fn Fraction.percent_text(self) -> Text {
  claim is_percent_text(result, @ratio())

  match @rounded_percent() {
    :tiny => "<0.000001%"
    :nearly_certain => ">99.999999%"
    :about(shown) => "{decimal_text(shown.units, 6)}%"
  }
}

// An exact wait can have thousands of digits, so one that's longer than this is shown as a bound.
const longest_shown = 1_000_000_000_000_000

// The text is this number of draws, true to half of its second place, or else a true bound.
pub spec fn is_draws_text(text: [u8], draws: Ratio) -> Bool {
  opaque

  Ratio { top, bottom } = draws
  if top > 1_000_000_000_000_000 * bottom { return text == ">" + decimal(1_000_000_000_000_000) }
  any hundredths: Int {
    is_decimal_text(text, hundredths, 2) and 2 * (hundredths * bottom - top * 100).abs() <= bottom
  }
}

// A number of draws to two places, as in "13.33".
pub fn Fraction.draws_text(self) -> Text {
  claim is_draws_text(result, @ratio())

  if @numerator.compare(@denominator.mul(nat(longest_shown))) > 0 { return ">{longest_shown}" }
  hundredths = @rounded_times(100).to_integer().to_int() else panic("it's at most longest_shown")
  decimal_text(hundredths, 2)
}
