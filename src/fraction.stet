// Exact fractions above zero, and how they're shown to players. Something impossible has no
// Fraction at all, so nothing here ever shows a zero.
import big { Nat }
import decimal as decimals

part proofs/fraction

pub type Fraction { pub readonly numerator: Nat, pub readonly denominator: Nat }
  claim @numerator.value() > 0 and @denominator.value() > 0

pub fn Fraction.new(take numerator: Nat, take denominator: Nat) -> Fraction {
  proved require numerator.value() > 0 and denominator.value() > 0
  claim result.numerator == numerator and result.denominator == denominator

  Fraction { numerator, denominator }
}

// A fraction for claims, which may be zero and has no limit on its size.
pub spec data Ratio { top: Int, bottom: Int }

pub spec fn Ratio.equals(self, other: Ratio) -> Bool {
  @bottom > 0 and other.bottom > 0 and @top * other.bottom == other.top * @bottom
}

pub spec fn Fraction.ratio(self) -> Ratio {
  Ratio { top: @numerator.value(), bottom: @denominator.value() }
}

pub fn nat(number: Size) -> Nat {
  claim result.value() == number

  Nat.from_u64(u64(number))
}

// Divides by a number that's known to be a factor, such as a greatest common divisor.
pub fn divide_exactly(number: Nat, factor: Nat) -> Nat {
  claim result.value() * factor.value() == number.value() and factor.value() > 0

  division = number.div_rem(factor) else panic("a factor isn't zero")
  if not division.remainder.is_zero() { panic("a factor leaves no remainder") }
  division.quotient
}

pub fn Fraction.in_lowest_terms(self) -> Fraction {
  claim result.numerator.value() * @denominator.value()
    == @numerator.value() * result.denominator.value()

  common = @numerator.gcd(@denominator)
  Fraction(divide_exactly(@numerator, common), divide_exactly(@denominator, common))
}

pub fn Fraction.inverse(self) -> Fraction { Fraction(@denominator, @numerator) }

pub fn Fraction.times(self, other: Fraction) -> Fraction {
  Fraction(@numerator.mul(other.numerator), @denominator.mul(other.denominator))
}

// The text is two numbers above zero with a slash between them, and has exactly this value.
pub spec fn is_fraction_text(text: [u8], value: Ratio) -> Bool {
  opaque

  any written: Ratio {
    written.top > 0
      and written.equals(value)
      and text == decimal(written.top) + "/" + decimal(written.bottom)
  }
}

// The exact value, as in "3/40".
pub fn Fraction.exact_text(self) -> Text {
  claim is_fraction_text(result, @ratio())

  lowest = @in_lowest_terms()
  prove lowest.ratio().equals(@ratio())
  "{lowest.numerator}/{lowest.denominator}"
}

// The text is `units` over 10^`places`, with all of its places or without some zeros at the end.
pub spec fn is_decimal_text(text: [u8], units: Int, places: Int) -> Bool {
  text == fixed_point_text(units, places)
    or (places > 0 and units % 10 == 0 and is_decimal_text(text, units / 10, places - 1))
}

// This doesn't use `without_trailing_zeros`, since a proof knows nothing of what that returns.
fn decimal_text(units: Int, places: decimals.Places) -> Text {
  claim is_decimal_text(result, units, places)
  decreases places

  if places > 0 and units % 10 == 0 { return decimal_text(units / 10, places - 1) }
  decimals.text(units, places)
}

// Returns the nearest whole number to this fraction times `scale`. A half goes up.
fn Fraction.rounded_times(self, scale: Size) -> Nat {
  claim result.value()
    == (2 * scale * @numerator.value() + @denominator.value()) / (2 * @denominator.value())

  two = nat(2)
  raised = @numerator.mul(nat(scale)).mul(two).add(@denominator)
  division = raised.div_rem(@denominator.mul(two)) else panic("a denominator isn't zero")
  division.quotient
}

// A percentage has six decimal places, so a certainty is this many of its units.
const whole = 100_000_000

type Percent = Decimal(6)

// Rounding would turn the first of these into 0%, and the second into 100%.
type Rounded = tiny | nearly_certain | about(Percent)

fn Fraction.rounded_percent(self) -> Rounded {
  require @numerator.compare(@denominator) <= 0
  spec top = @numerator.value()
  spec bottom = @denominator.value()

  // A chance is never shown as 0%, and only a certainty is shown as 100%.
  claim if result is :about(shown) {
    shown.units > 0 and (shown.units == whole) == (top == bottom)
  }

  // What's shown is true, to half of its last place.
  claim match result {
    :tiny => top * whole < bottom
    :nearly_certain => (whole - 1) * bottom < top * whole < whole * bottom
    :about(shown) => 2 * (shown.units * bottom - top * whole).abs() <= bottom
  }

  scaled = @numerator.mul(nat(whole))
  if scaled.compare(@denominator) < 0 { return :tiny }
  is_certain = @numerator.compare(@denominator) == 0
  if not is_certain and scaled.compare(@denominator.mul(nat(whole - 1))) > 0 {
    return :nearly_certain
  }

  :about(Percent.units(@rounded_times(whole).to_integer().to_int() else panic("it's at most 100%")))
}

// The text is this chance as a percentage, which is true to half of its sixth place. It's never 0%,
// and it's 100% only for a certainty. Where rounding would give one of those, it's a true bound.
pub spec fn is_percent_text(text: [u8], chance: Ratio) -> Bool {
  opaque

  Ratio { top, bottom } = chance
  if top * 100_000_000 < bottom { return text == "<0.000001%" }
  if 99_999_999 * bottom < top * 100_000_000 and top < bottom { return text == ">99.999999%" }
  text.ends_with("%") and any millionths in 1..=100_000_000 {
    is_decimal_text(text[..text.size - 1], millionths, 6)
      and (millionths == 100_000_000) == (top == bottom)
      and 2 * (millionths * bottom - top * 100_000_000).abs() <= bottom
  }
}

// A chance as a percentage, as in "7.5%".
pub fn Fraction.percent_text(self) -> Text {
  claim is_percent_text(result, @ratio())

  match @rounded_percent() {
    :tiny => "<0.000001%"
    :nearly_certain => ">99.999999%"
    :about(shown) => "{decimal_text(shown.units, 6)}%"
  }
}

// How many decimal places a reader wants in a percentage.
pub type Places = Int where 0 <= it <= 6

pub const all_places: Places = 6

// The text is `sign`, a number and a percent sign. The number is `units` over 10^`places`.
spec fn is_percentage(text: [u8], sign: [u8], units: Int, places: Int) -> Bool {
  any number: [u8] {
    text == sign + number + "%" and is_decimal_text(number, units, places)
  }
}

// The text is the `published` percentage to the nearest of these places, and a half goes up. Where
// that would be 0%, or 100% for what isn't certain, it's a bound.
pub spec fn is_shortened(text: [u8], published: [u8], places: Places) -> Bool {
  opaque

  (step, certain) = (pow10(6 - places), 100 * pow10(places))
  if published == "<0.000001%" { return is_percentage(text, "<", 1, places) }
  if published == ">99.999999%" { return is_percentage(text, ">", certain - 1, places) }
  every millionths in 1..=100_000_000 {
    if is_percentage(published, "", millionths, 6) {
      nearest = (2 * millionths + step) / (2 * step)
      if nearest == 0 {
        is_percentage(text, "<", 1, places)
      } else if nearest == certain and millionths < 100_000_000 {
        is_percentage(text, ">", certain - 1, places)
      } else {
        is_percentage(text, "", nearest, places)
      }
    }
  }
}

// The text is a true bound on this chance, or else a number above zero that's off by less than its
// last place. That number is 100 only for a certainty.
pub spec fn is_fair_to(text: [u8], chance: Ratio, places: Places) -> Bool {
  Ratio { top, bottom } = chance
  certain = 100 * pow10(places)
  (is_percentage(text, "<", 1, places) and top * certain < bottom)
    or (is_percentage(text, ">", certain - 1, places)
      and (certain - 1) * bottom < top * certain
      and top < bottom)
    or any units in 1..=certain {
      is_percentage(text, "", units, places)
        and (units == certain) == (top == bottom)
        and (units * bottom - top * certain).abs() < bottom
    }
}

// Rounding twice doesn't mislead anyone about the chance behind the published percentage.
pub proof fn shortened_is_fair(text: [u8], published: [u8], chance: Ratio, places: Places) {
  require chance.top > 0 and chance.bottom > 0
  require is_percent_text(published, chance) and is_shortened(text, published, places)
  claim is_fair_to(text, chance, places)

  Ratio { top, bottom } = chance
  if bottom <= top * whole and not ((whole - 1) * bottom < top * whole and top < bottom) {
    number = published[..published.size - 1]
    prove every millionths in 1..=whole {
      if is_decimal_text(number, millionths, 6)
          and (millionths == whole) == (top == bottom)
          and 2 * (millionths * bottom - top * whole).abs() <= bottom {
        is_fair_to(text, chance, places)
      }
    } by {
      prove published == "" + number + "%"
      rounded_is_fair(text, published, chance, places, millionths)
    }
  }
}

// Rounds what `percent_text` wrote, and not the chance behind it, so that anyone can check the one
// against the other. Where that would give 0%, or 100% for what isn't certain, it's a bound again.
pub fn shortened(percent: Str, places: Places) -> Text {
  claim is_shortened(result, percent, places)

  step = 10.pow(all_places - places)
  certain = whole / step
  if percent == "<0.000001%" { return percentage("<", 1, places) }
  if percent == ">99.999999%" { return percentage(">", certain - 1, places) }

  number = percent.strip_suffix("%") else panic("a published percentage ends in %")
  millionths = units_in(number, all_places)
  rounded = (millionths + step / 2) / step
  if rounded == 0 { return percentage("<", 1, places) }
  if rounded == certain and millionths < whole { return percentage(">", certain - 1, places) }
  percentage("", rounded, places)
}

fn percentage(sign: Str, units: Int, places: Places) -> Text {
  claim is_percentage(result, sign, units, places)

  "{sign}{decimal_text(units, places)}%"
}

// Reads back what `decimal_text` wrote. A proof only knows what `decimals.read` returns for a text
// that has all of its places, so this puts back the dropped zeros itself.
fn units_in(number: Str, places: Places) -> Int {
  claim every units in 0..=whole {
    if is_decimal_text(number, units, places) { result == units }
  } by {
    counts_places(number, units, places)
  }

  decreases places

  if not has_places(number, places) { return 10 * units_in(number, places - 1) }
  decimals.read(number, places) else panic("a published percentage is a number")
}

fn has_places(number: [u8], places: Places) -> Bool {
  places == 0 or (number.size > places and number[number.size - 1 - places] == '.')
}

// An exact wait can have thousands of digits, so one that's longer than this is shown as a bound.
const longest_shown = 1_000_000_000_000_000

// The text is this number of draws, true to half of its second place, or else a true bound.
pub spec fn is_draws_text(text: [u8], draws: Ratio) -> Bool {
  opaque

  Ratio { top, bottom } = draws
  if top > 1_000_000_000_000_000 * bottom { return text == ">" + decimal(1_000_000_000_000_000) }
  any hundredths: Int {
    is_decimal_text(text, hundredths, 2) and 2 * (hundredths * bottom - top * 100).abs() <= bottom
  }
}

// A number of draws to two places, as in "13.33".
pub fn Fraction.draws_text(self) -> Text {
  claim is_draws_text(result, @ratio())

  if @numerator.compare(@denominator.mul(nat(longest_shown))) > 0 { return ">{longest_shown}" }
  hundredths = @rounded_times(100).to_integer().to_int() else panic("it's at most longest_shown")
  decimal_text(hundredths, 2)
}
