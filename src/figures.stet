// How exact fractions are written for players. A Fraction is above zero, so no chance is ever
// shown as zero.
import big { Nat }
import decimal as decimals
import ./fraction { Fraction, Ratio, nat }

// The text is two numbers above zero with a slash between them, and has exactly this value.
pub spec fn is_fraction_text(text: [u8], value: Ratio) -> Bool {
  opaque

  any written: Ratio {
    written.top > 0
      and written.equals(value)
      and text == decimal(written.top) + "/" + decimal(written.bottom)
  }
}

// The exact value, as in "3/40".
pub fn exact_text(value: Fraction) -> Text {
  claim is_fraction_text(result, value.ratio())

  lowest = value.in_lowest_terms()
  prove lowest.ratio().equals(value.ratio())
  "{lowest.numerator}/{lowest.denominator}"
}

// The text is `units` over 10^`places`, with all of its places or without some zeros at the end.
pub spec fn is_decimal_text(text: [u8], units: Int, places: Int) -> Bool {
  text == fixed_point_text(units, places)
    or (places > 0 and units % 10 == 0 and is_decimal_text(text, units / 10, places - 1))
}

// This doesn't use `without_trailing_zeros`, since a proof knows nothing of what that returns.
pub fn decimal_text(units: Int, places: decimals.Places) -> Text {
  claim is_decimal_text(result, units, places)
  decreases places

  if places > 0 and units % 10 == 0 { return decimal_text(units / 10, places - 1) }
  decimals.text(units, places)
}

// Returns the nearest whole number to this fraction times `scale`. A half goes up.
fn rounded_times(value: Fraction, scale: Size) -> Nat {
  claim result.value()
    == (2 * scale * value.numerator.value() + value.denominator.value())
      / (2 * value.denominator.value())

  two = nat(2)
  raised = value.numerator.mul(nat(scale)).mul(two).add(value.denominator)
  division = raised.div_rem(value.denominator.mul(two)) else panic("a denominator isn't zero")
  division.quotient
}

// A percentage has six decimal places, so a certainty is this many of its units.
pub const whole = 100_000_000

type Percent = Decimal(6)

// Rounding would turn the first of these into 0%, and the second into 100%.
type Rounded = tiny | nearly_certain | about(Percent)

fn rounded_percent(chance: Fraction) -> Rounded {
  require chance.numerator.compare(chance.denominator) <= 0
  spec top = chance.numerator.value()
  spec bottom = chance.denominator.value()

  // A chance is never shown as 0%, and only a certainty is shown as 100%.
  claim if result is :about(shown) {
    shown.units > 0 and (shown.units == whole) == (top == bottom)
  }

  // What's shown is true, to half of its last place.
  claim match result {
    :tiny => top * whole < bottom
    :nearly_certain => (whole - 1) * bottom < top * whole < whole * bottom
    :about(shown) => 2 * (shown.units * bottom - top * whole).abs() <= bottom
  }

  scaled = chance.numerator.mul(nat(whole))
  if scaled.compare(chance.denominator) < 0 { return :tiny }
  is_certain = chance.numerator.compare(chance.denominator) == 0
  if not is_certain and scaled.compare(chance.denominator.mul(nat(whole - 1))) > 0 {
    return :nearly_certain
  }

  :about(
    Percent.units(
      rounded_times(chance, whole).to_integer().to_int() else panic("it's at most 100%")
    )
  )
}

// The text is this chance as a percentage, which is true to half of its sixth place. It's never 0%,
// and it's 100% only for a certainty. Where rounding would give one of those, it's a true bound.
pub spec fn is_percent_text(text: [u8], chance: Ratio) -> Bool {
  opaque

  Ratio { top, bottom } = chance
  if top * 100_000_000 < bottom { return text == "<0.000001%" }
  if 99_999_999 * bottom < top * 100_000_000 and top < bottom { return text == ">99.999999%" }
  text.ends_with("%") and any millionths in 1..=100_000_000 {
    is_decimal_text(text[..text.size - 1], millionths, 6)
      and (millionths == 100_000_000) == (top == bottom)
      and 2 * (millionths * bottom - top * 100_000_000).abs() <= bottom
  }
}

// A chance as a percentage, as in "7.5%".
pub fn percent_text(chance: Fraction) -> Text {
  claim is_percent_text(result, chance.ratio())

  match rounded_percent(chance) {
    :tiny => "<0.000001%"
    :nearly_certain => ">99.999999%"
    :about(shown) => "{decimal_text(shown.units, 6)}%"
  }
}

// An exact wait can have thousands of digits, so one that's longer than this is shown as a bound.
const longest_shown = 1_000_000_000_000_000

// The text is this number of draws, true to half of its second place, or else a true bound.
pub spec fn is_draws_text(text: [u8], draws: Ratio) -> Bool {
  opaque

  Ratio { top, bottom } = draws
  if top > 1_000_000_000_000_000 * bottom { return text == ">" + decimal(1_000_000_000_000_000) }
  any hundredths: Int {
    is_decimal_text(text, hundredths, 2) and 2 * (hundredths * bottom - top * 100).abs() <= bottom
  }
}

// A number of draws to two places, as in "13.33".
pub fn draws_text(draws: Fraction) -> Text {
  claim is_draws_text(result, draws.ratio())

  if draws.numerator.compare(draws.denominator.mul(nat(longest_shown))) > 0 {
    return ">{longest_shown}"
  }

  hundredths =
    rounded_times(draws, 100).to_integer().to_int() else panic("it's at most longest_shown")
  decimal_text(hundredths, 2)
}
