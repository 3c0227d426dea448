// Odds with fewer decimal places, for a screen that has no room for six. They're made for one reply
// from what was published, and never saved. The code comes first, and then what's claimed of it.
import decimal as decimals
import server/http
import ./design { Name }
import ./disclosure { Advertised, Chance, Disclosure, RampRow, RewardOdds }
import ./figures { decimal_text, is_decimal_text, is_percent_text, whole }
import ./fraction { Ratio }

part proofs/shortening

// How many decimal places a reader wants in a percentage.
pub type Places = Int where 0 <= it <= 6

pub const all_places: Places = 6

// An empty `places` is refused, like any other that isn't from 0 to 6.
pub data Precision { places: Places = all_places }
pub Precision is http.Query { null_is_none = false }

pub fn shorten(take odds: Map<Name, Disclosure>, places: Places) -> Map<Name, Disclosure> {
  claim are_shown(result, old odds, places)

  if places == all_places { return odds }
  for _, edit told in odds { shorten_disclosure(edit told, places) }
  odds
}

fn shorten_disclosure(edit told: Disclosure, places: Places) {
  claim is_short_disclosure(told, old told, places)

  if edit told.guarantee is some(guarantee) { shorten_guarantee(edit guarantee, places) }
  for _, edit line in told.rewards { shorten_line(edit line, places) }
}

fn shorten_guarantee(edit guarantee: Advertised, places: Places) {
  claim is_short_guarantee(guarantee, old guarantee, places)

  guarantee.overall_percent = shortened(guarantee.overall_percent, places)
  if edit guarantee.ramp is some(rows) {
    for edit row in rows { row.percent = shortened(row.percent, places) }
  }

  if edit guarantee.featured is some(featured) {
    featured.overall_percent = shortened(featured.overall_percent, places)
  }
}

fn shorten_line(edit line: RewardOdds, places: Places) {
  claim is_short_line(line, old line, places)

  if edit line.ordinary_draw is some(chance) { shorten_chance(edit chance, places) }
  if edit line.guaranteed_draw is some(chance) { shorten_chance(edit chance, places) }
  if edit line.featured_draw is some(some(boxed)) { shorten_chance(edit boxed.value, places) }
  line.overall_percent = line.overall_percent.map(percent => shortened(percent, places))
}

fn shorten_chance(edit chance: Chance, places: Places) {
  chance.percent = shortened(chance.percent, places)
}

// Rounds what `percent_text` wrote, and not the chance behind it, so that anyone can check the one
// against the other. Where that would give 0%, or 100% for what isn't certain, it's a bound again.
fn shortened(percent: Str, places: Places) -> Text {
  claim is_shortened(result, percent, places)

  step = 10.pow(all_places - places)
  certain = whole / step
  if percent == "<0.000001%" { return percentage("<", 1, places) }
  if percent == ">99.999999%" { return percentage(">", certain - 1, places) }

  number = percent.strip_suffix("%") else panic("a published percentage ends in %")
  millionths = units_in(number, all_places)
  rounded = (millionths + step / 2) / step
  if rounded == 0 { return percentage("<", 1, places) }
  if rounded == certain and millionths < whole { return percentage(">", certain - 1, places) }
  percentage("", rounded, places)
}

fn percentage(sign: Str, units: Int, places: Places) -> Text {
  claim is_percentage(result, sign, units, places)

  "{sign}{decimal_text(units, places)}%"
}

// Reads back what `decimal_text` wrote. A proof only knows what `decimals.read` returns for a text
// that has all of its places, so this puts back the dropped zeros itself.
fn units_in(number: Str, places: Places) -> Int {
  claim every units in 0..=whole {
    if is_decimal_text(number, units, places) { result == units }
  } by {
    counts_places(number, units, places)
  }

  decreases places

  if not has_places(number, places) { return 10 * units_in(number, places - 1) }
  decimals.read(number, places) else panic("a published percentage is a number")
}

fn has_places(number: [u8], places: Places) -> Bool {
  places == 0 or (number.size > places and number[number.size - 1 - places] == '.')
}

// With all six places it's just what was published. With fewer, each percentage is shortened, and
// all else is the same.
pub spec fn is_shown(shown: Disclosure?, published: Disclosure?, places: Places) -> Bool {
  if places == all_places { return identical(shown, published) }
  full = published else return shown is none
  shown is some(short) and is_short_disclosure(short, full, places)
}

pub spec fn are_shown(
  shown: Map<Name, Disclosure>,
  published: Map<Name, Disclosure>,
  places: Places,
) -> Bool {
  shown.keys() == published.keys()
    and every name: Name { is_shown(shown.get(name), published.get(name), places) }
}

spec fn is_short_disclosure(short: Disclosure, full: Disclosure, places: Places) -> Bool {
  short.rewards.keys() == full.rewards.keys()
    and (every name, line in full.rewards {
      short.rewards.get(name) is some(shown) and is_short_line(shown, line, places)
    })
    and match full.guarantee {
      none => short.guarantee is none
      some(guarantee) =>
        short.guarantee is some(shown) and is_short_guarantee(shown, guarantee, places)
    }
}

spec fn is_short_guarantee(short: Advertised, full: Advertised, places: Places) -> Bool {
  identical(short.any_of, full.any_of)
    and short.within_draws == full.within_draws
    and short.expected_draws == full.expected_draws
    and is_shortened(short.overall_percent, full.overall_percent, places)
    and (match full.ramp {
      none => short.ramp is none
      some(rows) => short.ramp is some(shown)
        and shown.size == rows.size
        and every at, row in rows { is_short_row(shown[at], row, places) }
    })
    and match full.featured {
      none => short.featured is none
      some(featured) => short.featured is some(shown)
        and identical(shown.any_of, featured.any_of)
        and shown.within_draws == featured.within_draws
        and shown.expected_draws == featured.expected_draws
        and is_shortened(shown.overall_percent, featured.overall_percent, places)
    }
}

spec fn is_short_row(short: RampRow, full: RampRow, places: Places) -> Bool {
  short.misses == full.misses
    and short.fraction == full.fraction
    and is_shortened(short.percent, full.percent, places)
}

spec fn is_short_line(short: RewardOdds, full: RewardOdds, places: Places) -> Bool {
  is_short_chance(short.ordinary_draw, full.ordinary_draw, places)
    and is_short_chance(short.guaranteed_draw, full.guaranteed_draw, places)
    and (short.featured_draw is none) == (full.featured_draw is none)
    and is_short_chance(short.featured_chance(), full.featured_chance(), places)
    and short.expected_draws == full.expected_draws
    and short.longest_wait == full.longest_wait
    and match full.overall_percent {
      none => short.overall_percent is none
      some(percent) => short.overall_percent is some(shown) and is_shortened(shown, percent, places)
    }
}

spec fn is_short_chance(short: Chance?, full: Chance?, places: Places) -> Bool {
  chance = full else return short is none
  short is some(shown)
    and shown.fraction == chance.fraction
    and is_shortened(shown.percent, chance.percent, places)
}

// The text is `sign`, a number and a percent sign. The number is `units` over 10^`places`.
spec fn is_percentage(text: [u8], sign: [u8], units: Int, places: Int) -> Bool {
  any number: [u8] {
    text == sign + number + "%" and is_decimal_text(number, units, places)
  }
}

// The text is the `published` percentage to the nearest of these places, and a half goes up. Where
// that would be 0%, or 100% for what isn't certain, it's a bound.
pub spec fn is_shortened(text: [u8], published: [u8], places: Places) -> Bool {
  opaque

  (step, certain) = (pow10(6 - places), 100 * pow10(places))
  if published == "<0.000001%" { return is_percentage(text, "<", 1, places) }
  if published == ">99.999999%" { return is_percentage(text, ">", certain - 1, places) }
  every millionths in 1..=100_000_000 {
    if is_percentage(published, "", millionths, 6) {
      nearest = (2 * millionths + step) / (2 * step)
      if nearest == 0 {
        is_percentage(text, "<", 1, places)
      } else if nearest == certain and millionths < 100_000_000 {
        is_percentage(text, ">", certain - 1, places)
      } else {
        is_percentage(text, "", nearest, places)
      }
    }
  }
}

// The text is a true bound on this chance, or else a number above zero that's off by less than its
// last place. That number is 100 only for a certainty.
pub spec fn is_fair_to(text: [u8], chance: Ratio, places: Places) -> Bool {
  Ratio { top, bottom } = chance
  certain = 100 * pow10(places)
  (is_percentage(text, "<", 1, places) and top * certain < bottom)
    or (is_percentage(text, ">", certain - 1, places)
      and (certain - 1) * bottom < top * certain
      and top < bottom)
    or any units in 1..=certain {
      is_percentage(text, "", units, places)
        and (units == certain) == (top == bottom)
        and (units * bottom - top * certain).abs() < bottom
    }
}

// Rounding twice doesn't mislead anyone about the chance behind the published percentage.
pub proof fn shortened_is_fair(text: [u8], published: [u8], chance: Ratio, places: Places) {
  require chance.top > 0 and chance.bottom > 0
  require is_percent_text(published, chance) and is_shortened(text, published, places)
  claim is_fair_to(text, chance, places)

  Ratio { top, bottom } = chance
  if bottom <= top * whole and not ((whole - 1) * bottom < top * whole and top < bottom) {
    number = published[..published.size - 1]
    prove every millionths in 1..=whole {
      if is_decimal_text(number, millionths, 6)
          and (millionths == whole) == (top == bottom)
          and 2 * (millionths * bottom - top * whole).abs() <= bottom {
        is_fair_to(text, chance, places)
      }
    } by {
      prove published == "" + number + "%"
      rounded_is_fair(text, published, chance, places, millionths)
    }
  }
}
