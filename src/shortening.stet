// Odds with fewer decimal places, for a screen that has no room for six. They're made for one reply
// from what was published, and never saved.
import server/http
import ./design { Name }
import ./disclosure { Advertised, Chance, Disclosure, RampRow, RewardOdds }
import ./fraction { Places, all_places, is_shortened, shortened }

// An empty `places` is refused, like any other that isn't from 0 to 6.
pub data Precision { places: Places = all_places }
pub Precision is http.Query { null_is_none = false }

// With all six places it's just what was published. With fewer, each percentage is shortened, and
// all else is the same.
pub spec fn is_shown(shown: Disclosure?, published: Disclosure?, places: Places) -> Bool {
  if places == all_places { return identical(shown, published) }
  full = published else return shown is none
  shown is some(short) and is_short_disclosure(short, full, places)
}

pub spec fn are_shown(
  shown: Map<Name, Disclosure>,
  published: Map<Name, Disclosure>,
  places: Places,
) -> Bool {
  shown.keys() == published.keys()
    and every name: Name { is_shown(shown.get(name), published.get(name), places) }
}

spec fn is_short_disclosure(short: Disclosure, full: Disclosure, places: Places) -> Bool {
  short.rewards.keys() == full.rewards.keys()
    and (every name, line in full.rewards {
      short.rewards.get(name) is some(shown) and is_short_line(shown, line, places)
    })
    and match full.guarantee {
      none => short.guarantee is none
      some(guarantee) =>
        short.guarantee is some(shown) and is_short_guarantee(shown, guarantee, places)
    }
}

spec fn is_short_guarantee(short: Advertised, full: Advertised, places: Places) -> Bool {
  identical(short.any_of, full.any_of)
    and short.within_draws == full.within_draws
    and short.expected_draws == full.expected_draws
    and is_shortened(short.overall_percent, full.overall_percent, places)
    and (match full.ramp {
      none => short.ramp is none
      some(rows) => short.ramp is some(shown)
        and shown.size == rows.size
        and every at, row in rows { is_short_row(shown[at], row, places) }
    })
    and match full.featured {
      none => short.featured is none
      some(featured) => short.featured is some(shown)
        and identical(shown.any_of, featured.any_of)
        and shown.within_draws == featured.within_draws
        and shown.expected_draws == featured.expected_draws
        and is_shortened(shown.overall_percent, featured.overall_percent, places)
    }
}

spec fn is_short_row(short: RampRow, full: RampRow, places: Places) -> Bool {
  short.misses == full.misses
    and short.fraction == full.fraction
    and is_shortened(short.percent, full.percent, places)
}

spec fn is_short_line(short: RewardOdds, full: RewardOdds, places: Places) -> Bool {
  is_short_chance(short.ordinary_draw, full.ordinary_draw, places)
    and is_short_chance(short.guaranteed_draw, full.guaranteed_draw, places)
    and (short.featured_draw is none) == (full.featured_draw is none)
    and is_short_chance(short.featured_chance(), full.featured_chance(), places)
    and short.expected_draws == full.expected_draws
    and short.longest_wait == full.longest_wait
    and match full.overall_percent {
      none => short.overall_percent is none
      some(percent) => short.overall_percent is some(shown) and is_shortened(shown, percent, places)
    }
}

spec fn is_short_chance(short: Chance?, full: Chance?, places: Places) -> Bool {
  chance = full else return short is none
  short is some(shown)
    and shown.fraction == chance.fraction
    and is_shortened(shown.percent, chance.percent, places)
}

pub fn shorten(take odds: Map<Name, Disclosure>, places: Places) -> Map<Name, Disclosure> {
  claim are_shown(result, old odds, places)

  if places == all_places { return odds }
  for _, edit told in odds { shorten_disclosure(edit told, places) }
  odds
}

fn shorten_disclosure(edit told: Disclosure, places: Places) {
  claim is_short_disclosure(told, old told, places)

  if edit told.guarantee is some(guarantee) { shorten_guarantee(edit guarantee, places) }
  for _, edit line in told.rewards { shorten_line(edit line, places) }
}

fn shorten_guarantee(edit guarantee: Advertised, places: Places) {
  claim is_short_guarantee(guarantee, old guarantee, places)

  guarantee.overall_percent = shortened(guarantee.overall_percent, places)
  if edit guarantee.ramp is some(rows) {
    for edit row in rows { row.percent = shortened(row.percent, places) }
  }

  if edit guarantee.featured is some(featured) {
    featured.overall_percent = shortened(featured.overall_percent, places)
  }
}

fn shorten_line(edit line: RewardOdds, places: Places) {
  claim is_short_line(line, old line, places)

  if edit line.ordinary_draw is some(chance) { shorten_chance(edit chance, places) }
  if edit line.guaranteed_draw is some(chance) { shorten_chance(edit chance, places) }
  if edit line.featured_draw is some(some(boxed)) { shorten_chance(edit boxed.value, places) }
  line.overall_percent = line.overall_percent.map(percent => shortened(percent, places))
}

fn shorten_chance(edit chance: Chance, places: Places) {
  chance.percent = shortened(chance.percent, places)
}
