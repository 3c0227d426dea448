// Odds with fewer decimal places, for a screen that has no room for six. They're made for one reply
// from what was published, and never saved.
import server/http
import ./design { Name }
import ./disclosure { Advertised, Chance, Disclosure, RewardOdds }
import ./fraction { Places, all_places, shortened }

// An empty `places` is refused, like any other that isn't from 0 to 6.
pub data Precision { places: Places = all_places }
pub Precision is http.Query { null_is_none = false }

pub fn shorten(take odds: Map<Name, Disclosure>, places: Places) -> Map<Name, Disclosure> {
  if places == all_places { return odds }
  for _, edit told in odds {
    if edit told.guarantee is some(guarantee) { shorten_guarantee(edit guarantee, places) }
    for _, edit line in told.rewards { shorten_line(edit line, places) }
  }

  odds
}

fn shorten_guarantee(edit guarantee: Advertised, places: Places) {
  guarantee.overall_percent = shortened(guarantee.overall_percent, places)
  if edit guarantee.ramp is some(rows) {
    for edit row in rows { row.percent = shortened(row.percent, places) }
  }

  if edit guarantee.featured is some(featured) {
    featured.overall_percent = shortened(featured.overall_percent, places)
  }
}

fn shorten_line(edit line: RewardOdds, places: Places) {
  if edit line.ordinary_draw is some(chance) { shorten_chance(edit chance, places) }
  if edit line.guaranteed_draw is some(chance) { shorten_chance(edit chance, places) }
  if edit line.featured_draw is some(some(boxed)) { shorten_chance(edit boxed.value, places) }
  line.overall_percent = line.overall_percent.map(percent => shortened(percent, places))
}

fn shorten_chance(edit chance: Chance, places: Places) {
  chance.percent = shortened(chance.percent, places)
}
