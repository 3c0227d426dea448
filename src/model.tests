// Generated designs, and a plain model of what has to be published for them. It works in floats,
// and shares no code with the service.
import decimal
import json { Json }
import ./design {
  Design, Entries, Entry, Event, Featured, Guarantee, Name, Ramp, Tables, Treasure, Treasures,
}
import ./disclosure { Chance, Disclosure }

// There are four tables and four rewards, so that generated parts often overlap.
type Slot = Int where 0 <= it <= 3
type SmallWeight = Int where 1 <= it <= 9
type FewMisses = Int where 1 <= it <= 4
type FewLosses = Int where 1 <= it <= 3
type Hour = Int where 1 <= it <= 3
type Hours = Int where 1 <= it <= 2

data PlannedEntry { weight: SmallWeight, target: Slot, is_call: Bool }
data PlannedEvent { starts: Hour, lasts: Hours, tables: [[PlannedEntry; 2]?; 4] }
data PlannedRamp { after_misses: FewMisses, step: Slot }
data PlannedFeatured { table: Slot, after_losses: FewLosses }

data PlannedGuarantee {
  table: Slot,
  after_misses: FewMisses,
  covers_all: Bool,
  ramp: PlannedRamp?,
  featured: PlannedFeatured?,
}

data PlannedTreasure { table: Slot, guarantee: PlannedGuarantee? }

pub data Plan {
  tables: [[PlannedEntry; 2]; 4],
  treasures: [PlannedTreasure; 3],
  events: [PlannedEvent?; 2],
}

// By this hour, every event has ended.
pub const last_hour = 5

// A table only calls later ones, so none leads back to itself.
fn entries(owner: Int, planned: [PlannedEntry]) -> Entries {
  planned.map(entry => Entry {
    weight: entry.weight,
    gives: if entry.is_call and entry.target > owner {
      :table("t{entry.target}")
    } else {
      :reward("r{entry.target}")
    },
  })
}

// The design's only possible flaw is that two events replace one table at once.
pub fn Plan.design(self, origin: Moment) -> Design {
  var design = Design { tables: Map(), treasures: Map() }
  for slot, planned in @tables { design.tables["t{slot}"] = entries(slot, planned) }
  for at, maybe_event in @events {
    event = maybe_event else continue
    var tables = Map<Name, Entries>()
    for slot, replacement in event.tables {
      if replacement is some(planned) { tables["t{slot}"] = entries(slot, planned) }
    }

    starts_at = origin + 1h * event.starts
    design.events["e{at}"] = Event { starts_at, ends_at: starts_at + 1h * event.lasts, tables }
  }

  for at, treasure in @treasures {
    table: Name = "t{treasure.table}"
    guarantee = treasure.guarantee.map(planned => {
      forced: Name = "t{planned.table}"
      var rewards = ever_given(design, origin, forced)
      if planned.covers_all { rewards.add_all(ever_given(design, origin, table)) }

      // A ramp puts the guarantee off, so that it starts first. It's certain late, early or at
      // once.
      ramp = planned.ramp.map(early => Ramp {
        after_misses: early.after_misses,
        step: [1, 3_334, 5_000, 10_000][early.step],
      })

      featured = planned.featured.map(part => {
        owed: Name = "t{part.table}"
        Featured {
          rewards: ever_given(design, origin, owed),
          after_losses: part.after_losses,
          table: owed,
        }
      })

      if featured is some(part) { rewards.add_all(part.rewards) }
      after_misses = planned.after_misses + (ramp?.after_misses else 0)
      Guarantee { rewards, after_misses, table: forced, ramp, featured }
    })

    design.treasures["c{at}"] = Treasure { table, guarantee }
  }

  design
}

fn ever_given(design: Design, origin: Moment, table: Name) -> Set<Name> {
  var rewards = Set<Name>()
  for hour in 0..=last_hour {
    rewards.extend(chances(tables_at(design, origin + 1h * hour), table).keys())
  }

  rewards
}

fn events_at(design: Design, moment: Moment) -> List<Name> {
  design.events.keys().filter(name => {
    design.events[name].starts_at <= moment and moment < design.events[name].ends_at
  })
}

pub fn has_clash(design: Design) -> Bool {
  design.events.any((name, one) => design.events.any((other_name, other) => {
    name != other_name
      and max(one.starts_at, other.starts_at) < min(one.ends_at, other.ends_at)
      and one.tables.any((table, _) => other.tables.has(table))
  }))
}

fn tables_at(design: Design, moment: Moment) -> Tables {
  var tables = copy design.tables
  for event in events_at(design, moment) {
    for name, replacement in design.events[event].tables { tables[name] = replacement }
  }

  tables
}

fn own_tables(treasure: Treasure) -> List<Name> {
  var names: List<Name> = [treasure.table]
  if treasure.guarantee is some(guarantee) { names.push(guarantee.table) }
  if treasure.guarantee?.featured is some(featured) { names.push(featured.table) }
  names
}

fn winnable(treasure: Treasure, tables: Tables) -> Set<Name> {
  Set.of(own_tables(treasure).flat_map(table => chances(tables, table).keys()))
}

// The tables that some treasure can reach at this moment.
fn published_at(design: Design, moment: Moment) -> Tables {
  tables = tables_at(design, moment)
  var published = Map<Name, Entries>(), waiting = List<Name>()
  for _, treasure in design.treasures { waiting.append(own_tables(treasure)) }

  while waiting.pop() is some(name) {
    published[name] = tables[name]
    for entry in tables[name] {
      if entry.gives is :table(inner) { waiting.push(inner) }
    }
  }

  published
}

fn chances(tables: Tables, table: Name) -> Map<Name, F64> {
  var found = Map<Name, F64>()
  total = F64(tables[table].sum(entry => entry.weight))
  for entry in tables[table] {
    picked = F64(entry.weight) / total
    match entry.gives {
      :reward(reward) => found.get_or_insert(reward, 0.0) += picked
      :table(inner) => for reward, chance in chances(tables, inner) {
        found.get_or_insert(reward, 0.0) += picked * chance
      }
    }
  }

  found
}

// One way that a draw can go, and the counter that it leaves. A banner's two counters are kept as
// one number, in which a loss counts for more than any run of misses. So it only rises, or goes
// to 0.
data Outcome { reward: Name, chance: F64, counter: Int }

// The chance in 10,000 that a draw comes from the guarantee's table, for each value of the counter
// until that's certain.
fn forced_chances(guarantee: Guarantee) -> List<Int> {
  var by_counter = List<Int>(), chance = 0
  while chance < 10_000 {
    misses = by_counter.size
    if guarantee.ramp is some(ramp) and misses >= ramp.after_misses { chance += ramp.step }
    if chance > 10_000 or misses == guarantee.after_misses { chance = 10_000 }
    by_counter.push(chance)
  }

  by_counter
}

// The outcomes of a draw, for each value of the counter.
fn outcomes(tables: Tables, treasure: Treasure) -> List<List<Outcome>> {
  guarantee = treasure.guarantee else return [
    chances(tables, treasure.table).map((reward, chance) => Outcome { reward, chance, counter: 0 }),
  ]

  forced = forced_chances(guarantee)
  List.filled_by(forced.size * ((guarantee.featured?.after_losses else 0) + 1), counter => {
    (losses, misses) = (counter / forced.size, counter % forced.size)
    picks = [(treasure.table, 10_000 - forced[misses]), (guarantee.table, forced[misses])]
    var given = picks.filter(((_, picked)) => picked > 0).flat_map(((table, picked)) => {
      chances(tables, table).map((reward, chance) => (reward, chance * F64(picked) / 10_000.0))
    })

    if guarantee.featured is some(featured) and losses >= featured.after_losses {
      given = given.flat_map(((reward, chance)) => {
        if not guarantee.rewards.has(reward) { return [(reward, chance)] }
        chances(tables, featured.table).map((instead, its_chance) => (instead, chance * its_chance))
      })
    }

    given.map(((reward, chance)) => {
      if not guarantee.rewards.has(reward) {
        return Outcome { reward, chance, counter: counter + 1 }
      }

      is_loss = guarantee.featured is some(featured) and not featured.rewards.has(reward)
      Outcome { reward, chance, counter: if is_loss { (losses + 1) * forced.size } else { 0 } }
    })
  })
}

// Follows a player from a counter of 0 until it's 0 again, or if `stops` is set, until they win.
// Returns their draws for each win, or none if they never win.
fn draws_per_win(by_counter: [List<Outcome>], wanted: [Name], stops: Bool) -> F64? {
  var reaching = List.filled(by_counter.size, 0.0), wins = 0.0
  reaching[0] = 1.0
  for counter, next in by_counter {
    for outcome in next {
      (is_win, chance) = (wanted.has(outcome.reward), reaching[counter] * outcome.chance)
      if is_win { wins += chance }
      if outcome.counter > 0 and not (stops and is_win) { reaching[outcome.counter] += chance }
    }
  }

  if wins > 0.0 { reaching.sum() / wins } else { none }
}

// Anyone who is still waiting after a draw for each value of the counter has gone around a loop.
fn longest_wait(by_counter: [List<Outcome>], wanted: Name) -> Int? {
  var waiting = Set.of(List.filled_by(by_counter.size, counter => counter))
  for draw in 1..=by_counter.size {
    var next = Set<Int>()
    for counter in waiting {
      for outcome in by_counter[counter] {
        if outcome.reward != wanted { next.add(outcome.counter) }
      }
    }

    if next.is_empty() { return draw }
    if next == waiting { break }
    waiting = next
  }

  none
}

// Whether the text is this number to half of `last_place`, or a bound that's true of it.
fn reads_as(text: Str, number: F64, last_place: F64) -> Bool {
  slack = 1e-12 * number
  if text.strip_prefix("<")?.to_float() is some(bound) { return number < bound + slack }
  if text.strip_prefix(">")?.to_float() is some(bound) { return number > bound - slack }
  text.to_float() is some(shown)
    and shown > 0.0
    and (shown - number).abs() <= last_place / 2.0 + slack
}

fn expect_percent(told: Text?, chance: F64?) {
  expect (told is none) == (chance is none)
  (some(text), some(known)) = (told, chance) else return
  expect text.strip_suffix("%") is some(number) and reads_as(number, 100.0 * known, 1e-6)
}

fn expect_chance(told: Chance?, chance: F64?) {
  expect_percent(told?.percent, chance)
  (some(shown), some(known)) = (told, chance) else return
  [some(top), some(bottom)] =
    shown.fraction.split('/').map(part => part.to_int()) else panic("it's a fraction")
  expect top.gcd(bottom) == 1 and (F64(top) / F64(bottom) - known).abs() <= 1e-12 * known
}

fn expect_averages(percent: Text?, draws: Text?, by_counter: [List<Outcome>], wanted: [Name]) {
  expect_percent(percent, draws_per_win(by_counter, wanted, stops: false).map(each => 1.0 / each))
  match draws_per_win(by_counter, wanted, stops: true) {
    none => expect draws is none
    some(wait) => expect draws is some(text) and reads_as(text, wait, 0.01)
  }
}

// Its lists keep the designer's rewards that any kind of draw can give from these tables.
fn as_published(designed: Treasure, tables: Tables) -> Treasure {
  guarantee = designed.guarantee else return designed
  given = winnable(designed, tables)
  rewards = Set.of(guarantee.rewards.keys().filter(reward => given.has(reward)))
  featured = guarantee.featured.map(whole => {
    Featured { ..whole, rewards: Set.of(whole.rewards.keys().filter(reward => given.has(reward))) }
  })

  Treasure { ..designed, guarantee: Guarantee { ..guarantee, rewards, featured } }
}

// Checks every number that a player is told about this treasure, with the designer's whole lists of
// rewards resetting the counters.
pub fn expect_true(told: Disclosure, treasure: Treasure, tables: Tables) {
  by_counter = outcomes(tables, treasure)
  ordinary = chances(tables, treasure.table)
  forced = treasure.guarantee.map(guarantee => chances(tables, guarantee.table)) else Map()
  owed = treasure.guarantee?.featured.map(featured => chances(tables, featured.table)) else Map()
  expect Set.of(told.rewards.keys()) == winnable(treasure, tables)
  for reward, line in told.rewards {
    expect_chance(line.ordinary_draw, ordinary.get(reward))
    expect_chance(line.guaranteed_draw, forced.get(reward))
    expect_chance((line.featured_draw else none)?.value, owed.get(reward))
    expect_averages(line.overall_percent, line.expected_draws, by_counter, [reward])
    expect line.longest_wait == longest_wait(by_counter, reward)
  }

  expect (told.guarantee is none) == (treasure.guarantee is none)
  (some(advertised), some(guarantee)) = (told.guarantee, treasure.guarantee) else return
  within_draws = forced_chances(guarantee).size
  expect advertised.within_draws == within_draws
  expect_averages(
    advertised.overall_percent,
    advertised.expected_draws,
    by_counter,
    guarantee.rewards.keys(),
  )

  expect (advertised.featured is none) == (guarantee.featured is none)
  if (advertised.featured, guarantee.featured) is (some(shown), some(featured)) {
    expect shown.within_draws == by_counter.size
    expect_averages(
      shown.overall_percent,
      shown.expected_draws,
      by_counter,
      featured.rewards.keys(),
    )
  }

  expect (advertised.ramp is none) == (guarantee.ramp is none)
  if (advertised.ramp, guarantee.ramp) is (some(rows), some(ramp)) {
    expect rows.size == within_draws - ramp.after_misses
    for at, row in rows {
      expect row.misses == ramp.after_misses + at
      hits = by_counter[row.misses].filter(outcome => guarantee.rewards.has(outcome.reward))
      expect_chance(
        Chance { fraction: row.fraction, percent: row.percent },
        hits.sum(hit => hit.chance),
      )
    }
  }
}

pub data Published is Json {
  events: List<Name>,
  tables: Tables,
  treasures: Treasures,
  odds: Map<Name, Disclosure>,
}

pub fn expect_published(live: Published, design: Design, moment: Moment) {
  expect live.events == events_at(design, moment)
  expect live.tables == published_at(design, moment)
  expect live.treasures.keys() == design.treasures.keys()
  expect live.odds.keys() == design.treasures.keys()
  for name, treasure in design.treasures {
    expect_true(live.odds[name], treasure, live.tables)
    published = as_published(treasure, live.tables)
    expect live.treasures[name] == published

    // `==` ignores the order of a Set.
    listed = published.guarantee?.rewards.keys()
    expect live.treasures[name].guarantee?.rewards.keys() == listed
    expect live.odds[name].guarantee?.any_of.keys() == listed
    featured = published.guarantee?.featured?.rewards.keys()
    expect live.treasures[name].guarantee?.featured?.rewards.keys() == featured
    expect live.odds[name].guarantee?.featured?.any_of.keys() == featured
  }
}

// Rounds a published percentage by its digits, as one would on paper.
fn round_on_paper(percent: Str, places: Int) -> Text {
  (whole, decimals) = percent.trim_chars(ascii_set("<>%")).cut('.')
  digits = (decimals else "").pad_end(7, '0')
  kept = "{whole}{digits[..places]}".to_int() else panic("it's a number")
  rounded = if digits[places] >= '5' { kept + 1 } else { kept }
  certain = 100 * 10.pow(places)
  (bound, units) = if percent.starts_with("<") or rounded == 0 {
    ("<", 1)
  } else if percent.starts_with(">") or (rounded == certain and percent != "100%") {
    (">", certain - 1)
  } else {
    ("", rounded)
  }

  "{bound}{decimal.text(units, places).without_trailing_zeros()}%"
}

// What a reply's JSON has to become with `places`. No name has a %, so every string that ends with
// one is a percentage, wherever it is.
pub fn with_places(body: Str, places: Int) -> Text {
  body.split('"')
    .map(piece => if piece.ends_with("%") { round_on_paper(piece, places) } else { copy piece })
    .join("\"")
}
