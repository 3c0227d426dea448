import ./design { Entries, Entry, Featured, Guarantee, Ramp, Treasure }
import ./model
import ./samples

fn only(reward: Name) -> Entries { [Entry { weight: 1, gives: :reward(reward) }] }

fn event(starts: Int, ends: Int, table: Name, reward: Name) -> Event {
  Event {
    starts_at: Moment.from_ms(starts),
    ends_at: Moment.from_ms(ends),
    tables: Map.of_pairs([(table, only(reward))]),
  }
}

// The chest gives gold, until its guarantee gives a dragon.
fn chest(events: [(Name, Event)], guaranteed: [Name] = ["dragon"]) -> Design {
  guarantee = Guarantee { rewards: Set.of(guaranteed), after_misses: 9, table: "rare" }
  Design {
    tables: Map.of_pairs([("common", only("gold")), ("rare", only("dragon"))]),
    treasures: Map.of_pairs([("chest", Treasure { table: "common", guarantee })]),
    events: Map.of_pairs(events),
  }
}

fn rewards_at(season: Season, ms: Int) -> Text {
  season.edition_at(Moment.from_ms(ms)).odds["chest"].rewards.keys().join(" ")
}

test "events overlap and follow each other, in whatever order they're listed" {
  season = Season(
    chest(
      [
        ("winter", event(30, 40, "common", "snow")),
        ("fire", event(20, 35, "rare", "phoenix")),
        ("fall", event(10, 30, "common", "candy")),
      ],
      guaranteed: ["dragon", "phoenix"],
    )
  )

  for ms in 0..50 {
    common = if 10 <= ms < 30 { "candy" } else if 30 <= ms < 40 { "snow" } else { "gold" }
    rare = if 20 <= ms < 35 { "phoenix" } else { "dragon" }
    expect rewards_at(season, ms) == "{common} {rare}"
  }

  expect season.editions.size == 5
}

test "an event replaces all of the tables that it names, alone or beside another" {
  var design = chest(
    [("feast", event(10, 30, "common", "candy")), ("storm", event(20, 40, "left", "rain"))],
    guaranteed: ["dragon", "phoenix"],
  )
  design.events["feast"].tables["rare"] = only("phoenix")
  design.events["storm"].tables["right"] = only("hail")
  for name in ["left", "right"] {
    design.tables[name] = only("dust")
    design.treasures[name] = Treasure { table: name }
  }

  season = Season(design)
  for (ms, expected) in [
    (5, "gold dragon dust dust"),
    (15, "candy phoenix dust dust"),
    (25, "candy phoenix rain hail"),
    (35, "gold dragon rain hail"),
  ] {
    edition = season.edition_at(Moment.from_ms(ms))
    expect edition.tables.values() == expected.words().map(reward => only(reward))
    expect edition.odds.values().flat_map(told => told.rewards.keys()).join(" ") == expected
  }
}

test "an event can't break a guarantee" {
  expect Season(chest([("sale", event(10, 20, "rare", "gold"))])) fails Flaw {
    code: :broken_guarantee,
    during: ["sale"],
    ..,
  }
}

test "a flaw is found even if it takes two events together" {
  var design =
    chest([("a", event(10, 20, "rare", "dragon")), ("b", event(19, 30, "spare", "gold"))])
  design.tables["spare"] = only("dragon")
  design.events["a"].tables["rare"] = [Entry { weight: 1, gives: :table("spare") }]
  expect Season(design) fails Flaw { code: :broken_guarantee, during: ["a", "b"], .. }
}

test "two events can't replace one table at once, and none can replace a missing table" {
  clash = chest([("a", event(10, 20, "common", "candy")), ("b", event(19, 30, "common", "snow"))])
  expect Season(clash) fails Flaw { code: :clashing_events, during: ["a", "b"], .. }
  expect Season(chest([("a", event(10, 20, "comon", "candy"))])) fails Flaw {
    code: :unknown_table,
    ..,
  }
}

test "a guarantee can't list a reward that never comes" {
  expect Season(chest([], guaranteed: ["dragon", "unicorn"])) fails Flaw {
    code: :unreachable_reward,
    ..,
  }
}

// scenes/live.tests has the same test through the routes, where it gets far fewer designs.
test "every edition of a sound design agrees with a plain model" (plan: model.Plan) {
  design = plan.design(Moment.epoch())
  if model.has_clash(design) {
    expect Season(design) fails Flaw { code: :clashing_events, .. }
    return
  }

  season = Season(design)
  for hour in 0..=model.last_hour {
    moment = Moment.epoch() + 1h * hour
    Edition { events, tables, treasures, odds } = season.edition_at(moment)
    model.expect_published(model.Published { events, tables, treasures, odds }, design, moment)
  }
}

// Each table gives gold, or once in `weight + 1` draws calls the next. The last gives a dragon.
fn chain(tables: Int, weight: design.Weight) -> Design {
  var written = Map<Name, Entries>()
  for i in 0..tables {
    written["t{i}"] = [
      Entry { weight, gives: :reward("gold") },
      Entry { weight: 1, gives: :table("t{i + 1}") },
    ]
  }

  written["t{tables}"] = only("dragon")
  Design { tables: written, treasures: Map.of_pairs([("chest", Treasure { table: "t0" })]) }
}

test "a chance far too small for a float is still exact" {
  dragon = Season(chain(30, 999_999_999)).editions[0].odds["chest"].rewards["dragon"]
  expect dragon.ordinary_draw?.fraction == "1/1{"0".repeat(270)}"
  expect dragon.ordinary_draw?.percent == "<0.000001%"
}

test "tables can be nested as deep as there are tables" {
  expect Season(chain(499, 1)).editions[0].tables.size == 500
}

test "odds that would take too much work are refused" {
  expect Season(chain(40, 999_999_999)) fails Flaw { code: :too_large, .. }

  var wide = chest([])
  wide.tables["common"] = List.filled_by(1_000, _ => Entry { weight: 1, gives: :table("inner") })
  wide.tables["inner"] = List.filled_by(5_000, i => Entry { weight: 1, gives: :reward("r{i}") })
  expect Season(wide) fails Flaw { code: :too_large, .. }
}

// The cost only rises with the weights and the misses, so the last of these stands for all below
// it.
test "a year of weekly events fits, with weights up to a million and up to 89 misses" {
  set_time_limit(120s)
  (least_weight, after_misses) = each((1, 1), (999_901, 89))
  game = samples.weekly_game(Moment.epoch(), least_weight, after_misses)
  expect Season(game).editions.size == 51
}

test "a ramp and featured rewards each count toward the work" {
  names: List<Name> = List.filled_by(1_000, i => "r{i}")
  entries =
    List.filled_by(1_000, i => Entry { weight: 1_000_000 + i % 2, gives: :reward(names[i]) })
  var design = chest([])
  design.tables["common"] = entries
  design.tables["rare"] = only("r0")

  plain = Guarantee { rewards: Set.of(names[..500]), after_misses: 1_000, table: "rare" }
  design.treasures["chest"].guarantee = plain
  expect Season(design) succeeds

  for banner in [
    Guarantee { ..plain, ramp: Ramp { after_misses: 1, step: 1 } },
    Guarantee {
      ..plain,
      featured: Featured { rewards: Set.of(names[..1]), after_losses: 10, table: "rare" },
    },
  ] {
    design.treasures["chest"].guarantee = banner
    expect Season(design) fails Flaw { code: :too_large, .. }
  }
}
