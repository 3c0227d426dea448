import ./design { Entries, Entry, Guarantee, Treasure }

fn only(reward: Name) -> Entries { [Entry { weight: 1, gives: :reward(reward) }] }

fn event(starts: Int, ends: Int, table: Name, reward: Name) -> Event {
  Event {
    starts_at: Moment.from_ms(starts),
    ends_at: Moment.from_ms(ends),
    tables: Map.of_pairs([(table, only(reward))]),
  }
}

// The chest gives gold, until its guarantee gives a dragon.
fn chest(events: [(Name, Event)], guaranteed: [Name] = ["dragon"]) -> Design {
  guarantee = Guarantee { rewards: Set.of(guaranteed), after_misses: 9, table: "rare" }
  Design {
    tables: Map.of_pairs([("common", only("gold")), ("rare", only("dragon"))]),
    treasures: Map.of_pairs([("chest", Treasure { table: "common", guarantee })]),
    events: Map.of_pairs(events),
  }
}

fn rewards_at(season: Season, ms: Int) -> Text {
  season.edition_at(Moment.from_ms(ms)).odds["chest"].rewards.keys().join(" ")
}

test "events overlap and follow each other, in whatever order they're listed" {
  season = Season(
    chest(
      [
        ("winter", event(30, 40, "common", "snow")),
        ("fire", event(20, 35, "rare", "phoenix")),
        ("fall", event(10, 30, "common", "candy")),
      ],
      guaranteed: ["dragon", "phoenix"],
    )
  )

  for ms in 0..50 {
    common = if 10 <= ms < 30 { "candy" } else if 30 <= ms < 40 { "snow" } else { "gold" }
    rare = if 20 <= ms < 35 { "phoenix" } else { "dragon" }
    expect rewards_at(season, ms) == "{common} {rare}"
  }

  expect season.editions.size == 5
}

test "an event can't break a guarantee" {
  expect Season(chest([("sale", event(10, 20, "rare", "gold"))])) fails Flaw {
    code: :broken_guarantee,
    during: ["sale"],
    ..,
  }
}

test "a flaw is found even if it takes two events together" {
  var design =
    chest([("a", event(10, 20, "rare", "dragon")), ("b", event(19, 30, "spare", "gold"))])
  design.tables["spare"] = only("dragon")
  design.events["a"].tables["rare"] = [Entry { weight: 1, gives: :table("spare") }]
  expect Season(design) fails Flaw { code: :broken_guarantee, during: ["a", "b"], .. }
}

test "two events can't replace one table at once, and none can replace a missing table" {
  clash = chest([("a", event(10, 20, "common", "candy")), ("b", event(19, 30, "common", "snow"))])
  expect Season(clash) fails Flaw { code: :clashing_events, during: ["a", "b"], .. }
  expect Season(chest([("a", event(10, 20, "comon", "candy"))])) fails Flaw {
    code: :unknown_table,
    ..,
  }
}

test "a guarantee can't list a reward that never comes" {
  expect Season(chest([], guaranteed: ["dragon", "unicorn"])) fails Flaw {
    code: :unreachable_reward,
    ..,
  }
}
