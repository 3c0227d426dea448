import ./figures { exact_text }

fn reward(weight: design.Weight, name: Name) -> Entry { Entry { weight, gives: :reward(name) } }
fn call(weight: design.Weight, name: Name) -> Entry { Entry { weight, gives: :table(name) } }

fn listed(odds: Odds) -> Text {
  lines = odds.shares.map((name, _) => {
    "{name} {odds.chance(name).map(chance => exact_text(chance)) else "never"}"
  })

  lines.join(", ")
}

test "a called table divides up the chance of the entry that calls it" {
  rare = Odds.of([reward(3, "sword"), reward(1, "dragon")], Map())
  common = Odds.of([reward(9, "gold"), call(1, "rare")], Map.of_pairs([("rare", rare)]))
  expect listed(common) == "gold 9/10, sword 3/40, dragon 1/40"
  expect common.chance("phoenix") is none
}

test "every way to get a reward counts toward its chance" {
  left = Odds.of([reward(1, "gem"), reward(2, "gold")], Map())
  right = Odds.of([reward(1, "gem"), reward(4, "gold")], Map())
  called = Map<Name, Odds>.of_pairs([("left", left), ("right", right)])
  both = Odds.of([call(1, "left"), call(1, "right"), reward(1, "gem"), call(1, "left")], called)
  expect listed(both) == "gem 7/15, gold 8/15"
}
