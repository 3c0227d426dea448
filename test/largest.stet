// Takes the largest releases that the work budget allows through the built server, in the memory
// that README.md gives for them.
import exec
import json
import web
import ./built { Design, Entry, Event, Guarantee, Saved, Treasure, large, reward_name, save }

fn gives(reward: Text, weight: Int = 1) -> Entry { Entry { weight, gives: :reward(reward) } }

// Adds events that start a week apart, and each last so many weeks. Each combination of them gets a
// whole edition, even while they replace no table.
fn add_events(edit game: Design, count: Int, weeks: Int) {
  for k in 0..count {
    starts_at = Moment.epoch() + 24h * 7 * k
    game.events["w{k}"] = Event { starts_at, ends_at: starts_at + 24h * 7 * weeks }
  }
}

// This is the game that README.md sizes. Each treasure has 100 rewards and a guarantee, and each of
// 50 weekly events changes one weight.
fn many_treasures(treasures: Int) -> Design {
  var game = Design {}
  for i in 0..treasures {
    game.tables["t{i}"] = List.filled_by(100, at => gives("r{i}-{at}", weight: at + 1))
    game.tables["j{i}"] = [gives("r{i}-0")]
    guarantee = Guarantee { rewards: ["r{i}-0"], after_misses: 49, table: "j{i}" }
    game.treasures["c{i}"] = Treasure { table: "t{i}", guarantee }
  }

  add_events(edit game, 50, weeks: 1)
  for k in 0..50 {
    table = "t{k % treasures}"
    var entries = copy game.tables[table]
    entries[0].weight = k + 2
    game.events["w{k}"].tables[table] = entries
  }

  game
}

// This takes the most disk, since each of 100 editions has all of the entries.
fn many_entries(per_table: Int) -> Design {
  var game = Design {}
  for name in ["a", "b"] {
    game.tables[name] = List.filled(per_table, gives(reward_name(0), weight: 1_000_000_000))
    game.treasures[name] = Treasure { table: name }
  }

  add_events(edit game, 50, weeks: 50)
  game
}

// This takes the most memory, since a guarantee's rewards are each named three times.
fn long_guarantees(prizes: Int) -> Design {
  rewards = List.filled_by(prizes, i => reward_name(i))
  var game = Design {}
  game.tables["dust"] = [gives("dust")]
  game.tables["rare"] = rewards.map(reward => gives(reward))
  guarantee = Guarantee { rewards, after_misses: 1, table: "rare" }
  for i in 0..10 {
    game.treasures["c{i}"] = Treasure { table: "dust", guarantee }
  }

  add_events(edit game, 10, weeks: 10)
  game
}

fn main() {
  api = built.producer()
  var server = built.start(memory: "1G")

  var releases = List<Text>()
  for at, (largest, too_large) in [
    (long_guarantees(855), long_guarantees(860)),
    (many_entries(2_995), many_entries(3_000)),
    (many_treasures(25), many_treasures(26)),
  ] {
    if not (api.send("/drafts/{save(api, too_large)}/odds", large) is :response(refusal)
        and refusal.status == 422) {
      panic("the budget allows more than README.md says")
    }

    draft = save(api, largest)
    _ = api.request("/drafts/{draft}/odds?places=2", large)
    body = json.object()
      .put("draft", draft)
      .put("revision", 1)
      .put("starts_at", "210{at}-01-01T00:00:00Z")
    releases.push(api.post_json<Saved>("/releases", body.finish()).id)
  }

  _ = exec.stop(server, :kill, 0s)
  server = built.start(memory: "1G")
  for id in releases {
    _ = api.request("/releases/{id}", large)
    _ = api.request("/releases/{id}", web.Request { method: "DELETE" })
  }

  built.stop(server)
}
