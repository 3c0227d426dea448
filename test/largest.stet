// Takes the largest releases that the work budget allows through the built server, in the memory
// that README.md gives for them. The program's path is in PROGRAM, and its address in URL.
import exec
import json { Json }
import settings
import web

const token = "the-producer's-token"

const large = web.Request { max_body: 128 << 20 }

data Saved is Json { id: Text }

fn start() -> exec.Child {
  program = settings.program("PROGRAM") else panic("PROGRAM isn't set")
  options = exec.Start {
    output: :pipe,
    error: :inherit,
    env: [
      exec.Variable { name: "DESIGNER_TOKENS", value: "dee:the-designer's-token" },
      exec.Variable { name: "PRODUCER_TOKENS", value: "pat:{token}" },
      exec.Variable { name: "STET_MEMORY", value: "1G" },
    ],
    overrides: exec.any_environment(),
  }

  :started(server) = exec.start(program, options) else panic("the server didn't start")
  if Exec.stream(server, :output)?.next() is none { panic("the server didn't start") }
  server
}

type Target = reward(Text) | table(Text)
data Entry { weight: Int, gives: Target }
data Guarantee { rewards: List<Text>, after_misses: Int, table: Text }
data Treasure { table: Text, guarantee: Guarantee? = none }
data Event { starts_at: Moment, ends_at: Moment, tables: Map<Text, List<Entry>> = Map() }

data Design {
  tables: Map<Text, List<Entry>> = Map(),
  treasures: Map<Text, Treasure> = Map(),
  events: Map<Text, Event> = Map(),
}

data Draft is Json { title: Text, design: Design }

fn long_name(number: Int) -> Text { "r{number}".pad_end(64, 'x') }
fn gives(reward: Text, weight: Int = 1) -> Entry { Entry { weight, gives: :reward(reward) } }

// Adds events that start a week apart, and each last so many weeks.
fn Design.add_events(edit self, count: Int, weeks: Int) {
  for k in 0..count {
    starts_at = Moment.epoch() + 24h * 7 * k
    @events["w{k}"] = Event { starts_at, ends_at: starts_at + 24h * 7 * weeks }
  }
}

// Each treasure has 100 rewards and a guarantee, and there are 50 weekly events.
fn weekly_game(treasures: Int) -> Design {
  var game = Design {}
  for i in 0..treasures {
    game.tables["t{i}"] = List.filled_by(100, at => gives("r{i}-{at}", weight: at + 1))
    game.tables["j{i}"] = [gives("r{i}-0")]
    guarantee = Guarantee { rewards: ["r{i}-0"], after_misses: 49, table: "j{i}" }
    game.treasures["c{i}"] = Treasure { table: "t{i}", guarantee }
  }

  game.add_events(50, weeks: 1)
  game
}

// This takes the most disk, since each of 100 editions has all of the entries.
fn many_entries(per_table: Int) -> Design {
  var game = Design {}
  for name in ["a", "b"] {
    game.tables[name] = List.filled(per_table, gives(long_name(0), weight: 1_000_000_000))
    game.treasures[name] = Treasure { table: name }
  }

  game.add_events(50, weeks: 50)
  game
}

// This takes the most memory, since a guarantee's rewards are each named three times.
fn long_guarantees(prizes: Int) -> Design {
  rewards = List.filled_by(prizes, i => long_name(i))
  var game = Design {}
  game.tables["dust"] = [gives("dust")]
  game.tables["rare"] = rewards.map(reward => gives(reward))
  guarantee = Guarantee { rewards, after_misses: 1, table: "rare" }
  for i in 0..10 {
    game.treasures["c{i}"] = Treasure { table: "dust", guarantee }
  }

  game.add_events(10, weeks: 10)
  game
}

fn save(api: web.Client, take design: Design) -> Text {
  api.post_json<Saved>("/drafts", json.encode(Draft { title: "Largest", design })).id
}

fn main() {
  url = settings.url("URL") else panic("URL isn't set")

  // Scripts get a build that isn't optimized, so this waits for as long as the server allows.
  auth = web.bearer_from_secret(copy token, url)
  api = web.Client { site: web.site(url), auth, timeout: 30s }
  var server = start()

  var releases = List<Text>()
  for at, (largest, too_large) in [
    (long_guarantees(855), long_guarantees(860)),
    (many_entries(2_995), many_entries(3_000)),
    (weekly_game(25), weekly_game(26)),
  ] {
    if not (api.send("/drafts/{save(api, too_large)}/odds", large) is :response(refusal)
        and refusal.status == 422) {
      panic("the budget allows more than README.md says")
    }

    draft = save(api, largest)
    _ = api.request("/drafts/{draft}/odds?places=2", large)
    body = json.object()
      .put("draft", draft)
      .put("revision", 1)
      .put("starts_at", "210{at}-01-01T00:00:00Z")
    releases.push(api.post_json<Saved>("/releases", body.finish()).id)
  }

  _ = exec.stop(server, :kill, 0s)
  server = start()
  for id in releases {
    _ = api.request("/releases/{id}", large)
    _ = api.request("/releases/{id}", web.Request { method: "DELETE" })
  }

  if exec.stop(server, :term, 10s) is not :exited(0) { panic("the server didn't stop cleanly") }
}
