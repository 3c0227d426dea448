// What the scripts share. The built program's path is in PROGRAM, and its address in URL.
import exec
import json { Json }
import settings
import web

const token = "the-producer's-token"

pub const large = web.Request { max_body: 128 << 20 }

pub data Saved is Json { id: Text }

pub fn start(memory: Text? = none) -> exec.Child {
  program = settings.program("PROGRAM") else panic("PROGRAM isn't set")
  var env: List<exec.Variable> = [
    exec.Variable { name: "DESIGNER_TOKENS", value: "dee:the-designer's-token" },
    exec.Variable { name: "PRODUCER_TOKENS", value: "pat:{token}" },
  ]

  if memory is some(value) { env.push(exec.Variable { name: "STET_MEMORY", value }) }
  options = exec.Start { output: :pipe, error: :inherit, env, overrides: exec.any_environment() }
  :started(server) = exec.start(program, options) else panic("the server didn't start")
  if Exec.stream(server, :output)?.next() is none { panic("the server didn't start") }
  server
}

pub fn stop(take server: exec.Child) {
  if exec.stop(server, :term, 10s) is not :exited(0) { panic("the server didn't stop cleanly") }
}

pub fn url() -> Url { settings.url("URL") else panic("URL isn't set") }

// Scripts get a build that isn't optimized, so this waits for as long as the server allows.
pub fn producer() -> web.Client {
  web.Client {
    site: web.site(url()),
    auth: web.bearer_from_secret(copy token, url()),
    timeout: 30s,
  }
}

pub type Target = reward(Text) | table(Text)
pub data Entry { weight: Int, gives: Target }
pub data Ramp { after_misses: Int, step: Int }
pub data Featured { rewards: List<Text>, after_losses: Int, table: Text }

pub data Guarantee {
  rewards: List<Text>,
  after_misses: Int,
  table: Text,
  ramp: Ramp? = none,
  featured: Featured? = none,
}

pub data Treasure { table: Text, guarantee: Guarantee? = none }
pub data Event { starts_at: Moment, ends_at: Moment, tables: Map<Text, List<Entry>> = Map() }

pub data Design {
  tables: Map<Text, List<Entry>> = Map(),
  treasures: Map<Text, Treasure> = Map(),
  events: Map<Text, Event> = Map(),
}

data Draft is Json { title: Text, design: Design }

pub fn reward_name(number: Int) -> Text { "r{number}".pad_end(64, 'x') }

// Each treasure goes through up to `depth` tables, and then gives one of `rewards` that are about
// equally likely. No table's weights have a common factor, which would make it cheaper.
pub fn design(treasures: Int, depth: Int, rewards: Int, after_misses: Int?) -> Design {
  var tables = Map<Text, List<Entry>>()
  tables["rare"] = [Entry { weight: 1, gives: :reward(reward_name(0)) }]
  tables["t0"] = List.filled_by(rewards, i => Entry {
    weight: 1_000_000_000 - i % 2,
    gives: :reward(reward_name(i)),
  })

  for i in 1..=depth {
    tables["t{i}"] = [
      Entry { weight: 2, gives: :table("t{i - 1}") },
      Entry { weight: 1, gives: :reward(reward_name(0)) },
    ]
  }

  guarantee = after_misses.map(misses => Guarantee {
    rewards: [reward_name(0)],
    after_misses: misses,
    table: "rare",
  })

  treasure = Treasure { table: "t{depth}", guarantee }
  Design { tables, treasures: Map.of_pairs(List.filled_by(treasures, i => ("c{i}", treasure))) }
}

pub fn save(api: web.Client, take written: Design) -> Text {
  api.post_json<Saved>("/drafts", json.encode(Draft { title: "Large", design: written })).id
}

pub fn release(api: web.Client, take written: Design) -> Text {
  draft = save(api, written)
  _ = api.request("/drafts/{draft}/odds", large)
  _ = api.request("/drafts/{draft}/odds?places=2", large)
  id = api.post_json<Saved>(
    "/releases",
    json.object().put("draft", draft).put("revision", 1).finish(),
  ).id
  _ = api.request("/releases/{id}", large)
  id
}
