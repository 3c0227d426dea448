// Takes designs that nearly use up the work budget through the built server, with real sockets,
// files and time. The program's path is in PROGRAM, and its address in URL.
import exec
import json { Json }
import settings
import tasks
import web

const token = "the-producer's-token"

const large = web.Request { max_body: 64 << 20 }

data Saved is Json { id: Text }

fn start() -> exec.Child {
  program = settings.program("PROGRAM") else panic("PROGRAM isn't set")
  options = exec.Start {
    output: :pipe,
    error: :inherit,
    env: [
      exec.Variable { name: "DESIGNER_TOKENS", value: "dee:the-designer's-token" },
      exec.Variable { name: "PRODUCER_TOKENS", value: "pat:{token}" },
    ],
    overrides: exec.any_environment(),
  }

  :started(server) = exec.start(program, options) else panic("the server didn't start")
  if Exec.stream(server, :output)?.next() is none { panic("the server didn't start") }
  server
}

type Target = reward(Text) | table(Text)
data Entry { weight: Int, gives: Target }
data Ramp { after_misses: Int, step: Int }
data Featured { rewards: List<Text>, after_losses: Int, table: Text }

data Guarantee {
  rewards: List<Text>,
  after_misses: Int,
  table: Text,
  ramp: Ramp? = none,
  featured: Featured? = none,
}

data Treasure { table: Text, guarantee: Guarantee? }
data Design { tables: Map<Text, List<Entry>>, treasures: Map<Text, Treasure> }
data Draft is Json { title: Text, design: Design }

fn reward_name(number: Int) -> Text { "r{number}".pad_end(64, 'x') }

// Each treasure goes through up to `depth` tables, and then gives one of `rewards` that are about
// equally likely. No table's weights have a common factor, which would make it cheaper.
fn design(treasures: Int, depth: Int, rewards: Int, after_misses: Int?) -> Design {
  var tables = Map<Text, List<Entry>>()
  tables["rare"] = [Entry { weight: 1, gives: :reward(reward_name(0)) }]
  tables["t0"] = List.filled_by(rewards, i => Entry {
    weight: 1_000_000_000 - i % 2,
    gives: :reward(reward_name(i)),
  })

  for i in 1..=depth {
    tables["t{i}"] = [
      Entry { weight: 2, gives: :table("t{i - 1}") },
      Entry { weight: 1, gives: :reward(reward_name(0)) },
    ]
  }

  guarantee = after_misses.map(misses => Guarantee {
    rewards: [reward_name(0)],
    after_misses: misses,
    table: "rare",
  })

  treasure = Treasure { table: "t{depth}", guarantee }
  Design { tables, treasures: Map.of_pairs(List.filled_by(treasures, i => ("c{i}", treasure))) }
}

// Makes each treasure a banner, on which the first `prizes` rewards are guaranteed.
fn banners(take written: Design, prizes: Int, ramp: Ramp?, after_losses: Int) -> Design {
  for _, edit treasure in written.treasures {
    edit guarantee = treasure.guarantee else panic("a banner has a guarantee")
    guarantee.rewards = List.filled_by(prizes, i => reward_name(i))
    guarantee.ramp = ramp
    guarantee.featured = Featured { rewards: [reward_name(0)], after_losses, table: "rare" }
  }

  written
}

fn release(api: web.Client, take written: Design) -> Text {
  draft = api.post_json<Saved>("/drafts", json.encode(Draft { title: "Large", design: written })).id
  _ = api.request("/drafts/{draft}/odds", large)
  _ = api.request("/drafts/{draft}/odds?places=2", large)
  id = api.post_json<Saved>(
    "/releases",
    json.object().put("draft", draft).put("revision", 1).finish(),
  ).id
  _ = api.request("/releases/{id}", large)
  id
}

fn main() {
  url = settings.url("URL") else panic("URL isn't set")

  // Scripts get a build that isn't optimized, so this waits for as long as the server allows.
  auth = web.bearer_from_secret(copy token, url)
  api = web.Client { site: web.site(url), auth, timeout: 30s }
  var server = start()

  // These are the slowest banners, by their ramps and by their losses.
  ramped = design(treasures: 1, depth: 0, rewards: 240, after_misses: 1_000)
  _ = release(
    api,
    banners(ramped, prizes: 2, ramp: Ramp { after_misses: 1, step: 1 }, after_losses: 1),
  )
  losing = design(treasures: 3, depth: 0, rewards: 900, after_misses: 200)
  _ = release(api, banners(losing, prizes: 800, ramp: none, after_losses: 10))

  // Of other designs, these take the most time, the most working memory and the most to send.
  _ = release(api, design(treasures: 3, depth: 0, rewards: 4_000, after_misses: 1_000))
  _ = release(api, design(treasures: 1, depth: 498, rewards: 2_600, after_misses: none))
  last = release(api, design(treasures: 100, depth: 0, rewards: 1_420, after_misses: none))

  // The last one goes live ten seconds after it was scheduled, though the server was killed.
  _ = exec.stop(server, :kill, 0s)
  server = start()
  _ = tasks.sleep(10s)

  player = web.Client { site: web.site(url) }
  for (response, percent) in [
    (player.request("/odds?places=2", large), "0.07%"),
    (player.request("/odds/c99?places=2", large), "0.07%"),
    (player.request("/tables", large), "0.070423%"),
    (player.request("/odds", large), "0.070423%"),
    (player.request("/odds/c99", large), "0.070423%"),
  ] {
    live = json.parse(response.body)
    chance = live.at("odds").at("c99").at("rewards").at(reward_name(1_419)).at("ordinary_draw")
    if live.at("release").text() != last { panic("the wrong release is live") }
    if chance.at("fraction").text() != "999999999/1419999999290" { panic("the odds are wrong") }
    if chance.at("percent").text() != percent { panic("the percentage is wrong") }
  }

  if exec.stop(server, :term, 10s) is not :exited(0) { panic("the server didn't stop cleanly") }
}
