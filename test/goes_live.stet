// Takes designs that nearly use up the work budget through the built server, with real sockets,
// files and time, and checks that the last goes live after a crash.
import exec
import json
import tasks
import web
import ./built { design, large, release, reward_name }

fn main() {
  api = built.producer()
  var server = built.start()

  // Apart from banners, these take the most time, the most working memory and the most to send.
  _ = release(api, design(treasures: 3, depth: 0, rewards: 4_000, after_misses: 1_000))
  _ = release(api, design(treasures: 1, depth: 498, rewards: 2_600, after_misses: none))
  last = release(api, design(treasures: 100, depth: 0, rewards: 1_420, after_misses: none))

  // The last one goes live ten seconds after it was scheduled, though the server was killed.
  _ = exec.stop(server, :kill, 0s)
  server = built.start()
  _ = tasks.sleep(10s)

  player = web.Client { site: web.site(built.url()) }
  for (response, percent) in [
    (player.request("/odds?places=2", large), "0.07%"),
    (player.request("/odds/c99?places=2", large), "0.07%"),
    (player.request("/tables", large), "0.070423%"),
    (player.request("/odds", large), "0.070423%"),
    (player.request("/odds/c99", large), "0.070423%"),
  ] {
    live = json.parse(response.body)
    chance = live.at("odds").at("c99").at("rewards").at(reward_name(1_419)).at("ordinary_draw")
    if live.at("release").text() != last { panic("the wrong release is live") }
    if chance.at("fraction").text() != "999999999/1419999999290" { panic("the odds are wrong") }
    if chance.at("percent").text() != percent { panic("the percentage is wrong") }
  }

  built.stop(server)
}
