// A scene runs the real server on a simulated network, disk and clock. This file starts one, and
// scenes/ has a file of them for each subject. They share scenes/steps.tests and
// scenes/designs.tests.
import server/access_test
import server/request_search
import server/scenarios { start, wait }
import ./scenes/designs { chest, chest_with_event }
import ./scenes/steps { designer, post_draft, producer, put_draft, release, release_body }

with scenarios

const tokens: List<Text> = [
  "DESIGNER_TOKENS=dee:[REDACTED]dee,dan:[REDACTED]dan",
  "PRODUCER_TOKENS=pat:[REDACTED]pat",
]

pub fn with_server(scene: fn()) { scenarios.run(main, settings: tokens, scene) }

// The same, but the server starts with these files in its data folder.
pub fn with_saved_data(files: [(Str, [u8])], scene: fn()) {
  scenarios.run(main, autostart: false, settings: tokens, () => {
    for (name, contents) in files { scenarios.write_file("data/{name}", contents) }
    start([])
    scene()
  })
}

// The whole team shares everything, so both of the search's customers are that team.
fn set_up_team(_name: Str) -> access_test.Customer {
  draft = post_draft(designer(), chest).text_at("id")
  _ = put_draft(designer(), draft, 1, chest_with_event())
  _ = producer().post("/releases", release_body(draft, none, revision: 2))
  wait(1m)
  _ = release(chest, Clock.now() + 1h)
  access_test.Customer { people: [producer(), designer()] }
}

test "no sequence of requests breaks a rule or causes a panic" (seed: request_search.Seed) {
  request_search.run(with_server, seed, set_up_team)
}
