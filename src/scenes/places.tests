// Asking for percentages with fewer decimal places.
import json
import tasks
import server/scenarios { Reply, anonymous, wait }
import ../design { Design, Entry, Treasure }
import ../main { with_saved_data, with_server }
import ../model
import ../shortening { Places }
import ./designs { shop_chest, wish }
import ./steps { designer, dragon_chance, go_live, post_draft, producer, release, release_body }

with scenarios

// One field of each of a treasure's rewards, in the order of `rewards`.
fn column(reply: Reply, treasure: Str, rewards: Str, field: Str) -> Text {
  rewards.words().map(reward => reply.text_at("odds.{treasure}.rewards.{reward}.{field}")).join(" ")
}

fn expect_chest_in_two_places(reply: Reply) {
  expect column(reply, "chest", "gold sword dragon", "overall_percent") == "89.09% 7.42% 3.48%"
  expect column(reply, "chest", "gold sword dragon", "ordinary_draw.percent") == "90% 7.5% 2.5%"
  expect reply.text_at("odds.chest.guarantee.overall_percent") == "3.48%"
}

// Checks that `places` rounds each percentage in these routes' replies, and changes no other byte.
fn expect_only_rounded(paths: [Text], places: Places) {
  for path in paths {
    published = designer().get(path)
    shorter = designer().get("{path}{if path.has('?') { "&" } else { "?" }}places={places}")
    expect shorter.status() == published.status()
    expect shorter.body == model.with_places(published.body, places)
  }
}

const bad_places: List<Text> = ["7", "-1", "1.5", "two", "", "99999999999999999999"]

test "a shop gets the places that it asks for, and everyone else still gets six" {
  with_server(() => {
    go_live(shop_chest)
    paths = ["/odds/chest", "/odds", "/tables", "/live"]
    before = paths.map(path => anonymous().get(path).body)

    two = anonymous().get("/odds/chest?places=2")
    expect_chest_in_two_places(two)
    expect anonymous().get("/odds?places=2").body == two.body

    whole = anonymous().get("/odds/chest?places=0")
    expect column(whole, "chest", "gold sword dragon", "ordinary_draw.percent") == "90% 8% 3%"
    expect column(whole, "chest", "gold sword dragon", "overall_percent") == "89% 7% 3%"
    expect whole.json_at("odds.chest.rewards.dragon")
      == `{"ordinary_draw":{"fraction":"1/40","percent":"3%"},`
        + `"guaranteed_draw":{"fraction":"1/1","percent":"100%"},`
        + `"overall_percent":"3%","expected_draws":"28.72","longest_wait":50}`

    for path in ["/odds/chest", "/odds/chest?places=6", "/tables?places=2"] {
      expect column(anonymous().get(path), "chest", "dragon", "overall_percent") == "3.481836%"
    }

    for at, path in paths {
      expect anonymous().get(path).body == before[at]
      expect anonymous().get("{path}?places=6").body == before[at]
      for places in bad_places + ["2"] {
        reply = anonymous().get("{path}?places={places}")
        if not path.starts_with("/odds") {
          expect reply.body == before[at]
        } else if places != "2" {
          expect reply.status() == 400
        }
      }
    }
  })
}

test "a preview shows what the shop will, and leaves the release its six places" {
  with_server(() => {
    draft = post_draft(designer(), shop_chest).text_at("id")
    path = "/drafts/{draft}/odds"
    before = designer().get(path)

    two = designer().get("{path}?places=2")
    expect two.json_at("editions.0.events") == "[]"
    expect two.text_at("editions.0.odds.chest.rewards.dragon.overall_percent") == "3.48%"
    expect two.json_at("editions.1.events") == `["gold-rush"]`
    expect two.text_at("editions.1.odds.chest.rewards.dragon.overall_percent") == "5.42%"
    expect two.text_at("editions.1.odds.chest.rewards.sword.overall_percent") == "14.93%"

    for places in bad_places {
      expect designer().get("{path}?places={places}").status() == 400
    }

    for query in ["", "?places=6"] { expect designer().get("{path}{query}").body == before.body }

    id = producer().post("/releases", release_body(draft, none)).text_at("id")
    wait(1m)
    expect designer().get("/releases/{id}?places=2").json_at("editions")
      == before.json_at("editions")
    expect anonymous().get("/odds?places=2").json_at("odds") == two.json_at("editions.0.odds")
  })
}

test "readers who ask for different places at once each get their own" {
  with_server(() => {
    go_live(shop_chest)
    queries = ["?places=0", "", "?places=2", "?places=6"]
    replies =
      simulate(only: [], () => tasks.map_index(4, i => anonymous().get("/odds{queries[i]}")))
    expect replies.map(reply => column(reply, "chest", "dragon", "overall_percent"))
      == ["3%", "3.481836%", "3.48%", "3.481836%"]
  })
}

test "all of a banner's percentages are shortened" {
  with_server(() => {
    go_live(wish())
    reply = anonymous().get("/odds/wish?places=1")
    guarantee = "odds.wish.guarantee"
    expect [0, 15, 16].map(row => reply.text_at("{guarantee}.ramp.{row}.percent"))
      == ["6.6%", "96%", "100%"]
    expect reply.text_at("{guarantee}.overall_percent") == "1.6%"
    expect reply.text_at("{guarantee}.featured.overall_percent") == "1.1%"
    expect ["ordinary_draw", "guaranteed_draw", "featured_draw"].map(
      kind => column(reply, "wish", "star", "{kind}.percent")
    ) == ["0.3%", "50%", "100%"]
    expect column(reply, "wish", "star old dust", "overall_percent") == "1.1% 0.5% 98.4%"
  })
}

// A treasure, urn, that gives r0, r1 and so on with these weights.
fn urn(weights: [Int]) -> Text {
  entries = List.filled_by(weights.size, i => Entry { weight: weights[i], gives: :reward("r{i}") })
  json.encode(Design {
    tables: Map.of_pairs([("all", entries)]),
    treasures: Map.of_pairs([("urn", Treasure { table: "all", guarantee: none })]),
  })
}

fn urn_percents(rewards: Str, query: Str) -> Text {
  reply = anonymous().get("/odds/urn{query}")
  percents = column(reply, "urn", rewards, "ordinary_draw.percent")
  expect column(reply, "urn", rewards, "overall_percent") == percents
  percents
}

test "each figure is rounded by itself, from the one that's published" {
  with_server(() => {
    go_live(urn([1, 1, 1]))
    expect urn_percents("r0 r1 r2", "?places=2") == "33.33% 33.33% 33.33%"
    expect column(anonymous().get("/odds?places=2"), "urn", "r0 r1 r2", "ordinary_draw.fraction")
      == "1/3 1/3 1/3"

    go_live(urn([1_249_996, 998_750_004]))
    expect urn_percents("r0 r1", "") == "0.125% 99.875%"
    expect urn_percents("r0 r1", "?places=2") == "0.13% 99.88%"
  })
}

test "fewer places don't make a reward look impossible, or certain" {
  with_server(() => {
    go_live(urn([1, 99_999]))
    expect urn_percents("r0 r1", "?places=3") == "0.001% 99.999%"
    expect urn_percents("r0 r1", "?places=2") == "<0.01% >99.99%"
    expect urn_percents("r0 r1", "?places=0") == "<1% >99%"

    go_live(urn([1, 1_000_000_000]))
    expect urn_percents("r0 r1", "?places=6") == "<0.000001% >99.999999%"
    expect urn_percents("r0 r1", "?places=2") == "<0.01% >99.99%"
  })
}

test "places changes nothing but the percentages of a banner, or of a refusal" {
  with_server(() => {
    draft = release(wish(), none).text_at("draft")
    flawed = post_draft(designer(), wish().replace(`"table": "promo"`, `"table": "five"`))
    wait(1m)
    previews = [draft, flawed.text_at("id"), "missing"].map(id => "/drafts/{id}/odds")
    for places in 0..=6 {
      expect_only_rounded(previews + ["/odds", "/odds/wish", "/odds/missing"], places)
    }
  })
}

test "places changes nothing but the percentages of a generated design" (
  plan: model.Plan,
  places: Places,
) {
  with_server(() => {
    origin = Clock.now() + 1h
    design = plan.design(origin)
    draft = post_draft(designer(), json.encode(design)).text_at("id")
    _ = producer().post("/releases", release_body(draft, origin))
    wait(1h * (model.last_hour + 2))

    var paths: List<Text> = ["/drafts/{draft}/odds"]
    for hour in 0..=model.last_hour { paths.push("/odds?at={origin + 1h * hour}") }
    for name, _ in design.treasures { paths.push("/odds/{name}") }
    expect_only_rounded(paths, places)
  })
}

// The data of the build before `places`, once it had released `shop_chest` for 2027-02-01, and a
// chest with rarer dragons for 2027-02-15.
const replaced_chest_data: [(Str, [u8])] = embed "../earlier-build/replaced-chest/"

test "a past release that an earlier build saved can be had with fewer places" {
  with_saved_data(replaced_chest_data, () => {
    listed = designer().get("/releases")
    (second, first) = (listed.text_at("releases.0.id"), listed.text_at("releases.1.id"))

    past = anonymous().get("/odds/chest?places=2&at=2027-02-01T00:00:00Z")
    expect past.text_at("release") == first
    expect_chest_in_two_places(past)

    now = anonymous().get("/odds/chest?places=2")
    expect now.text_at("release") == second and dragon_chance(now) == "1/80"
    expect_only_rounded(["/odds/chest", "/odds/chest?at=2027-02-01T00:00:00Z"], 2)
  })
}
