// These tests run the real server on a simulated network, disk and clock.
import json
import tasks
import time
import server/access_test
import server/request_search
import server/scenarios { Reply, anonymous, kill, start, wait }
import ./design { Design, Entries, Entry, Event, Name, Treasure }
import ./fraction { Places }
import ./model
import ./samples
import ./scenes/designs {
  chest, chest_with_event, shop_chest, wish, wish_featured, wish_ramp, with_wish_event,
}
import ./scenes/steps {
  designer, dragon_chance, go_live, post_draft, preview, producer, put_draft, release, release_body,
  set_clock, today,
}

with scenarios

const tokens: List<Text> = [
  "DESIGNER_TOKENS=dee:secret-token-of-dee,dan:secret-token-of-dan",
  "PRODUCER_TOKENS=pat:secret-token-of-pat",
]

pub fn with_server(scene: fn()) { scenarios.run(main, settings: tokens, scene) }

// The same, but the server starts with these files in its data folder.
pub fn with_saved_data(files: [(Str, [u8])], scene: fn()) {
  scenarios.run(main, autostart: false, settings: tokens, () => {
    for (name, contents) in files { scenarios.write_file("data/{name}", contents) }
    start([])
    scene()
  })
}

// The whole team shares everything, so both of the search's customers are that team.
fn set_up_team(_name: Str) -> access_test.Customer {
  draft = post_draft(designer(), chest).text_at("id")
  _ = put_draft(designer(), draft, 1, chest_with_event())
  _ = producer().post("/releases", release_body(draft, none, revision: 2))
  wait(1m)
  _ = release(chest, Clock.now() + 1h)
  access_test.Customer { people: [producer(), designer()] }
}

test "no sequence of requests breaks a rule or causes a panic" (seed: request_search.Seed) {
  request_search.run(with_server, seed, set_up_team)
}

// The most draws, the overall percentage and the expected draws, of a guarantee or of a reward.
fn wish_waits(path: Str) -> Text {
  (reply, at) = (anonymous().get("/odds/wish"), "odds.wish.{path}")
  most = if path.starts_with("guarantee") { "within_draws" } else { "longest_wait" }
  averages = ["overall_percent", "expected_draws"].map(field => reply.text_at("{at}.{field}"))
  "{reply.json_at("{at}.{most}")} {averages.join(" ")}"
}

fn ramp_rows() -> List<Text> {
  (reply, ramp) = (anonymous().get("/odds/wish"), "odds.wish.guarantee.ramp")
  List.filled_by(reply.int_at("{ramp}.size"), i => reply.json_at("{ramp}.{i}"))
}

test "a ramp makes the top prize come sooner" {
  with_server(() => {
    go_live(wish(""))
    expect wish_waits("rewards.star") == "null 0.717362% 139.4"

    go_live(wish(wish_ramp))
    expect wish_waits("guarantee") == "90 1.604959% 62.31"
    expect wish_waits("rewards.star") == "null 0.80248% 124.61"
    tables = anonymous().get("/tables")
    expect tables.json_at("treasures.wish.guarantee.ramp") == `{"after_misses":73,"step":600}`
    expect not tables.contains("promo")

    rows = ramp_rows()
    expect rows.size == 17
    expect rows[0] == `{"misses":73,"fraction":"1641/25000","percent":"6.564%"}`
    expect rows[15] == `{"misses":88,"fraction":"12003/12500","percent":"96.024%"}`
    expect rows[16] == `{"misses":89,"fraction":"1/1","percent":"100%"}`
  })
}

test "a steep ramp shortens the guarantee" {
  with_server(() => {
    go_live(wish(wish_ramp).replace(`"step": 600`, `"step": 2500`))
    expect wish_waits("guarantee") == "77 1.648065% 60.68"
    expect ramp_rows() == [
      `{"misses":73,"fraction":"509/2000","percent":"25.45%"}`,
      `{"misses":74,"fraction":"503/1000","percent":"50.3%"}`,
      `{"misses":75,"fraction":"1503/2000","percent":"75.15%"}`,
      `{"misses":76,"fraction":"1/1","percent":"100%"}`,
    ]
  })
}

test "a banner's numbers may reach each of their limits, but not pass one" {
  with_server(() => {
    for (field, usual, most, too_far) in [
      ("after_misses", 73, 1, 0),
      ("after_misses", 73, 88, 89),
      ("step", 600, 1, 0),
      ("step", 600, 10_000, 10_001),
      ("after_losses", 1, 1, 0),
      ("after_losses", 1, 10, 11),
    ] {
      (name, written) = ("\"{field}\"", "\"{field}\": {usual}")
      expect preview(wish().replace(written, "{name}: {most}")).status() == 200
      expect post_draft(designer(), wish().replace(written, "{name}: {too_far}")).status() == 400
    }

    for (count, status) in [(0, 400), (1_000, 201), (1_001, 400)] {
      rewards = json.encode(List.filled_by(count, i => "r{i}"))
      expect post_draft(designer(), wish().replace(`["star"]`, rewards)).status() == status
    }
  })
}

test "a banner is refused if its featured table could lose, or is missing" {
  with_server(() => {
    for (design, code, during) in [
      (wish().replace(`["star"]`, `["star", "dust"]`), "broken_guarantee", "[]"),
      (wish().replace(`"table": "promo"`, `"table": "five"`), "broken_guarantee", "[]"),
      (with_wish_event(wish(), "sale", "promo", "old"), "broken_guarantee", `["sale"]`),
      (wish().replace(`"table": "promo"`, `"table": "missing"`), "unknown_table", "[]"),
    ] {
      for refusal in [preview(design), release(design, none)] {
        expect refusal.status() == 422 and refusal.text_at("error") == code
        expect refusal.json_at("during") == during
      }
    }
  })
}

// A reward's chances in an ordinary, a guaranteed and a featured draw.
fn wish_chances(reward: Str) -> Text {
  reply = json.parse(anonymous().get("/odds/wish").body)
  line = reply.at("odds").at("wish").at("rewards").at(reward)
  kinds = ["ordinary_draw", "guaranteed_draw", "featured_draw"]
  kinds.map(kind => line.at(kind).at("fraction").as_text() else "-").join(" ")
}

fn expect_wish_odds() {
  expect anonymous().get("/odds/wish").json_at("odds.wish.guarantee.featured.any_of") == `["star"]`
  expect wish_waits("guarantee") == "90 1.604959% 62.31"
  expect wish_waits("guarantee.featured") == "180 1.069973% 93.46"
  expect wish_waits("rewards.star") == "180 1.069973% 93.46"
  expect wish_waits("rewards.old") == "null 0.534986% 124.61"
  expect wish_waits("rewards.dust") == "null 98.395041% 1.01"
  expect wish_chances("star") == "3/1000 1/2 1/1" and wish_chances("old") == "3/1000 1/2 -"

  rows = ramp_rows()
  expect rows.size == 17
  expect rows[0] == `{"misses":73,"fraction":"1641/25000","percent":"6.564%"}`
  expect rows[15] == `{"misses":88,"fraction":"12003/12500","percent":"96.024%"}`
  expect rows[16] == `{"misses":89,"fraction":"1/1","percent":"100%"}`
}

test "a banner is published with both of its parts and all of its tables" {
  with_server(() => {
    go_live(wish())
    for _ in 0..2 {
      tables = anonymous().get("/tables")
      expect json.decode<model.Published>(tables.body).tables == json.decode<Design>(wish()).tables
      expect tables.json_at("treasures.wish.guarantee")
        == `{"rewards":["star","old"],"after_misses":89,"table":"five",`
          + `"ramp":{"after_misses":73,"step":600},`
          + `"featured":{"rewards":["star"],"after_losses":1,"table":"promo"}}`
      expect_wish_odds()
      kill()
      start([])
    }
  })
}

test "a banner only names a featured reward while it can be won" {
  with_server(() => {
    go_live(with_wish_event(wish().replace(`["star"`, `["moon", "star"`), "rerun", "promo", "moon"))
    for path in ["/live", "/tables", "/odds", "/odds/wish"] {
      expect not anonymous().get(path).contains("moon")
    }

    expect_wish_odds()

    wait(24h)
    expect wish_waits("guarantee.featured") == "180 1.069973% 93.46"
    for reward in ["moon", "star"] {
      expect wish_waits("rewards.{reward}") == "null 0.534986% 186.92"
    }

    tables = anonymous().get("/tables")
    expect tables.json_at("odds.wish.guarantee.featured.any_of") == `["moon","star"]`
    expect tables.json_at("treasures.wish.guarantee.rewards") == `["moon","star","old"]`
    expect tables.json_at("treasures.wish.guarantee.featured.rewards") == `["moon","star"]`
    expect wish_chances("moon") == "- - 1/1" and wish_chances("star") == "3/1000 1/2 -"
  })
}

test "a featured reward is owed without a ramp, or after more losses" {
  with_server(() => {
    go_live(wish(wish_featured))
    expect wish_waits("guarantee") == "90 1.434724% 69.7"
    expect wish_waits("rewards.star") == "180 0.956483% 104.55"

    go_live(
      wish()
        .replace(`"step": 600`, `"step": 2500`)
        .replace(`"after_losses": 1`, `"after_losses": 2`)
    )
    expect ramp_rows().size == 4 and wish_waits("guarantee") == "77 1.648065% 60.68"
    for path in ["guarantee.featured", "rewards.star"] {
      expect wish_waits(path) == "231 0.941751% 106.19"
    }

    expect wish_waits("rewards.old") == "null 0.706313% 121.35"
  })
}

test "a reward that's only ever owed has its waits, and so does the loss that earns it" {
  design = wish()
    .replace(`"weight": 994`, `"weight": 3`)
    .replace(`"weight": 6, "gives": {"table": "five"}`, `"weight": 1, "gives": {"reward": "old"}`)
    .replace(`{"weight": 1, "gives": {"reward": "star"}}, `, "")
    .replace(`"after_misses": 89`, `"after_misses": 2`)
    .replace(`"after_misses": 73, "step": 600`, `"after_misses": 1, "step": 5000`)
  with_server(() => {
    go_live(design)
    expect ramp_rows() == [
      `{"misses":1,"fraction":"5/8","percent":"62.5%"}`,
      `{"misses":2,"fraction":"1/1","percent":"100%"}`,
    ]

    expect wish_waits("guarantee") == "3 49.230769% 2.03"
    expect wish_chances("star") == "- - 1/1" and wish_waits("rewards.star") == "6 24.615385% 4.06"
    expect wish_waits("rewards.old") == "6 24.615385% 2.03"
    expect wish_waits("rewards.dust") == "null 50.769231% 1.33"
  })
}

test "an event that takes away the losses doesn't shorten the featured promise" {
  with_server(() => {
    go_live(with_wish_event(wish(), "lucky", "five", "star"))
    wait(24h)
    expect anonymous().get("/odds/wish").json_at("odds.wish.guarantee.any_of") == `["star"]`
    expect wish_waits("rewards.star") == "90 1.604959% 62.31"
    expect wish_waits("guarantee.featured") == "180 1.604959% 62.31"
  })
}

// A table of 300 rewards, whose weights are 1 to 100.
fn filler(shift: Int) -> Entries {
  List.filled_by(300, i => Entry { weight: (i + shift) % 100 + 1, gives: :reward("r{i}") })
}

test "a game with five large banners and four events is accepted" {
  var game = Design { tables: Map(), treasures: Map() }
  for i in 0..5 {
    var named = wish().replace(`{"reward": "dust"}`, `{"table": "filler"}`)
    for name in ["top", "five", "promo", "filler", "wish"] {
      named = named.replace(name, "{name}-{i}")
    }

    banner = json.decode<Design>(named)
    for name, entries in banner.tables { game.tables[name] = entries }
    game.tables["filler-{i}"] = filler(0)
    game.treasures["wish-{i}"] = banner.treasures["wish-{i}"]
    if i > 0 {
      starts_at = today("12:00:00") + 48h * i
      tables = Map<Name, Entries>.of_pairs([("filler-{i}", filler(i))])
      game.events["event-{i}"] = Event { starts_at, ends_at: starts_at + 24h, tables }
    }
  }

  with_server(() => {
    expect preview(json.encode(game)).int_at("editions.size") == 5
    go_live(json.encode(game))
    expect anonymous().get("/odds").text_at("odds.wish-4.rewards.star.expected_draws") == "93.46"
  })
}

test "a year of weekly events is previewed, released and served" {
  set_time_limit(120s)
  first_week = time.parse("2040-01-01T00:00:00Z") else panic("it's a time")
  last_week = first_week + 24h * 7 * 49
  with_server(() => {
    draft = post_draft(designer(), json.encode(samples.weekly_game(first_week))).text_at("id")
    previewed = designer().get("/drafts/{draft}/odds")
    expect previewed.status() == 200
    editions = json.parse(previewed.body).at("editions").decode<List<model.Published>>()
    expect editions.size == 51 and editions[0].events == [] and editions[50].events == ["w49"]
    for (edition, i, fraction) in [(0, 9, "1/5050"), (50, 9, "1/100"), (50, 8, "1/5050")] {
      line = editions[edition].odds["c{i}"].rewards["r{i}-1"]
      expect line.ordinary_draw?.fraction == fraction and line.longest_wait == 50
    }

    expect producer().post("/releases", release_body(draft, none)).status() == 201
    set_clock(last_week + 1h)
    for is_restarted in [false, true] {
      if is_restarted {
        kill()
        start([])
      }

      for (query, edition) in [("?at={first_week - 1h}", 0), ("", 50)] {
        sent = json.decode<model.Published>(anonymous().get("/tables{query}").body)
        expect sent == editions[edition]
      }
    }
  })
}

// The urn calls 50 tables, and table i gives ai or bi with the weights that are returned for it.
fn fifty_pairs(weights: fn(Int) -> (Int, Int)) -> Text {
  var tables = Map<Name, Entries>()
  tables["all"] = List.filled_by(50, i => Entry { weight: 1, gives: :table("t{i + 1}") })
  for i in 1..=50 {
    (a, b) = weights(i)
    tables["t{i}"] = [
      Entry { weight: a, gives: :reward("a{i}") },
      Entry { weight: b, gives: :reward("b{i}") },
    ]
  }

  json.encode(Design { tables, treasures: Map.of_pairs([("urn", Treasure { table: "all" })]) })
}

test "equal weights give the same odds however large they are, and are published as written" {
  with_server(() => {
    design = fifty_pairs(i => (999_999_000 + i, 999_999_000 + i))
    previewed = preview(design)
    expect previewed.status() == 200
    odds = previewed.json_at("editions.0.odds")
    expect odds == preview(fifty_pairs(_ => (1, 1))).json_at("editions.0.odds")

    go_live(design)
    tables = anonymous().get("/tables")
    expect tables.json_at("odds") == odds
    expect [0, 1].map(at => tables.int_at("tables.t1.{at}.weight")) == [999_999_001, 999_999_001]
    for i in 1..=50 {
      for line in ["a", "b"].map(letter => "odds.urn.rewards.{letter}{i}") {
        expect tables.json_at("{line}.ordinary_draw") == `{"fraction":"1/100","percent":"1%"}`
        expect tables.text_at("{line}.expected_draws") == "100"
      }
    }
  })
}

test "chances that do need a huge denominator are refused" {
  with_server(() => {
    design = fifty_pairs(i => (1, 999_999_000 + i))
    for refusal in [preview(design), release(design, none)] {
      expect refusal.status() == 422 and refusal.text_at("error") == "too_large"
    }
  })
}

// One field of each of a treasure's rewards, in the order of `rewards`.
fn column(reply: Reply, treasure: Str, rewards: Str, field: Str) -> Text {
  rewards.words().map(reward => reply.text_at("odds.{treasure}.rewards.{reward}.{field}")).join(" ")
}

fn expect_chest_in_two_places(reply: Reply) {
  expect column(reply, "chest", "gold sword dragon", "overall_percent") == "89.09% 7.42% 3.48%"
  expect column(reply, "chest", "gold sword dragon", "ordinary_draw.percent") == "90% 7.5% 2.5%"
  expect reply.text_at("odds.chest.guarantee.overall_percent") == "3.48%"
}

const bad_places: List<Text> = ["7", "-1", "1.5", "two", "", "99999999999999999999"]

test "a shop gets the places that it asks for, and everyone else still gets six" {
  with_server(() => {
    go_live(shop_chest)
    paths = ["/odds/chest", "/odds", "/tables", "/live"]
    before = paths.map(path => anonymous().get(path).body)

    two = anonymous().get("/odds/chest?places=2")
    expect_chest_in_two_places(two)
    expect anonymous().get("/odds?places=2").body == two.body

    whole = anonymous().get("/odds/chest?places=0")
    expect column(whole, "chest", "gold sword dragon", "ordinary_draw.percent") == "90% 8% 3%"
    expect column(whole, "chest", "gold sword dragon", "overall_percent") == "89% 7% 3%"
    expect whole.json_at("odds.chest.rewards.dragon")
      == `{"ordinary_draw":{"fraction":"1/40","percent":"3%"},`
        + `"guaranteed_draw":{"fraction":"1/1","percent":"100%"},`
        + `"overall_percent":"3%","expected_draws":"28.72","longest_wait":50}`

    for path in ["/odds/chest", "/odds/chest?places=6", "/tables?places=2"] {
      expect column(anonymous().get(path), "chest", "dragon", "overall_percent") == "3.481836%"
    }

    for at, path in paths {
      expect anonymous().get(path).body == before[at]
      expect anonymous().get("{path}?places=6").body == before[at]
      for places in bad_places + ["2"] {
        reply = anonymous().get("{path}?places={places}")
        if not path.starts_with("/odds") {
          expect reply.body == before[at]
        } else if places != "2" {
          expect reply.status() == 400
        }
      }
    }
  })
}

test "a preview shows what the shop will, and leaves the release its six places" {
  with_server(() => {
    draft = post_draft(designer(), shop_chest).text_at("id")
    path = "/drafts/{draft}/odds"
    before = designer().get(path)

    two = designer().get("{path}?places=2")
    expect two.json_at("editions.0.events") == "[]"
    expect two.text_at("editions.0.odds.chest.rewards.dragon.overall_percent") == "3.48%"
    expect two.json_at("editions.1.events") == `["gold-rush"]`
    expect two.text_at("editions.1.odds.chest.rewards.dragon.overall_percent") == "5.42%"
    expect two.text_at("editions.1.odds.chest.rewards.sword.overall_percent") == "14.93%"

    for places in bad_places {
      expect designer().get("{path}?places={places}").status() == 400
    }

    for query in ["", "?places=6"] { expect designer().get("{path}{query}").body == before.body }

    id = producer().post("/releases", release_body(draft, none)).text_at("id")
    wait(1m)
    expect designer().get("/releases/{id}?places=2").json_at("editions")
      == before.json_at("editions")
    expect anonymous().get("/odds?places=2").json_at("odds") == two.json_at("editions.0.odds")
  })
}

test "readers who ask for different places at once each get their own" {
  with_server(() => {
    go_live(shop_chest)
    queries = ["?places=0", "", "?places=2", "?places=6"]
    replies =
      simulate(only: [], () => tasks.map_index(4, i => anonymous().get("/odds{queries[i]}")))
    expect replies.map(reply => column(reply, "chest", "dragon", "overall_percent"))
      == ["3%", "3.481836%", "3.48%", "3.481836%"]
  })
}

test "all of a banner's percentages are shortened" {
  with_server(() => {
    go_live(wish())
    reply = anonymous().get("/odds/wish?places=1")
    guarantee = "odds.wish.guarantee"
    expect [0, 15, 16].map(row => reply.text_at("{guarantee}.ramp.{row}.percent"))
      == ["6.6%", "96%", "100%"]
    expect reply.text_at("{guarantee}.overall_percent") == "1.6%"
    expect reply.text_at("{guarantee}.featured.overall_percent") == "1.1%"
    expect ["ordinary_draw", "guaranteed_draw", "featured_draw"].map(
      kind => column(reply, "wish", "star", "{kind}.percent")
    ) == ["0.3%", "50%", "100%"]
    expect column(reply, "wish", "star old dust", "overall_percent") == "1.1% 0.5% 98.4%"
  })
}

// A treasure, urn, that gives r0, r1 and so on with these weights.
fn urn(weights: [Int]) -> Text {
  entries = List.filled_by(weights.size, i => Entry { weight: weights[i], gives: :reward("r{i}") })
  json.encode(Design {
    tables: Map.of_pairs([("all", entries)]),
    treasures: Map.of_pairs([("urn", Treasure { table: "all", guarantee: none })]),
  })
}

fn urn_percents(rewards: Str, query: Str) -> Text {
  reply = anonymous().get("/odds/urn{query}")
  percents = column(reply, "urn", rewards, "ordinary_draw.percent")
  expect column(reply, "urn", rewards, "overall_percent") == percents
  percents
}

test "each figure is rounded by itself, from the one that's published" {
  with_server(() => {
    go_live(urn([1, 1, 1]))
    expect urn_percents("r0 r1 r2", "?places=2") == "33.33% 33.33% 33.33%"
    expect column(anonymous().get("/odds?places=2"), "urn", "r0 r1 r2", "ordinary_draw.fraction")
      == "1/3 1/3 1/3"

    go_live(urn([1_249_996, 998_750_004]))
    expect urn_percents("r0 r1", "") == "0.125% 99.875%"
    expect urn_percents("r0 r1", "?places=2") == "0.13% 99.88%"
  })
}

test "fewer places don't make a reward look impossible, or certain" {
  with_server(() => {
    go_live(urn([1, 99_999]))
    expect urn_percents("r0 r1", "?places=3") == "0.001% 99.999%"
    expect urn_percents("r0 r1", "?places=2") == "<0.01% >99.99%"
    expect urn_percents("r0 r1", "?places=0") == "<1% >99%"

    go_live(urn([1, 1_000_000_000]))
    expect urn_percents("r0 r1", "?places=6") == "<0.000001% >99.999999%"
    expect urn_percents("r0 r1", "?places=2") == "<0.01% >99.99%"
  })
}

// Checks that `places` rounds each percentage in these routes' replies, and changes no other byte.
fn expect_only_rounded(paths: [Text], places: Places) {
  for path in paths {
    published = designer().get(path)
    shorter = designer().get("{path}{if path.has('?') { "&" } else { "?" }}places={places}")
    expect shorter.status() == published.status()
    expect shorter.body == model.with_places(published.body, places)
  }
}

test "places changes nothing but the percentages of a banner, or of a refusal" {
  with_server(() => {
    draft = release(wish(), none).text_at("draft")
    flawed = post_draft(designer(), wish().replace(`"table": "promo"`, `"table": "five"`))
    wait(1m)
    previews = [draft, flawed.text_at("id"), "missing"].map(id => "/drafts/{id}/odds")
    for places in 0..=6 {
      expect_only_rounded(previews + ["/odds", "/odds/wish", "/odds/missing"], places)
    }
  })
}

test "places changes nothing but the percentages of a generated design" (
  plan: model.Plan,
  places: Places,
) {
  with_server(() => {
    origin = Clock.now() + 1h
    design = plan.design(origin)
    draft = post_draft(designer(), json.encode(design)).text_at("id")
    _ = producer().post("/releases", release_body(draft, origin))
    wait(1h * (model.last_hour + 2))

    var paths: List<Text> = ["/drafts/{draft}/odds"]
    for hour in 0..=model.last_hour { paths.push("/odds?at={origin + 1h * hour}") }
    for name, _ in design.treasures { paths.push("/odds/{name}") }
    expect_only_rounded(paths, places)
  })
}

// The data of the build before `places`, once it had released `shop_chest` for 2027-02-01, and a
// chest with rarer dragons for 2027-02-15.
const replaced_chest_data: [(Str, [u8])] = embed "earlier-build/replaced-chest/"

test "a past release that an earlier build saved can be had with fewer places" {
  with_saved_data(replaced_chest_data, () => {
    listed = designer().get("/releases")
    (second, first) = (listed.text_at("releases.0.id"), listed.text_at("releases.1.id"))

    past = anonymous().get("/odds/chest?places=2&at=2027-02-01T00:00:00Z")
    expect past.text_at("release") == first
    expect_chest_in_two_places(past)

    now = anonymous().get("/odds/chest?places=2")
    expect now.text_at("release") == second and dragon_chance(now) == "1/80"
    expect_only_rounded(["/odds/chest", "/odds/chest?at=2027-02-01T00:00:00Z"], 2)
  })
}
