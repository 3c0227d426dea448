// Guarantees that have a ramp or featured rewards.
import json
import server/scenarios { anonymous, kill, start, wait }
import ../design { Design }
import ../main { with_server }
import ../model
import ./designs { wish, wish_featured, wish_ramp, with_event }
import ./steps { designer, go_live, post_draft, preview, release }

with scenarios

// The most draws, the overall percentage and the expected draws, of a guarantee or of a reward.
fn wish_waits(path: Str) -> Text {
  (reply, at) = (anonymous().get("/odds/wish"), "odds.wish.{path}")
  most = if path.starts_with("guarantee") { "within_draws" } else { "longest_wait" }
  averages = ["overall_percent", "expected_draws"].map(field => reply.text_at("{at}.{field}"))
  "{reply.json_at("{at}.{most}")} {averages.join(" ")}"
}

fn ramp_rows() -> List<Text> {
  (reply, ramp) = (anonymous().get("/odds/wish"), "odds.wish.guarantee.ramp")
  List.filled_by(reply.int_at("{ramp}.size"), i => reply.json_at("{ramp}.{i}"))
}

// A reward's chances in an ordinary, a guaranteed and a featured draw.
fn wish_chances(reward: Str) -> Text {
  reply = json.parse(anonymous().get("/odds/wish").body)
  line = reply.at("odds").at("wish").at("rewards").at(reward)
  kinds = ["ordinary_draw", "guaranteed_draw", "featured_draw"]
  kinds.map(kind => line.at(kind).at("fraction").as_text() else "-").join(" ")
}

fn expect_wish_odds() {
  expect anonymous().get("/odds/wish").json_at("odds.wish.guarantee.featured.any_of") == `["star"]`
  expect wish_waits("guarantee") == "90 1.604959% 62.31"
  expect wish_waits("guarantee.featured") == "180 1.069973% 93.46"
  expect wish_waits("rewards.star") == "180 1.069973% 93.46"
  expect wish_waits("rewards.old") == "null 0.534986% 124.61"
  expect wish_waits("rewards.dust") == "null 98.395041% 1.01"
  expect wish_chances("star") == "3/1000 1/2 1/1" and wish_chances("old") == "3/1000 1/2 -"

  rows = ramp_rows()
  expect rows.size == 17
  expect rows[0] == `{"misses":73,"fraction":"1641/25000","percent":"6.564%"}`
  expect rows[15] == `{"misses":88,"fraction":"12003/12500","percent":"96.024%"}`
  expect rows[16] == `{"misses":89,"fraction":"1/1","percent":"100%"}`
}

test "a ramp makes the top prize come sooner" {
  with_server(() => {
    go_live(wish(""))
    expect wish_waits("rewards.star") == "null 0.717362% 139.4"

    go_live(wish(wish_ramp))
    expect wish_waits("guarantee") == "90 1.604959% 62.31"
    expect wish_waits("rewards.star") == "null 0.80248% 124.61"
    tables = anonymous().get("/tables")
    expect tables.json_at("treasures.wish.guarantee.ramp") == `{"after_misses":73,"step":600}`
    expect not tables.contains("promo")

    rows = ramp_rows()
    expect rows.size == 17
    expect rows[0] == `{"misses":73,"fraction":"1641/25000","percent":"6.564%"}`
    expect rows[15] == `{"misses":88,"fraction":"12003/12500","percent":"96.024%"}`
    expect rows[16] == `{"misses":89,"fraction":"1/1","percent":"100%"}`
  })
}

test "a steep ramp shortens the guarantee" {
  with_server(() => {
    go_live(wish(wish_ramp).replace(`"step": 600`, `"step": 2500`))
    expect wish_waits("guarantee") == "77 1.648065% 60.68"
    expect ramp_rows() == [
      `{"misses":73,"fraction":"509/2000","percent":"25.45%"}`,
      `{"misses":74,"fraction":"503/1000","percent":"50.3%"}`,
      `{"misses":75,"fraction":"1503/2000","percent":"75.15%"}`,
      `{"misses":76,"fraction":"1/1","percent":"100%"}`,
    ]
  })
}

test "a banner is published with both of its parts and all of its tables" {
  with_server(() => {
    go_live(wish())
    for _ in 0..2 {
      tables = anonymous().get("/tables")
      expect json.decode<model.Published>(tables.body).tables == json.decode<Design>(wish()).tables
      expect tables.json_at("treasures.wish.guarantee")
        == `{"rewards":["star","old"],"after_misses":89,"table":"five",`
          + `"ramp":{"after_misses":73,"step":600},`
          + `"featured":{"rewards":["star"],"after_losses":1,"table":"promo"}}`
      expect_wish_odds()
      kill()
      start([])
    }
  })
}

test "a banner only names a featured reward while it can be won" {
  with_server(() => {
    with_moon = wish().replace(`["star"`, `["moon", "star"`)
    go_live(with_event(with_moon, "rerun", "promo", [(1, "moon")]))
    for path in ["/live", "/tables", "/odds", "/odds/wish"] {
      expect not anonymous().get(path).contains("moon")
    }

    expect_wish_odds()

    wait(24h)
    expect wish_waits("guarantee.featured") == "180 1.069973% 93.46"
    for reward in ["moon", "star"] {
      expect wish_waits("rewards.{reward}") == "null 0.534986% 186.92"
    }

    tables = anonymous().get("/tables")
    expect tables.json_at("odds.wish.guarantee.featured.any_of") == `["moon","star"]`
    expect tables.json_at("treasures.wish.guarantee.rewards") == `["moon","star","old"]`
    expect tables.json_at("treasures.wish.guarantee.featured.rewards") == `["moon","star"]`
    expect wish_chances("moon") == "- - 1/1" and wish_chances("star") == "3/1000 1/2 -"
  })
}

test "a featured reward is owed without a ramp, or after more losses" {
  with_server(() => {
    go_live(wish(wish_featured))
    expect wish_waits("guarantee") == "90 1.434724% 69.7"
    expect wish_waits("rewards.star") == "180 0.956483% 104.55"

    go_live(
      wish()
        .replace(`"step": 600`, `"step": 2500`)
        .replace(`"after_losses": 1`, `"after_losses": 2`)
    )
    expect ramp_rows().size == 4 and wish_waits("guarantee") == "77 1.648065% 60.68"
    for path in ["guarantee.featured", "rewards.star"] {
      expect wish_waits(path) == "231 0.941751% 106.19"
    }

    expect wish_waits("rewards.old") == "null 0.706313% 121.35"
  })
}

test "a reward that's only ever owed has its waits, and so does the loss that earns it" {
  design = wish()
    .replace(`"weight": 994`, `"weight": 3`)
    .replace(`"weight": 6, "gives": {"table": "five"}`, `"weight": 1, "gives": {"reward": "old"}`)
    .replace(`{"weight": 1, "gives": {"reward": "star"}}, `, "")
    .replace(`"after_misses": 89`, `"after_misses": 2`)
    .replace(`"after_misses": 73, "step": 600`, `"after_misses": 1, "step": 5000`)
  with_server(() => {
    go_live(design)
    expect ramp_rows() == [
      `{"misses":1,"fraction":"5/8","percent":"62.5%"}`,
      `{"misses":2,"fraction":"1/1","percent":"100%"}`,
    ]

    expect wish_waits("guarantee") == "3 49.230769% 2.03"
    expect wish_chances("star") == "- - 1/1" and wish_waits("rewards.star") == "6 24.615385% 4.06"
    expect wish_waits("rewards.old") == "6 24.615385% 2.03"
    expect wish_waits("rewards.dust") == "null 50.769231% 1.33"
  })
}

test "a player who brings misses can wait three draws for what every ordinary draw gives" {
  design = `
    {
      "tables": {
        "top": [{"weight": 1, "gives": {"reward": "star"}}],
        "five": [{"weight": 1, "gives": {"reward": "old"}}],
        "promo": [{"weight": 1, "gives": {"reward": "moon"}}]
      },
      "treasures": {
        "wish": {
          "table": "top",
          "guarantee": {
            "rewards": ["star", "old", "moon"], "after_misses": 9, "table": "five",
            "featured": {"rewards": ["star", "moon"], "after_losses": 1, "table": "promo"}
          }
        }
      }
    }
    `

  with_server(() => {
    odds = preview(design)
    for (reward, expected) in [
      ("star", `"100%" "1" 3`),
      ("old", "null null null"),
      ("moon", "null null null"),
    ] {
      waits = ["overall_percent", "expected_draws", "longest_wait"].map(
        field => odds.json_at("editions.0.odds.wish.rewards.{reward}.{field}")
      )
      expect waits.join(" ") == expected
    }
  })
}

test "an event that takes away the losses doesn't shorten the featured promise" {
  with_server(() => {
    go_live(with_event(wish(), "lucky", "five", [(1, "star")]))
    wait(24h)
    expect anonymous().get("/odds/wish").json_at("odds.wish.guarantee.any_of") == `["star"]`
    expect wish_waits("rewards.star") == "90 1.604959% 62.31"
    expect wish_waits("guarantee.featured") == "180 1.604959% 62.31"
  })
}

test "a banner's numbers may reach each of their limits, but not pass one" {
  with_server(() => {
    for (field, usual, most, too_far) in [
      ("after_misses", 73, 1, 0),
      ("after_misses", 73, 88, 89),
      ("step", 600, 1, 0),
      ("step", 600, 10_000, 10_001),
      ("after_losses", 1, 1, 0),
      ("after_losses", 1, 10, 11),
    ] {
      (name, written) = ("\"{field}\"", "\"{field}\": {usual}")
      expect preview(wish().replace(written, "{name}: {most}")).status() == 200
      expect post_draft(designer(), wish().replace(written, "{name}: {too_far}")).status() == 400
    }

    for (count, status) in [(0, 400), (1_000, 201), (1_001, 400)] {
      rewards = json.encode(List.filled_by(count, i => "r{i}"))
      expect post_draft(designer(), wish().replace(`["star"]`, rewards)).status() == status
    }
  })
}

test "a banner is refused if its featured table could lose, or is missing" {
  with_server(() => {
    for (design, code, during) in [
      (wish().replace(`["star"]`, `["star", "dust"]`), "broken_guarantee", "[]"),
      (wish().replace(`"table": "promo"`, `"table": "five"`), "broken_guarantee", "[]"),
      (with_event(wish(), "sale", "promo", [(1, "old")]), "broken_guarantee", `["sale"]`),
      (wish().replace(`"table": "promo"`, `"table": "missing"`), "unknown_table", "[]"),
    ] {
      for refusal in [preview(design), release(design, none)] {
        expect refusal.status() == 422 and refusal.text_at("error") == code
        expect refusal.json_at("during") == during
      }
    }
  })
}
