// Which rewards a guarantee names, as events come and go.
import json
import server/scenarios { anonymous, wait }
import ../design { Design }
import ../main { with_saved_data, with_server }
import ./designs { seasonal_chest }
import ./steps { designer, preview, producer, release, release_body }

with scenarios

// Checks that chest's guarantee on each public route that has it.
fn expect_guarantee(rewards: Str, percent: Str, draws: Str, query: Str = "") {
  for path in ["/odds/chest", "/odds", "/tables"] {
    expect anonymous().get("{path}{query}").json_at("odds.chest.guarantee")
      == "\{\"any_of\":{rewards},\"within_draws\":10,"
        + "\"overall_percent\":\"{percent}\",\"expected_draws\":\"{draws}\"}"
  }

  expect anonymous().get("/tables{query}").json_at("treasures.chest")
    == "\{\"table\":\"top\",\"guarantee\":\{\"rewards\":{rewards},\"after_misses\":9,\"table\":\"jack\"}}"
}

test "a guarantee only names an event's reward while that event runs" {
  with_server(() => {
    _ = release(seasonal_chest, none)
    wait(1m)
    expect_guarantee(`["dragon"]`, "15.353399%", "6.51")
    for path in ["/live", "/tables", "/odds", "/odds/chest"] {
      reply = anonymous().get(path)
      expect not reply.contains("phoenix") and not reply.contains("yeti")
    }

    wait(24h)
    expect_guarantee(`["phoenix","dragon"]`, "22.405805%", "4.46")
    wait(24h)
    expect_guarantee(`["dragon"]`, "15.353399%", "6.51")
    expect_guarantee(`["phoenix","dragon"]`, "22.405805%", "4.46", "?at=2027-03-02T12:00:00Z")
  })
}

test "the team sees each edition's list of guaranteed rewards, and the design's whole list" {
  with_server(() => {
    scheduled = release(seasonal_chest, none)
    (draft, released) =
      ("/drafts/{scheduled.text_at("draft")}", "/releases/{scheduled.text_at("id")}")
    for path in ["{draft}/odds", released] {
      reply = designer().get(path)
      for at, (events, rewards) in [
        ("[]", `["dragon"]`),
        (`["winter"]`, `["dragon","yeti"]`),
        (`["spring"]`, `["phoenix","dragon"]`),
      ] {
        expect reply.json_at("editions.{at}.events") == events
        expect reply.json_at("editions.{at}.odds.chest.guarantee.any_of") == rewards
        expect reply.json_at("editions.{at}.treasures.chest.guarantee.rewards") == rewards
      }
    }

    for path in [draft, released] {
      expect designer().get(path).json_at("design.treasures.chest.guarantee.rewards")
        == `["phoenix","dragon","yeti"]`
    }

    var no_winter = json.decode<Design>(seasonal_chest)
    _ = no_winter.events.swap_remove("winter")
    refusal = preview(json.encode(no_winter))
    expect refusal.status() == 422 and refusal.text_at("error") == "unreachable_reward"
  })
}

test "a guarantee doesn't name what only another treasure gives, or what an event takes away" {
  jack = `"jack": [{"weight": 1, "gives": {"reward": "dragon"}}]`
  ashes = `"ashes": [{"weight": 1, "gives": {"reward": "phoenix"}}]`
  drought = `
    "events": {
      "drought": {
        "starts_at": "2027-03-01T10:00:00Z",
        "ends_at": "2027-03-01T12:00:00Z",
        "tables": {
          "top": [{"weight": 1, "gives": {"reward": "gold"}}],
          "jack": [{"weight": 1, "gives": {"reward": "yeti"}}]
        }
      },
    `

  with_urn = seasonal_chest
    .replace(jack, "{jack}, {ashes}")
    .replace(`"treasures": {`, `"treasures": {"urn": {"table": "ashes"},`)
    .replace(`"events": {`, drought)
  with_server(() => {
    _ = release(with_urn, none)
    wait(1m)
    expect anonymous().get("/odds/urn").contains("phoenix")
    expect_guarantee(`["dragon"]`, "15.353399%", "6.51")
    wait(1h)
    expect_guarantee(`["yeti"]`, "10%", "10")
  })
}

// The data of a build that published whole lists, once it had released `seasonal_chest`, and its
// reply to /tables.
const seasonal_chest_data: [(Str, [u8])] = embed "../earlier-build/seasonal-chest/"
const seasonal_chest_tables: Str = embed "../earlier-build/seasonal-chest-tables.json"

test "a release from an earlier build keeps its whole list, until it's released again" {
  with_saved_data(seasonal_chest_data, () => {
    before = anonymous().get("/tables")
    expect before.body == seasonal_chest_tables
    expect_guarantee(`["phoenix","dragon","yeti"]`, "15.353399%", "6.51")

    draft = designer().get("/drafts").text_at("drafts.0.id")
    expect producer().post("/releases", release_body(draft, none)).status() == 201
    wait(1m)
    expect_guarantee(`["dragon"]`, "15.353399%", "6.51")
    expect_guarantee(
      `["phoenix","dragon","yeti"]`,
      "15.353399%",
      "6.51",
      "?at={before.text_at("since")}",
    )
  })
}
