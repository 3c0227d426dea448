// The tables and odds that the public routes send, now and for a past moment.
import json
import time
import server/scenarios { anonymous, power_loss, start, wait }
import ../design { Design }
import ../main { with_server }
import ../model
import ./designs { chest, chest_with_event, shop_chest, three_treasures }
import ./steps { designer, dragon_chance, live_and_health, producer, release, release_body }

with scenarios

test "tables and odds go live together, and change together for an event" {
  with_server(() => {
    starts_at = Clock.now() + 1h
    id = release(chest_with_event(), starts_at).text_at("id")
    expect anonymous().get("/tables").text_at("error") == "nothing_live"

    for (pause, dragon_weight, chance, events, since, until) in [
      (2h, 1, "1/40", "[]", "{starts_at}", `"2027-03-02T09:00:00.000Z"`),
      (24h, 3, "3/40", `["dragon-day"]`, "2027-03-02T09:00:00Z", `"2027-03-03T09:00:00.000Z"`),
      (24h, 1, "1/40", "[]", "2027-03-03T09:00:00Z", "null"),
    ] {
      wait(pause)
      tables = anonymous().get("/tables")
      expect tables.int_at("tables.rare.1.weight") == dragon_weight
        and dragon_chance(tables) == chance
      expect tables.int_at("treasures.chest.guarantee.after_misses") == 9
      for path in ["/live", "/tables", "/odds", "/odds/chest"] {
        reply = anonymous().get(path)
        expect reply.text_at("release") == id and reply.json_at("until") == until
        expect time.parse(reply.text_at("since")) == time.parse(since)
        expect reply.header("cache-control").contains("no-store")
        if path == "/live" { continue }
        expect reply.json_at("odds") == tables.json_at("odds") and reply.json_at("events") == events
      }
    }

    expect anonymous().get("/odds/crate").status() == 404
  })
}

test "a release can start in the middle of its own event, and ends that of the one before" {
  with_server(() => {
    (joined, replaced) = ("2027-03-02T12:00:00.000Z", "2027-03-02T18:00:00.000Z")
    _ = release(chest_with_event(), time.parse(joined))
    _ = release(chest, time.parse(replaced))
    wait(28h)
    during = anonymous().get("/odds")
    expect dragon_chance(during) == "3/40" and during.json_at("events") == `["dragon-day"]`
    expect during.text_at("since") == joined and during.text_at("until") == replaced

    wait(6h)
    after = anonymous().get("/odds")
    expect dragon_chance(after) == "1/40" and after.json_at("events") == "[]"
    expect after.text_at("since") == replaced and after.json_at("until") == "null"
  })
}

test "each treasure is sent with its own odds, on every route" {
  with_server(() => {
    scheduled = release(three_treasures(), none)
    wait(1m)

    for (name, chance, forced, within_draws, expected_draws, longest_wait) in [
      ("crate", "1/40", "null", "", "40", "null"),
      ("shrine", "1/4", `{"fraction":"1/1","percent":"100%"}`, "3", "2.31", "3"),
      ("chest", "1/40", `{"fraction":"1/4","percent":"25%"}`, "10", "26.05", "null"),
    ] {
      alone = anonymous().get("/odds/{name}")
      told = alone.json_at("odds.{name}")
      expect alone.json_at("odds") == "\{\"{name}\":{told}}"

      dragon = "odds.{name}.rewards.dragon"
      expect alone.text_at("{dragon}.ordinary_draw.fraction") == chance
      expect alone.json_at("{dragon}.guaranteed_draw") == forced
      expect alone.text_at("{dragon}.expected_draws") == expected_draws
      expect alone.json_at("{dragon}.longest_wait") == longest_wait
      if within_draws == "" {
        expect alone.json_at("odds.{name}.guarantee") == "null"
      } else {
        expect alone.json_at("odds.{name}.guarantee.within_draws") == within_draws
      }

      for path in ["/odds", "/tables"] {
        expect anonymous().get(path).json_at("odds.{name}") == told
      }

      for path in [
        "/drafts/{scheduled.text_at("draft")}/odds",
        "/releases/{scheduled.text_at("id")}",
      ] {
        expect designer().get(path).json_at("editions.0.odds.{name}") == told
      }
    }

    // A table's name isn't a treasure's.
    expect anonymous().get("/odds/rare").status() == 404
  })
}

test "what was live can be fetched again, to the microsecond" {
  with_server(() => {
    _ = release(chest, none)
    switch = Clock.now() + 1h + 1us
    _ = release(chest.replace(`"weight": 9`, `"weight": 19`), switch)
    wait(1m)
    first = anonymous().get("/tables")
    expect time.parse(first.text_at("until")) == switch

    wait(1h)
    expect anonymous().get("/tables?at={first.text_at("since")}").body == first.body
    expect dragon_chance(anonymous().get("/odds?at={switch - 1us}")) == "1/40"
    expect dragon_chance(anonymous().get("/odds?at={switch}")) == "1/80"
    expect anonymous().get("/odds?at=2020-01-01T00:00:00Z").text_at("error") == "nothing_live"
    expect anonymous().get("/odds?at=").status() == 400
  })
}

test "a release with no treasures takes them all down, and the old draft brings them back" {
  with_server(() => {
    expect anonymous().get("/live").text_at("error") == "nothing_live"
    expect live_and_health() == [404, 200]
    draft = release(shop_chest, none).text_at("draft")
    wait(1m)
    first = anonymous().get("/odds/chest")

    empty =
      release(json.encode(Design { ..json.decode<Design>(shop_chest), treasures: Map() }), none)
    wait(1m)
    tables = anonymous().get("/tables")
    for part in ["tables", "treasures", "odds"] { expect tables.json_at(part) == `{}` }
    expect anonymous().get("/odds/chest").status() == 404

    id = producer().post("/releases", release_body(draft, none)).text_at("id")
    wait(1m)
    again = anonymous().get("/odds/chest")
    expect again.text_at("release") == id and id != first.text_at("release")
    expect again.json_at("odds") == first.json_at("odds")
    expect anonymous().get("/odds/chest?at={empty.text_at("starts_at")}").status() == 404
  })
}

test "a release that comes due while the server is down is live once it's back" {
  with_server(() => {
    _ = release(chest, Clock.now() + 1h)
    power_loss()
    wait(2h)
    start([])
    expect dragon_chance(anonymous().get("/odds/chest")) == "1/40"
  })
}

test "a sound design is released, and what's sent for it agrees with a plain model" (
  plan: model.Plan,
) {
  with_server(() => {
    origin = Clock.now() + 1h
    design = plan.design(origin)
    reply = release(json.encode(design), origin)
    if model.has_clash(design) {
      expect reply.text_at("error") == "clashing_events"
      return
    }

    expect reply.status() == 201
    wait(1h * (model.last_hour + 2))
    for hour in 0..=model.last_hour {
      moment = origin + 1h * hour
      sent = anonymous().get("/tables?at={moment}")
      live = json.decode<model.Published>(sent.body)
      model.expect_published(live, design, moment)
      expect anonymous().get("/odds?at={moment}").json_at("odds") == sent.json_at("odds")
      for name, told in live.odds {
        expect anonymous().get("/odds/{name}?at={moment}").json_at("odds")
          == json.object().put(name, told).finish()
      }
    }
  })
}
