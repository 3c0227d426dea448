// Which large designs are accepted, and which are too much work.
import json
import time
import server/scenarios { anonymous, kill, start }
import ../design { Design, Entries, Entry, Event, Name, Treasure }
import ../main { with_server }
import ../model
import ../samples
import ./designs { wish, with_event }
import ./steps {
  designer, go_live, post_draft, preview, producer, release, release_body, set_clock, today,
}

with scenarios

// A table of 300 rewards, whose weights are 1 to 100.
fn filler(shift: Int) -> Entries {
  List.filled_by(300, i => Entry { weight: (i + shift) % 100 + 1, gives: :reward("r{i}") })
}

test "a game with five large banners and four events is accepted" {
  var game = Design { tables: Map(), treasures: Map() }
  for i in 0..5 {
    var named = wish().replace(`{"reward": "dust"}`, `{"table": "filler"}`)
    for name in ["top", "five", "promo", "filler", "wish"] {
      named = named.replace(name, "{name}-{i}")
    }

    banner = json.decode<Design>(named)
    for name, entries in banner.tables { game.tables[name] = entries }
    game.tables["filler-{i}"] = filler(0)
    game.treasures["wish-{i}"] = banner.treasures["wish-{i}"]
    if i > 0 {
      starts_at = today("12:00:00") + 48h * i
      tables = Map<Name, Entries>.of_pairs([("filler-{i}", filler(i))])
      game.events["event-{i}"] = Event { starts_at, ends_at: starts_at + 24h, tables }
    }
  }

  with_server(() => {
    expect preview(json.encode(game)).int_at("editions.size") == 5
    go_live(json.encode(game))
    expect anonymous().get("/odds").text_at("odds.wish-4.rewards.star.expected_draws") == "93.46"
  })
}

test "a year of weekly events is previewed, released and served" {
  set_time_limit(120s)
  first_week = time.parse("2040-01-01T00:00:00Z") else panic("it's a time")
  last_week = first_week + 24h * 7 * 49
  with_server(() => {
    draft = post_draft(designer(), json.encode(samples.weekly_game(first_week))).text_at("id")
    previewed = designer().get("/drafts/{draft}/odds")
    expect previewed.status() == 200
    editions = json.parse(previewed.body).at("editions").decode<List<model.Published>>()
    expect editions.size == 51 and editions[0].events == [] and editions[50].events == ["w49"]
    for (edition, i, fraction) in [(0, 9, "1/5050"), (50, 9, "1/100"), (50, 8, "1/5050")] {
      line = editions[edition].odds["c{i}"].rewards["r{i}-1"]
      expect line.ordinary_draw?.fraction == fraction and line.longest_wait == 50
    }

    expect producer().post("/releases", release_body(draft, none)).status() == 201
    set_clock(last_week + 1h)
    for is_restarted in [false, true] {
      if is_restarted {
        kill()
        start([])
      }

      for (query, edition) in [("?at={first_week - 1h}", 0), ("", 50)] {
        sent = json.decode<model.Published>(anonymous().get("/tables{query}").body)
        expect sent == editions[edition]
      }
    }
  })
}

// There are 100 banners, each with the slowest ramp and the most losses, and one event.
fn hundred_banners(after_misses: Int) -> Text {
  tables = `"top": [{"weight": 1, "gives": {"reward": "dust"}}], `
    + `"five": [{"weight": 1, "gives": {"reward": "star"}}]`
  banner = `
    {
      "table": "top",
      "guarantee": {
        "rewards": ["star"], "after_misses": MISSES, "table": "five",
        "ramp": {"after_misses": 1, "step": 1},
        "featured": {"rewards": ["star"], "after_losses": 10, "table": "five"}
      }
    }
    `

  treasures = List.filled_by(100, i => "\"c{i}\": {banner.replace("MISSES", "{after_misses}")}")
  design = "\{\"tables\": \{{tables}}, \"treasures\": \{{treasures.join(",")}}}"
  with_event(design, "e", "top", [(1, "coal")])
}

test "one more miss takes a hundred banners past the budget, during their event" {
  set_time_limit(120s)
  with_server(() => {
    expect preview(hundred_banners(after_misses: 619)).status() == 200
    refusal = preview(hundred_banners(after_misses: 620))
    expect refusal.status() == 422 and refusal.text_at("error") == "too_large"
    expect refusal.json_at("during") == `["e"]`
  })
}

// The urn calls 50 tables, and table i gives ai or bi with the weights that are returned for it.
fn fifty_pairs(weights: fn(Int) -> (Int, Int)) -> Text {
  var tables = Map<Name, Entries>()
  tables["all"] = List.filled_by(50, i => Entry { weight: 1, gives: :table("t{i + 1}") })
  for i in 1..=50 {
    (a, b) = weights(i)
    tables["t{i}"] = [
      Entry { weight: a, gives: :reward("a{i}") },
      Entry { weight: b, gives: :reward("b{i}") },
    ]
  }

  json.encode(Design { tables, treasures: Map.of_pairs([("urn", Treasure { table: "all" })]) })
}

test "equal weights give the same odds however large they are, and are published as written" {
  with_server(() => {
    design = fifty_pairs(i => (999_999_000 + i, 999_999_000 + i))
    previewed = preview(design)
    expect previewed.status() == 200
    odds = previewed.json_at("editions.0.odds")
    expect odds == preview(fifty_pairs(_ => (1, 1))).json_at("editions.0.odds")

    go_live(design)
    tables = anonymous().get("/tables")
    expect tables.json_at("odds") == odds
    expect [0, 1].map(at => tables.int_at("tables.t1.{at}.weight")) == [999_999_001, 999_999_001]
    for i in 1..=50 {
      for line in ["a", "b"].map(letter => "odds.urn.rewards.{letter}{i}") {
        expect tables.json_at("{line}.ordinary_draw") == `{"fraction":"1/100","percent":"1%"}`
        expect tables.text_at("{line}.expected_draws") == "100"
      }
    }
  })
}

test "chances that do need a huge denominator are refused" {
  with_server(() => {
    design = fifty_pairs(i => (1, 999_999_000 + i))
    for refusal in [preview(design), release(design, none)] {
      expect refusal.status() == 422 and refusal.text_at("error") == "too_large"
    }
  })
}
