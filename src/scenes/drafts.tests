// Saving, revising and previewing a draft.
import json
import tasks
import server/scenarios { anonymous, kill, start }
import ../main { with_server }
import ./designs { chest, chest_with_event, shop_chest }
import ./steps { designer, post_draft, preview, producer, put_draft, signed_in }

with scenarios

test "designers and producers can save a draft, and strangers can't" {
  with_server(() => {
    saved = post_draft(designer(), chest)
    expect saved.status() == 201
    expect saved.int_at("revision") == 1 and saved.text_at("edited_by") == "dee"
    expect post_draft(producer(), chest).status() == 201
    expect post_draft(anonymous(), chest).status() == 401
    expect post_draft(signed_in("eve"), chest).status() == 401
  })
}

test "a draft with a malformed part is refused" {
  with_server(() => {
    for (good, bad) in [
      (`"weight": 9`, `"weight": 0`),
      (`"weight": 9`, `"weight": 1000000001`),
      (`"weight": 9`, `"weight": 0.5`),
      (`"reward": "gold"`, `"reward": "Gold"`),
      (`"reward": "gold"`, `"reward": "gold", "table": "rare"`),
      (`"reward": "gold"`, ""),
      (`"rare": [`, `"common": [`),
      (`"after_misses": 9`, `"after_misses": 0`),
      (`["sword", "dragon"]`, "[]"),
      (`"rare": [`, `"empty": [], "rare": [`),
    ] {
      expect post_draft(designer(), chest.replace(good, bad)).status() == 400
    }
  })
}

test "a misspelled field is refused by name" {
  with_server(() => {
    refusal = post_draft(designer(), shop_chest.replace("guarantee", "garantee"))
    expect refusal.status() == 400 and refusal.text_at("error") == "unknown_name"
    expect refusal.text_at("field") == "design.treasures.chest.garantee"
  })
}

test "a title has 1 to 200 characters, however many bytes they take" {
  with_server(() => {
    expect [0, 1, 200, 201].map(size => post_draft(designer(), chest, "é".repeat(size)).status())
      == [400, 201, 201, 400]
  })
}

// A design with this many of each of its parts. Its first table has the entries, and its first
// treasure has the guarantee.
data Sizes {
  tables: Int = 1,
  entries: Int = 1,
  treasures: Int = 1,
  events: Int = 0,
  rewards: Int = 1,
  misses: Int = 1,
  name: Int = 1,
}

fn members(count: Int, value: fn(Int) -> Text) -> Text {
  "\{{List.filled_by(count, i => "\"n{i}\":{value(i)}").join(",")}}"
}

fn Sizes.design(self) -> Text {
  entry = `{"weight":1,"gives":{"reward":"NAME"}}`.replace("NAME", "x".repeat(@name))
  tables =
    members(@tables, i => "[{List.filled(if i == 0 { @entries } else { 1 }, entry).join(",")}]")
  rewards = json.encode(List.filled_by(@rewards, i => "r{i}"))
  guarantee = "\{\"rewards\":{rewards},\"after_misses\":{@misses},\"table\":\"n0\"}"
  treasures = members(
    @treasures,
    i => "\{\"table\":\"n0\",\"guarantee\":{if i == 0 { guarantee } else { "null" }}}",
  )
  event = `{"starts_at":"2030-01-01T00:00:00Z","ends_at":"2031-01-01T00:00:00Z","tables":{}}`
  "\{\"tables\":{tables},\"treasures\":{treasures},\"events\":{members(@events, _ => event)}}"
}

test "a draft may reach each of its limits, but not pass one" {
  with_server(() => {
    for (most, too_many) in [
      (Sizes { tables: 500 }, Sizes { tables: 501 }),
      (Sizes { entries: 5_000 }, Sizes { entries: 5_001 }),
      (Sizes { treasures: 100 }, Sizes { treasures: 101 }),
      (Sizes { events: 50 }, Sizes { events: 51 }),
      (Sizes { rewards: 1_000 }, Sizes { rewards: 1_001 }),
      (Sizes { misses: 1_000 }, Sizes { misses: 1_001 }),
      (Sizes { name: 64 }, Sizes { name: 65 }),
    ] {
      expect post_draft(designer(), most.design()).status() == 201
      expect post_draft(designer(), too_many.design()).status() == 400
    }

    expect post_draft(designer(), chest.pad_end((1 << 20) - 100)).status() == 201
    expect post_draft(designer(), chest.pad_end(1 << 20)).status() == 413
  })
}

test "a draft can be read, revised and deleted, and outlasts a crash" {
  with_server(() => {
    id = post_draft(designer(), chest).text_at("id")
    expect put_draft(signed_in("dan"), id, 1, chest.replace("gold", "silver")).status() == 200
    kill()
    start([])

    draft = designer().get("/drafts/{id}")
    expect draft.int_at("revision") == 2 and draft.text_at("edited_by") == "dan"
    expect draft.json_at("design.tables.common.0") == `{"weight":9,"gives":{"reward":"silver"}}`
    expect designer().get("/drafts").text_at("drafts.0.id") == id

    expect designer().delete("/drafts/{id}").status() == 204
    expect designer().get("/drafts/{id}").status() == 404
    expect designer().delete("/drafts/{id}").status() == 404
    expect put_draft(designer(), id, 2, chest).status() == 404
  })
}

test "when two designers revise a draft at once, one is told that theirs is stale" {
  with_server(() => {
    id = post_draft(designer(), chest).text_at("id")
    names = ["dee", "dan"]
    replies = simulate(only: [], () => {
      tasks.map_index(
        2,
        i => put_draft(signed_in(names[i]), id, 1, chest.replace("gold", names[i])),
      )
    })

    winner = if replies[0].status() == 200 { 0 } else { 1 }
    expect replies[winner].status() == 200
    expect replies[1 - winner].text_at("error") == "stale_revision"
    saved = designer().get("/drafts/{id}")
    expect saved.text_at("design.tables.common.0.gives.reward") == names[winner]
  })
}

test "a preview has the true odds of nested tables, and the guarantee" {
  with_server(() => {
    odds = preview(chest)
    expect odds.text_at("editions.0.odds.chest.rewards.dragon.ordinary_draw.fraction") == "1/40"
    expect odds.text_at("editions.0.odds.chest.rewards.dragon.guaranteed_draw.percent") == "25%"
    expect odds.int_at("editions.0.odds.chest.guarantee.within_draws") == 10

    // (1 - 0.9^10) / 0.1 draws for a rare reward, and one in four of those is a dragon.
    expect odds.text_at("editions.0.odds.chest.guarantee.expected_draws") == "6.51"
    expect odds.text_at("editions.0.odds.chest.rewards.dragon.expected_draws") == "26.05"
  })
}

test "a preview has the odds during each event" {
  with_server(() => {
    odds = preview(chest_with_event())
    expect odds.int_at("editions.size") == 2
      and odds.json_at("editions.1.events") == `["dragon-day"]`
    expect odds.text_at("editions.1.odds.chest.rewards.dragon.ordinary_draw.fraction") == "3/40"

    backward = chest_with_event().replace("2027-03-03", "2027-03-02")
    expect post_draft(designer(), backward).status() == 400
  })
}

test "a flawed draft can be saved, and its preview says what's wrong" {
  with_server(() => {
    for (good, bad, code) in [
      (`{"table": "rare"}`, `{"table": "rarer"}`, "unknown_table"),
      (`"table": "common"`, `"table": "usual"`, "unknown_table"),
      (`9, "table": "rare"`, `9, "table": "rarer"`, "unknown_table"),
      (`{"reward": "sword"}`, `{"table": "common"}`, "endless_draw"),
      (`["sword", "dragon"]`, `["dragon"]`, "broken_guarantee"),
    ] {
      refusal = preview(chest.replace(good, bad))
      expect refusal.status() == 422 and refusal.text_at("error") == code
    }
  })
}
