// Scheduling, canceling and listing releases, and the order that they go live in.
import json
import tasks
import time
import server/scenarios { Reply, anonymous, kill, move_clock, start, wait }
import ../main { with_server }
import ./designs { chest, chest_with_event, shop_chest, with_event }
import ./steps {
  designer, post_draft, producer, put_draft, release, release_body, set_clock, statuses, today,
}

with scenarios

test "only a producer schedules a release, and only of the revision that they saw" {
  with_server(() => {
    draft = post_draft(designer(), chest).text_at("id")
    expect designer().post("/releases", release_body(draft, none)).status() == 403
    expect anonymous().post("/releases", release_body(draft, none)).status() == 401
    expect producer().post("/releases", release_body("missing", none)).status() == 404

    _ = put_draft(designer(), draft, 1, chest_with_event())
    expect producer().post("/releases", release_body(draft, none)).text_at("error")
      == "stale_revision"
    expect producer().post("/releases", release_body(draft, none, revision: 2)).status() == 201
  })
}

test "a release is refused if it's flawed, backdated, too soon or tied with another" {
  with_server(() => {
    later = Clock.now() + 1h
    expect release(chest.replace(`["sword", "dragon"]`, `["dragon"]`), later).status() == 422
    broken_in_the_past = with_event(chest, "gold-day", "rare", [(1, "sword"), (3, "gold")])
      .replace("2027-03-0", "2020-03-0")
    expect release(broken_in_the_past, later).text_at("error") == "broken_guarantee"
    expect release(chest, Clock.now() - 1h).text_at("error") == "too_soon"
    expect release(chest, Clock.now() + 9s).text_at("error") == "too_soon"
    expect release(chest, later).status() == 201
    expect release(chest, later).text_at("error") == "time_taken"
    expect designer().get("/releases").int_at("releases.size") == 1
  })
}

test "a release is refused for its draft, then its revision, then a flaw, and then its start" {
  with_server(() => {
    taken = time.parse("2040-01-01T00:00:00Z")
    sound = release(shop_chest, taken).text_at("draft")
    missing_table = shop_chest.replace(`"table": "common"`, `"table": "missing"`)
    flawed = post_draft(designer(), missing_table).text_at("id")
    for (starts_at, bad_start) in [(some(Clock.now() + 2s), "too_soon"), (taken, "time_taken")] {
      for (body, status, code) in [
        (release_body("missing", starts_at), 404, "not_found"),
        (release_body(flawed, starts_at, revision: 2), 409, "stale_revision"),
        (release_body(flawed, starts_at), 422, "unknown_table"),
        (release_body(sound, starts_at), 409, bad_start),
      ] {
        refusal = producer().post("/releases", body)
        expect refusal.status() == status and refusal.text_at("error") == code
      }
    }
  })
}

test "a start is taken however it's written, until its release is canceled" {
  with_server(() => {
    draft = post_draft(designer(), shop_chest).text_at("id")
    (with_offset, in_utc) = ("2040-01-01T02:00:00+02:00", "2040-01-01T00:00:00Z")
    body = json.object().put("draft", draft).put("revision", 1).put("starts_at", in_utc).finish()
    first = producer().post("/releases", body.replace(in_utc, with_offset))
    expect first.status() == 201 and first.text_at("starts_at") == "2040-01-01T00:00:00.000Z"

    refusal = producer().post("/releases", body)
    expect refusal.status() == 409 and refusal.text_at("error") == "time_taken"
    expect producer().delete("/releases/{first.text_at("id")}").status() == 204
    expect producer().post("/releases", body).status() == 201
  })
}

test "a release keeps its tables and odds, whatever becomes of its draft" {
  with_server(() => {
    scheduled = release(chest, none)
    draft = scheduled.text_at("draft")
    previewed = designer().get("/drafts/{draft}/odds").json_at("editions")
    _ = put_draft(designer(), draft, 1, chest.replace("gold", "coal"))
    _ = designer().delete("/drafts/{draft}")
    kill()
    start([])

    kept = designer().get("/releases/{scheduled.text_at("id")}")
    expect kept.json_at("editions") == previewed
    expect kept.text_at("design.tables.common.0.gives.reward") == "gold"
  })
}

test "a release that races an edit has the revision that the producer named, or is refused" {
  with_server(() => {
    draft = post_draft(designer(), chest).text_at("id")
    replies = simulate(only: [], () => tasks.map_index(2, i => {
      if i == 0 {
        return producer().post("/releases", release_body(draft, none))
      }

      put_draft(designer(), draft, 1, chest.replace("gold", "coal"))
    }))

    expect replies[1].status() == 200
    wait(1m)
    tables = anonymous().get("/tables")
    if replies[0].status() == 201 {
      expect tables.contains("gold") and not tables.contains("coal")
    } else {
      expect replies[0].text_at("error") == "stale_revision" and tables.status() == 404
    }
  })
}

test "of several releases for one moment, only one is scheduled" {
  with_server(() => {
    body = release_body(post_draft(designer(), chest).text_at("id"), Clock.now() + 1h)
    statuses =
      simulate(only: [], () => tasks.map_index(3, _ => producer().post("/releases", body).status()))
    expect statuses.sorted() == [201, 409, 409]
  })
}

test "a release can be canceled until shortly before it starts" {
  with_server(() => {
    now = Clock.now()
    ids = [1h, 2h, 3h, 4h].map(delay => release(chest, now + delay).text_at("id"))
    wait(3h - 5s)
    expect designer().delete("/releases/{ids[3]}").status() == 403
    expect ids.map(id => producer().delete("/releases/{id}").status()) == [409, 409, 409, 204]
    expect producer().delete("/releases/{ids[3]}").status() == 404

    expect statuses() == ["scheduled", "live", "superseded"]
  })
}

test "the list of releases comes in pages, latest first" {
  with_server(() => {
    now = Clock.now()
    ids = [2h, 3h, 1h].map(delay => release(chest, now + delay).text_at("id"))
    first = designer().get("/releases?limit=2")
    expect [first.text_at("releases.0.id"), first.text_at("releases.1.id")] == [ids[1], ids[0]]

    last = designer().get("/releases?limit=2&from={first.text_at("next")}")
    expect last.int_at("releases.size") == 1 and last.text_at("releases.0.id") == ids[2]
    expect last.json_at("next") == "null"
  })
}

test "a page of releases holds 1 to 200" {
  with_server(() => {
    expect [0, 1, 200, 201].map(limit => designer().get("/releases?limit={limit}").status())
      == [400, 200, 200, 400]
  })
}

// The `replaced_by` that names this release.
fn naming(next: Reply?) -> Text {
  named = next else return "null"
  fields = ["id", "title", "starts_at"].map(field => "\"{field}\":{named.json_at(field)}")
  "\{{fields.join(",")}}"
}

// Checks that these are all the releases, and that each is replaced by the one listed before it,
// whether it's read in one list, page by page or alone.
fn expect_schedule(latest_first: [Reply]) {
  whole = designer().get("/releases")
  expect whole.int_at("releases.size") == latest_first.size

  var from = ""
  for at, scheduled in latest_first {
    (id, expected) = (scheduled.text_at("id"), naming(latest_first.get(at - 1)))
    page = designer().get("/releases?limit=1&from={from}")
    for (reply, path) in [
      (whole, "releases.{at}."),
      (page, "releases.0."),
      (designer().get("/releases/{id}"), ""),
    ] {
      expect reply.text_at("{path}id") == id and reply.json_at("{path}replaced_by") == expected
    }

    if at + 1 < latest_first.size { from = page.text_at("next") }
  }
}

test "the team is told which release replaces each one, and players only when" {
  with_server(() => {
    a = release(chest, time.parse("2040-01-01T00:00:00Z"), "Far-off")
    expect a.json_at("replaced_by") == "null"
    b = release(chest, none, "Urgent")
    expect b.json_at("replaced_by")
      == "\{\"id\":{a.json_at("id")},\"title\":\"Far-off\",\"starts_at\":\"2040-01-01T00:00:00.000Z\"}"
    c = release(chest, time.parse("2039-01-01T00:00:00Z"), "Between")
    expect c.json_at("replaced_by") == naming(a)
    expect_schedule([a, c, b])
    expect producer().delete("/releases/{c.text_at("id")}").status() == 204
    expect_schedule([a, b])

    wait(1m)
    for path in ["/live", "/tables", "/odds", "/odds/chest"] {
      reply = anonymous().get(path)
      expect reply.text_at("release") == b.text_at("id")
      expect reply.text_at("until") == a.text_at("starts_at")
      for hidden in ["replaced_by", a.text_at("id"), "Far-off"] {
        expect not reply.contains(hidden)
      }
    }

    d = release(chest, none, "Later")
    wait(1m)
    for _ in 0..2 {
      expect statuses() == ["scheduled", "live", "superseded"]
      expect_schedule([a, d, b])
      kill()
      start([])
    }
  })
}

test "a repeat has the replaced_by of its first answer" {
  with_server(() => {
    draft = post_draft(designer(), shop_chest).text_at("id")
    body = release_body(draft, time.parse("2040-01-01T00:00:00Z"))
    keyed = producer().with_header("idempotency-key", "spring")
    a = keyed.post("/releases", body)
    b = release(shop_chest, time.parse("2041-01-01T00:00:00Z"))

    repeat = keyed.post("/releases", body)
    expect repeat.status() == 201 and repeat.body == a.body
    expect repeat.json_at("replaced_by") == "null"
    expect_schedule([b, a])
  })
}

test "of two releases that race, the earlier is told of the later if that was saved first" {
  with_server(() => {
    draft = post_draft(designer(), chest).text_at("id")
    replies = simulate(only: [], () => tasks.map_index(2, i => {
      producer().post("/releases", release_body(draft, today("1{i}:00:00")))
    }))

    // Ids rise in the order of the saves.
    (earlier, later) = (replies[0], replies[1])
    was_known = later.text_at("id") < earlier.text_at("id")
    expect earlier.json_at("replaced_by") == if was_known { naming(later) } else { naming(none) }
    expect later.json_at("replaced_by") == "null"
    expect_schedule([later, earlier])
  })
}

type Hour = Int where 0 <= it <= 5
type Action = schedule(Hour) | cancel(Hour) | pass_an_hour | set_clock(Hour) | crash
type Actions = List<Action> where it.size <= 16

// Releases start on the hour, and everything else happens at half past. Each release's chest has a
// reward named for its hour. `hour` is the latest that the clock has shown since the last crash.
test "what's live, now and before, agrees with a plain calendar" (actions: Actions) {
  with_server(() => {
    origin = Clock.now() - 30m
    var calendar = Map<Int, Reply>(), clock = 0, hour = 0
    for action in actions {
      match action {
        :schedule(at) => {
          reply = release(chest.replace("gold", "gold-{at}"), origin + 1h * at)
          expect reply.status() == if at > hour and not calendar.has(at) { 201 } else { 409 }
          if reply.status() == 201 {
            next = calendar.keys().filter(other => other > at).min()
            expect reply.json_at("replaced_by") == naming(next.map(other => calendar[other]))
            calendar[at] = reply
          }
        }
        :cancel(at) => if calendar.get(at)?.text_at("id") is some(id) {
          expect producer().delete("/releases/{id}").status() == if at > hour { 204 } else { 409 }
          if at > hour { _ = calendar.swap_remove(at) }
        }
        :pass_an_hour => {
          wait(1h)
          clock += 1
        }
        :set_clock(to) => {
          move_clock(1h * (to - clock))
          clock = to
        }
        :crash => {
          kill()
          start([])
          hour = clock
        }
      }

      hour = max(hour, clock)
      live = calendar.keys().filter(at => at <= hour).max()
      expected = calendar.keys().sorted().reversed().map(at => {
        if at > hour { "scheduled" } else if live == at { "live" } else { "superseded" }
      })

      expect statuses().join(" ") == expected.join(" ")
      expect_schedule(calendar.keys().sorted().reversed().map(at => calendar[at]))
      next_hour = anonymous().get("/live?at={origin + 1h * (hour + 1)}")
      expect next_hour.text_at("error") == "in_the_future"
      for asked in 0..=hour {
        reply = anonymous()
          .get(if asked == hour { "/tables" } else { "/tables?at={origin + 1h * asked}" })
        latest = calendar.keys().filter(at => at <= asked).max() else {
          expect reply.status() == 404
          continue
        }

        expect reply.text_at("release") == calendar[latest].text_at("id")
        expect reply.text_at("tables.common.0.gives.reward") == "gold-{latest}"
        expect reply.text_at("odds.chest.rewards.gold-{latest}.ordinary_draw.fraction") == "9/10"
      }
    }
  })
}
