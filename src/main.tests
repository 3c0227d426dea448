// These tests run the real server on a simulated network, disk and clock.
import json
import tasks
import time
import server/access_test
import server/request_search
import server/scenarios {
  DiskFault, Reply, TestClient, anonymous, kill, move_clock, power_loss, send_sigterm,
  set_disk_fault, start, wait,
}
import ./design { Design, Entries, Entry, Event, Name, Treasure }
import ./fraction { Places }
import ./model
import ./samples
import ./scenes/designs {
  calls_missing_table, chest, chest_with_event, shop_chest, wish, wish_featured, wish_ramp,
  with_wish_event,
}
import ./scenes/steps {
  designer, dragon_chance, go_live, live_and_health, live_release, post_draft, preview, producer,
  put_draft, release, release_body, server_clock, set_clock, statuses, today,
}

with scenarios

const tokens: List<Text> = [
  "DESIGNER_TOKENS=dee:secret-token-of-dee,dan:secret-token-of-dan",
  "PRODUCER_TOKENS=pat:secret-token-of-pat",
]

pub fn with_server(scene: fn()) { scenarios.run(main, settings: tokens, scene) }

// The same, but the server starts with these files in its data folder.
pub fn with_saved_data(files: [(Str, [u8])], scene: fn()) {
  scenarios.run(main, autostart: false, settings: tokens, () => {
    for (name, contents) in files { scenarios.write_file("data/{name}", contents) }
    start([])
    scene()
  })
}

test "whatever fails, a release is saved whole and once" {
  with_server(() => {
    draft = post_draft(designer(), chest).text_at("id")
    retrying = producer().with_header("idempotency-key", "spring")
    first = simulate(() => retrying.post("/releases", release_body(draft, none)))
    if first.end is :status(201) {
      expect designer().get("/releases").contains(first.text_at("id"))
    }

    id = retrying.post("/releases", release_body(draft, none)).text_at("id")
    _ = designer().delete("/drafts/{draft}")
    expect retrying.post("/releases", release_body(draft, none)).text_at("id") == id
    expect designer().get("/releases").int_at("releases.size") == 1

    wait(1m)
    tables = anonymous().get("/tables")
    expect tables.int_at("tables.common.0.weight") == 9 and dragon_chance(tables) == "1/40"
  })
}

data SlowSave { change: Reply, player: Reply }

// Makes a change while the disk hangs. After `delay`, a player asks what was live at `asked_at`,
// and only then does the disk recover.
fn save_slowly(
  delay: Duration,
  asked_at: Moment,
  change: concurrent fn(TestClient) -> Reply,
) -> SlowSave {
  set_disk_fault(:slow(1h))
  replies = tasks.map_index(2, i => {
    if i == 0 { return change(producer().with_timeout(5m)) }
    _ = tasks.sleep(delay)
    told = anonymous().get("/live?at={asked_at}")
    set_disk_fault(:ok)
    told
  })

  SlowSave { change: replies[0], player: replies[1] }
}

// Each delay is longer than the notice, and the second is longer than a request's time limit.
test "players aren't sent a release while a slow save may still replace it" {
  delay = each(15s, 45s)
  with_server(() => {
    _ = release(chest, none)
    body = release_body(post_draft(designer(), chest).text_at("id"), none)
    wait(1m)

    asked_at = Clock.now() + 12s
    saved = save_slowly(delay, asked_at, client => client.post("/releases", body))
    expect saved.player.status() == 503 and saved.player.text_at("error") == "schedule_changing"
    expect anonymous().get("/live?at={asked_at}").text_at("release") == saved.change.text_at("id")
  })
}

test "players aren't sent a release while a slow save may still cancel it" {
  delay = each(15s, 45s)
  with_server(() => {
    first = release(chest, none).text_at("id")
    starts_at = Clock.now() + 72s
    second = release(chest, starts_at).text_at("id")
    wait(1m)

    saved = save_slowly(delay, starts_at, client => client.delete("/releases/{second}"))
    expect saved.change.status() == 204
    expect saved.player.status() == 503 and saved.player.text_at("error") == "schedule_changing"
    expect anonymous().get("/live?at={starts_at}").text_at("release") == first
  })
}

test "a slow change to next hour's schedule doesn't hold up players, and nor does a refused one" {
  with_server(() => {
    first = release(chest, none)
    expect producer().post("/releases", release_body("missing", none)).status() == 404
    wait(1m)

    body = release_body(first.text_at("draft"), Clock.now() + 1h)
    scheduled = save_slowly(15s, Clock.now() + 12s, client => client.post("/releases", body))
    path = "/releases/{scheduled.change.text_at("id")}"
    canceled = save_slowly(15s, Clock.now() + 12s, client => client.delete(path))
    expect canceled.change.status() == 204
    for reply in [scheduled.player, canceled.player] {
      expect reply.text_at("release") == first.text_at("id")
    }
  })
}

data Stall { change: Reply, player: Reply, health: Reply }

// The disk hangs on a draft's save, and a second later a producer asks for a change. After `delay`,
// a player asks what's live and a monitor checks the health, and only then does the disk recover.
fn behind_stalled_save(
  delay: Duration,
  save: concurrent fn(TestClient) -> Reply,
  change: concurrent fn(TestClient) -> Reply,
) -> Stall {
  set_disk_fault(:slow(1h))
  replies = tasks.map_index(4, i => {
    if i == 0 { return save(designer().with_timeout(5m)) }
    _ = tasks.sleep(1s)
    if i == 1 { return change(producer().with_timeout(5m)) }
    _ = tasks.sleep(delay)
    if i == 2 { return anonymous().get("/live") }
    health = anonymous().get("/healthz")
    _ = tasks.sleep(1s)
    set_disk_fault(:ok)
    health
  })

  Stall { change: replies[1], player: replies[2], health: replies[3] }
}

fn behind_stalled_draft(delay: Duration, change: concurrent fn(TestClient) -> Reply) -> Stall {
  behind_stalled_save(delay, client => post_draft(client, chest), change)
}

// The second delay is longer than a request's time limit.
test "a request that could never work doesn't hold up players while it waits for the disk" {
  (which, delay) = (each(0..6), each(14s, 45s))
  with_server(() => {
    a = release(chest, none)
    (id, draft) = (a.text_at("id"), a.text_at("draft"))
    flawed = post_draft(designer(), calls_missing_table).text_at("id")
    wait(1m)

    stall = behind_stalled_draft(delay, client => match which {
      0 => client.delete("/releases/missing")
      1 => client.delete("/releases/{id}")
      2 => client.post("/releases", release_body("missing", none))
      3 => client.post("/releases", release_body(draft, none, revision: 2))
      4 => client.post("/releases", release_body(flawed, none))
      else => client.post("/releases", release_body(draft, Clock.now() + 2s))
    })

    expect stall.player.status() == 200 and stall.player.text_at("release") == id
    expect stall.health.status() == 200
    expect "{stall.change.status()} {stall.change.text_at("error")}"
      == [
        "404 not_found",
        "409 too_late",
        "404 not_found",
        "409 stale_revision",
        "422 unknown_table",
        "409 too_soon",
      ][which]
  })
}

type Seconds = Int where -15 <= it <= 15
type Revision = Int where 0 <= it <= 3
type WhichDraft = sound | flawed | deleted
type WhichRelease = superseded | live | next | canceled
type Attempt = release(WhichDraft, Revision, Seconds?) | cancel(WhichRelease)

// A working disk says which requests are refused, so this needn't know why. The next release is due
// within `due` of the notice running out.
test "a request that's refused on a working disk is as harmless on a stalled one" (
  attempt: Attempt,
  due: Seconds,
) {
  with_server(() => {
    drafts = [chest, calls_missing_table, chest].map(design => {
      id = post_draft(designer(), design).text_at("id")
      expect put_draft(designer(), id, 1, design).status() == 200
      id
    })

    origin = Clock.now() + 1h + 500ms
    ids = [-2m, -1m, 10s + 1s * due, 1h].map(lead => release(chest, origin + lead).text_at("id"))
    expect designer().delete("/drafts/{drafts[Int(WhichDraft.deleted)]}").status() == 204
    expect producer().delete("/releases/{ids[Int(WhichRelease.canceled)]}").status() == 204
    wait(1h)

    usual = attempt.send(producer(), drafts, ids)
    if usual.status() < 400 { return }
    stall = behind_stalled_draft(28s, client => attempt.send(client, drafts, ids))
    expect stall.change.status() == usual.status() and stall.change.body == usual.body
    expect stall.player.status() == 200 and stall.health.status() == 200
    expect stall.player.body == anonymous().get("/live").body
  })
}

fn Attempt.send(self, client: TestClient, drafts: [Text], releases: [Text]) -> Reply {
  match self {
    :release(draft, revision, lead) => {
      starts_at = lead.map(seconds => Clock.now() + 1s * seconds)
      client.post("/releases", release_body(drafts[Int(draft)], starts_at, revision))
    }
    :cancel(which) => client.delete("/releases/{releases[Int(which)]}")
  }
}

test "a sound release that waits for the disk holds up players, and fails the health check" {
  with_server(() => {
    body = release_body(release(chest, none).text_at("draft"), none)
    wait(1m)

    stall = behind_stalled_draft(14s, client => client.post("/releases", body))
    expect stall.player.text_at("error") == "schedule_changing" and stall.health.status() == 503
    expect stall.change.status() == 201
    expect live_and_health() == [200, 200]
  })
}

// Nothing was put in doubt for these, so they mustn't work after all once their turn comes.
test "a release is still refused if the stalled save is the edit that would have made it sound" {
  revision = each(1, 2)
  with_server(() => {
    a = release(chest, none).text_at("id")
    draft = post_draft(designer(), calls_missing_table).text_at("id")
    wait(1m)

    stall = behind_stalled_save(
      14s,
      client => put_draft(client, draft, 1, chest),
      client => client.post("/releases", release_body(draft, none, revision)),
    )

    expect stall.player.text_at("release") == a and stall.health.status() == 200
    expect stall.change.text_at("error") == "stale_revision" and statuses() == ["live"]
  })
}

fn ask_with_key(client: TestClient, is_cancel: Bool, id: Str, body: Str) -> Reply {
  keyed = client.with_header("idempotency-key", "spring")
  if is_cancel { keyed.delete("/releases/{id}") } else { keyed.post("/releases", body) }
}

test "a repeat gets its first answer, though the same request would now be refused" {
  which = each(0..4)
  with_server(() => {
    a = release(chest, none)
    body = release_body(a.text_at("draft"), Clock.now() + 1h)
    later = release(chest, Clock.now() + 3h).text_at("id")
    first = ask_with_key(producer(), which == 0, later, body)
    expect first.status() == if which == 0 { 204 } else { 201 }

    match which {
      0 => {}
      1 => expect designer().delete("/drafts/{a.text_at("draft")}").status() == 204
      2 => expect put_draft(designer(), a.text_at("draft"), 1, chest).status() == 200
      else => wait(2h)
    }

    wait(1m)
    live = live_release()
    stall = behind_stalled_draft(14s, client => ask_with_key(client, which == 0, later, body))
    expect stall.change.status() == first.status() and stall.change.body == first.body
    expect stall.player.text_at("release") == live and stall.health.status() == 200
  })
}

// The change reaches the file, but then the disk turns read-only, so the store can neither sync it
// nor take it out again. After a crash, it's there.
const failed_undo = "error(Disk.sync_yielding, 1, failed(other)), error(Disk.truncate_and_reopen, 1, failed(read_only))"

test "a change that the disk failed to save doesn't come back and alter what a player was told" {
  is_cancel = each(false, true)
  with_server(() => {
    draft = release(chest, none).text_at("draft")
    starts_at = Clock.now() + 90s
    path = if is_cancel {
      "/releases/{release(chest, starts_at).text_at("id")}"
    } else {
      "/releases"
    }

    wait(70s)

    told = simulate(except: [:power_loss], replay: failed_undo, () => {
      change = if is_cancel {
        producer().delete(path)
      } else {
        producer().post(path, release_body(draft, starts_at))
      }

      expect change.text_at("error") == "unsure"
      wait(30s)
      live = anonymous().get("/live")
      kill()
      live
    })

    start([])
    expect anonymous().get("/live?at={starts_at}").text_at("release") == told.text_at("release")
  })
}

type Recovery = disk_recovers | crash | power_failure | shutdown

test "while the disk fails, players are only refused what's in doubt, and only until it's known" {
  (is_cancel, recovery) = (each(false, true), each(Recovery.all))
  with_server(() => {
    first = release(chest, none)
    starts_at = Clock.now() + 90s
    second = if is_cancel { some(release(chest, starts_at).text_at("id")) } else { none }
    wait(70s)

    set_disk_fault(:error)
    change = match second {
      none => producer().post("/releases", release_body(first.text_at("draft"), starts_at))
      some(id) => producer().delete("/releases/{id}")
    }

    expect change.text_at("error") == "unsure"
    wait(10m)
    expect anonymous().get("/live").text_at("error") == "schedule_changing"
    expect anonymous().get("/live?at={starts_at - 1us}").text_at("release") == first.text_at("id")

    match recovery {
      :disk_recovers => {}
      :crash => kill()
      :power_failure => power_loss()
      :shutdown => {
        send_sigterm()
        wait(1m)
      }
    }

    set_disk_fault(:ok)
    if recovery is :disk_recovers { wait(2s) } else { start([]) }

    // The store has undone the change, for good.
    unchanged = second else first.text_at("id")
    expect anonymous().get("/live").text_at("release") == unchanged
    power_loss()
    start([])
    expect anonymous().get("/live?at={starts_at}").text_at("release") == unchanged
  })
}

test "a change that certainly wasn't saved doesn't hold up players, though the disk stays bad" {
  (fault, status) = each((DiskFault.full, 507), (DiskFault.error, 503))
  with_server(() => {
    first = release(chest, none)
    wait(1m)

    set_disk_fault(fault)
    expect producer().delete("/releases/{first.text_at("id")}").text_at("error") == "too_late"
    expect post_draft(designer(), chest).status() == status

    // By now the store knows that it can't write.
    refusal = producer().post("/releases", release_body(first.text_at("draft"), none))
    expect refusal.status() == status
    wait(1m)
    expect anonymous().get("/live").text_at("release") == first.text_at("id")
  })
}

test "the health check fails while a failed release keeps the live odds from players" {
  is_urgent = each(true, false)
  with_server(() => {
    draft = release(chest, none).text_at("draft")
    wait(1m)

    set_disk_fault(:error)
    starts_at = if is_urgent { none } else { some(Clock.now() + 1h) }
    refusal = producer().post("/releases", release_body(draft, starts_at))
    expect refusal.status() == 503 and refusal.text_at("error") == "unsure"
    wait(5s)
    expect live_and_health() == [200, 200]
    wait(1m)
    expect live_and_health() == if is_urgent { [503, 503] } else { [200, 200] }

    set_disk_fault(:ok)
    wait(5s)
    expect live_and_health() == [200, 200]
  })
}

test "a health check doesn't move the service's time on" {
  with_server(() => {
    a = release(chest, none).text_at("id")
    _ = release(chest, Clock.now() + 24h * 30)
    wait(1m)

    move_clock(24h * 365)
    expect anonymous().get("/healthz").status() == 200
    move_clock(-24h * 365)
    expect live_release() == a
  })
}

type Lead = default_start | half_a_minute | an_hour

type Incident =
  | release_on_bad_disk(Lead)
  | cancel_on_bad_disk(Lead)
  | disk_recovers
  | time_passes
  | clock_jumps_ahead
  | clock_jumps_back

type Incidents = List<Incident> where 1 <= it.size <= 8

// Every step takes a multiple of four seconds, and no lead but the hour does. So a doubt never
// comes due between the two questions.
test "the health check fails just when players are refused the live odds" (incidents: Incidents) {
  with_server(() => {
    draft = release(chest, none).text_at("draft")
    wait(20s)
    for incident in incidents {
      match incident {
        :release_on_bad_disk(lead) | :cancel_on_bad_disk(lead) => {
          starts_at = match lead {
            :default_start => none
            :half_a_minute => some(server_clock() + 30s)
            :an_hour => some(server_clock() + 1h)
          }

          if incident is :release_on_bad_disk(_) { set_disk_fault(:error, optional: true) }
          scheduled = producer().post("/releases", release_body(draft, starts_at))
          if scheduled.status() == 201 {
            set_disk_fault(:error, optional: true)
            _ = producer().delete("/releases/{scheduled.text_at("id")}")
          }
        }
        :disk_recovers => set_disk_fault(:ok)
        :time_passes => wait(28s)
        :clock_jumps_ahead => move_clock(2m)
        :clock_jumps_back => move_clock(-2m)
      }

      // The health check goes first, since it can't count on a player to have moved the time on.
      wait(4s)
      health = anonymous().get("/healthz").status()
      live = anonymous().get("/live")
      expect health == if live.contains("schedule_changing") { 503 } else { 200 }
    }
  })
}

test "whatever fails during a release, what a player is told stays on record" {
  set_time_limit(120s)
  with_server(() => {
    body = release_body(release(chest, none).text_at("draft"), none)
    wait(1m)
    told = simulate(() => {
      _ = producer().post("/releases", body)
      wait(15s)
      moment = Clock.now()
      (moment, anonymous().get("/live?at={moment}"))
    })

    (moment, reply) = told
    set_clock(max(server_clock(), moment))  // If it has jumped back, `moment` may be still to come.
    wait(1m)
    settled = anonymous().get("/live?at={moment}").text_at("release")
    if reply.end is :status(200) { expect reply.text_at("release") == settled }

    power_loss()
    start([])
    expect anonymous().get("/live?at={moment}").text_at("release") == settled
  })
}

test "setting the clock back doesn't change what's live, or let a producer rewrite it" {
  with_server(() => {
    a = release(chest, today("10:00:00")).text_at("id")
    b = release(chest, today("11:00:00")).text_at("id")
    set_clock(today("11:05:00"))
    expect live_release() == b

    set_clock(today("10:55:00"))
    expect live_release() == b and live_release(today("11:04:00")) == b
    expect live_release(today("10:59:00")) == a
    future = anonymous().get("/live?at={today("11:06:00")}")
    expect future.status() == 400 and future.text_at("error") == "in_the_future"
    expect statuses() == ["live", "superseded"]
    expect designer().get("/releases/{b}").text_at("status") == "live"

    canceled = producer().delete("/releases/{b}")
    expect canceled.status() == 409 and canceled.text_at("error") == "too_late"
    backdated = release(chest, today("11:02:00"))
    expect backdated.status() == 409 and backdated.text_at("error") == "too_soon"

    c = release(chest, none)
    expect c.status() == 201 and c.text_at("status") == "scheduled"
    expect time.parse(c.text_at("starts_at")) is some(starts_at)
      and today("11:05:10") <= starts_at < today("11:05:11")

    wait(5m)
    expect live_release() == b
    wait(6m)
    expect live_release() == c.text_at("id") and live_release(today("11:04:00")) == b
    start([])
    expect live_release() == c.text_at("id") and live_release(today("11:04:00")) == b
  })
}

test "while the time stands still, so does the notice, and a slow save holds nobody up" {
  with_server(() => {
    first = release(chest, none)
    body = release_body(first.text_at("draft"), none)
    wait(1m)
    expect live_release() == first.text_at("id")
    asked_at = server_clock() - 1s
    move_clock(-1h)

    saved = save_slowly(15s, asked_at, client => client.post("/releases", body))
    expect saved.player.text_at("release") == first.text_at("id")
    wait(1m)
    expect statuses() == ["scheduled", "live"]
    expect producer().post("/releases", body).text_at("error") == "time_taken"
    expect producer().delete("/releases/{saved.change.text_at("id")}").status() == 204
    expect producer().post("/releases", body).text_at("starts_at")
      == saved.change.text_at("starts_at")
  })
}

test "after a clock that was far too fast, a restart trusts the clock again" {
  with_server(() => {
    a = release(chest, none).text_at("id")
    b = release(chest, Clock.now() + 24h * 30).text_at("id")
    wait(1m)

    // No request went by this time, so it's forgotten.
    move_clock(24h * 365)
    wait(1m)
    move_clock(-24h * 365)
    expect live_release() == a

    move_clock(24h * 365)
    expect live_release() == b
    move_clock(-24h * 365)
    expect live_release() == b

    start([])
    expect live_release() == a
    expect producer().delete("/releases/{b}").status() == 204
  })
}

test "the service keeps to the time of any request that went by the clock" {
  which = each(0..11)
  with_server(() => {
    draft = release(chest, today("10:00:00")).text_at("draft")
    b = release(chest, today("11:00:00")).text_at("id")
    set_clock(today("11:05:00"))
    _ = match which {
      0 => anonymous().get("/tables")
      1 => anonymous().get("/odds/missing")
      2 => anonymous().get("/live?at={today("10:30:00")}")
      3 => anonymous().get("/live?at={today("12:00:00")}")
      4 => designer().get("/releases")
      5 => designer().get("/releases/{b}")
      6 => producer().delete("/releases/{b}")
      7 => producer().post("/releases", release_body(draft, none))
      8 => producer().post("/releases", release_body(draft, today("11:02:00")))
      9 => post_draft(designer(), chest)
      else => put_draft(designer(), draft, 1, chest)
    }

    // The store has its own way with a step of under a minute.
    move_clock(-each(30s, 10m))
    expect live_release() == b and live_release(today("11:05:00")) == b
    later = release(chest, today("12:00:00"))
    edited = put_draft(designer(), later.text_at("draft"), 1, chest)
    for saved_at in [later.text_at("scheduled_at"), edited.text_at("edited_at")] {
      expect time.parse(saved_at) is some(moment)
        and today("11:05:00") <= moment < today("11:05:01")
    }
  })
}

test "the service keeps to the time of a change that had to wait for its turn" {
  with_server(() => {
    draft = release(chest, none).text_at("draft")
    wait(1m)
    scheduled = simulate(only: [], () => tasks.map_index(2, i => {
      producer().post("/releases", release_body(draft, today("1{i}:00:00")))
    }))

    move_clock(-10m)
    for reply in scheduled {
      expect anonymous().get("/live?at={reply.text_at("scheduled_at")}").status() == 200
    }
  })
}

test "what a player is told stays on record, though the clock jumps about during a change" {
  set_time_limit(120s)
  (is_cancel, delay) = (each(false, true), 1ms * each(0..10))
  with_server(() => {
    draft = release(chest, none).text_at("draft")
    starts_at = today("10:00:00")
    second = if is_cancel { some(release(chest, starts_at).text_at("id")) } else { none }
    wait(1m)

    replies = simulate(only: [], () => tasks.map_index(2, i => {
      if i == 0 {
        id = second else return producer().post("/releases", release_body(draft, starts_at))
        return producer().delete("/releases/{id}")
      }

      _ = tasks.sleep(delay)
      move_clock(2h)
      told = anonymous().get("/live?at={starts_at}")
      move_clock(-2h)
      told
    }))

    if replies[1].status() == 200 {
      expect live_release(starts_at) == replies[1].text_at("release")
    } else {
      expect replies[1].text_at("error") == "schedule_changing"
    }
  })
}

// The whole team shares everything, so both of the search's customers are that team.
fn set_up_team(_name: Str) -> access_test.Customer {
  draft = post_draft(designer(), chest).text_at("id")
  _ = put_draft(designer(), draft, 1, chest_with_event())
  _ = producer().post("/releases", release_body(draft, none, revision: 2))
  wait(1m)
  _ = release(chest, Clock.now() + 1h)
  access_test.Customer { people: [producer(), designer()] }
}

test "no sequence of requests breaks a rule or causes a panic" (seed: request_search.Seed) {
  request_search.run(with_server, seed, set_up_team)
}

// The most draws, the overall percentage and the expected draws, of a guarantee or of a reward.
fn wish_waits(path: Str) -> Text {
  (reply, at) = (anonymous().get("/odds/wish"), "odds.wish.{path}")
  most = if path.starts_with("guarantee") { "within_draws" } else { "longest_wait" }
  averages = ["overall_percent", "expected_draws"].map(field => reply.text_at("{at}.{field}"))
  "{reply.json_at("{at}.{most}")} {averages.join(" ")}"
}

fn ramp_rows() -> List<Text> {
  (reply, ramp) = (anonymous().get("/odds/wish"), "odds.wish.guarantee.ramp")
  List.filled_by(reply.int_at("{ramp}.size"), i => reply.json_at("{ramp}.{i}"))
}

test "a ramp makes the top prize come sooner" {
  with_server(() => {
    go_live(wish(""))
    expect wish_waits("rewards.star") == "null 0.717362% 139.4"

    go_live(wish(wish_ramp))
    expect wish_waits("guarantee") == "90 1.604959% 62.31"
    expect wish_waits("rewards.star") == "null 0.80248% 124.61"
    tables = anonymous().get("/tables")
    expect tables.json_at("treasures.wish.guarantee.ramp") == `{"after_misses":73,"step":600}`
    expect not tables.contains("promo")

    rows = ramp_rows()
    expect rows.size == 17
    expect rows[0] == `{"misses":73,"fraction":"1641/25000","percent":"6.564%"}`
    expect rows[15] == `{"misses":88,"fraction":"12003/12500","percent":"96.024%"}`
    expect rows[16] == `{"misses":89,"fraction":"1/1","percent":"100%"}`
  })
}

test "a steep ramp shortens the guarantee" {
  with_server(() => {
    go_live(wish(wish_ramp).replace(`"step": 600`, `"step": 2500`))
    expect wish_waits("guarantee") == "77 1.648065% 60.68"
    expect ramp_rows() == [
      `{"misses":73,"fraction":"509/2000","percent":"25.45%"}`,
      `{"misses":74,"fraction":"503/1000","percent":"50.3%"}`,
      `{"misses":75,"fraction":"1503/2000","percent":"75.15%"}`,
      `{"misses":76,"fraction":"1/1","percent":"100%"}`,
    ]
  })
}

test "a banner's numbers may reach each of their limits, but not pass one" {
  with_server(() => {
    for (field, usual, most, too_far) in [
      ("after_misses", 73, 1, 0),
      ("after_misses", 73, 88, 89),
      ("step", 600, 1, 0),
      ("step", 600, 10_000, 10_001),
      ("after_losses", 1, 1, 0),
      ("after_losses", 1, 10, 11),
    ] {
      (name, written) = ("\"{field}\"", "\"{field}\": {usual}")
      expect preview(wish().replace(written, "{name}: {most}")).status() == 200
      expect post_draft(designer(), wish().replace(written, "{name}: {too_far}")).status() == 400
    }

    for (count, status) in [(0, 400), (1_000, 201), (1_001, 400)] {
      rewards = json.encode(List.filled_by(count, i => "r{i}"))
      expect post_draft(designer(), wish().replace(`["star"]`, rewards)).status() == status
    }
  })
}

test "a banner is refused if its featured table could lose, or is missing" {
  with_server(() => {
    for (design, code, during) in [
      (wish().replace(`["star"]`, `["star", "dust"]`), "broken_guarantee", "[]"),
      (wish().replace(`"table": "promo"`, `"table": "five"`), "broken_guarantee", "[]"),
      (with_wish_event(wish(), "sale", "promo", "old"), "broken_guarantee", `["sale"]`),
      (wish().replace(`"table": "promo"`, `"table": "missing"`), "unknown_table", "[]"),
    ] {
      for refusal in [preview(design), release(design, none)] {
        expect refusal.status() == 422 and refusal.text_at("error") == code
        expect refusal.json_at("during") == during
      }
    }
  })
}

// A reward's chances in an ordinary, a guaranteed and a featured draw.
fn wish_chances(reward: Str) -> Text {
  reply = json.parse(anonymous().get("/odds/wish").body)
  line = reply.at("odds").at("wish").at("rewards").at(reward)
  kinds = ["ordinary_draw", "guaranteed_draw", "featured_draw"]
  kinds.map(kind => line.at(kind).at("fraction").as_text() else "-").join(" ")
}

fn expect_wish_odds() {
  expect anonymous().get("/odds/wish").json_at("odds.wish.guarantee.featured.any_of") == `["star"]`
  expect wish_waits("guarantee") == "90 1.604959% 62.31"
  expect wish_waits("guarantee.featured") == "180 1.069973% 93.46"
  expect wish_waits("rewards.star") == "180 1.069973% 93.46"
  expect wish_waits("rewards.old") == "null 0.534986% 124.61"
  expect wish_waits("rewards.dust") == "null 98.395041% 1.01"
  expect wish_chances("star") == "3/1000 1/2 1/1" and wish_chances("old") == "3/1000 1/2 -"

  rows = ramp_rows()
  expect rows.size == 17
  expect rows[0] == `{"misses":73,"fraction":"1641/25000","percent":"6.564%"}`
  expect rows[15] == `{"misses":88,"fraction":"12003/12500","percent":"96.024%"}`
  expect rows[16] == `{"misses":89,"fraction":"1/1","percent":"100%"}`
}

test "a banner is published with both of its parts and all of its tables" {
  with_server(() => {
    go_live(wish())
    for _ in 0..2 {
      tables = anonymous().get("/tables")
      expect json.decode<model.Published>(tables.body).tables == json.decode<Design>(wish()).tables
      expect tables.json_at("treasures.wish.guarantee")
        == `{"rewards":["star","old"],"after_misses":89,"table":"five",`
          + `"ramp":{"after_misses":73,"step":600},`
          + `"featured":{"rewards":["star"],"after_losses":1,"table":"promo"}}`
      expect_wish_odds()
      kill()
      start([])
    }
  })
}

test "a banner only names a featured reward while it can be won" {
  with_server(() => {
    go_live(with_wish_event(wish().replace(`["star"`, `["moon", "star"`), "rerun", "promo", "moon"))
    for path in ["/live", "/tables", "/odds", "/odds/wish"] {
      expect not anonymous().get(path).contains("moon")
    }

    expect_wish_odds()

    wait(24h)
    expect wish_waits("guarantee.featured") == "180 1.069973% 93.46"
    for reward in ["moon", "star"] {
      expect wish_waits("rewards.{reward}") == "null 0.534986% 186.92"
    }

    tables = anonymous().get("/tables")
    expect tables.json_at("odds.wish.guarantee.featured.any_of") == `["moon","star"]`
    expect tables.json_at("treasures.wish.guarantee.rewards") == `["moon","star","old"]`
    expect tables.json_at("treasures.wish.guarantee.featured.rewards") == `["moon","star"]`
    expect wish_chances("moon") == "- - 1/1" and wish_chances("star") == "3/1000 1/2 -"
  })
}

test "a featured reward is owed without a ramp, or after more losses" {
  with_server(() => {
    go_live(wish(wish_featured))
    expect wish_waits("guarantee") == "90 1.434724% 69.7"
    expect wish_waits("rewards.star") == "180 0.956483% 104.55"

    go_live(
      wish()
        .replace(`"step": 600`, `"step": 2500`)
        .replace(`"after_losses": 1`, `"after_losses": 2`)
    )
    expect ramp_rows().size == 4 and wish_waits("guarantee") == "77 1.648065% 60.68"
    for path in ["guarantee.featured", "rewards.star"] {
      expect wish_waits(path) == "231 0.941751% 106.19"
    }

    expect wish_waits("rewards.old") == "null 0.706313% 121.35"
  })
}

test "a reward that's only ever owed has its waits, and so does the loss that earns it" {
  design = wish()
    .replace(`"weight": 994`, `"weight": 3`)
    .replace(`"weight": 6, "gives": {"table": "five"}`, `"weight": 1, "gives": {"reward": "old"}`)
    .replace(`{"weight": 1, "gives": {"reward": "star"}}, `, "")
    .replace(`"after_misses": 89`, `"after_misses": 2`)
    .replace(`"after_misses": 73, "step": 600`, `"after_misses": 1, "step": 5000`)
  with_server(() => {
    go_live(design)
    expect ramp_rows() == [
      `{"misses":1,"fraction":"5/8","percent":"62.5%"}`,
      `{"misses":2,"fraction":"1/1","percent":"100%"}`,
    ]

    expect wish_waits("guarantee") == "3 49.230769% 2.03"
    expect wish_chances("star") == "- - 1/1" and wish_waits("rewards.star") == "6 24.615385% 4.06"
    expect wish_waits("rewards.old") == "6 24.615385% 2.03"
    expect wish_waits("rewards.dust") == "null 50.769231% 1.33"
  })
}

test "an event that takes away the losses doesn't shorten the featured promise" {
  with_server(() => {
    go_live(with_wish_event(wish(), "lucky", "five", "star"))
    wait(24h)
    expect anonymous().get("/odds/wish").json_at("odds.wish.guarantee.any_of") == `["star"]`
    expect wish_waits("rewards.star") == "90 1.604959% 62.31"
    expect wish_waits("guarantee.featured") == "180 1.604959% 62.31"
  })
}

// A table of 300 rewards, whose weights are 1 to 100.
fn filler(shift: Int) -> Entries {
  List.filled_by(300, i => Entry { weight: (i + shift) % 100 + 1, gives: :reward("r{i}") })
}

test "a game with five large banners and four events is accepted" {
  var game = Design { tables: Map(), treasures: Map() }
  for i in 0..5 {
    var named = wish().replace(`{"reward": "dust"}`, `{"table": "filler"}`)
    for name in ["top", "five", "promo", "filler", "wish"] {
      named = named.replace(name, "{name}-{i}")
    }

    banner = json.decode<Design>(named)
    for name, entries in banner.tables { game.tables[name] = entries }
    game.tables["filler-{i}"] = filler(0)
    game.treasures["wish-{i}"] = banner.treasures["wish-{i}"]
    if i > 0 {
      starts_at = today("12:00:00") + 48h * i
      tables = Map<Name, Entries>.of_pairs([("filler-{i}", filler(i))])
      game.events["event-{i}"] = Event { starts_at, ends_at: starts_at + 24h, tables }
    }
  }

  with_server(() => {
    expect preview(json.encode(game)).int_at("editions.size") == 5
    go_live(json.encode(game))
    expect anonymous().get("/odds").text_at("odds.wish-4.rewards.star.expected_draws") == "93.46"
  })
}

test "a year of weekly events is previewed, released and served" {
  set_time_limit(120s)
  first_week = time.parse("2040-01-01T00:00:00Z") else panic("it's a time")
  last_week = first_week + 24h * 7 * 49
  with_server(() => {
    draft = post_draft(designer(), json.encode(samples.weekly_game(first_week))).text_at("id")
    previewed = designer().get("/drafts/{draft}/odds")
    expect previewed.status() == 200
    editions = json.parse(previewed.body).at("editions").decode<List<model.Published>>()
    expect editions.size == 51 and editions[0].events == [] and editions[50].events == ["w49"]
    for (edition, i, fraction) in [(0, 9, "1/5050"), (50, 9, "1/100"), (50, 8, "1/5050")] {
      line = editions[edition].odds["c{i}"].rewards["r{i}-1"]
      expect line.ordinary_draw?.fraction == fraction and line.longest_wait == 50
    }

    expect producer().post("/releases", release_body(draft, none)).status() == 201
    set_clock(last_week + 1h)
    for is_restarted in [false, true] {
      if is_restarted {
        kill()
        start([])
      }

      for (query, edition) in [("?at={first_week - 1h}", 0), ("", 50)] {
        sent = json.decode<model.Published>(anonymous().get("/tables{query}").body)
        expect sent == editions[edition]
      }
    }
  })
}

// The urn calls 50 tables, and table i gives ai or bi with the weights that are returned for it.
fn fifty_pairs(weights: fn(Int) -> (Int, Int)) -> Text {
  var tables = Map<Name, Entries>()
  tables["all"] = List.filled_by(50, i => Entry { weight: 1, gives: :table("t{i + 1}") })
  for i in 1..=50 {
    (a, b) = weights(i)
    tables["t{i}"] = [
      Entry { weight: a, gives: :reward("a{i}") },
      Entry { weight: b, gives: :reward("b{i}") },
    ]
  }

  json.encode(Design { tables, treasures: Map.of_pairs([("urn", Treasure { table: "all" })]) })
}

test "equal weights give the same odds however large they are, and are published as written" {
  with_server(() => {
    design = fifty_pairs(i => (999_999_000 + i, 999_999_000 + i))
    previewed = preview(design)
    expect previewed.status() == 200
    odds = previewed.json_at("editions.0.odds")
    expect odds == preview(fifty_pairs(_ => (1, 1))).json_at("editions.0.odds")

    go_live(design)
    tables = anonymous().get("/tables")
    expect tables.json_at("odds") == odds
    expect [0, 1].map(at => tables.int_at("tables.t1.{at}.weight")) == [999_999_001, 999_999_001]
    for i in 1..=50 {
      for line in ["a", "b"].map(letter => "odds.urn.rewards.{letter}{i}") {
        expect tables.json_at("{line}.ordinary_draw") == `{"fraction":"1/100","percent":"1%"}`
        expect tables.text_at("{line}.expected_draws") == "100"
      }
    }
  })
}

test "chances that do need a huge denominator are refused" {
  with_server(() => {
    design = fifty_pairs(i => (1, 999_999_000 + i))
    for refusal in [preview(design), release(design, none)] {
      expect refusal.status() == 422 and refusal.text_at("error") == "too_large"
    }
  })
}

// One field of each of a treasure's rewards, in the order of `rewards`.
fn column(reply: Reply, treasure: Str, rewards: Str, field: Str) -> Text {
  rewards.words().map(reward => reply.text_at("odds.{treasure}.rewards.{reward}.{field}")).join(" ")
}

fn expect_chest_in_two_places(reply: Reply) {
  expect column(reply, "chest", "gold sword dragon", "overall_percent") == "89.09% 7.42% 3.48%"
  expect column(reply, "chest", "gold sword dragon", "ordinary_draw.percent") == "90% 7.5% 2.5%"
  expect reply.text_at("odds.chest.guarantee.overall_percent") == "3.48%"
}

const bad_places: List<Text> = ["7", "-1", "1.5", "two", "", "99999999999999999999"]

test "a shop gets the places that it asks for, and everyone else still gets six" {
  with_server(() => {
    go_live(shop_chest)
    paths = ["/odds/chest", "/odds", "/tables", "/live"]
    before = paths.map(path => anonymous().get(path).body)

    two = anonymous().get("/odds/chest?places=2")
    expect_chest_in_two_places(two)
    expect anonymous().get("/odds?places=2").body == two.body

    whole = anonymous().get("/odds/chest?places=0")
    expect column(whole, "chest", "gold sword dragon", "ordinary_draw.percent") == "90% 8% 3%"
    expect column(whole, "chest", "gold sword dragon", "overall_percent") == "89% 7% 3%"
    expect whole.json_at("odds.chest.rewards.dragon")
      == `{"ordinary_draw":{"fraction":"1/40","percent":"3%"},`
        + `"guaranteed_draw":{"fraction":"1/1","percent":"100%"},`
        + `"overall_percent":"3%","expected_draws":"28.72","longest_wait":50}`

    for path in ["/odds/chest", "/odds/chest?places=6", "/tables?places=2"] {
      expect column(anonymous().get(path), "chest", "dragon", "overall_percent") == "3.481836%"
    }

    for at, path in paths {
      expect anonymous().get(path).body == before[at]
      expect anonymous().get("{path}?places=6").body == before[at]
      for places in bad_places + ["2"] {
        reply = anonymous().get("{path}?places={places}")
        if not path.starts_with("/odds") {
          expect reply.body == before[at]
        } else if places != "2" {
          expect reply.status() == 400
        }
      }
    }
  })
}

test "a preview shows what the shop will, and leaves the release its six places" {
  with_server(() => {
    draft = post_draft(designer(), shop_chest).text_at("id")
    path = "/drafts/{draft}/odds"
    before = designer().get(path)

    two = designer().get("{path}?places=2")
    expect two.json_at("editions.0.events") == "[]"
    expect two.text_at("editions.0.odds.chest.rewards.dragon.overall_percent") == "3.48%"
    expect two.json_at("editions.1.events") == `["gold-rush"]`
    expect two.text_at("editions.1.odds.chest.rewards.dragon.overall_percent") == "5.42%"
    expect two.text_at("editions.1.odds.chest.rewards.sword.overall_percent") == "14.93%"

    for places in bad_places {
      expect designer().get("{path}?places={places}").status() == 400
    }

    for query in ["", "?places=6"] { expect designer().get("{path}{query}").body == before.body }

    id = producer().post("/releases", release_body(draft, none)).text_at("id")
    wait(1m)
    expect designer().get("/releases/{id}?places=2").json_at("editions")
      == before.json_at("editions")
    expect anonymous().get("/odds?places=2").json_at("odds") == two.json_at("editions.0.odds")
  })
}

test "readers who ask for different places at once each get their own" {
  with_server(() => {
    go_live(shop_chest)
    queries = ["?places=0", "", "?places=2", "?places=6"]
    replies =
      simulate(only: [], () => tasks.map_index(4, i => anonymous().get("/odds{queries[i]}")))
    expect replies.map(reply => column(reply, "chest", "dragon", "overall_percent"))
      == ["3%", "3.481836%", "3.48%", "3.481836%"]
  })
}

test "all of a banner's percentages are shortened" {
  with_server(() => {
    go_live(wish())
    reply = anonymous().get("/odds/wish?places=1")
    guarantee = "odds.wish.guarantee"
    expect [0, 15, 16].map(row => reply.text_at("{guarantee}.ramp.{row}.percent"))
      == ["6.6%", "96%", "100%"]
    expect reply.text_at("{guarantee}.overall_percent") == "1.6%"
    expect reply.text_at("{guarantee}.featured.overall_percent") == "1.1%"
    expect ["ordinary_draw", "guaranteed_draw", "featured_draw"].map(
      kind => column(reply, "wish", "star", "{kind}.percent")
    ) == ["0.3%", "50%", "100%"]
    expect column(reply, "wish", "star old dust", "overall_percent") == "1.1% 0.5% 98.4%"
  })
}

// A treasure, urn, that gives r0, r1 and so on with these weights.
fn urn(weights: [Int]) -> Text {
  entries = List.filled_by(weights.size, i => Entry { weight: weights[i], gives: :reward("r{i}") })
  json.encode(Design {
    tables: Map.of_pairs([("all", entries)]),
    treasures: Map.of_pairs([("urn", Treasure { table: "all", guarantee: none })]),
  })
}

fn urn_percents(rewards: Str, query: Str) -> Text {
  reply = anonymous().get("/odds/urn{query}")
  percents = column(reply, "urn", rewards, "ordinary_draw.percent")
  expect column(reply, "urn", rewards, "overall_percent") == percents
  percents
}

test "each figure is rounded by itself, from the one that's published" {
  with_server(() => {
    go_live(urn([1, 1, 1]))
    expect urn_percents("r0 r1 r2", "?places=2") == "33.33% 33.33% 33.33%"
    expect column(anonymous().get("/odds?places=2"), "urn", "r0 r1 r2", "ordinary_draw.fraction")
      == "1/3 1/3 1/3"

    go_live(urn([1_249_996, 998_750_004]))
    expect urn_percents("r0 r1", "") == "0.125% 99.875%"
    expect urn_percents("r0 r1", "?places=2") == "0.13% 99.88%"
  })
}

test "fewer places don't make a reward look impossible, or certain" {
  with_server(() => {
    go_live(urn([1, 99_999]))
    expect urn_percents("r0 r1", "?places=3") == "0.001% 99.999%"
    expect urn_percents("r0 r1", "?places=2") == "<0.01% >99.99%"
    expect urn_percents("r0 r1", "?places=0") == "<1% >99%"

    go_live(urn([1, 1_000_000_000]))
    expect urn_percents("r0 r1", "?places=6") == "<0.000001% >99.999999%"
    expect urn_percents("r0 r1", "?places=2") == "<0.01% >99.99%"
  })
}

// Checks that `places` rounds each percentage in these routes' replies, and changes no other byte.
fn expect_only_rounded(paths: [Text], places: Places) {
  for path in paths {
    published = designer().get(path)
    shorter = designer().get("{path}{if path.has('?') { "&" } else { "?" }}places={places}")
    expect shorter.status() == published.status()
    expect shorter.body == model.with_places(published.body, places)
  }
}

test "places changes nothing but the percentages of a banner, or of a refusal" {
  with_server(() => {
    draft = release(wish(), none).text_at("draft")
    flawed = post_draft(designer(), wish().replace(`"table": "promo"`, `"table": "five"`))
    wait(1m)
    previews = [draft, flawed.text_at("id"), "missing"].map(id => "/drafts/{id}/odds")
    for places in 0..=6 {
      expect_only_rounded(previews + ["/odds", "/odds/wish", "/odds/missing"], places)
    }
  })
}

test "places changes nothing but the percentages of a generated design" (
  plan: model.Plan,
  places: Places,
) {
  with_server(() => {
    origin = Clock.now() + 1h
    design = plan.design(origin)
    draft = post_draft(designer(), json.encode(design)).text_at("id")
    _ = producer().post("/releases", release_body(draft, origin))
    wait(1h * (model.last_hour + 2))

    var paths: List<Text> = ["/drafts/{draft}/odds"]
    for hour in 0..=model.last_hour { paths.push("/odds?at={origin + 1h * hour}") }
    for name, _ in design.treasures { paths.push("/odds/{name}") }
    expect_only_rounded(paths, places)
  })
}

// The data of the build before `places`, once it had released `shop_chest` for 2027-02-01, and a
// chest with rarer dragons for 2027-02-15.
const replaced_chest_data: [(Str, [u8])] = embed "earlier-build/replaced-chest/"

test "a past release that an earlier build saved can be had with fewer places" {
  with_saved_data(replaced_chest_data, () => {
    listed = designer().get("/releases")
    (second, first) = (listed.text_at("releases.0.id"), listed.text_at("releases.1.id"))

    past = anonymous().get("/odds/chest?places=2&at=2027-02-01T00:00:00Z")
    expect past.text_at("release") == first
    expect_chest_in_two_places(past)

    now = anonymous().get("/odds/chest?places=2")
    expect now.text_at("release") == second and dragon_chance(now) == "1/80"
    expect_only_rounded(["/odds/chest", "/odds/chest?at=2027-02-01T00:00:00Z"], 2)
  })
}
