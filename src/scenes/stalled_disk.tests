// What players, the health check and the producer get while a save hangs.
import tasks
import server/scenarios { Reply, TestClient, anonymous, move_clock, set_disk_fault, wait }
import ../main { with_server }
import ./designs { calls_missing_table, chest }
import ./steps {
  designer, get_live, live_and_health, live_release, post_draft, producer, put_draft, release,
  release_body, server_clock, statuses,
}

with scenarios

data Stall { change: Reply, player: Reply, health: Reply }

// A producer asks for a change while the disk hangs. After `delay`, a monitor checks the health and
// a player asks what's live, or what was at `asked_at`. Only then does the disk recover.
fn save_slowly(
  delay: Duration,
  asked_at: Moment?,
  change: concurrent fn(TestClient) -> Reply,
) -> Stall {
  set_disk_fault(:slow(1h))
  (changed, (player, health)) = tasks.all(
    () => change(producer().with_timeout(5m)),
    () => {
      _ = tasks.sleep(delay)
      checked = anonymous().get("/healthz")
      told = get_live(asked_at)
      set_disk_fault(:ok)
      (told, checked)
    },
  )

  Stall { change: changed, player, health }
}

// The same, but it's a designer's save that hangs, and the change comes a second behind it.
fn behind_stalled_save(
  delay: Duration,
  save: concurrent fn(TestClient) -> Reply,
  change: concurrent fn(TestClient) -> Reply,
) -> Stall {
  save_slowly(1s + delay, none, client => {
    (_, changed) = tasks.all(
      () => save(designer().with_timeout(5m)),
      () => {
        _ = tasks.sleep(1s)
        change(client)
      },
    )

    changed
  })
}

fn behind_stalled_draft(delay: Duration, change: concurrent fn(TestClient) -> Reply) -> Stall {
  behind_stalled_save(delay, client => post_draft(client, chest), change)
}

// Each delay is longer than the notice, and the second is longer than a request's time limit.
test "players aren't sent a release while a slow save may still replace it" {
  delay = each(15s, 45s)
  with_server(() => {
    _ = release(chest, none)
    body = release_body(post_draft(designer(), chest).text_at("id"), none)
    wait(1m)

    asked_at = Clock.now() + 12s
    saved = save_slowly(delay, asked_at, client => client.post("/releases", body))
    expect saved.player.status() == 503 and saved.player.text_at("error") == "schedule_changing"
    expect anonymous().get("/live?at={asked_at}").text_at("release") == saved.change.text_at("id")
  })
}

test "players aren't sent a release while a slow save may still cancel it" {
  delay = each(15s, 45s)
  with_server(() => {
    first = release(chest, none).text_at("id")
    starts_at = Clock.now() + 72s
    second = release(chest, starts_at).text_at("id")
    wait(1m)

    saved = save_slowly(delay, starts_at, client => client.delete("/releases/{second}"))
    expect saved.change.status() == 204
    expect saved.player.status() == 503 and saved.player.text_at("error") == "schedule_changing"
    expect anonymous().get("/live?at={starts_at}").text_at("release") == first
  })
}

test "a slow change to next hour's schedule doesn't hold up players, and nor does a refused one" {
  with_server(() => {
    first = release(chest, none)
    expect producer().post("/releases", release_body("missing", none)).status() == 404
    wait(1m)

    body = release_body(first.text_at("draft"), Clock.now() + 1h)
    scheduled = save_slowly(15s, Clock.now() + 12s, client => client.post("/releases", body))
    path = "/releases/{scheduled.change.text_at("id")}"
    canceled = save_slowly(15s, Clock.now() + 12s, client => client.delete(path))
    expect canceled.change.status() == 204
    for reply in [scheduled.player, canceled.player] {
      expect reply.text_at("release") == first.text_at("id")
    }
  })
}

test "while the time stands still, so does the notice, and a slow save holds nobody up" {
  with_server(() => {
    first = release(chest, none)
    body = release_body(first.text_at("draft"), none)
    wait(1m)
    expect live_release() == first.text_at("id")
    asked_at = server_clock() - 1s
    move_clock(-1h)

    saved = save_slowly(15s, asked_at, client => client.post("/releases", body))
    expect saved.player.text_at("release") == first.text_at("id")
    wait(1m)
    expect statuses() == ["scheduled", "live"]
    expect producer().post("/releases", body).text_at("error") == "time_taken"
    expect producer().delete("/releases/{saved.change.text_at("id")}").status() == 204
    expect producer().post("/releases", body).text_at("starts_at")
      == saved.change.text_at("starts_at")
  })
}

test "a sound release that waits for the disk holds up players, and fails the health check" {
  with_server(() => {
    body = release_body(release(chest, none).text_at("draft"), none)
    wait(1m)

    stall = behind_stalled_draft(14s, client => client.post("/releases", body))
    expect stall.player.text_at("error") == "schedule_changing" and stall.health.status() == 503
    expect stall.change.status() == 201
    expect live_and_health() == [200, 200]
  })
}

table HopelessRequest    | refusal: Str {
  cancel_unknown_release | "404 not_found"
  cancel_live_release    | "409 too_late"
  release_unknown_draft  | "404 not_found"
  release_wrong_revision | "409 stale_revision"
  release_flawed_draft   | "422 unknown_table"
  release_too_soon       | "409 too_soon"
}

// The second delay is longer than a request's time limit.
test "a request that could never work doesn't hold up players while it waits for the disk" {
  (hopeless, delay) = (each(HopelessRequest.all), each(14s, 45s))
  with_server(() => {
    a = release(chest, none)
    (id, draft) = (a.text_at("id"), a.text_at("draft"))
    flawed = post_draft(designer(), calls_missing_table).text_at("id")
    wait(1m)

    stall = behind_stalled_draft(delay, client => match hopeless {
      :cancel_unknown_release => client.delete("/releases/missing")
      :cancel_live_release => client.delete("/releases/{id}")
      :release_unknown_draft => client.post("/releases", release_body("missing", none))
      :release_wrong_revision => client.post("/releases", release_body(draft, none, revision: 2))
      :release_flawed_draft => client.post("/releases", release_body(flawed, none))
      :release_too_soon => client.post("/releases", release_body(draft, Clock.now() + 2s))
    })

    expect stall.player.status() == 200 and stall.player.text_at("release") == id
    expect stall.health.status() == 200
    expect "{stall.change.status()} {stall.change.text_at("error")}" == hopeless.refusal
  })
}

type Seconds = Int where -15 <= it <= 15
type Revision = Int where 0 <= it <= 3
type WhichDraft = sound | flawed | deleted
type WhichRelease = superseded | live | next | canceled
type Attempt = release(WhichDraft, Revision, Seconds?) | cancel(WhichRelease)

fn Attempt.send(self, client: TestClient, drafts: [Text], releases: [Text]) -> Reply {
  match self {
    :release(draft, revision, lead) => {
      starts_at = lead.map(seconds => Clock.now() + 1s * seconds)
      client.post("/releases", release_body(drafts[Int(draft)], starts_at, revision))
    }
    :cancel(which) => client.delete("/releases/{releases[Int(which)]}")
  }
}

// A working disk says which requests are refused, so this needn't know why. The next release is due
// within `due` of the notice running out.
test "a request that's refused on a working disk is as harmless on a stalled one" (
  attempt: Attempt,
  due: Seconds,
) {
  with_server(() => {
    drafts = [chest, calls_missing_table, chest].map(design => {
      id = post_draft(designer(), design).text_at("id")
      expect put_draft(designer(), id, 1, design).status() == 200
      id
    })

    origin = Clock.now() + 1h + 500ms
    ids = [-2m, -1m, 10s + 1s * due, 1h].map(lead => release(chest, origin + lead).text_at("id"))
    expect designer().delete("/drafts/{drafts[Int(WhichDraft.deleted)]}").status() == 204
    expect producer().delete("/releases/{ids[Int(WhichRelease.canceled)]}").status() == 204
    wait(1h)

    usual = attempt.send(producer(), drafts, ids)
    if usual.status() < 400 { return }
    stall = behind_stalled_draft(28s, client => attempt.send(client, drafts, ids))
    expect stall.change.status() == usual.status() and stall.change.body == usual.body
    expect stall.player.status() == 200 and stall.health.status() == 200
    expect stall.player.body == anonymous().get("/live").body
  })
}

// Nothing was put in doubt for these, so they mustn't work after all once their turn comes.
test "a release is still refused if the stalled save is the edit that would have made it sound" {
  revision = each(1, 2)
  with_server(() => {
    a = release(chest, none).text_at("id")
    draft = post_draft(designer(), calls_missing_table).text_at("id")
    wait(1m)

    stall = behind_stalled_save(
      14s,
      client => put_draft(client, draft, 1, chest),
      client => client.post("/releases", release_body(draft, none, revision)),
    )

    expect stall.player.text_at("release") == a and stall.health.status() == 200
    expect stall.change.text_at("error") == "stale_revision" and statuses() == ["live"]
  })
}

fn ask_with_key(client: TestClient, is_cancel: Bool, id: Str, body: Str) -> Reply {
  keyed = client.with_header("idempotency-key", "spring")
  if is_cancel { keyed.delete("/releases/{id}") } else { keyed.post("/releases", body) }
}

type Repeat = cancellation | release_of_deleted_draft | release_of_edited_draft | release_now_live

test "a repeat gets its first answer, though the same request would now be refused" {
  repeat = each(Repeat.all)
  is_cancel = repeat is :cancellation
  with_server(() => {
    a = release(chest, none)
    body = release_body(a.text_at("draft"), Clock.now() + 1h)
    later = release(chest, Clock.now() + 3h).text_at("id")
    first = ask_with_key(producer(), is_cancel, later, body)
    expect first.status() == if is_cancel { 204 } else { 201 }

    match repeat {
      :cancellation => {}
      :release_of_deleted_draft =>
        expect designer().delete("/drafts/{a.text_at("draft")}").status() == 204
      :release_of_edited_draft =>
        expect put_draft(designer(), a.text_at("draft"), 1, chest).status() == 200
      :release_now_live => wait(2h)
    }

    wait(1m)
    live = live_release()
    stall = behind_stalled_draft(14s, client => ask_with_key(client, is_cancel, later, body))
    expect stall.change.status() == first.status() and stall.change.body == first.body
    expect stall.player.text_at("release") == live and stall.health.status() == 200
  })
}
