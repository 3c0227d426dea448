// What's saved, and what players and the health check get, when the disk fails or the server
// crashes.
import server/scenarios {
  DiskFault, anonymous, kill, move_clock, power_loss, send_sigterm, set_disk_fault, start, wait,
}
import ../main { with_server }
import ./designs { chest }
import ./steps {
  designer, dragon_chance, live_and_health, post_draft, producer, release, release_body,
  server_clock, set_clock,
}

with scenarios

test "whatever fails, a release is saved whole and once" {
  with_server(() => {
    draft = post_draft(designer(), chest).text_at("id")
    retrying = producer().with_header("idempotency-key", "spring")
    first = simulate(() => retrying.post("/releases", release_body(draft, none)))
    if first.end is :status(201) {
      expect designer().get("/releases").contains(first.text_at("id"))
    }

    id = retrying.post("/releases", release_body(draft, none)).text_at("id")
    _ = designer().delete("/drafts/{draft}")
    expect retrying.post("/releases", release_body(draft, none)).text_at("id") == id
    expect designer().get("/releases").int_at("releases.size") == 1

    wait(1m)
    tables = anonymous().get("/tables")
    expect tables.int_at("tables.common.0.weight") == 9 and dragon_chance(tables) == "1/40"
  })
}

test "whatever fails during a release, what a player is told stays on record" {
  set_time_limit(120s)
  with_server(() => {
    body = release_body(release(chest, none).text_at("draft"), none)
    wait(1m)
    told = simulate(() => {
      _ = producer().post("/releases", body)
      wait(15s)
      moment = Clock.now()
      (moment, anonymous().get("/live?at={moment}"))
    })

    (moment, reply) = told
    set_clock(max(server_clock(), moment))  // If it has jumped back, `moment` may be still to come.
    wait(1m)
    settled = anonymous().get("/live?at={moment}").text_at("release")
    if reply.end is :status(200) { expect reply.text_at("release") == settled }

    power_loss()
    start([])
    expect anonymous().get("/live?at={moment}").text_at("release") == settled
  })
}

// The change reaches the file, but then the disk turns read-only, so the store can neither sync it
// nor take it out again. After a crash, it's there.
const failed_undo = "error(Disk.sync_yielding, 1, failed(other)), error(Disk.truncate_and_reopen, 1, failed(read_only))"

test "a change that the disk failed to save doesn't come back and alter what a player was told" {
  is_cancel = each(false, true)
  with_server(() => {
    draft = release(chest, none).text_at("draft")
    starts_at = Clock.now() + 90s
    path = if is_cancel {
      "/releases/{release(chest, starts_at).text_at("id")}"
    } else {
      "/releases"
    }

    wait(70s)

    told = simulate(except: [:power_loss], replay: failed_undo, () => {
      change = if is_cancel {
        producer().delete(path)
      } else {
        producer().post(path, release_body(draft, starts_at))
      }

      expect change.text_at("error") == "unsure"
      wait(30s)
      live = anonymous().get("/live")
      kill()
      live
    })

    start([])
    expect anonymous().get("/live?at={starts_at}").text_at("release") == told.text_at("release")
  })
}

type Recovery = disk_recovers | crash | power_failure | shutdown

test "while the disk fails, players are only refused what's in doubt, and only until it's known" {
  (is_cancel, recovery) = (each(false, true), each(Recovery.all))
  with_server(() => {
    first = release(chest, none)
    starts_at = Clock.now() + 90s
    second = if is_cancel { some(release(chest, starts_at).text_at("id")) } else { none }
    wait(70s)

    set_disk_fault(:error)
    change = match second {
      none => producer().post("/releases", release_body(first.text_at("draft"), starts_at))
      some(id) => producer().delete("/releases/{id}")
    }

    expect change.text_at("error") == "unsure"
    wait(10m)
    expect anonymous().get("/live").text_at("error") == "schedule_changing"
    expect anonymous().get("/live?at={starts_at - 1us}").text_at("release") == first.text_at("id")

    match recovery {
      :disk_recovers => {}
      :crash => kill()
      :power_failure => power_loss()
      :shutdown => {
        send_sigterm()
        wait(1m)
      }
    }

    set_disk_fault(:ok)
    if recovery is :disk_recovers { wait(2s) } else { start([]) }

    // The store has undone the change, for good.
    unchanged = second else first.text_at("id")
    expect anonymous().get("/live").text_at("release") == unchanged
    power_loss()
    start([])
    expect anonymous().get("/live?at={starts_at}").text_at("release") == unchanged
  })
}

test "a change that certainly wasn't saved doesn't hold up players, though the disk stays bad" {
  (fault, status) = each((DiskFault.full, 507), (DiskFault.error, 503))
  with_server(() => {
    first = release(chest, none)
    wait(1m)

    set_disk_fault(fault)
    expect producer().delete("/releases/{first.text_at("id")}").text_at("error") == "too_late"
    expect post_draft(designer(), chest).status() == status

    // By now the store knows that it can't write.
    refusal = producer().post("/releases", release_body(first.text_at("draft"), none))
    expect refusal.status() == status
    wait(1m)
    expect anonymous().get("/live").text_at("release") == first.text_at("id")
  })
}

test "the health check fails while a failed release keeps the live odds from players" {
  is_urgent = each(true, false)
  with_server(() => {
    draft = release(chest, none).text_at("draft")
    wait(1m)

    set_disk_fault(:error)
    starts_at = if is_urgent { none } else { some(Clock.now() + 1h) }
    refusal = producer().post("/releases", release_body(draft, starts_at))
    expect refusal.status() == 503 and refusal.text_at("error") == "unsure"
    wait(5s)
    expect live_and_health() == [200, 200]
    wait(1m)
    expect live_and_health() == if is_urgent { [503, 503] } else { [200, 200] }

    set_disk_fault(:ok)
    wait(5s)
    expect live_and_health() == [200, 200]
  })
}

type Lead = default_start | half_a_minute | an_hour

type Incident =
  | release_on_bad_disk(Lead)
  | cancel_on_bad_disk(Lead)
  | disk_recovers
  | time_passes
  | clock_jumps_ahead
  | clock_jumps_back

type Incidents = List<Incident> where 1 <= it.size <= 8

// Every step takes a multiple of four seconds, and no lead but the hour does. So a doubt never
// comes due between the two questions.
test "the health check fails just when players are refused the live odds" (incidents: Incidents) {
  with_server(() => {
    draft = release(chest, none).text_at("draft")
    wait(20s)
    for incident in incidents {
      match incident {
        :release_on_bad_disk(lead) | :cancel_on_bad_disk(lead) => {
          starts_at = match lead {
            :default_start => none
            :half_a_minute => some(server_clock() + 30s)
            :an_hour => some(server_clock() + 1h)
          }

          if incident is :release_on_bad_disk(_) { set_disk_fault(:error, optional: true) }
          scheduled = producer().post("/releases", release_body(draft, starts_at))
          if scheduled.status() == 201 {
            set_disk_fault(:error, optional: true)
            _ = producer().delete("/releases/{scheduled.text_at("id")}")
          }
        }
        :disk_recovers => set_disk_fault(:ok)
        :time_passes => wait(28s)
        :clock_jumps_ahead => move_clock(2m)
        :clock_jumps_back => move_clock(-2m)
      }

      // The health check goes first, since it can't count on a player to have moved the time on.
      wait(4s)
      health = anonymous().get("/healthz").status()
      live = anonymous().get("/live")
      expect health == if live.contains("schedule_changing") { 503 } else { 200 }
    }
  })
}
