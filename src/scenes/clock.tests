// The time that the service goes by when its clock jumps.
import tasks
import time
import server/scenarios { anonymous, move_clock, start, wait }
import ../main { with_server }
import ./designs { chest }
import ./steps {
  designer, live_release, post_draft, producer, put_draft, release, release_body, set_clock,
  statuses, today,
}

with scenarios

test "setting the clock back doesn't change what's live, or let a producer rewrite it" {
  with_server(() => {
    a = release(chest, today("10:00:00")).text_at("id")
    b = release(chest, today("11:00:00")).text_at("id")
    set_clock(today("11:05:00"))
    expect live_release() == b

    set_clock(today("10:55:00"))
    expect live_release() == b and live_release(today("11:04:00")) == b
    expect live_release(today("10:59:00")) == a
    future = anonymous().get("/live?at={today("11:06:00")}")
    expect future.status() == 400 and future.text_at("error") == "in_the_future"
    expect statuses() == ["live", "superseded"]
    expect designer().get("/releases/{b}").text_at("status") == "live"

    canceled = producer().delete("/releases/{b}")
    expect canceled.status() == 409 and canceled.text_at("error") == "too_late"
    backdated = release(chest, today("11:02:00"))
    expect backdated.status() == 409 and backdated.text_at("error") == "too_soon"

    c = release(chest, none)
    expect c.status() == 201 and c.text_at("status") == "scheduled"
    expect time.parse(c.text_at("starts_at")) is some(starts_at)
      and today("11:05:10") <= starts_at < today("11:05:11")

    wait(5m)
    expect live_release() == b
    wait(6m)
    expect live_release() == c.text_at("id") and live_release(today("11:04:00")) == b
    start([])
    expect live_release() == c.text_at("id") and live_release(today("11:04:00")) == b
  })
}

test "after a clock that was far too fast, a restart trusts the clock again" {
  with_server(() => {
    a = release(chest, none).text_at("id")
    b = release(chest, Clock.now() + 24h * 30).text_at("id")
    wait(1m)

    // No request went by this time, so it's forgotten.
    move_clock(24h * 365)
    wait(1m)
    move_clock(-24h * 365)
    expect live_release() == a

    move_clock(24h * 365)
    expect live_release() == b
    move_clock(-24h * 365)
    expect live_release() == b

    start([])
    expect live_release() == a
    expect producer().delete("/releases/{b}").status() == 204
  })
}

test "a health check doesn't move the service's time on" {
  with_server(() => {
    a = release(chest, none).text_at("id")
    _ = release(chest, Clock.now() + 24h * 30)
    wait(1m)

    move_clock(24h * 365)
    expect anonymous().get("/healthz").status() == 200
    move_clock(-24h * 365)
    expect live_release() == a
  })
}

type TimedRequest =
  | read_tables
  | read_unknown_treasure
  | read_past
  | read_future
  | list_releases
  | show_release
  | cancel_too_late
  | release_soon
  | release_backdated
  | create_draft
  | edit_draft

test "the service keeps to the time of any request that went by the clock" {
  request = each(TimedRequest.all)
  with_server(() => {
    draft = release(chest, today("10:00:00")).text_at("draft")
    b = release(chest, today("11:00:00")).text_at("id")
    set_clock(today("11:05:00"))
    _ = match request {
      :read_tables => anonymous().get("/tables")
      :read_unknown_treasure => anonymous().get("/odds/missing")
      :read_past => anonymous().get("/live?at={today("10:30:00")}")
      :read_future => anonymous().get("/live?at={today("12:00:00")}")
      :list_releases => designer().get("/releases")
      :show_release => designer().get("/releases/{b}")
      :cancel_too_late => producer().delete("/releases/{b}")
      :release_soon => producer().post("/releases", release_body(draft, none))
      :release_backdated => producer().post("/releases", release_body(draft, today("11:02:00")))
      :create_draft => post_draft(designer(), chest)
      :edit_draft => put_draft(designer(), draft, 1, chest)
    }

    // The store has its own way with a step of under a minute.
    move_clock(-each(30s, 10m))
    expect live_release() == b and live_release(today("11:05:00")) == b
    later = release(chest, today("12:00:00"))
    edited = put_draft(designer(), later.text_at("draft"), 1, chest)
    for saved_at in [later.text_at("scheduled_at"), edited.text_at("edited_at")] {
      expect time.parse(saved_at) is some(moment)
        and today("11:05:00") <= moment < today("11:05:01")
    }
  })
}

test "the service keeps to the time of a change that had to wait for its turn" {
  with_server(() => {
    draft = release(chest, none).text_at("draft")
    wait(1m)
    scheduled = simulate(only: [], () => tasks.map_index(2, i => {
      producer().post("/releases", release_body(draft, today("1{i}:00:00")))
    }))

    move_clock(-10m)
    for reply in scheduled {
      expect anonymous().get("/live?at={reply.text_at("scheduled_at")}").status() == 200
    }
  })
}

test "what a player is told stays on record, though the clock jumps about during a change" {
  set_time_limit(120s)
  (is_cancel, delay) = (each(false, true), 1ms * each(0..10))
  with_server(() => {
    draft = release(chest, none).text_at("draft")
    starts_at = today("10:00:00")
    second = if is_cancel { some(release(chest, starts_at).text_at("id")) } else { none }
    wait(1m)

    replies = simulate(only: [], () => tasks.map_index(2, i => {
      if i == 0 {
        id = second else return producer().post("/releases", release_body(draft, starts_at))
        return producer().delete("/releases/{id}")
      }

      _ = tasks.sleep(delay)
      move_clock(2h)
      told = anonymous().get("/live?at={starts_at}")
      move_clock(-2h)
      told
    }))

    if replies[1].status() == 200 {
      expect live_release(starts_at) == replies[1].text_at("release")
    } else {
      expect replies[1].text_at("error") == "schedule_changing"
    }
  })
}
