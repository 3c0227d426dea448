// The steps that scenes of several subjects take, and what they read from the server.
import json
import time
import server/scenarios { Reply, TestClient, anonymous, as_user, move_clock, wait }

pub fn signed_in(name: Str) -> TestClient {
  as_user(name).with_header("authorization", "Bearer [REDACTED]{name}")
}

pub fn designer() -> TestClient { signed_in("dee") }
pub fn producer() -> TestClient { signed_in("pat") }

pub fn post_draft(client: TestClient, design: Str, title: Str = "Spring") -> Reply {
  client.post("/drafts", "\{\"title\": \"{title}\", \"design\": {design}}")
}

pub fn put_draft(client: TestClient, id: Str, revision: Int, design: Str) -> Reply {
  client.put(
    "/drafts/{id}",
    "\{\"revision\": {revision}, \"title\": \"Spring\", \"design\": {design}}",
  )
}

pub fn preview(design: Str) -> Reply {
  designer().get("/drafts/{post_draft(designer(), design).text_at("id")}/odds")
}

pub fn release_body(draft: Str, starts_at: Moment?, revision: Int = 1) -> Text {
  json.object().put("draft", draft).put("revision", revision).put("starts_at", starts_at).finish()
}

pub fn release(design: Str, starts_at: Moment?, title: Str = "Spring") -> Reply {
  draft = post_draft(designer(), design, title).text_at("id")
  producer().post("/releases", release_body(draft, starts_at))
}

pub fn go_live(design: Str) {
  expect release(design, none).status() == 201
  wait(1m)
}

pub fn get_live(at: Moment?) -> Reply {
  anonymous().get(if at is some(moment) { "/live?at={moment}" } else { "/live" })
}

pub fn live_release(at: Moment? = none) -> Text { get_live(at).text_at("release") }

pub fn statuses() -> List<Text> {
  listed = designer().get("/releases")
  List.filled_by(listed.int_at("releases.size"), i => listed.text_at("releases.{i}.status"))
}

pub fn live_and_health() -> List<Int> {
  ["/live", "/healthz"].map(path => anonymous().get(path).status())
}

pub fn dragon_chance(reply: Reply) -> Text {
  reply.text_at("odds.chest.rewards.dragon.ordinary_draw.fraction")
}

// A time of day on the date that scenes begin.
pub fn today(time_of_day: Str) -> Moment {
  time.parse("2027-03-01T{time_of_day}Z") else panic("it's a time")
}

pub fn server_clock() -> Moment { Moment.from_ms(scenarios.checkpoint().at) }
pub fn set_clock(to: Moment) { move_clock(to - server_clock()) }
