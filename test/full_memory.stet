// Gives the built server releases and drafts until it takes no more, and checks that all else still
// works, before and after a restart.
import exec
import json
import tasks
import web
import ./built { Saved }

const memory = "384M"

// Each treasure gives any of 5,000 rewards, so ten of them make a release of over 10 MB.
fn draft(treasures: Int) -> Text {
  entries = List.filled_by(5_000, i => "\{\"weight\":1,\"gives\":\{\"reward\":\"r{i}\"}}").join(",")
  listed = List.filled_by(treasures, i => "\"c{i}\":\{\"table\":\"all\"}").join(",")
  "\{\"title\":\"Large\",\"design\":\{\"tables\":\{\"all\":[{entries}]},\"treasures\":\{{listed}}}}"
}

// Posts one body after another until the server has no room, and returns the ids of those it saved.
fn fill(api: web.Client, path: Url, body: fn(Int) -> Text) -> List<Text> {
  var ids = List<Text>()
  loop {
    :response(response) = api.send(path, web.Request {
      method: "POST",
      body: :json(body(ids.size)),
    }) else panic("there was no response")

    if response.status == 507 { return ids }
    if response.status != 201 { panic("it was refused, but not for want of room") }
    ids.push(json.decode<Saved>(response.body).id)
  }
}

fn expect_working(api: web.Client, live: Str, spare_draft: Str, spare_release: Str) {
  large = web.Request { max_body: 64 << 20 }
  for response in [
    api.request("/tables", large),
    api.request("/odds", large),
    api.request("/odds?places=2", large),
  ] {
    sent = json.parse(response.body)
    if sent.at("release").text() != live { panic("the wrong release is live") }
  }

  _ = api.get("/drafts")
  _ = api.get("/releases")
  _ = api.request("/drafts/{spare_draft}/odds", large)
  _ = api.request("/releases/{spare_release}", large)
  _ = api.request("/releases/{spare_release}", web.Request { method: "DELETE" })
  _ = api.request("/drafts/{spare_draft}", web.Request { method: "DELETE" })
}

fn main() {
  api = built.producer()
  var server = built.start(memory)

  small = api.post_json<Saved>("/drafts", `{"title":"Small","design":{"tables":{},"treasures":{}}}`)
  written = draft(treasures: 10)
  drafts = fill(api, "/drafts", _ => copy written)

  // A draft can still be edited, unless that takes more room.
  edit_request = web.Request {
    method: "PUT",
    body: :json(written.replace(`"title"`, `"revision":1,"title"`)),
  }

  _ = api.request("/drafts/{drafts[3]}", edit_request)
  if not (api.send("/drafts/{small.id}", edit_request) is :response(grown)
      and grown.status == 507) {
    panic("a draft grew past the room for drafts")
  }

  // However many drafts the designers have saved, a producer can still release one.
  release = json.object().put("draft", drafts[0]).put("revision", 1)
  live = api.post_json<Saved>("/releases", (copy release).finish()).id
  later = fill(
    api,
    "/releases",
    i => (copy release).put("starts_at", "{2100 + i}-01-01T00:00:00Z").finish(),
  )

  _ = tasks.sleep(10s)
  expect_working(api, live, drafts[1], later[0])

  // What was removed makes room for as much again.
  _ = api.post_json<Saved>("/drafts", written)
  _ = api.post_json<Saved>("/releases", release.put("starts_at", "2099-01-01T00:00:00Z").finish())

  _ = exec.stop(server, :kill, 0s)
  server = built.start(memory)
  expect_working(api, live, drafts[2], later[1])
  built.stop(server)
}
