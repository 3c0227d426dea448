// Fills the built server's memory with drafts, and checks that the team can still see what's stored
// and remove it. The program's path is in PROGRAM, and its address in URL.
import exec
import json { Json }
import settings
import web

const token = "the-producer's-token"

data Saved is Json { id: Text }

// When memory is full, a request may use about a seventieth of it, which here is under 4 MB.
fn start() -> exec.Child {
  program = settings.program("PROGRAM") else panic("PROGRAM isn't set")
  options = exec.Start {
    output: :pipe,
    error: :inherit,
    env: [
      exec.Variable { name: "DESIGNER_TOKENS", value: "dee:the-designer's-token" },
      exec.Variable { name: "PRODUCER_TOKENS", value: "pat:{token}" },
      exec.Variable { name: "STET_MEMORY", value: "256M" },
    ],
    overrides: exec.any_environment(),
  }

  :started(server) = exec.start(program, options) else panic("the server didn't start")
  if Exec.stream(server, :output)?.next() is none { panic("the server didn't start") }
  server
}

// Each treasure gives any of 5,000 rewards, so ten of them make a release of over 10 MB.
fn draft(treasures: Int) -> Text {
  entries = List.filled_by(5_000, i => "\{\"weight\":1,\"gives\":\{\"reward\":\"r{i}\"}}").join(",")
  listed = List.filled_by(treasures, i => "\"c{i}\":\{\"table\":\"all\"}").join(",")
  "\{\"title\":\"Large\",\"design\":\{\"tables\":\{\"all\":[{entries}]},\"treasures\":\{{listed}}}}"
}

fn main() {
  url = settings.url("URL") else panic("URL isn't set")
  api = web.Client { site: web.site(url), auth: web.bearer_from_secret(copy token, url) }
  server = start()

  written = draft(treasures: 10)
  first = api.post_json<Saved>("/drafts", written).id
  body = json.object().put("draft", first).put("revision", 1)
  release =
    api.post_json<Saved>("/releases", body.put("starts_at", "2100-01-01T00:00:00Z").finish())

  // The server refuses with a 507, or with a 503 if there's no room even to read the request.
  another = web.Request { method: "POST", body: :json(copy written) }
  loop {
    :response(response) = api.send("/drafts", another) else panic("there was no response")
    if response.status is 503 | 507 { break }
    if response.status != 201 { panic("a draft was refused, but not for memory") }
  }

  _ = api.get("/drafts")
  _ = api.get("/releases")
  _ = api.request("/drafts/{first}", web.Request { method: "DELETE" })
  _ = api.request("/releases/{release.id}", web.Request { method: "DELETE" })

  if exec.stop(server, :term, 10s) is not :exited(0) { panic("the server didn't stop cleanly") }
}
