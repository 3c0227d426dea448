// The routes by which designers work on drafts.
import error
import format { Flat }
import json { Json }
import server/http { Created, Reply, Request, Response }
import server/verbs { Verbs }
import ./access { Designer }
import ./budget
import ./design { Design }
import ./edition { Edition }
import ./flaw { Flaw }
import ./room { Room }
import ./season { Season }
import ./service_time
import ./shortening { Precision }
import ./state { database, Draft, State, Title }

pub fn add_routes(edit router: http.Router<Text>) {
  router.read("GET /drafts", list)
  router.read("GET /drafts/:id", show)
  router.write("DELETE /drafts/:id", delete)
  router.with(http.Options { max_body: 1 << 20 }, group => {
    group.write("POST /drafts", create)
    group.write("PUT /drafts/:id", revise)
  })

  router.with(http.Options { memory: budget.request_memory, cpu: budget.request_cpu }, group => {
    group.read("GET /drafts/:id/odds", preview)
  })
}

data Summary is Json { id: Text, title: Text, revision: Int, edited_by: Text, edited_at: Moment }

fn summary(id: Str, draft: Draft) -> Summary {
  Summary {
    id,
    title: draft.title,
    revision: draft.revision,
    edited_by: draft.edited_by,
    edited_at: draft.edited_at,
  }
}

data DraftList is Json { drafts: List<Summary> }

fn list(_: Designer, request: Request) -> DraftList {
  database.read(request, state => {
    DraftList { drafts: state.drafts.all().map(row => summary(row.key(), row.value())) }
  })
}

data WholeDraft is Json { summary: Flat<Summary>, design: Design }

fn show(_: Designer, id: Str) -> WholeDraft {
  draft = error.found(database.state().drafts.get(id))
  WholeDraft { summary: Flat(summary(id, draft)), design: draft.design }
}

data Preview is Json { revision: Int, editions: List<Edition> }

// Shows what a release of this draft would publish, or why it would be refused.
fn preview(_: Designer, request: Request, id: Str, precision: Precision) -> Response {
  database.read(request, state => {
    draft = error.found(state.drafts.get(id))
    season = Season(draft.design) catch Flaw(flaw) { return flaw.response() }

    editions = season.editions.map(edition => edition.with_places(precision.places))
    http.json_of(200, Preview { revision: draft.revision, editions })
  })
}

data NewDraft is Json { title: Title, design: Design }

fn create(designer: Designer, request: Request, new: NewDraft) -> Response {
  room = Room.of(:drafts)
  service_time.write(request, designer.caller, (state, tx, now) => {
    id = tx.new_id()
    draft = Draft {
      title: new.title,
      revision: 1,
      design: new.design,
      edited_by: tx.user_id,
      edited_at: now,
    }

    size_before = state.size_of_drafts()
    state.drafts.insert(id, draft)
    room.check(size_before, state.size_of_drafts())
    Created(summary(id, draft)).respond()
  })
}

// Fails if the draft is gone, or has been edited since the caller saw it.
pub fn check_revision(state: State, id: Str, revision: Int) {
  current = error.found(state.drafts.read(id, draft => draft.revision))
  if current != revision {
    fail error.conflict("the draft is at revision {current}", code: "stale_revision")
  }
}

// `revision` is the one that the designer started from.
data Revised is Json { revision: Int, title: Title, design: Design }

fn revise(designer: Designer, request: Request, id: Str, revised: Revised) -> Response {
  room = Room.of(:drafts)
  service_time.write(request, designer.caller, (state, tx, now) => {
    check_revision(state, id, revised.revision)
    draft = Draft {
      title: revised.title,
      revision: revised.revision + 1,
      design: revised.design,
      edited_by: tx.user_id,
      edited_at: now,
    }

    size_before = state.size_of_drafts()
    state.drafts.put(id, draft)
    room.check(size_before, state.size_of_drafts())
    http.json_of(200, summary(id, draft))
  })
}

fn delete(designer: Designer, request: Request, id: Str) -> Response {
  service_time.write(request, designer.caller, (state, _, _) => {
    if not state.drafts.has(id) { fail error.not_found() }
    state.drafts.remove(id)
    http.empty(204)
  })
}
