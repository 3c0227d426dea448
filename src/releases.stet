// The routes by which a producer schedules releases.
import error
import format { Flat }
import json { Json }
import server/http { Created, Reply, Request, Response }
import server/verbs { Verbs }
import ./access { Designer, Producer }
import ./budget
import ./design { Design }
import ./drafts
import ./edition { Edition }
import ./flaw { Flaw }
import ./room { Room }
import ./saving
import ./season { Season }
import ./service_time
import ./state { database, notice, Release, State }

pub fn add_routes(edit router: http.Router<Text>) {
  router.read("GET /releases", list)
  router.write("DELETE /releases/:id", cancel)
  router.with(http.Options { memory: budget.request_memory, cpu: budget.request_cpu }, group => {
    group.read("GET /releases/:id", show)
    group.write("POST /releases", schedule)
  })
}

type Status = scheduled | live | superseded

data Successor { id: Text, title: Text, starts_at: Moment }

// The release that starts next after this moment.
fn successor(state: State, moment: Moment) -> Successor? {
  starts_at = try state.next_start(moment)
  state.releases.read(starts_at, next => Successor { id: next.id, title: next.title, starts_at })
}

// Every reply that shows the team a release has one of these.
data Summary {
  id: Text,
  title: Text,
  status: Status,
  starts_at: Moment,
  draft: Text,
  revision: Int,
  scheduled_by: Text,
  scheduled_at: Moment,
  replaced_by: Successor?,
}

Summary is Json { writes_null = true }

fn summary(state: State, starts_at: Moment, release: Release, now: Moment) -> Summary {
  is_live = state.live_start(now) == starts_at
  Summary {
    id: release.id,
    title: release.title,
    status: if is_live { :live } else if starts_at > now { :scheduled } else { :superseded },
    starts_at,
    draft: release.draft,
    revision: release.revision,
    scheduled_by: release.scheduled_by,
    scheduled_at: release.scheduled_at,
    replaced_by: successor(state, starts_at),
  }
}

type PageSize = Int where 1 <= it <= 200
data Wanted is http.Query { from: Text = "", limit: PageSize = 50 }

data ReleaseList { releases: List<Summary>, next: Text? }
ReleaseList is Json { writes_null = true }

fn list(_: Designer, request: Request, wanted: Wanted) -> ReleaseList {
  now = service_time.now()
  database.read(request, state => {
    latest_first = state.releases.all().reversed()
    page = latest_first.page(
      wanted.from,
      wanted.limit,
      (starts_at, release) => summary(state, starts_at, release, now),
    )
    ReleaseList { releases: page.items, next: page.next }
  })
}

data WholeRelease is Json { summary: Flat<Summary>, design: Design, editions: List<Edition> }

fn show(_: Designer, request: Request, id: Str) -> Response {
  now = service_time.now()
  database.read(request, state => {
    (starts_at, release) = error.found(state.releases.find(it => it.id, id))
    http.json_of(200, WholeRelease {
      summary: Flat(summary(state, starts_at, release, now)),
      design: release.season.design,
      editions: release.season.editions,
    })
  })
}

// With no `starts_at`, it starts as soon as it may.
data NewRelease is Json { draft: Text, revision: Int, starts_at: Moment? }

// Carries what's proved of a new season into the change that saves it.
type SoundSeason { season: Season }
  claim @season.is_sound()

// Restates the type's claim inside the change, whose proof needs it.
fn SoundSeason.get(self) -> Season {
  claim result.is_sound()

  @season
}

// A release is refused for the first of these that applies:
//   1. Its draft is missing (`not_found`), or is at another revision (`stale_revision`).
//   2. Its design has a flaw.
//   3. Its start is `too_soon`.
//   4. Another release has that start (`time_taken`).
//   5. There's `no_room`.
//
// It's judged on arrival by the first three, since a request that could never work mustn't put the
// schedule in doubt. It then waits for its turn to write, and meanwhile the draft can be edited and
// time passes, so 1 and 3 are checked again. A revision's design never changes, so 2 isn't. The
// last two are only checked in its turn, since a cancellation that's ahead of it can clear them.
fn schedule(producer: Producer, request: Request, new: NewRelease) -> Response {
  sound = judge_on_arrival(request, new) catch Hopeless(reason) {
    return saving.refuse(request, producer, state => refuse_in_turn(state, new, reason))
  }

  room = Room.of(:releases)
  saving.change_schedule(request, producer, new.starts_at, (state, tx, now) => {
    drafts.check_revision(state, new.draft, new.revision)
    starts_at = new.starts_at else (now + notice)
    if starts_at < now + notice { fail too_soon() }
    if state.releases.has(starts_at) {
      fail error.conflict("another release starts at that moment", code: "time_taken")
    }

    release = Release {
      id: tx.new_id(),
      title: state.drafts.read(new.draft, draft => draft.title) else panic("it was just checked"),
      draft: new.draft,
      revision: new.revision,
      season: sound.get(),
      scheduled_by: tx.user_id,
      scheduled_at: now,
    }

    created = summary(state, starts_at, release, now)
    size_before = state.size_of_releases()
    state.releases.insert(starts_at, release)
    room.check(size_before, state.size_of_releases())
    Created(created).respond()
  })
}

// Why a release could never work, as found on its arrival.
type Hopeless = missing_draft | wrong_revision | flawed(Flaw) | too_soon

// This also works out the odds, since other writers would have to wait for that in the change.
fn judge_on_arrival(request: Request, new: NewRelease) -> SoundSeason {
  sound = database.read(request, state => {
    draft = state.drafts.get(new.draft) else fail Hopeless.missing_draft
    if draft.revision != new.revision { fail Hopeless.wrong_revision }
    season = Season(draft.design) catch flaw { fail Hopeless.flawed(flaw) }
    SoundSeason { season }
  })

  if new.starts_at is some(start) and saving.is_fixed(start) { fail Hopeless.too_soon }
  sound
}

// What's wrong with the draft by now comes before what was found on arrival.
fn refuse_in_turn(state: State, new: NewRelease, reason: Hopeless) -> Response {
  drafts.check_revision(state, new.draft, new.revision)
  match reason {
    // A save that was ahead has since made that revision. It's still refused, since its odds
    // weren't worked out and nothing was put in doubt.
    :missing_draft | :wrong_revision =>
      fail error.conflict("the draft was being edited", code: "stale_revision")
    :flawed(flaw) => flaw.response()
    :too_soon => fail too_soon()
  }
}

fn too_soon() -> error.Error {
  error.conflict("a release has to start at least {notice} from now", code: "too_soon")
}

fn too_late() -> error.Error {
  error.conflict(
    "it has started or is about to, so schedule another in its place",
    code: "too_late",
  )
}

fn cancel(producer: Producer, request: Request, id: Str) -> Response {
  due = database.read(request, state => state.start_of(id))
    else return saving.refuse(request, producer, _ => fail error.not_found())
  if saving.is_fixed(due) {
    return saving.refuse(request, producer, state => {
      // A cancellation that was still being saved may have removed it.
      _ = error.found(state.start_of(id))
      fail too_late()
    })
  }

  saving.change_schedule(request, producer, due, (state, _, now) => {
    starts_at = error.found(state.start_of(id))
    if starts_at < now + notice { fail too_late() }
    state.releases.remove(starts_at)
    http.empty(204)
  })
}
