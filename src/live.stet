// The public routes, for game servers and players. All of them answer through `from_live`, so they
// agree on which edition is live, and none can show one that hasn't been.
import error
import format { Flat }
import json { Json }
import server/http { Anyone, Request, Response }
import server/verbs { Verbs }
import ./design { Name }
import ./disclosure { Disclosure }
import ./edition { Edition }
import ./season
import ./state { database, Release, State }

pub fn add_routes(edit router: http.Router<Text>) {
  router.read("GET /live", show_period)
  router.read("GET /tables", show_tables)
  router.read("GET /odds", show_odds)
  router.read("GET /odds/:treasure", show_treasure)
}

// A stretch of time with one edition. Sending `since` as `at` gets that same edition, forever.
// `until` is the next change on the schedule, if there is one.
data Period { release: Text, since: Moment, until: Moment? }
Period is Json { writes_null = true }

fn period_at(state: State, starts_at: Moment, release: Release, moment: Moment) -> Period {
  next_release = state.releases.all().after(moment).limit(1).keys()
  changes = [starts_at] + next_release + season.changes(release.season.design)
  Period {
    release: release.id,
    since: changes.filter(change => change <= moment).max() else panic("the release has started"),
    until: changes.filter(change => change > moment).min(),
  }
}

// With no `at`, it's now. An empty one is refused, since it was meant to name an edition.
data When { at: Moment? }
When is http.Query { null_is_none = false }

fn from_live(
  request: Request,
  when: When,
  respond: pure fn(Period, Edition) -> Response fails error.Error,
) -> Response {
  now = Clock.now()
  moment = when.at else now
  if moment > now {
    fail error.bad_request("that moment hasn't come yet", code: "in_the_future")
  }

  database.read(request, state => {
    starts_at = state.live_start(moment)
      else fail error.new(404, "no release had gone live", code: "nothing_live")
    response = state.releases.read(starts_at, release => {
      respond(period_at(state, starts_at, release, moment), release.season.edition_at(moment))
    })

    // A cache could go on showing odds after their tables had been replaced.
    (response else panic("the live release is in the table")).header("cache-control", "no-store")
  })
}

fn show_period(_: Anyone, request: Request, when: When) -> Response {
  from_live(request, when, (period, _) => http.json_of(200, period))
}

data TablesResponse is Json { period: Flat<Period>, edition: Flat<Edition> }

fn show_tables(_: Anyone, request: Request, when: When) -> Response {
  from_live(request, when, (period, edition) => {
    http.json_of(200, TablesResponse { period: Flat(period), edition: Flat(edition) })
  })
}

data OddsResponse is Json { period: Flat<Period>, events: List<Name>, odds: Map<Name, Disclosure> }

fn show_odds(_: Anyone, request: Request, when: When) -> Response {
  from_live(request, when, (period, edition) => {
    http.json_of(200, OddsResponse {
      period: Flat(period),
      events: edition.events,
      odds: edition.odds,
    })
  })
}

fn show_treasure(_: Anyone, request: Request, treasure: Name, when: When) -> Response {
  from_live(request, when, (period, edition) => {
    odds = Map.of_pairs([(treasure, error.found(edition.odds.get(treasure)))])
    http.json_of(200, OddsResponse { period: Flat(period), events: edition.events, odds })
  })
}
