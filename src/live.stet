// The public routes, for game servers and players. All of them answer through `from_live`, so they
// agree on which edition is live, and none can show one that hasn't been.
import error
import format { Flat }
import json { Json }
import server/http { Anyone, Request, Response }
import server/verbs { Verbs }
import ./design { Name }
import ./disclosure { Disclosure }
import ./edition { Edition }
import ./saving { Saving }
import ./season { follows_design, lineup }
import ./service_time
import ./shortening { Places, Precision, is_shown, shorten }
import ./state { database, Release, State }

pub fn add_routes(edit router: http.Router<Text>) {
  router.read("GET /live", show_period)
  router.read("GET /tables", show_tables)
  router.read("GET /odds", show_odds)
  router.read("GET /odds/:treasure", show_treasure)
}

fn show_period(_: Anyone, request: Request, when: When) -> Response {
  from_live(request, when, :period)
}

fn show_tables(_: Anyone, request: Request, when: When) -> Response {
  from_live(request, when, :tables)
}

fn show_odds(_: Anyone, request: Request, when: When, precision: Precision) -> Response {
  from_live(request, when, :odds(none, precision.places))
}

fn show_treasure(
  _: Anyone,
  request: Request,
  treasure: Name,
  when: When,
  precision: Precision,
) -> Response {
  from_live(request, when, :odds(treasure, precision.places))
}

// What a route shows of the live edition. Odds are for one treasure, or for all of them.
pub type View = period | tables | odds(Name?, Places)

// With no `at`, it's now. An empty one is refused, since it was meant to name an edition.
data When { at: Moment? }
When is http.Query { null_is_none = false }

fn from_live(request: Request, when: When, view: View) -> Response {
  // Nobody is answered about the future, or about a moment that a save may still alter.
  claim before reply(_, moment, _) { Saving.may_alter(moment) returned false }
  claim before reply(_, moment, _) {
    any service_time.now() returned now { moment == (when.at else now) and moment <= now }
  }

  now = service_time.now()
  moment = when.at else now
  if moment > now {
    fail error.bad_request("that moment hasn't come yet", code: "in_the_future")
  }

  if Saving.may_alter(moment) {
    fail error.unavailable(
      "it isn't yet known whether a change to the schedule was saved",
      code: "schedule_changing",
    )
  }

  // A cache could go on showing odds after their tables had been replaced.
  database.read(request, state => reply(state, moment, view)).header("cache-control", "no-store")
}

// Whether a player who asked now would be told what's live. This is for the health check, which
// mustn't make a fast clock stick, since a monitor would ask while nobody else did.
pub fn is_available() -> Bool {
  claim service_time.now never called

  not Saving.may_alter(service_time.peek())
}

pub fn reply(state: State, moment: Moment, view: View) -> Response {
  claim before render(shown, period, edition) {
    shown == view and is_live(state, moment, period, edition)
  }

  // It sends what was rendered, and only refuses by itself if no release had started.
  claim if succeeds {
    last render returned rendered and identical(result, rendered)
  }

  claim every starts_at: Moment {
    if starts_at <= moment and state.releases.row(starts_at) is not none {
      succeeds or render failed _
    }
  }

  starts_at = state.live_start(moment)
    else fail error.new(404, "no release had gone live", code: "nothing_live")
  next_release = state.next_start(moment)
  response = state.releases.read(starts_at, release => {
    render(
      view,
      period_at(release, starts_at, next_release, moment),
      release.season.edition_at(moment),
    )
  })

  response else panic("the live release is in the table")
}

// This is the edition that the latest release calls for, at this moment and all through the period.
spec fn is_live(state: State, moment: Moment, period: Period, edition: Edition) -> Bool {
  period.has(moment) and any starts_at: Moment {
    state.releases.row(starts_at) is some(release)
      and period.release == release.id
      and starts_at <= period.since
      and (every later: Moment {
        if later > starts_at and state.releases.row(later) is not none {
          period.until is some(until) and until <= later
        }
      })
      and (every other: Moment {
        if period.has(other) { edition.events == lineup(release.season.design, other) }
      })
      and (not release.season.is_sound() or follows_design(edition, release.season.design))
  }
}

// A stretch of time with one edition. Sending `since` as `at` gets that same edition, forever.
// `until` is the next change on the schedule, if there is one.
data Period { release: Text, since: Moment, until: Moment? }
Period is Json { writes_null = true }

spec fn Period.has(self, moment: Moment) -> Bool {
  @since <= moment and not (@until is some(until) and until <= moment)
}

fn period_at(release: Release, starts_at: Moment, next_release: Moment?, moment: Moment) -> Period {
  proved require starts_at <= moment and not (next_release is some(next) and next <= moment)
  claim result.release == release.id and result.has(moment) and starts_at <= result.since
  claim if next_release is some(next) { result.until is some(until) and until <= next }
  claim every other: Moment {
    if result.has(other) {
      lineup(release.season.design, other) == lineup(release.season.design, moment)
    }
  } by {
    season.lineup_lasts(release.season.design, min(other, moment), max(other, moment))
  }

  var changes = season.changes(release.season.design)
  changes.push(starts_at)
  if next_release is some(next) { changes.push(next) }
  Period {
    release: release.id,
    since: changes.filter(change => change <= moment).max() else panic("the release has started"),
    until: changes.filter(change => change > moment).min(),
  }
}

data TablesResponse is Json { period: Flat<Period>, edition: Flat<Edition> }
data OddsResponse is Json { period: Flat<Period>, events: List<Name>, odds: Map<Name, Disclosure> }

fn render(view: View, period: Period, edition: Edition) -> Response {
  claim fails == (view is :odds(some(treasure), _) and not edition.odds.has(treasure))
  claim before http.json_of<Period>(_, sent) { view is :period and sent == period }
  claim before http.json_of<TablesResponse>(_, sent) {
    view is :tables and sent.period.value == period and identical(sent.edition.value, edition)
  }

  // Each treasure that's asked for is sent with its own odds in those places, and no other is sent.
  claim before http.json_of<OddsResponse>(_, sent) {
    view is :odds(wanted, places)
      and sent.period.value == period
      and sent.events == edition.events
      and every name: Name {
        if wanted is none or wanted == name {
          is_shown(sent.odds.get(name), edition.odds.get(name), places)
        } else {
          not sent.odds.has(name)
        }
      }
  }

  match view {
    :period => http.json_of(200, period)
    :tables => http.json_of(200, TablesResponse { period: Flat(period), edition: Flat(edition) })
    :odds(none, places) => http.json_of(200, OddsResponse {
      period: Flat(period),
      events: edition.events,
      odds: shorten(edition.odds, places),
    })
    :odds(some(treasure), places) => {
      odds = shorten(Map.of_pairs([(treasure, error.found(edition.odds.get(treasure)))]), places)
      http.json_of(200, OddsResponse { period: Flat(period), events: edition.events, odds })
    }
  }
}
