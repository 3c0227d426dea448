// The time that the service goes by. It's the clock's, except that it stands still while the clock
// is behind the latest time that a request has gone by. That isn't saved, so a restart trusts the
// clock again. Only ask for it on behalf of a request, or a fast clock that nobody saw would stick.
import server/http { Request, Response }
import server/saved_state { Tx }
import ./state { database, notice, State }

pub type Latest { moment: Moment = Moment.epoch() }
  claim every method { @moment >= old @moment }

pub locked port ServiceTime = Latest { advance, peek }

pub fn Latest.new() -> Latest { Latest {} }

fn Latest.advance(edit self, clock: Moment) -> Moment {
  claim result == @moment and result == max(old @moment, clock)

  @moment = max(@moment, clock)
  @moment
}

fn Latest.peek(self, clock: Moment) -> Moment { max(@moment, clock) }

// What `now` would return, without moving the service's time on.
pub fn peek() -> Moment { ServiceTime.peek(Clock.now()) }

pub fn now() -> Moment {
  claim any Clock.now() returned clock { ServiceTime.advance(clock) returned result }

  ServiceTime.advance(Clock.now())
}

// A route's change. Its last argument is the time to go by, since `tx.now` follows the clock back.
pub type Change = saved_state.EditWith<State, Moment, Response>

// A change can't call a port, so the service's time catches up with it once it has ended.
unique type Underway { asked_at: Moment } cleanup now()

// A change may have to wait for its turn, so it goes by the store's time if that's later. Both are
// in whole milliseconds.
pub fn write(request: Request, by: any saved_state.Author, change: Change) -> Response {
  claim before apply(_, _, _, asked_at) {
    any now() returned moment { asked_at.ms() == moment.ms() }
  }

  underway = Underway { asked_at: Moment.from_ms(now().ms()) }
  database.write(request, by, (state, tx) => apply(change, edit state, edit tx, underway.asked_at))
}

inline fn apply(change: Change, edit state: State, edit tx: Tx, asked_at: Moment) -> Response {
  spec before = state
  response = change(edit state, edit tx, max(tx.now, asked_at))

  // `State.rules` can only ask for notice by the store's time, so this asks by the service's.
  spec gives_notice = every starts_at: Moment {
    if starts_at < asked_at + notice {
      identical(state.releases.row(starts_at), before.releases.row(starts_at))
    }
  }

  holds(proof_only(gives_notice))
  response
}

fn holds(fact: ProofOnly<Bool>) {
  proved require fact
}
