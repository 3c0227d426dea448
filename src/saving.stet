// The changes to the schedule that are in doubt. Readers only see a change once it's on disk, and a
// slow disk can take longer than the notice. A failing one can leave a change that only shows after
// a restart. Until that's settled, nobody knows what's live from the moment that the change is
// about, so players mustn't be told.
import error
import tasks
import server/http { Request, Response }
import server/marks
import server/rules
import server/saved_state { Database }
import ./access { Producer }
import ./service_time
import ./state { database, notice, State }

pub type Unsaved {
  changes: Map<Int, Moment> = Map(),  // For each of those changes, the first moment it could alter.
  abandoned: Set<Int> = Set(),        // Those whose requests ended without learning the outcome.
  last_id: Int = 0,
}

pub locked port Saving = Unsaved { begin, end, abandon, all_abandoned, may_alter }

const was_abandoned = tasks.Notify.new()

pub fn Unsaved.new() -> Unsaved { Unsaved {} }

fn Unsaved.begin(edit self, from: Moment) -> Int {
  @last_id += 1
  @changes[@last_id] = from
  @last_id
}

fn Unsaved.end(edit self, id: Int) {
  _ = @changes.swap_remove(id)
  _ = @abandoned.swap_remove(id)
}

fn Unsaved.abandon(edit self, id: Int) {
  if not @changes.has(id) { return }
  @abandoned.add(id)
  was_abandoned.wake_all()
}

fn Unsaved.all_abandoned(self) -> List<Int> { @abandoned.keys() }

// Ask this after reading the service's time, and before reading the schedule.
pub fn Unsaved.may_alter(self, moment: Moment) -> Bool { @changes.any((_, from) => from <= moment) }

unique type Change { id: Int } cleanup Saving.abandon(id)

// The first moment that a change could still alter. A change's time is rounded down to a
// millisecond.
fn soonest() -> Moment { Moment.from_ms(service_time.now().ms()) + notice }

// Whether it's too late to add or remove a release at this moment. Once it is, it stays so.
pub fn is_fixed(starts_at: Moment) -> Bool { starts_at < soonest() }

// Answers a request that could never work. `why` can only read, so nothing is in doubt. It's still
// a write, so that a repeat of a request that did work gets its first response.
pub fn refuse(
  request: Request,
  producer: Producer,
  why: pure fn(State) -> Response fails error.Error allowing marks.InTx,
) -> Response {
  claim Saving.begin never called

  // However long the disk takes, the producer gets the refusal and not a timeout.
  tasks.uncanceled(forever, () => {
    service_time.write(request, producer.caller, (state, _, _) => why(state))
  })
}

// Saves `change`, which adds or removes the release at `starts_at`. With none, that may be as soon
// as the notice allows. Players may be held up meanwhile, so `refuse` what could never work.
pub fn change_schedule(
  request: Request,
  producer: Producer,
  starts_at: Moment?,
  change: service_time.Change,
) -> Response {
  // The doubt only ends here if it's known whether the change was saved.
  claim before Saving.end(_) {
    Database.write returned _ or any Database.write failed failure { failure.had_no_effect() }
  }

  // The change reads the time after the doubt has begun, so no player is told of a later one.
  claim before service_time.write(_, _, _) { Saving.begin returned _ }

  first = soonest()
  pending = Change { id: Saving.begin(max(starts_at else first, first)) }

  // If the request gave up waiting, the change could still be saved afterward.
  tasks.uncanceled(forever, () => {
    response = service_time.write(request, producer.caller, change) catch failure {
      if failure.had_no_effect() { Saving.end(pending.id) }
      fail failure
    }

    Saving.end(pending.id)
    response
  })
}

// Runs in the background, and ends the doubt about abandoned changes as soon as the disk allows.
pub fn keep_settling() {
  while was_abandoned.wait_until(forever, () => not Saving.all_abandoned().is_empty()) {
    settle(Saving.all_abandoned()) catch _ {
      // The store has logged what's wrong with the disk.
      _ = tasks.sleep(1s)
      if tasks.is_canceled() { return }
    }
  }
}

// The store saves nothing more until it has finished or undone every earlier change. So once it has
// saved another, what readers see of these is final.
fn settle(abandoned: [Int]) {
  claim before Saving.end(_) { Database.change returned _ }

  database.change(rules.no_caller(), (_, tx) => {
    tx.allow_when_full()
    _ = tx.new_id()  // The store saves its latest id, so this has to reach the disk.
  })

  for id in abandoned { Saving.end(id) }
}
