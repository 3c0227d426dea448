// The changes to the schedule that are still being saved. Readers only see a change once it's on
// disk, and a slow disk can take longer than the notice. Until then, nobody knows what's live from
// the moment that the change is about, so players mustn't be told.
import tasks
import server/http { Request, Response }
import server/saved_state { Database }
import ./access { Producer }
import ./state { database, notice, State }

// For each of those changes, the first moment that it could alter.
pub type Unsaved { changes: Map<Int, Moment> = Map(), last_id: Int = 0 }

pub locked port Saving = Unsaved { begin, end, may_alter }

pub fn Unsaved.new() -> Unsaved { Unsaved {} }

fn Unsaved.begin(edit self, from: Moment) -> Int {
  @last_id += 1
  @changes[@last_id] = from
  @last_id
}

fn Unsaved.end(edit self, id: Int) { _ = @changes.swap_remove(id) }

// Ask this after reading the clock, and before reading the schedule.
pub fn Unsaved.may_alter(self, moment: Moment) -> Bool { @changes.any((_, from) => from <= moment) }

unique type Change { id: Int } cleanup Saving.end(id)

// Saves `change`, which adds or removes the release at `starts_at`. With none, that may be as soon
// as the notice allows.
pub fn change_schedule(
  request: Request,
  producer: Producer,
  starts_at: Moment?,
  change: saved_state.Edit<State, Response>,
) -> Response {
  // The doubt only ends here if it's known whether the change was saved.
  claim before Saving.end(_) {
    Database.write returned _ or any Database.write failed failure { failure.had_no_effect() }
  }

  soonest = Clock.now() + notice - 1ms  // A change's time is rounded down to a millisecond.
  _change = Change { id: Saving.begin(max(starts_at else soonest, soonest)) }

  // If the request gave up waiting, the change could still be saved afterward.
  tasks.uncanceled(forever, () => database.write(request, producer.caller, change))
}
