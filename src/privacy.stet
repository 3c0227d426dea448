// Proves that no public route gives away a draft, or what a release holds before it starts. Nothing
// calls this code.
import error
import server/http
import ./live { View }
import ./state { Draft, Release, State }

type Outcome = replied(http.Response) | refused(error.Error)

fn outcome(state: State, moment: Moment, view: View) -> Outcome {
  :replied(live.reply(state, moment, view) catch refusal { return :refused(refusal) })
}

// Saving, editing or deleting a draft makes no difference to any reply or refusal.
pub fn drafts_are_hidden(
  edit state: State,
  moment: Moment,
  view: View,
  id: Text,
  other: Draft?,
) -> ProofOnly<Bool> fails nothing {
  claim result

  before = outcome(state, moment, view)
  match other {
    none => state.drafts.remove(id)
    some(draft) => state.drafts.put(id, draft)
  }

  after = outcome(state, moment, view)
  proof_only(identical(before, after))
}

// Nor does putting any other release in place of one that hasn't started. Its start isn't hidden,
// since that may be a period's `until`.
pub fn later_releases_are_hidden(
  edit state: State,
  moment: Moment,
  view: View,
  starts_at: Moment,
  other: Release,
) -> ProofOnly<Bool> fails nothing {
  claim result

  if starts_at <= moment or not state.releases.has(starts_at) { return proof_only(true) }
  before = outcome(state, moment, view)
  state.releases.put(starts_at, other)
  after = outcome(state, moment, view)
  proof_only(identical(before, after))
}
