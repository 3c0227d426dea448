// These tests break each rule in `State.rules` on purpose. The routes never do, so nothing else
// would notice if a rule were weakened or removed.

const now = Moment.from_ms(1_000_000)

fn draft(revision: Int, title: Title = "Spring") -> Draft {
  design = Design { tables: Map(), treasures: Map() }
  Draft { title, revision, design, edited_by: "dee", edited_at: now }
}

fn release(id: Str) -> Release {
  season = Season(draft(1).design)
  Release {
    id,
    title: "Spring",
    draft: "spring",
    revision: 1,
    season,
    scheduled_by: "pat",
    scheduled_at: now,
  }
}

// Returns whether the rules let someone with this role make the edit.
fn is_allowed(role: Int, make_edit: fn(edit State)) -> Bool {
  var before = State {}
  before.drafts.put("spring", draft(1))
  before.releases.put(now - 1h, release("live"))
  before.releases.put(now + 9s, release("imminent"))
  before.releases.put(now + 1h, release("later"))
  var after = copy before, tx = saved_state.fake_tx("somebody", now, role)
  make_edit(edit after)
  saved_state.run_rules(before, after, edit tx)
  tx.broken_rule is none
}

test "only a designer or a producer changes a draft" {
  expect is_allowed(access.designer_role, state => state.drafts.remove("spring"))
  expect not is_allowed(0, state => state.drafts.remove("spring"))
}

test "an edited draft gets a higher revision" {
  expect is_allowed(access.designer_role, state => state.drafts.put("spring", draft(2, "Fall")))
  expect not is_allowed(access.designer_role, state => state.drafts.put("spring", draft(1, "Fall")))
}

fn add_drafts(edit state: State, count: Int) {
  for i in 0..count { state.drafts.put("{i}", draft(1)) }
}

test "there are at most 1,000 drafts" {
  expect is_allowed(access.designer_role, state => add_drafts(edit state, 999))
  expect not is_allowed(access.designer_role, state => add_drafts(edit state, 1_000))
}

test "only a producer changes the schedule" {
  expect is_allowed(access.producer_role, state => state.releases.remove(now + 1h))
  expect not is_allowed(access.designer_role, state => state.releases.remove(now + 1h))
}

test "the schedule changes only with notice" {
  expect is_allowed(access.producer_role, state => state.releases.put(now + 10s, release("new")))
  expect not is_allowed(
    access.producer_role,
    state => state.releases.put(now + 9_999ms, release("new")),
  )
  expect not is_allowed(access.producer_role, state => state.releases.remove(now + 9s))
  expect not is_allowed(access.producer_role, state => state.releases.remove(now - 1h))
}

test "a release is never edited" {
  expect not is_allowed(access.producer_role, state => state.releases.put(now + 1h, release("new")))
}

test "a release has the design of the revision that it names" {
  gold = design.Entry { weight: 1, gives: :reward("gold") }
  other_design = Design { ..draft(1).design, tables: Map.of_pairs([("spare", [gold])]) }
  for (added, is_fine) in [
    (release("new"), true),
    (Release { ..release("new"), draft: "missing" }, false),
    (Release { ..release("new"), revision: 2 }, false),
    (Release { ..release("new"), season: Season(other_design) }, false),
  ] {
    expect is_allowed(access.producer_role, state => state.releases.put(now + 2h, added)) == is_fine
  }
}
