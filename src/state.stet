// The stored data, and the rules that every change to it has to follow.
import server/saved_state { Tx }
import server/store
import ./access
import ./design { Design }

pub type Title = Text where 1 <= it.char_count() <= 200, "must have 1 to 200 characters"

// The revision goes up with each edit, so that nobody overwrites or releases what they haven't
// seen.
pub data Draft { title: Title, revision: Int, design: Design, edited_by: Text, edited_at: Moment }

pub type State { pub drafts: store.Table<Text, Draft> = store.Table() }
pub State is store.Tables

pub const database = saved_state.Database<State>.new()

const max_drafts = 1_000

pub State is saved_state.Stored {
  fn rules(before: State, after: State, edit tx: Tx) {
    State { drafts } = after  // A new table won't compile until it's listed here.

    by_designer = drafts.all_changes(before.drafts, (_, _, _) => tx.role >= access.designer_role)
    tx.guard_rule("only a designer or a producer changes a draft", by_designer)

    revisions_rise = drafts.all_changes(
      before.drafts,
      (_, earlier, later) => match (earlier, later) {
        (some(old_draft), some(new_draft)) => new_draft.revision > old_draft.revision
        else => true
      },
    )
    tx.guard_rule("an edited draft gets a higher revision", revisions_rise)

    tx.guard_rule(
      "there are at most 1,000 drafts",
      drafts.size() <= max_drafts,
      message: "There are too many drafts. Delete one first.",
    )
  }
}
