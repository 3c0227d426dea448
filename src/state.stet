// The stored data, and the rules that every change to it has to follow.
import server/saved_state { Tx }
import server/store
import ./access
import ./design { Design }
import ./room
import ./season { Season }

pub type Title = Text where 1 <= it.char_count() <= 200, "must have 1 to 200 characters"

// The revision goes up with each edit, so that nobody overwrites or releases what they haven't
// seen.
pub data Draft { title: Title, revision: Int, design: Design, edited_by: Text, edited_at: Moment }

// The index `size` has just one key, under which it adds up the memory that the rows take.
const all_rows = 0

pub data DraftIndexes { size: store.Index<Int> }

pub DraftIndexes is store.Indexes<Text, Draft> {
  fn add_keys(edit self, _id: Text, draft: Draft) {
    @size.add_amount(all_rows, room.size_of(draft))
  }
}

// A copy of one revision of a draft, with all of its odds. They're one row, so they're saved
// together.
pub data Release {
  id: Text,
  title: Title,
  draft: Text,
  revision: Int,
  season: Season,
  scheduled_by: Text,
  scheduled_at: Moment,
}

pub data ReleaseIndexes { id: store.Index<Text>, size: store.Index<Int> }

pub ReleaseIndexes is store.Indexes<Moment, Release> {
  fn add_keys(edit self, _starts_at: Moment, release: Release) {
    @id.add_unique(release.id)
    @size.add_amount(all_rows, room.size_of(release))
  }
}

// A release's key is the moment that it goes live, and it stays live until the next one does.
// Nothing is written at that moment, so nothing can be half done or late.
pub type State {
  pub drafts: store.Table<Text, Draft, store.InMemory, DraftIndexes> = store.Table(),
  pub releases: store.Table<Moment, Release, store.InMemory, ReleaseIndexes> = store.Table(),
}

pub State is store.Tables

pub const database = saved_state.Database<State>.new()

pub fn State.size_of_drafts(self) -> Size { @drafts.sum_by(it => it.size, all_rows) }
pub fn State.size_of_releases(self) -> Size { @releases.sum_by(it => it.size, all_rows) }

// The schedule is fixed this far ahead. Otherwise a change that was still being saved could alter
// what a player had just been told is live, and a game server couldn't rely on an answer at all.
pub const notice = 10s

// When the release with this id starts. Unlike `find`, this doesn't copy a row that may be huge.
pub fn State.start_of(self, id: Text) -> Moment? {
  @releases.all_with_key(it => it.id, id).keys().first()
}

// When the release that's live at this moment started.
pub fn State.live_start(self, moment: Moment) -> Moment? {
  claim if result is some(start) { start <= moment and @releases.row(start) is not none }
  claim every other: Moment {
    if other <= moment and @releases.row(other) is not none {
      result is some(start) and other <= start
    }
  }

  @releases.all().through(moment).reversed().limit(1).keys().first()
}

// When the first release after this moment starts.
pub fn State.next_start(self, moment: Moment) -> Moment? {
  claim if result is some(start) { start > moment and @releases.row(start) is not none }
  claim every other: Moment {
    if other > moment and @releases.row(other) is not none {
      result is some(start) and start <= other
    }
  }

  @releases.all().after(moment).limit(1).keys().first()
}

const max_drafts = 1_000

pub State is saved_state.Stored {
  fn rules(before: State, after: State, edit tx: Tx) {
    State { drafts, releases } = after  // A new table won't compile until it's listed here.

    by_designer = drafts.all_changes(before.drafts, (_, _, _) => tx.role >= access.designer_role)
    tx.guard_rule("only a designer or a producer changes a draft", by_designer)

    revisions_rise = drafts.all_changes(
      before.drafts,
      (_, earlier, later) => match (earlier, later) {
        (some(old_draft), some(new_draft)) => new_draft.revision > old_draft.revision
        else => true
      },
    )
    kept_revisions_rise = tx.keeps_rule("an edited draft gets a higher revision", revisions_rise)
    proved require kept_revisions_rise

    tx.guard_rule(
      "there are at most 1,000 drafts",
      drafts.size() <= max_drafts,
      message: "There are too many drafts. Delete one first.",
    )

    by_producer =
      releases.all_changes(before.releases, (_, _, _) => tx.role >= access.producer_role)
    tx.guard_rule("only a producer changes the schedule", by_producer)

    only_future =
      releases.all_changes(before.releases, (starts_at, _, _) => starts_at >= tx.now + notice)
    kept_only_future = tx.keeps_rule("the schedule changes only with notice", only_future)
    proved require kept_only_future

    never_edited =
      releases.all_changes(before.releases, (_, earlier, later) => earlier is none or later is none)
    kept_never_edited = tx.keeps_rule("a release is never edited", never_edited)
    proved require kept_never_edited

    as_drafted = releases.all_changes(before.releases, (_, _, later) => {
      release = later else return true
      before.drafts.get(release.draft) is some(draft)
        and draft.revision == release.revision
        and draft.design == release.season.design
    })

    tx.guard_rule("a release has the design of the revision that it names", as_drafted)

    // Each release that's added has the tables that its design calls for, with their true odds. One
    // from an earlier build may not. Only tests skip proofs, as package.stet makes sure.
    if not tx.skips_proof {
      proved require every starts_at: Moment {
        if releases.row(starts_at) is some(release) {
          release.season.is_sound() or identical(before.releases.row(starts_at), some(release))
        }
      }
    }
  }
}
