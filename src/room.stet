// Drafts and releases are kept in memory. Left to itself, the store takes them until there's no
// room to send the tables, to cancel a release or to start again. So each kind gets a part of the
// memory limit, and no number of drafts can keep a release out.
import bytes
import error
import runtime

// Loading a row can take up to twice its size, and the store has to stay under three quarters.
pub table Kind | percent_of_memory: Int {
  drafts       | 10
  releases     | 25
}

// How many bytes the rows of one kind may take. It's none if the process has no memory limit.
pub type Room { bytes: Int? }

pub fn Room.of(kind: Kind) -> Room {
  Room { bytes: runtime.read(:memory_limit).map(limit => limit / 100 * kind.percent_of_memory) }
}

// Fails if a change took those rows from `before` bytes to more than there's room for. It may
// always keep or lower their size, since the limit may be less than it was when they were saved.
pub fn Room.check(self, before: Size, after: Size) {
  if @bytes is some(most) and after > max(before, most) {
    fail error.new(
      507,
      "there's no room, so remove something or raise STET_MEMORY",
      code: "no_room",
    )
  }
}

pub fn size_of<Row: Owned>(row: Row) -> Size {
  bytes.memory_size(row) else panic("a row can be measured")
}

test "rows may fill their room but not grow past it, and may always shrink" {
  room = Room { bytes: 100 }
  for (before, after) in [(0, 100), (100, 100), (150, 150), (150, 120)] {
    expect room.check(before, after) succeeds
  }

  for (before, after) in [(0, 101), (100, 101), (150, 151)] {
    expect room.check(before, after) fails error.Error { status: 507, .. }
  }
}
