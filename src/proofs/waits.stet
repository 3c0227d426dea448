part of honesty

// Each kind of draw lists just what its table gives.
spec fn lists_what_tables_give(
  draws: Draws,
  tables: Map<Name, Entries>,
  treasure: Treasure,
) -> Bool {
  (every reward: Name {
    draws.ordinary.shares.has(reward) == gives(tables, treasure.table, reward)
  })
    and match treasure.guarantee {
      none => draws.pity is none
      some(guarantee) => draws.pity is some(pity)
        and identical(pity.guarantee, guarantee)
        and every reward: Name {
          pity.forced.shares.has(reward) == gives(tables, guarantee.table, reward)
        }
    }
}

proof fn wait_is_true(draws: Draws, tables: Map<Name, Entries>, treasure: Treasure, wanted: Name) {
  require lists_what_tables_give(draws, tables, treasure)
  claim is_longest_wait(draws.longest_wait(wanted), tables, treasure, wanted)

  if draws.longest_wait(wanted) is some(longest) {
    if longest > 1 and any other, _ in draws.ordinary.shares { other != wanted } {
      prove every misses: Size {
        not can_go_without(tables, treasure, wanted, misses, longest)
      } by {
        misses_until_forced(tables, treasure, wanted, misses, longest)
      }

      misses_until_forced(tables, treasure, wanted, 0, longest - 1)
    } else if treasure.guarantee is some(guarantee) and longest > 1 {
      prove not can_go_without(tables, treasure, wanted, 0, 1)
      prove can_go_without(tables, treasure, wanted, guarantee.after_misses, 1)
    } else {
      prove can_go_without(tables, treasure, wanted, 0, 0)
    }
  } else {
    prove every count: Int { can_go_without(tables, treasure, wanted, 0, count) } by {
      if treasure.guarantee is some(guarantee) and not has_other(tables, guarantee.table, wanted) {
        always_reset(tables, treasure, wanted, count)
      } else {
        never_forced(tables, treasure, wanted, 0, count)
      }
    }
  }
}

spec fn has_other(tables: Map<Name, Entries>, table: Name, wanted: Name) -> Bool {
  any reward: Name { reward != wanted and gives(tables, table, reward) }
}

// If all else is a miss and the forced draw is sure, a wait lasts just until that draw.
proof fn misses_until_forced(
  tables: Map<Name, Entries>,
  treasure: Treasure,
  wanted: Name,
  misses: Int,
  count: Int,
) {
  require treasure.guarantee is some(guarantee)
    and has_other(tables, treasure.table, wanted)
    and not has_other(tables, guarantee.table, wanted)
    and every reward in guarantee.rewards {
      reward == wanted or not gives(tables, treasure.table, reward)
    }

  claim can_go_without(tables, treasure, wanted, misses, count)
    == (count <= 0 or misses + count <= (treasure.guarantee?.after_misses else 0))
  decreases count

  if count > 0 {
    misses_until_forced(tables, treasure, wanted, misses + 1, count - 1)
  }
}

// If both kinds of draw can give something else, they can do so forever.
proof fn never_forced(
  tables: Map<Name, Entries>,
  treasure: Treasure,
  wanted: Name,
  misses: Int,
  count: Int,
) {
  require has_other(tables, treasure.table, wanted)
  require if treasure.guarantee is some(guarantee) { has_other(tables, guarantee.table, wanted) }
  claim can_go_without(tables, treasure, wanted, misses, count)
  decreases count

  if count > 0 {
    never_forced(tables, treasure, wanted, misses + 1, count - 1)
    never_forced(tables, treasure, wanted, 0, count - 1)
  }
}

// Another guaranteed reward can keep the counter at 0 forever.
proof fn always_reset(tables: Map<Name, Entries>, treasure: Treasure, wanted: Name, count: Int) {
  require treasure.guarantee is some(guarantee)
    and any rival in guarantee.rewards { rival != wanted and gives(tables, treasure.table, rival) }
  claim can_go_without(tables, treasure, wanted, 0, count)
  decreases count

  if count > 0 { always_reset(tables, treasure, wanted, count - 1) }
}
