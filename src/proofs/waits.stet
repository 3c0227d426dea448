part of honesty

// Each kind of draw lists just what its table gives.
spec fn lists_what_tables_give(
  draws: Draws,
  tables: Map<Name, Entries>,
  treasure: Treasure,
) -> Bool {
  (every reward: Name {
    draws.ordinary.shares.has(reward) == gives(tables, treasure.table, reward)
  })
    and match treasure.guarantee {
      none => draws.pity is none
      some(guarantee) => draws.pity is some(pity)
        and identical(pity.guarantee, guarantee)
        and (every reward: Name {
          pity.forced.shares.has(reward) == gives(tables, guarantee.table, reward)
        })
        and if guarantee.featured is some(featured) {
          pity.owed is some(owed) and every reward: Name {
            owed.shares.has(reward) == gives(tables, featured.table, reward)
          }
        }
    }
}

// The counters that the code works out are where the chance leaves 0 and reaches certainty.
pub proof fn ramp_has_ends(guarantee: Guarantee, misses: Int) {
  claim (table_chance(guarantee, misses) > 0) == (misses >= guarantee.possible_at())
  claim (table_chance(guarantee, misses) < 10_000) == (misses < guarantee.certain_at())
  claim 0 <= table_chance(guarantee, misses) <= 10_000
}

proof fn draws_agree(
  draws: Draws,
  tables: Map<Name, Entries>,
  treasure: Treasure,
  misses: Int,
  losses: Int,
) {
  require lists_what_tables_give(draws, tables, treasure)
  claim every reward: Name {
    draws.can_give(misses, losses, reward) == can_get(tables, treasure, misses, losses, reward)
      and draws.misses_after(misses, reward) == next_misses(treasure, misses, reward)
      and draws.losses_after(losses, reward) == next_losses(treasure, losses, reward)
  }

  if treasure.guarantee is some(guarantee) { ramp_has_ends(guarantee, misses) }
}

proof fn wait_is_true(draws: Draws, tables: Map<Name, Entries>, treasure: Treasure, wanted: Name) {
  require lists_what_tables_give(draws, tables, treasure)
  claim is_longest_wait(draws.longest_wait(wanted), tables, treasure, wanted)

  if draws.longest_wait(wanted) is some(longest) {
    prove every misses: Size, losses: Size {
      not can_go_without(tables, treasure, wanted, misses, losses, longest)
    } by {
      streaks.wait_is_bounded(draws, wanted, misses, losses)
      wait_ends(draws, tables, treasure, wanted, misses, losses, longest)
    }

    prove every misses: Size, losses: Size {
      if draws.left(wanted, misses, losses) == longest {
        can_go_without(tables, treasure, wanted, misses, losses, longest - 1)
      }
    } by {
      wait_lasts(draws, tables, treasure, wanted, misses, losses, longest - 1)
    }

    streaks.bound_is_reached(draws, wanted)
  } else {
    prove every count: Int { can_go_without(tables, treasure, wanted, 0, 0, count) } by {
      wait_never_ends(draws, tables, treasure, wanted, 0, 0, count)
    }
  }
}

proof fn wait_ends(
  draws: Draws,
  tables: Map<Name, Entries>,
  treasure: Treasure,
  wanted: Name,
  misses: Int,
  losses: Int,
  count: Int,
) {
  require lists_what_tables_give(draws, tables, treasure) and draws.longest_wait(wanted) is not none
  require misses >= 0 and losses >= 0 and count >= draws.left(wanted, misses, losses)
  claim not can_go_without(tables, treasure, wanted, misses, losses, count)
  decreases count

  draws_agree(draws, tables, treasure, misses, losses)
  prove every reward: Name {
    if reward != wanted and draws.can_give(misses, losses, reward) {
      not can_go_without(
        tables,
        treasure,
        wanted,
        draws.misses_after(misses, reward),
        draws.losses_after(losses, reward),
        count - 1,
      )
    }
  } by {
    streaks.wait_shortens(draws, wanted, misses, losses, reward)
    wait_ends(
      draws,
      tables,
      treasure,
      wanted,
      draws.misses_after(misses, reward),
      draws.losses_after(losses, reward),
      count - 1,
    )
  }
}

proof fn wait_lasts(
  draws: Draws,
  tables: Map<Name, Entries>,
  treasure: Treasure,
  wanted: Name,
  misses: Int,
  losses: Int,
  count: Int,
) {
  require lists_what_tables_give(draws, tables, treasure) and draws.longest_wait(wanted) is not none
  require misses >= 0 and losses >= 0 and count < draws.left(wanted, misses, losses)
  claim can_go_without(tables, treasure, wanted, misses, losses, count)
  decreases count

  if count > 0 {
    streaks.wait_can_last(draws, wanted, misses, losses)
    draws_agree(draws, tables, treasure, misses, losses)
    prove every reward: Name {
      if count <= draws.left(
        wanted,
        draws.misses_after(misses, reward),
        draws.losses_after(losses, reward),
      ) {
        can_go_without(
          tables,
          treasure,
          wanted,
          draws.misses_after(misses, reward),
          draws.losses_after(losses, reward),
          count - 1,
        )
      }
    } by {
      wait_lasts(
        draws,
        tables,
        treasure,
        wanted,
        draws.misses_after(misses, reward),
        draws.losses_after(losses, reward),
        count - 1,
      )
    }
  }
}

proof fn wait_never_ends(
  draws: Draws,
  tables: Map<Name, Entries>,
  treasure: Treasure,
  wanted: Name,
  misses: Int,
  losses: Int,
  count: Int,
) {
  require lists_what_tables_give(draws, tables, treasure) and draws.longest_wait(wanted) is none
  require draws.is_stuck(wanted, misses, losses)
  claim can_go_without(tables, treasure, wanted, misses, losses, count)
  decreases count

  if count > 0 {
    streaks.stays_stuck(draws, wanted, misses, losses)
    draws_agree(draws, tables, treasure, misses, losses)
    prove every reward: Name {
      if draws.is_stuck(
        wanted,
        draws.misses_after(misses, reward),
        draws.losses_after(losses, reward),
      ) {
        can_go_without(
          tables,
          treasure,
          wanted,
          draws.misses_after(misses, reward),
          draws.losses_after(losses, reward),
          count - 1,
        )
      }
    } by {
      wait_never_ends(
        draws,
        tables,
        treasure,
        wanted,
        draws.misses_after(misses, reward),
        draws.losses_after(losses, reward),
        count - 1,
      )
    }
  }
}
