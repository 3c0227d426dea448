// What it means to tell players the truth about a treasure. It's all in terms of the published
// tables and the published text, so it holds however the odds were worked out. None of this is run.
import ./design { Entries, Name, Treasure }
import ./disclosure { Chance, Disclosure, RewardOdds, has_steady_averages, is_never_zero, shows }
import ./fraction { Ratio }
import ./nesting { Resolved, can_give, true_chance }
import ./streaks { Draws }

part proofs/honesty, proofs/waits

pub spec fn is_honest(told: Disclosure, treasure: Treasure, tables: Map<Name, Entries>) -> Bool {
  opaque

  tables.has(treasure.table)
    and (every reward: Name {
      told.rewards.has(reward) == is_possible(tables, treasure, reward)
    })
    and (every reward, line in told.rewards { has_true_chances(line, tables, treasure, reward) })
    and (every reward, line in told.rewards {
      is_longest_wait(line.longest_wait, tables, treasure, reward)
    })
    and has_true_guarantee(told, treasure, tables)
}

// Whether a draw from this table can end in this reward, however deeply it's nested.
pub spec fn gives(tables: Map<Name, Entries>, table: Name, reward: Name) -> Bool {
  any depth: Int { can_give(tables, table, reward, depth) }
}

spec fn is_possible(tables: Map<Name, Entries>, treasure: Treasure, reward: Name) -> Bool {
  gives(tables, treasure.table, reward)
    or (treasure.guarantee is some(guarantee) and gives(tables, guarantee.table, reward))
}

spec fn has_true_chances(
  line: RewardOdds,
  tables: Map<Name, Entries>,
  treasure: Treasure,
  reward: Name,
) -> Bool {
  is_true_chance(line.ordinary_draw, tables, treasure.table, reward) and match treasure.guarantee {
    none => line.guaranteed_draw is none and any chance: Ratio {
      is_chance_of(chance, tables, treasure.table, reward) and has_steady_averages(line, chance)
    }
    some(guarantee) => is_true_chance(line.guaranteed_draw, tables, guarantee.table, reward)
      and is_never_zero(line.overall_percent)
  }
}

// There's a chance just if the table can give this reward, and it reads as the true one.
spec fn is_true_chance(
  told: Chance?,
  tables: Map<Name, Entries>,
  table: Name,
  reward: Name,
) -> Bool {
  shown = told else return not gives(tables, table, reward)
  gives(tables, table, reward) and any chance: Ratio {
    is_chance_of(chance, tables, table, reward) and shown.reads_as(chance)
  }
}

// No draw goes through more tables than there are, as `Edition.is_sound` says.
spec fn is_chance_of(chance: Ratio, tables: Map<Name, Entries>, table: Name, reward: Name) -> Bool {
  chance.equals(true_chance(tables, table, reward, tables.size))
}

// A guarantee is advertised as the counter works, names only what can be won, and its table can't
// miss.
spec fn has_true_guarantee(
  told: Disclosure,
  treasure: Treasure,
  tables: Map<Name, Entries>,
) -> Bool {
  guarantee = treasure.guarantee else return told.guarantee is none
  told.guarantee is some(advertised)
    and advertised.within_draws == guarantee.after_misses + 1
    and identical(advertised.any_of, guarantee.rewards)
    and (every reward in advertised.any_of { is_possible(tables, treasure, reward) })
    and is_never_zero(advertised.overall_percent)
    and tables.has(guarantee.table)
    and every reward: Name {
      if gives(tables, guarantee.table, reward) { advertised.any_of.has(reward) }
    }
}

// It's the designer's treasure, but its guarantee lists just those of the designer's rewards that
// it can give from these tables, in the same order.
pub spec fn is_as_designed(
  published: Treasure,
  designed: Treasure,
  tables: Map<Name, Entries>,
) -> Bool {
  published.table == designed.table and match designed.guarantee {
    none => published.guarantee is none
    some(whole) => published.guarantee is some(listed)
      and listed.table == whole.table
      and listed.after_misses == whole.after_misses
      and (every reward: Name {
        listed.rewards.has(reward)
          == (whole.rewards.has(reward) and is_possible(tables, designed, reward))
      })
      and listed.rewards.keys() == whole.rewards.keys().filter(reward => listed.rewards.has(reward))
  }
}

// The table that a game server draws from, for a player whose counter stands at `misses`.
pub spec fn next_table(treasure: Treasure, misses: Int) -> Name {
  guarantee = treasure.guarantee else return treasure.table
  if misses >= guarantee.after_misses { guarantee.table } else { treasure.table }
}

pub spec fn next_counter(treasure: Treasure, misses: Int, reward: Name) -> Int {
  if treasure.guarantee is some(guarantee) and not guarantee.rewards.has(reward) {
    misses + 1
  } else {
    0
  }
}

// Whether a player whose counter stands at `misses` can make `count` draws and not get `wanted`.
spec fn can_go_without(
  tables: Map<Name, Entries>,
  treasure: Treasure,
  wanted: Name,
  misses: Int,
  count: Int,
) -> Bool {
  decreases count

  count <= 0 or any reward: Name {
    reward != wanted
      and gives(tables, next_table(treasure, misses), reward)
      and can_go_without(
        tables,
        treasure,
        wanted,
        next_counter(treasure, misses, reward),
        count - 1,
      )
  }
}

// Nobody waits longer, and somebody can wait that long. If there's none, bad luck has no limit.
spec fn is_longest_wait(
  told: Int?,
  tables: Map<Name, Entries>,
  treasure: Treasure,
  reward: Name,
) -> Bool {
  longest = told else return every count: Int { can_go_without(tables, treasure, reward, 0, count) }
  (every misses: Size {
    not can_go_without(tables, treasure, reward, misses, longest)
  })
    and any misses: Size {
      can_go_without(tables, treasure, reward, misses, longest - 1)
    }
}
