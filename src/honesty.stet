// What it means to tell players the truth about a treasure. It's all in terms of the published
// tables and the published text, so it holds however the odds were worked out. None of this is run.
import ./design { Entries, Guarantee, Name, Rewards, Treasure }
import ./disclosure {
  Advertised, Chance, Disclosure, RewardOdds, has_steady_averages, is_never_zero,
}
import ./fraction { Ratio }
import ./nesting { Resolved, can_give, true_chance }
import ./streaks { Draws }

part proofs/honesty, proofs/waits

pub spec fn is_honest(told: Disclosure, treasure: Treasure, tables: Map<Name, Entries>) -> Bool {
  opaque

  tables.has(treasure.table)
    and (every reward: Name {
      told.rewards.has(reward) == is_possible(tables, treasure, reward)
    })
    and (every reward, line in told.rewards { has_true_chances(line, tables, treasure, reward) })
    and (every reward, line in told.rewards {
      is_longest_wait(line.longest_wait, tables, treasure, reward)
    })
    and has_true_guarantee(told, treasure, tables)
}

// Whether a draw from this table can end in this reward, however deeply it's nested.
pub spec fn gives(tables: Map<Name, Entries>, table: Name, reward: Name) -> Bool {
  any depth: Int { can_give(tables, table, reward, depth) }
}

spec fn is_possible(tables: Map<Name, Entries>, treasure: Treasure, reward: Name) -> Bool {
  gives(tables, treasure.table, reward)
    or (treasure.guarantee is some(guarantee) and gives(tables, guarantee.table, reward))
    or (treasure.guarantee?.featured is some(featured) and gives(tables, featured.table, reward))
}

spec fn has_true_chances(
  line: RewardOdds,
  tables: Map<Name, Entries>,
  treasure: Treasure,
  reward: Name,
) -> Bool {
  is_true_chance(line.ordinary_draw, tables, treasure.table, reward)
    and (match treasure.guarantee?.featured {
      none => line.featured_draw is none
      some(featured) => is_true_chance(line.featured_chance(), tables, featured.table, reward)
    })
    and match treasure.guarantee {
      none => line.guaranteed_draw is none and any chance: Ratio {
        is_chance_of(chance, tables, treasure.table, reward) and has_steady_averages(line, chance)
      }
      some(guarantee) => is_true_chance(line.guaranteed_draw, tables, guarantee.table, reward)
        and is_never_zero(line.overall_percent)
    }
}

// There's a chance just if the table can give this reward, and it reads as the true one.
spec fn is_true_chance(
  told: Chance?,
  tables: Map<Name, Entries>,
  table: Name,
  reward: Name,
) -> Bool {
  shown = told else return not gives(tables, table, reward)
  gives(tables, table, reward) and any chance: Ratio {
    is_chance_of(chance, tables, table, reward) and shown.reads_as(chance)
  }
}

// No draw goes through more tables than there are, as `Edition.is_sound` says.
spec fn is_chance_of(chance: Ratio, tables: Map<Name, Entries>, table: Name, reward: Name) -> Bool {
  chance.equals(true_chance(tables, table, reward, tables.size))
}

// A guarantee is advertised as the counter works, names only what can be won, and its table can't
// miss.
spec fn has_true_guarantee(
  told: Disclosure,
  treasure: Treasure,
  tables: Map<Name, Entries>,
) -> Bool {
  guarantee = treasure.guarantee else return told.guarantee is none
  told.guarantee is some(advertised)
    and is_first_certain(guarantee, advertised.within_draws - 1)
    and identical(advertised.any_of, guarantee.rewards)
    and (every reward in advertised.any_of { is_possible(tables, treasure, reward) })
    and is_never_zero(advertised.overall_percent)
    and tables.has(guarantee.table)
    and (every reward: Name {
      if gives(tables, guarantee.table, reward) { advertised.any_of.has(reward) }
    })
    and has_true_ramp(advertised, treasure.table, guarantee, tables)
    and has_true_featured(advertised, guarantee, tables)
}

// A ramp has a row for each counter from its start to the first certain one, with the chance that
// the next draw doesn't miss. `table` is the treasure's own.
spec fn has_true_ramp(
  advertised: Advertised,
  table: Name,
  guarantee: Guarantee,
  tables: Map<Name, Entries>,
) -> Bool {
  ramp = guarantee.ramp else return advertised.ramp is none
  advertised.ramp is some(rows)
    and rows.size == advertised.within_draws - ramp.after_misses
    and any usual: Ratio {
      usual.equals(chance_of_any(tables, table, guarantee.rewards.keys()))
        and every at, row in rows {
          row.misses == ramp.after_misses + at
            and row.reads_as(table_chance(guarantee, row.misses), usual)
        }
    }
}

// Adds up these rewards' chances in a draw from this table.
spec fn chance_of_any(tables: Map<Name, Entries>, table: Name, rewards: [Name]) -> Ratio {
  claim result.bottom > 0

  last = rewards.last() else return Ratio { top: 0, bottom: 1 }
  others = chance_of_any(tables, table, rewards[..rewards.size - 1])
  own = true_chance(tables, table, last, tables.size)
  Ratio {
    top: others.top * own.bottom + own.top * others.bottom,
    bottom: others.bottom * own.bottom,
  }
}

// The featured rewards are advertised as both counters work, they're among the guarantee's, and
// their table can't lose.
pub spec fn has_true_featured(
  advertised: Advertised,
  guarantee: Guarantee,
  tables: Map<Name, Entries>,
) -> Bool {
  featured = guarantee.featured else return advertised.featured is none
  advertised.featured is some(shown)
    and shown.within_draws == advertised.within_draws * (featured.after_losses + 1)
    and identical(shown.any_of, featured.rewards)
    and (every reward in shown.any_of { advertised.any_of.has(reward) })
    and is_never_zero(shown.overall_percent)
    and tables.has(featured.table)
    and every reward: Name {
      if gives(tables, featured.table, reward) { shown.any_of.has(reward) }
    }
}

// It's the designer's treasure, but its guarantee and its featured part each list just those of the
// designer's rewards that it can give from these tables, in the same order.
pub spec fn is_as_designed(
  published: Treasure,
  designed: Treasure,
  tables: Map<Name, Entries>,
) -> Bool {
  published.table == designed.table
    and (match designed.guarantee {
      none => published.guarantee is none
      some(whole) => published.guarantee is some(listed)
        and listed.table == whole.table
        and listed.after_misses == whole.after_misses
        and listed.ramp == whole.ramp
        and lists_possible(listed.rewards, whole.rewards, designed, tables)
    })
    and match designed.guarantee?.featured {
      none => published.guarantee?.featured is none
      some(whole) => published.guarantee?.featured is some(listed)
        and listed.table == whole.table
        and listed.after_losses == whole.after_losses
        and lists_possible(listed.rewards, whole.rewards, designed, tables)
    }
}

spec fn lists_possible(
  listed: Rewards,
  whole: Rewards,
  treasure: Treasure,
  tables: Map<Name, Entries>,
) -> Bool {
  (every reward: Name {
    listed.has(reward) == (whole.has(reward) and is_possible(tables, treasure, reward))
  }) and listed.keys() == whole.keys().filter(reward => listed.has(reward))
}

// The chance in 10,000 that a game server draws from the guarantee's table, for a player whose
// counter stands at `misses`.
pub spec fn table_chance(guarantee: Guarantee, misses: Int) -> Int {
  if misses >= guarantee.after_misses { return 10_000 }
  ramp = guarantee.ramp else return 0
  if misses < ramp.after_misses { return 0 }
  min(ramp.step * (misses - ramp.after_misses + 1), 10_000)
}

pub spec fn is_first_certain(guarantee: Guarantee, misses: Int) -> Bool {
  table_chance(guarantee, misses) == 10_000 and table_chance(guarantee, misses - 1) < 10_000
}

// Whether that server's draw can come up with this reward, before it looks at the player's losses.
spec fn can_pick(
  tables: Map<Name, Entries>,
  treasure: Treasure,
  misses: Int,
  reward: Name,
) -> Bool {
  guarantee = treasure.guarantee else return gives(tables, treasure.table, reward)
  (table_chance(guarantee, misses) < 10_000 and gives(tables, treasure.table, reward))
    or (table_chance(guarantee, misses) > 0 and gives(tables, guarantee.table, reward))
}

// Whether it can give this reward to a player with these counters.
pub spec fn can_get(
  tables: Map<Name, Entries>,
  treasure: Treasure,
  misses: Int,
  losses: Int,
  reward: Name,
) -> Bool {
  if treasure.guarantee is some(guarantee)
      and guarantee.featured is some(featured)
      and losses >= featured.after_losses {
    (can_pick(tables, treasure, misses, reward) and not guarantee.rewards.has(reward))
      or (gives(tables, featured.table, reward)
        and any picked in guarantee.rewards { can_pick(tables, treasure, misses, picked) })
  } else {
    can_pick(tables, treasure, misses, reward)
  }
}

pub spec fn next_misses(treasure: Treasure, misses: Int, reward: Name) -> Int {
  if treasure.guarantee is some(guarantee) and not guarantee.rewards.has(reward) {
    misses + 1
  } else {
    0
  }
}

pub spec fn next_losses(treasure: Treasure, losses: Int, reward: Name) -> Int {
  guarantee = treasure.guarantee else return losses
  if not guarantee.rewards.has(reward) { return losses }
  if guarantee.featured is some(featured) and not featured.rewards.has(reward) {
    losses + 1
  } else {
    0
  }
}

// Whether a player with these counters can make `count` draws and not get `wanted`.
spec fn can_go_without(
  tables: Map<Name, Entries>,
  treasure: Treasure,
  wanted: Name,
  misses: Int,
  losses: Int,
  count: Int,
) -> Bool {
  decreases count

  count <= 0 or any reward: Name {
    reward != wanted
      and can_get(tables, treasure, misses, losses, reward)
      and can_go_without(
        tables,
        treasure,
        wanted,
        next_misses(treasure, misses, reward),
        next_losses(treasure, losses, reward),
        count - 1,
      )
  }
}

// Nobody waits longer, and somebody can wait that long. If there's none, bad luck has no limit.
spec fn is_longest_wait(
  told: Int?,
  tables: Map<Name, Entries>,
  treasure: Treasure,
  reward: Name,
) -> Bool {
  longest = told
    else return every count: Int { can_go_without(tables, treasure, reward, 0, 0, count) }
  (every misses: Size, losses: Size {
    not can_go_without(tables, treasure, reward, misses, losses, longest)
  })
    and any misses: Size, losses: Size {
      can_go_without(tables, treasure, reward, misses, losses, longest - 1)
    }
}
