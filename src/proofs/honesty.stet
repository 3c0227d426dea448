part of honesty

// `draws` has the odds of this treasure's own tables, and its guarantee.
pub spec fn are_draws_of(draws: Draws, treasure: Treasure, resolved: Resolved) -> Bool {
  resolved.odds.get(treasure.table) is some(ordinary)
    and identical(draws.ordinary, ordinary)
    and match treasure.guarantee {
      none => draws.pity is none
      some(guarantee) => draws.pity is some(pity)
        and identical(pity.guarantee, guarantee)
        and resolved.odds.get(guarantee.table) is some(forced)
        and identical(pity.forced, forced)
        and if guarantee.featured is some(featured) {
          identical(pity.owed, resolved.odds.get(featured.table))
        }
    }
}

// What's true of a treasure's worked-out odds is true of its tables.
pub proof fn follows_from_draws(
  told: Disclosure,
  draws: Draws,
  treasure: Treasure,
  resolved: Resolved,
) {
  require told.is_about(draws) and are_draws_of(draws, treasure, resolved)
  require if treasure.guarantee is some(guarantee) {
    every reward in guarantee.rewards { disclosure.is_offered(draws, reward) }
  }

  claim is_honest(told, treasure, resolved.tables)

  odds_match_table(resolved, treasure.table)
  if treasure.guarantee is some(guarantee) {
    odds_match_table(resolved, guarantee.table)
    if guarantee.featured is some(featured) { odds_match_table(resolved, featured.table) }
    ramp_has_ends(guarantee, guarantee.certain_at())
    ramp_has_ends(guarantee, guarantee.certain_at() - 1)
    if told.guarantee is some(advertised) {
      ramp_is_true(advertised, treasure.table, guarantee, resolved)
    }
  }

  prove every reward, line in told.rewards {
    is_longest_wait(line.longest_wait, resolved.tables, treasure, reward)
  } by {
    wait_is_true(draws, resolved.tables, treasure, reward)
  }
}

pub proof fn odds_match_table(resolved: Resolved, table: Name) {
  require resolved.odds.has(table)
  claim every reward: Name {
    resolved.odds[table].shares.has(reward) == gives(resolved.tables, table, reward)
      and is_chance_of(resolved.odds[table].ratio(reward), resolved.tables, table, reward)
  } by {
    nesting.odds_are_exact(resolved, table, reward, resolved.tables.size)
    prove every depth: Int {
      if can_give(resolved.tables, table, reward, depth) { resolved.odds[table].shares.has(reward) }
    } by {
      nesting.possible_is_listed(resolved, table, reward, depth)
    }
  }
}

proof fn ramp_is_true(
  advertised: Advertised,
  table: Name,
  guarantee: Guarantee,
  resolved: Resolved,
) {
  require resolved.odds.has(table) and advertised.within_draws == guarantee.certain_at() + 1
  require disclosure.tells_ramp(advertised.ramp, guarantee, resolved.odds[table])
  claim has_true_ramp(advertised, table, guarantee, resolved.tables)

  shares_add_up(resolved, table, guarantee.rewards.keys())
  prove every misses in 0..=1_000 {
    guarantee.forced_chance(misses) == table_chance(guarantee, misses)
  }
}

proof fn shares_add_up(resolved: Resolved, table: Name, rewards: [Name]) {
  require resolved.odds.has(table)

  spec found = resolved.odds[table]
  claim Ratio { top: found.share_of_any(rewards), bottom: found.total.value() }.equals(
    chance_of_any(resolved.tables, table, rewards)
  )

  if rewards.last() is some(last) {
    shares_add_up(resolved, table, rewards[..rewards.size - 1])
    nesting.odds_are_exact(resolved, table, last, resolved.tables.size)
  }
}
