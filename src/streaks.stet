// What repeated draws from one treasure can give, and how long a run of bad luck can last.
import ./design { Featured, Guarantee, Name, Rewards }
import ./flaw { Flaw }
import ./odds { Odds }

part proofs/streaks

// A guarantee, with the odds of the draw that it forces, and those of its featured table.
pub type Pity {
  pub readonly guarantee: Guarantee,
  pub readonly forced: Odds,
  pub readonly owed: Odds?,
}
  // The forced draw can't miss, and the draw that's owed can't lose.
  claim every reward, _ in @forced.shares { @guarantee.rewards.has(reward) }
  claim cannot_lose(@guarantee, @owed)

pub spec fn cannot_lose(guarantee: Guarantee, owed: Odds?) -> Bool {
  featured = guarantee.featured else return owed is none
  (every reward in featured.rewards { guarantee.rewards.has(reward) })
    and owed is some(odds)
    and every reward, _ in odds.shares { featured.rewards.has(reward) }
}

pub fn Pity.new(guarantee: Guarantee, forced: Odds, owed: Odds? = none) -> Pity {
  require (owed is none) == (guarantee.featured is none)
  claim succeeds
    == (cannot_lose(guarantee, owed)
      and every reward, _ in forced.shares { guarantee.rewards.has(reward) })
  claim if succeeds {
    identical(result.guarantee, guarantee)
      and identical(result.forced, forced)
      and identical(result.owed, owed)
  }

  check_gives_only(guarantee.table, forced, guarantee.rewards, "guaranteed")
  if (guarantee.featured, owed) is (some(featured), some(odds)) {
    for reward in featured.rewards {
      if not guarantee.rewards.has(reward) {
        message = "{reward} is featured, but isn't one of the guaranteed rewards"
        fail Flaw { code: :broken_guarantee, message }
      }
    }

    check_gives_only(featured.table, odds, featured.rewards, "featured")
  }

  Pity { guarantee, forced, owed }
}

fn check_gives_only(table: Name, odds: Odds, rewards: Rewards, kind: Str) {
  claim succeeds == every reward, _ in odds.shares { rewards.has(reward) }

  for reward, _ in odds.shares {
    if not rewards.has(reward) {
      message = "table {table} can give {reward}, which isn't one of the {kind} rewards"
      fail Flaw { code: :broken_guarantee, message }
    }
  }
}

// Leaves out the rewards that no kind of draw can give. They never come up, so no number changes,
// and what the guarantee's own tables give is still there.
pub fn Pity.narrowed(self, ordinary: Odds) -> Pity {
  featured = @guarantee.featured.map(whole => Featured {
    ..whole,
    rewards: @winnable(whole.rewards, ordinary),
  })

  rewards = @winnable(@guarantee.rewards, ordinary)
  Pity { guarantee: Guarantee { ..@guarantee, rewards, featured }, forced: @forced, owed: @owed }
}

fn Pity.winnable(self, rewards: Rewards, ordinary: Odds) -> Set<Name> {
  claim result.keys() == rewards.keys().filter(reward => result.has(reward))
  claim every reward: Name {
    result.has(reward)
      == (rewards.has(reward)
        and (ordinary.shares.has(reward)
          or @forced.shares.has(reward)
          or (@owed is some(owed) and owed.shares.has(reward))))
  }

  rewards.filter(reward => {
    ordinary.shares.has(reward)
      or @forced.shares.has(reward)
      or (@owed is some(owed) and owed.shares.has(reward))
  })
}

// The number that's advertised: one of the guaranteed rewards comes within this many draws.
pub fn Pity.within_draws(self) -> Int { @guarantee.certain_at() + 1 }

// Each loss takes at most that long, and so does the draw that's then owed. This doesn't look at
// the tables, since an event may change them.
pub fn Pity.featured_within_draws(self, featured: Featured) -> Int {
  @within_draws() * (featured.after_losses + 1)
}

pub data Draws { ordinary: Odds, pity: Pity? }

// What a table can give a player who wants something else: a miss, a loss, or a reward that sets
// both counters to 0.
data Setbacks { misses: Bool, loses: Bool, resets: Bool }

fn Setbacks.new(odds: Odds, guarantee: Guarantee, wanted: Name) -> Setbacks {
  Setbacks {
    misses: odds.shares.any((other, _) => other != wanted and not guarantee.rewards.has(other)),
    loses: odds.shares.any((other, _) => other != wanted and guarantee.is_loss(other)),
    resets: odds.shares.any((other, _) => {
      other != wanted and guarantee.rewards.has(other) and not guarantee.is_loss(other)
    }),
  }
}

// The most draws that it can take to get this reward, whatever the player's counters stand at.
// Returns none if bad luck could go on forever.
pub fn Draws.longest_wait(self, reward: Name) -> Int? {
  is_certain = gives_only(@ordinary, reward)
  pity = @pity else return if is_certain { 1 } else { none }
  is_owed = pity.owed is some(owed) and gives_only(owed, reward)

  // This settles all but three rewards at most, without going through the tables for each one.
  if not (is_certain or is_owed or gives_only(pity.forced, reward)) { return none }

  ordinary = Setbacks(@ordinary, pity.guarantee, reward)
  forced = Setbacks(pity.forced, pity.guarantee, reward)

  // Only misses lead to a forced draw. Without them, that takes a counter from earlier.
  can_reset = ordinary.resets or (ordinary.misses and forced.resets)
  can_lose = ordinary.loses or (ordinary.misses and forced.loses)
  if can_reset or (can_lose and not is_owed) { return none }

  within = pity.within_draws()
  if can_lose and pity.guarantee.featured is some(featured) {
    if not ordinary.misses {
      return featured.after_losses + if forced.resets { 2 } else { 1 }
    }

    // If only an ordinary draw can lose, it has to do so before the forced one.
    slowest_loss = if forced.loses { within } else { within - 1 }
    return featured.after_losses * slowest_loss + within
  }

  // Losses from earlier may be repaid with something else.
  is_other_owed = pity.owed is not none and not is_owed
  if ordinary.misses {
    return if is_other_owed { 2 * within } else { within }
  }

  // Ordinary draws give nothing else. But a forced one may, and so may one that's owed after it.
  if forced.loses and is_other_owed and pity.guarantee.rewards.has(reward) { return 3 }
  if forced.loses or forced.resets or is_other_owed { 2 } else { 1 }
}

fn gives_only(odds: Odds, reward: Name) -> Bool { odds.shares.all((name, _) => name == reward) }

// Whether a draw at this counter can pick this reward, before any that's owed takes its place.
pub spec fn Draws.can_pick(self, misses: Int, reward: Name) -> Bool {
  pity = @pity else return @ordinary.shares.has(reward)
  (misses < pity.guarantee.certain_at() and @ordinary.shares.has(reward))
    or (misses >= pity.guarantee.possible_at() and pity.forced.shares.has(reward))
}

// Whether a player with these counters can get this reward in their next draw.
pub spec fn Draws.can_give(self, misses: Int, losses: Int, reward: Name) -> Bool {
  if @pity is some(pity)
      and pity.guarantee.featured is some(featured)
      and losses >= featured.after_losses
      and pity.guarantee.rewards.has(reward) {
    pity.owed is some(owed)
      and owed.shares.has(reward)
      and any picked in pity.guarantee.rewards { @can_pick(misses, picked) }
  } else {
    @can_pick(misses, reward)
  }
}

pub spec fn Draws.misses_after(self, misses: Int, reward: Name) -> Int {
  if @pity is some(pity) and not pity.guarantee.rewards.has(reward) { misses + 1 } else { 0 }
}

pub spec fn Draws.losses_after(self, losses: Int, reward: Name) -> Int {
  pity = @pity else return losses
  if not pity.guarantee.rewards.has(reward) { return losses }
  if pity.guarantee.is_loss(reward) { losses + 1 } else { 0 }
}
