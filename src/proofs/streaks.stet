// A longest wait is exact because `Luck.left` gives the wait from any counters. Every setback
// shortens it, and one does so by just its own draw. Where there's none, a player can stay stuck.
part of streaks

// All that matters of a guaranteed treasure to a player who wants one reward and has the worst
// luck.
spec data Luck {
  ordinary: Setbacks,
  forced: Setbacks,
  is_prize: Bool,  // Whether the wanted reward is one of the guarantee's.
  has_ordinary_prize: Bool,
  has_featured: Bool,
  is_other_owed: Bool,
  possible_at: Int,
  certain_at: Int,
  after_losses: Int,
}

spec fn luck_of(ordinary: Odds, pity: Pity, wanted: Name) -> Luck {
  Luck {
    ordinary: Setbacks(ordinary, pity.guarantee, wanted),
    forced: Setbacks(pity.forced, pity.guarantee, wanted),
    is_prize: pity.guarantee.rewards.has(wanted),
    has_ordinary_prize: any prize in pity.guarantee.rewards { ordinary.shares.has(prize) },
    has_featured: pity.guarantee.featured is not none,
    is_other_owed: pity.owed is some(owed) and not gives_only(owed, wanted),
    possible_at: pity.guarantee.possible_at(),
    certain_at: pity.guarantee.certain_at(),
    after_losses: pity.guarantee.featured?.after_losses else 0,
  }
}

spec fn Luck.is_valid(self) -> Bool {
  1 <= @possible_at <= @certain_at <= 1_000
    and not @forced.misses
    and (@is_prize or @forced.loses or @forced.resets)
    and (@ordinary.misses
      or @has_ordinary_prize == (@is_prize or @ordinary.loses or @ordinary.resets))
    and (@has_ordinary_prize or not @ordinary.loses)
    and if @has_featured {
      1 <= @after_losses <= 10 and (@is_prize or @is_other_owed)
    } else {
      not (@ordinary.loses or @forced.loses or @is_other_owed)
    }
}

spec fn Luck.can_lose(self) -> Bool { @ordinary.loses or (@ordinary.misses and @forced.loses) }

spec fn Luck.is_endless(self) -> Bool {
  @ordinary.resets or (@ordinary.misses and @forced.resets) or (@can_lose() and @is_other_owed)
}

// The setbacks that the next draw can bring at these counters.
spec fn Luck.next(self, misses: Int, losses: Int) -> Setbacks {
  (is_ordinary, is_forced) = (misses < @certain_at, misses >= @possible_at)
  if @has_featured and losses >= @after_losses {
    Setbacks {
      misses: is_ordinary and @ordinary.misses,
      loses: false,
      resets: @is_other_owed and (is_forced or @has_ordinary_prize),
    }
  } else {
    Setbacks {
      misses: is_ordinary and @ordinary.misses,
      loses: (is_ordinary and @ordinary.loses) or (is_forced and @forced.loses),
      resets: (is_ordinary and @ordinary.resets) or (is_forced and @forced.resets),
    }
  }
}

// The longest wait from these counters, unless it's endless.
spec fn Luck.left(self, misses: Int, losses: Int) -> Int {
  streak = max(@certain_at - misses, 0) + 1
  is_owed = @has_featured and losses >= @after_losses
  to_lose = @after_losses - losses
  is_forced = misses >= @possible_at
  if @ordinary.misses {
    if is_owed {
      return streak + if @is_other_owed { @certain_at + 1 } else { 0 }
    }

    if @forced.loses { return streak + to_lose * (@certain_at + 1) }
    return if @ordinary.loses and misses < @certain_at {
      streak + to_lose * @certain_at
    } else {
      streak
    }
  }

  if is_owed {
    return if @is_other_owed and (is_forced or @is_prize) { 2 } else { 1 }
  }

  if @ordinary.loses {
    if is_forced and @forced.resets { return @after_losses + 2 }
    return if misses < @certain_at or @forced.loses { to_lose + 1 } else { 1 }
  }

  if not is_forced { return 1 }
  if @forced.loses and to_lose == 1 and @is_other_owed and @is_prize { return 3 }
  if @forced.loses or @forced.resets { 2 } else { 1 }
}

// The wait is one draw, and then the longest that any setback leaves.
proof fn left_is_exact(luck: Luck, misses: Int, losses: Int) {
  require luck.is_valid() and not luck.is_endless() and misses >= 0 and losses >= 0

  spec next = luck.next(misses, losses)
  spec after_miss = if next.misses { luck.left(misses + 1, losses) } else { 0 }
  spec after_loss = if next.loses { luck.left(0, losses + 1) } else { 0 }
  spec after_reset = if next.resets { luck.left(0, 0) } else { 0 }
  claim luck.left(misses, losses) == 1 + max(after_miss, max(after_loss, after_reset))
  claim luck.left(misses, losses) >= 1
}

// The counters at which the wait is longest.
spec fn Luck.worst_misses(self) -> Int {
  if @ordinary.misses or (@ordinary.loses and not @forced.resets) { 0 } else { @certain_at }
}

spec fn Luck.worst_losses(self) -> Int {
  if not @is_other_owed { return 0 }
  if @forced.loses and @is_prize { @after_losses - 1 } else { @after_losses }
}

proof fn luck_is_valid(ordinary: Odds, pity: Pity, wanted: Name) {
  claim luck_of(ordinary, pity, wanted).is_valid()

  gives_something(ordinary)
  gives_something(pity.forced)
  if pity.owed is some(owed) { gives_something(owed) }
}

proof fn gives_something(odds: Odds) {
  claim any reward, _ in odds.shares { odds.shares.has(reward) }
}

proof fn luck_gives_wait(draws: Draws, pity: Pity, wanted: Name) {
  require identical(draws.pity, some(pity))

  spec luck = luck_of(draws.ordinary, pity, wanted)
  claim match draws.longest_wait(wanted) {
    none => luck.is_endless()
    some(longest) =>
      not luck.is_endless() and longest == luck.left(luck.worst_misses(), luck.worst_losses())
  }

  luck_is_valid(draws.ordinary, pity, wanted)
}

// Whether a draw at these counters can give something else, and leave these next counters.
pub spec fn Draws.can_move(
  self,
  wanted: Name,
  misses: Int,
  losses: Int,
  next_misses: Int,
  next_losses: Int,
) -> Bool {
  any reward: Name {
    reward != wanted
      and @can_give(misses, losses, reward)
      and @misses_after(misses, reward) == next_misses
      and @losses_after(losses, reward) == next_losses
  }
}

// Each setback that `Luck.next` lists can happen.
proof fn setbacks_can_happen(draws: Draws, pity: Pity, wanted: Name, misses: Int, losses: Int) {
  require identical(draws.pity, some(pity))

  spec next = luck_of(draws.ordinary, pity, wanted).next(misses, losses)
  claim if next.misses { draws.can_move(wanted, misses, losses, misses + 1, losses) }
  claim if next.loses { draws.can_move(wanted, misses, losses, 0, losses + 1) }
  claim if next.resets { draws.can_move(wanted, misses, losses, 0, 0) }

  gives_something(pity.forced)
}

// And nothing else can.
proof fn setbacks_are_all(
  draws: Draws,
  pity: Pity,
  wanted: Name,
  misses: Int,
  losses: Int,
  reward: Name,
) {
  require identical(draws.pity, some(pity))
    and reward != wanted
    and draws.can_give(misses, losses, reward)

  spec next = luck_of(draws.ordinary, pity, wanted).next(misses, losses)
  claim if not pity.guarantee.rewards.has(reward) {
    next.misses
  } else if pity.guarantee.is_loss(reward) {
    next.loses
  } else {
    next.resets
  }
}

// The longest wait from these counters, for a reward that has one.
pub spec fn Draws.left(self, wanted: Name, misses: Int, losses: Int) -> Int {
  opaque

  pity = @pity else return 1
  luck_of(@ordinary, pity, wanted).left(misses, losses)
}

pub proof fn wait_is_bounded(draws: Draws, wanted: Name, misses: Int, losses: Int) {
  require draws.longest_wait(wanted) is not none and misses >= 0 and losses >= 0
  claim draws.longest_wait(wanted) is some(longest)
    and 1 <= draws.left(wanted, misses, losses) <= longest
}

pub proof fn bound_is_reached(draws: Draws, wanted: Name) {
  claim if draws.longest_wait(wanted) is some(longest) {
    any misses: Size, losses: Size { draws.left(wanted, misses, losses) == longest }
  }

  if draws.longest_wait(wanted) is some(longest) {
    if draws.pity is some(pity) {
      luck = luck_of(draws.ordinary, pity, wanted)
      prove draws.left(wanted, luck.worst_misses(), luck.worst_losses()) == longest
    }
  }
}

// Any other reward shortens the wait.
pub proof fn wait_shortens(draws: Draws, wanted: Name, misses: Int, losses: Int, reward: Name) {
  require draws.longest_wait(wanted) is not none and misses >= 0 and losses >= 0
  require reward != wanted and draws.can_give(misses, losses, reward)
  claim draws.left(wanted, draws.misses_after(misses, reward), draws.losses_after(losses, reward))
    < draws.left(wanted, misses, losses)

  if draws.pity is some(pity) {
    setbacks_are_all(draws, pity, wanted, misses, losses, reward)
  }
}

// And one of them shortens it by just its own draw.
pub proof fn wait_can_last(draws: Draws, wanted: Name, misses: Int, losses: Int) {
  require draws.longest_wait(wanted) is not none and misses >= 0 and losses >= 0
  require draws.left(wanted, misses, losses) > 1
  claim any reward: Name {
    reward != wanted
      and draws.can_give(misses, losses, reward)
      and draws.left(wanted, draws.misses_after(misses, reward), draws.losses_after(losses, reward))
        == draws.left(wanted, misses, losses) - 1
  }

  if draws.pity is some(pity) {
    luck_is_valid(draws.ordinary, pity, wanted)
    luck_gives_wait(draws, pity, wanted)
    left_is_exact(luck_of(draws.ordinary, pity, wanted), misses, losses)
    setbacks_can_happen(draws, pity, wanted, misses, losses)
  }
}

// Counters that endless bad luck can keep to.
spec fn Luck.is_stuck(self, misses: Int, losses: Int) -> Bool {
  if @ordinary.resets { return misses == 0 and losses == 0 }
  if @ordinary.misses and @forced.resets { return losses == 0 }
  misses == 0 or not @ordinary.loses
}

pub spec fn Draws.is_stuck(self, wanted: Name, misses: Int, losses: Int) -> Bool {
  opaque

  claim result or misses != 0 or losses != 0

  pity = @pity else return true
  luck_of(@ordinary, pity, wanted).is_stuck(misses, losses)
}

pub proof fn stays_stuck(draws: Draws, wanted: Name, misses: Int, losses: Int) {
  require draws.longest_wait(wanted) is none and draws.is_stuck(wanted, misses, losses)
  claim any reward: Name {
    reward != wanted
      and draws.can_give(misses, losses, reward)
      and draws.is_stuck(
        wanted,
        draws.misses_after(misses, reward),
        draws.losses_after(losses, reward),
      )
  }

  if draws.pity is some(pity) {
    luck_is_valid(draws.ordinary, pity, wanted)
    setbacks_can_happen(draws, pity, wanted, misses, losses)
  }
}
