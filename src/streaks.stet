// What repeated draws from one treasure can give, and how long a run of bad luck can last.
import ./design { Featured, Guarantee, Name, Rewards }
import ./flaw { Flaw }
import ./odds { Odds }

part proofs/streaks

// A guarantee, with the odds of the draw that it forces, and those of its featured table.
pub type Pity {
  pub readonly guarantee: Guarantee,
  pub readonly forced: Odds,
  pub readonly owed: Odds?,
}
  // The forced draw can't miss, and the draw that's owed can't lose.
  claim every reward, _ in @forced.shares { @guarantee.rewards.has(reward) }
  claim cannot_lose(@guarantee, @owed)

pub spec fn cannot_lose(guarantee: Guarantee, owed: Odds?) -> Bool {
  featured = guarantee.featured else return owed is none
  (every reward in featured.rewards { guarantee.rewards.has(reward) })
    and owed is some(odds)
    and every reward, _ in odds.shares { featured.rewards.has(reward) }
}

pub fn Pity.new(guarantee: Guarantee, forced: Odds, owed: Odds? = none) -> Pity {
  require (owed is none) == (guarantee.featured is none)
  claim succeeds
    == (cannot_lose(guarantee, owed)
      and every reward, _ in forced.shares { guarantee.rewards.has(reward) })
  claim if succeeds {
    identical(result.guarantee, guarantee)
      and identical(result.forced, forced)
      and identical(result.owed, owed)
  }

  check_gives_only(guarantee.table, forced, guarantee.rewards, "guaranteed")
  if (guarantee.featured, owed) is (some(featured), some(odds)) {
    for reward in featured.rewards {
      if not guarantee.rewards.has(reward) {
        message = "{reward} is featured, but isn't one of the guaranteed rewards"
        fail Flaw { code: :broken_guarantee, message }
      }
    }

    check_gives_only(featured.table, odds, featured.rewards, "featured")
  }

  Pity { guarantee, forced, owed }
}

fn check_gives_only(table: Name, odds: Odds, rewards: Rewards, kind: Str) {
  claim succeeds == every reward, _ in odds.shares { rewards.has(reward) }

  for reward, _ in odds.shares {
    if not rewards.has(reward) {
      message = "table {table} can give {reward}, which isn't one of the {kind} rewards"
      fail Flaw { code: :broken_guarantee, message }
    }
  }
}

// Leaves out the rewards that no kind of draw can give. They never come up, so no number changes,
// and what the guarantee's own tables give is still there.
pub fn Pity.narrowed(self, ordinary: Odds) -> Pity {
  featured = @guarantee.featured.map(whole => Featured {
    ..whole,
    rewards: @winnable(whole.rewards, ordinary),
  })

  rewards = @winnable(@guarantee.rewards, ordinary)
  Pity { guarantee: Guarantee { ..@guarantee, rewards, featured }, forced: @forced, owed: @owed }
}

fn Pity.winnable(self, rewards: Rewards, ordinary: Odds) -> Set<Name> {
  claim result.keys() == rewards.keys().filter(reward => result.has(reward))
  claim every reward: Name {
    result.has(reward)
      == (rewards.has(reward)
        and (ordinary.shares.has(reward)
          or @forced.shares.has(reward)
          or (@owed is some(owed) and owed.shares.has(reward))))
  }

  rewards.filter(reward => {
    ordinary.shares.has(reward)
      or @forced.shares.has(reward)
      or (@owed is some(owed) and owed.shares.has(reward))
  })
}

// The number that's advertised: one of the guaranteed rewards comes within this many draws.
pub fn Pity.within_draws(self) -> Int { @guarantee.certain_at() + 1 }

// Each loss takes at most that long, and so does the draw that's then owed. This doesn't look at
// the tables, since an event may change them.
pub fn Pity.featured_within_draws(self, featured: Featured) -> Int {
  @within_draws() * (featured.after_losses + 1)
}

pub data Draws { ordinary: Odds, pity: Pity? }

// What a table can give a player who wants something else: a miss, a loss, or a reward that sets
// both counters to 0.
data Setbacks { misses: Bool, loses: Bool, resets: Bool }

fn Setbacks.new(odds: Odds, guarantee: Guarantee, wanted: Name) -> Setbacks {
  Setbacks {
    misses: odds.shares.any((other, _) => other != wanted and not guarantee.rewards.has(other)),
    loses: odds.shares.any((other, _) => other != wanted and guarantee.is_loss(other)),
    resets: odds.shares.any((other, _) => {
      other != wanted and guarantee.rewards.has(other) and not guarantee.is_loss(other)
    }),
  }
}

// The longest run of bad luck that can keep a player from one reward. A prize is any of the
// guarantee's rewards, and a streak is the draws from one prize to the next. The player may bring
// counters from earlier tables, which these ones would never have let them reach.
type BadLuck =
  | endless

  // In these four, ordinary draws can miss.
  | one_streak          // They miss until a draw is forced.
  | repaid_streak       // They bring losses, so a first streak ends in another featured reward.
  | lost_streaks        // Each streak ends in a forced loss, until the reward is owed.
  | streaks_lost_early  // The same, but only an ordinary draw can lose, so each is a draw shorter.

  // In these two, ordinary draws can lose but can't miss.
  | lost_draws            // Each draw loses, until the reward is owed.
  | reset_and_lost_draws  // They bring misses, so first a forced draw gives another featured one.

  // In the rest, ordinary draws give nothing else.
  | loss_and_repayment  // They bring misses, lose the forced draw, and are owed something else.
  | one_other_prize     // They bring misses or losses, which force or owe them something else.
  | no_setback

// The most draws that it can take to get this reward, whatever the player's counters stand at.
// Returns none if bad luck could go on forever.
pub fn Draws.longest_wait(self, reward: Name) -> Int? {
  pity = @pity else return if gives_only(@ordinary, reward) { 1 } else { none }
  streak = pity.within_draws()
  losses = pity.guarantee.featured?.after_losses else 0

  // Each counts the draw that gives the reward, which may be the last of a streak.
  match worst_luck(@ordinary, pity, reward) {
    :endless => none
    :one_streak => streak
    :repaid_streak => 2 * streak
    :lost_streaks => losses * streak + streak
    :streaks_lost_early => losses * (streak - 1) + streak
    :lost_draws => losses + 1
    :reset_and_lost_draws => 1 + losses + 1
    :loss_and_repayment => 3
    :one_other_prize => 2
    :no_setback => 1
  }
}

fn worst_luck(ordinary_odds: Odds, pity: Pity, wanted: Name) -> BadLuck {
  // A wait only has a limit if the treasure's table, the guarantee's or the featured one gives
  // nothing else. Asking that first saves going through the tables for every other reward.
  is_owed = pity.owed is some(owed) and gives_only(owed, wanted)
  if not (is_owed or gives_only(ordinary_odds, wanted) or gives_only(pity.forced, wanted)) {
    return :endless
  }

  ordinary = Setbacks(ordinary_odds, pity.guarantee, wanted)
  forced = Setbacks(pity.forced, pity.guarantee, wanted)
  is_other_owed = pity.owed is not none and not is_owed

  // Only misses lead to a forced draw. Without them, that takes a counter from earlier.
  can_reset = ordinary.resets or (ordinary.misses and forced.resets)
  can_lose = ordinary.loses or (ordinary.misses and forced.loses)
  if can_reset or (can_lose and not is_owed) { return :endless }

  if ordinary.misses {
    if forced.loses { return :lost_streaks }
    if ordinary.loses { return :streaks_lost_early }
    return if is_other_owed { :repaid_streak } else { :one_streak }
  }

  if ordinary.loses {
    return if forced.resets { :reset_and_lost_draws } else { :lost_draws }
  }

  // What's owed only takes the place of a prize.
  is_prize = pity.guarantee.rewards.has(wanted)
  if forced.loses and is_other_owed and is_prize { return :loss_and_repayment }
  if forced.loses or forced.resets or is_other_owed { :one_other_prize } else { :no_setback }
}

fn gives_only(odds: Odds, reward: Name) -> Bool { odds.shares.all((name, _) => name == reward) }

// Whether a draw at this counter can pick this reward, before any that's owed takes its place.
pub spec fn Draws.can_pick(self, misses: Int, reward: Name) -> Bool {
  pity = @pity else return @ordinary.shares.has(reward)
  (misses < pity.guarantee.certain_at() and @ordinary.shares.has(reward))
    or (misses >= pity.guarantee.possible_at() and pity.forced.shares.has(reward))
}

// Whether a player with these counters can get this reward in their next draw.
pub spec fn Draws.can_give(self, misses: Int, losses: Int, reward: Name) -> Bool {
  if @pity is some(pity)
      and pity.guarantee.featured is some(featured)
      and losses >= featured.after_losses
      and pity.guarantee.rewards.has(reward) {
    pity.owed is some(owed)
      and owed.shares.has(reward)
      and any picked in pity.guarantee.rewards { @can_pick(misses, picked) }
  } else {
    @can_pick(misses, reward)
  }
}

pub spec fn Draws.misses_after(self, misses: Int, reward: Name) -> Int {
  if @pity is some(pity) and not pity.guarantee.rewards.has(reward) { misses + 1 } else { 0 }
}

pub spec fn Draws.losses_after(self, losses: Int, reward: Name) -> Int {
  pity = @pity else return losses
  if not pity.guarantee.rewards.has(reward) { return losses }
  if pity.guarantee.is_loss(reward) { losses + 1 } else { 0 }
}
