// How often rewards come and how long they take on average, with the guarantee taken into account.
//
// A streak starts with the counter at 0, and ends at the first draw that's forced or that gives one
// of some chosen rewards. Streaks are independent and alike. So a reward's rate for each draw is
// the number of times that it comes in an average streak, over the draws in an average streak. A
// draw is called forced if it comes from the guarantee's table, even if a ramp brought it early.
//
// A featured table changes which of the guarantee's rewards comes, and never when. So losses can be
// worked out just as misses are, with a whole streak in place of each draw.
import big { Nat }
import ./design { Featured, Guarantee, Name, certainty }
import ./fraction { Fraction, divide_exactly, nat }
import ./odds { Odds }
import ./streaks { Pity }

// How many ordinary and forced draws an average streak has, both times the same large number.
type Streak { ordinary: Nat, forced: Nat }
  claim @ordinary.value() > 0

// `ending` is how many of the `total` shares of an ordinary draw end the streak. If it hasn't ended
// after `max_ordinary` of those draws, the next is forced.
fn Streak.new(total: Nat, ending: Nat, max_ordinary: Size) -> Streak {
  proved require total.value() > 0 and max_ordinary > 0

  // With q as the chance of going on, there are q^n forced draws, and 1 + q + ... + q^(n-1)
  // ordinary ones. Both are multiplied by total^n.
  if ending.is_zero() {
    return Streak { ordinary: nat(max_ordinary), forced: nat(1) }
  }

  going_on = total.checked_sub(ending) else panic("shares don't exceed their total")
  proof powers_rise(going_on.value(), total.value(), max_ordinary)
  forced = going_on.pow(max_ordinary)
  ended =
    total.pow(max_ordinary).checked_sub(forced) else panic("a smaller number has a smaller power")
  Streak { ordinary: divide_exactly(ended, ending).mul(total), forced }
}

// A streak under this guarantee. It's a plain one until the ramp starts, and those who get that far
// are then followed up the ramp, a counter at a time.
fn Streak.under(guarantee: Guarantee, total: Nat, ending: Nat) -> Streak {
  proved require total.value() > 0

  plain = Streak(total, ending, guarantee.possible_at())
  if guarantee.ramp is none { return plain }

  going_on = total.checked_sub(ending) else panic("shares don't exceed their total")
  scale = total.mul(nat(certainty))
  var ordinary = plain.ordinary, forced = nat(0), reaching = plain.forced
  for misses in guarantee.possible_at()..guarantee.certain_at() {
    chance = guarantee.forced_chance(misses)
    (early, usual) = (nat(chance), nat(certainty - chance))
    ordinary = ordinary.mul(scale).add(reaching.mul(usual.mul(total)))
    forced = forced.mul(scale).add(reaching.mul(early.mul(total)))
    reaching = reaching.mul(usual.mul(going_on))
  }

  Streak { ordinary, forced: forced.add(reaching) }
}

proof fn powers_rise(low: Int, high: Int, exponent: Int) {
  require 0 <= low < high and exponent >= 1
  claim 0 <= big.power(low, exponent) < big.power(high, exponent)

  if exponent > 1 { powers_rise(low, high, exponent - 1) }
}

// The rate of something that has these chances in an ordinary and in a forced draw.
fn Streak.rate(self, ordinary: Fraction?, forced: Fraction?) -> Fraction? {
  claim if ordinary is not none { result is not none }

  (ordinary_top, ordinary_bottom) = parts(ordinary)
  (forced_top, forced_bottom) = parts(forced)
  times =
    @ordinary.mul(ordinary_top.mul(forced_bottom)).add(@forced.mul(forced_top.mul(ordinary_bottom)))
  if times.is_zero() { return none }
  Fraction(times, @ordinary.add(@forced).mul(ordinary_bottom.mul(forced_bottom)))
}

// The rate of whatever ends a streak, which is `ending` of an ordinary draw's `total` shares.
fn Streak.ending_rate(self, total: Nat, ending: Nat) -> Fraction {
  proved require total.value() > 0

  @rate(chance_of(ending, total), Fraction(nat(1), nat(1))) else panic("every streak ends")
}

fn chance_of(share: Nat, total: Nat) -> Fraction? {
  proved require total.value() > 0

  if share.is_zero() { none } else { Fraction(share, total) }
}

fn parts(chance: Fraction?) -> (Nat, Nat) {
  if chance is some(known) { (known.numerator, known.denominator) } else { (nat(0), nat(1)) }
}

// `overall_chance` is the part of all draws that give it, in the long run. `expected_draws` is the
// average wait for it, from counters of 0.
pub data Average { overall_chance: Fraction, expected_draws: Fraction }

// For something that leaves the player as they began, the wait is one over the rate.
pub fn steady(rate: Fraction) -> Average {
  Average { overall_chance: rate, expected_draws: rate.inverse() }
}

// How one of the guarantee's rewards, here called a prize, is chosen while nothing is owed. It
// comes from an ordinary or a forced draw, whose shares are each worth so many of a prize's
// `total`.
type Prize { ordinary_worth: Nat, forced_worth: Nat }

fn Prize.share(self, ordinary: Odds, forced: Odds, rewards: Set<Name>) -> Nat {
  @ordinary_worth.mul(ordinary.combined_share(rewards))
    .add(@forced_worth.mul(forced.combined_share(rewards)))
}

// A round is a streak of prizes. It starts with no losses and ends at the first featured reward,
// and its forced draw is the one that's owed.
type Round {
  prize: Prize,
  total: Nat,
  winning: Nat,  // The shares of a prize that are featured.
  streak: Streak,
}
  claim @total.value() > 0

// `between` is the streak from one prize to the next.
fn Round.new(ordinary: Odds, pity: Pity, featured: Featured, between: Streak) -> Round {
  prize = Prize {
    ordinary_worth: between.ordinary.mul(pity.forced.total),
    forced_worth: between.forced.mul(ordinary.total),
  }

  total = prize.share(ordinary, pity.forced, pity.guarantee.rewards)
  if total.is_zero() { panic("every streak ends in a prize") }
  winning = prize.share(ordinary, pity.forced, featured.rewards)
  Round { prize, total, winning, streak: Streak(total, winning, featured.after_losses) }
}

// What all of a guaranteed treasure's rewards have in common, so that it's worked out only once.
pub type Cycle {
  ordinary: Odds,
  pity: Pity,
  resetting: Nat,  // The shares of an ordinary draw that set the counter to 0.
  streak: Streak,  // From one such reset to the next.
  round: Round?,
}

pub fn Cycle.new(ordinary: Odds, pity: Pity) -> Cycle {
  resetting = ordinary.combined_share(pity.guarantee.rewards)
  streak = Streak.under(pity.guarantee, ordinary.total, resetting)
  round = pity.guarantee.featured.map(featured => Round(ordinary, pity, featured, streak))
  Cycle { ordinary, pity, resetting, streak, round }
}

// The rate of prizes, which come once in each streak.
fn Cycle.prize_rate(self) -> Fraction { @streak.ending_rate(@ordinary.total, @resetting) }

// For getting any one of the guaranteed rewards.
pub fn Cycle.any_guaranteed(self) -> Average { steady(@prize_rate()) }

// For getting any one of the featured rewards, which happens once in each round.
pub fn Cycle.any_featured(self) -> Average? {
  round = try @round
  steady(round.streak.ending_rate(round.total, round.winning).times(@prize_rate()))
}

// Returns none if a player whose counters are 0 can never get this reward. That can be true of one
// that the forced draw gives, if ordinary draws never miss, and of one that's owed, if none lose.
pub fn Cycle.average(self, reward: Name) -> Average? {
  is_prize = @pity.guarantee.rewards.has(reward)
  if is_prize and @round is some(round) { return @prize_average(round, reward) }

  chance = @ordinary.chance(reward)
  overall_chance = try @streak.rate(chance, @pity.forced.chance(reward))
  if is_prize { return steady(overall_chance) }

  // This reward doesn't reset the counter, so the wait for it has streaks of its own, which it
  // ends.
  ending = @resetting.add(@ordinary.shares[reward])
  streak = Streak.under(@pity.guarantee, @ordinary.total, ending)
  rate = streak.rate(chance, none) else panic("an ordinary draw can give it")
  Average { overall_chance, expected_draws: rate.inverse() }
}

fn Cycle.prize_average(self, round: Round, reward: Name) -> Average? {
  share = round.prize.share(@ordinary, @pity.forced, Set.of([reward]))
  chance = chance_of(share, round.total)
  per_prize = try round.streak.rate(chance, @pity.owed?.chance(reward))
  prize_rate = @prize_rate()
  overall_chance = per_prize.times(prize_rate)
  if not @pity.guarantee.is_loss(reward) { return steady(overall_chance) }

  // As with a miss, the wait for a loss has rounds of its own, which it ends.
  after_losses = @pity.guarantee.featured?.after_losses else panic("only a banner has losses")
  streak = Streak(round.total, round.winning.add(share), after_losses)
  rate = streak.rate(chance, none) else panic("a loss is never owed")
  Average { overall_chance, expected_draws: rate.times(prize_rate).inverse() }
}
