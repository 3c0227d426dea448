// What players are told about one treasure. It's stored as they see it, so a later build of this
// program can't change the record of what was published.
import big { Nat }
import json { Json }
import ./averages { Cycle }
import ./design { Guarantee, Name, Rewards, Step, certainty }
import ./figures {
  draws_text, exact_text, is_draws_text, is_fraction_text, is_percent_text, percent_text,
}
import ./fraction { Fraction, Ratio, nat }
import ./odds { Odds }
import ./streaks { Draws, Pity }

pub data Chance { fraction: Text, percent: Text }

// What can't happen is none, and never a zero. A treasure with no featured table has no
// `featured_draw` at all, so an earlier build's releases are sent as they were. It's boxed, since
// few rewards have one and every release is kept in memory.
pub data RewardOdds {
  ordinary_draw: Chance?,
  guaranteed_draw: Chance?,
  featured_draw: Box<Chance>?? = none,
  overall_percent: Text?,
  expected_draws: Text?,
  longest_wait: Int?,
}

// The chance that a player's next draw gives one of the guarantee's rewards, at this counter.
pub data RampRow { misses: Int, fraction: Text, percent: Text }

pub data AdvertisedFeatured {
  any_of: Rewards,
  within_draws: Int,
  overall_percent: Text,
  expected_draws: Text,
}

pub data Advertised {
  any_of: Rewards,
  within_draws: Int,
  overall_percent: Text,
  expected_draws: Text,
  ramp: List<RampRow>? = none,
  featured: AdvertisedFeatured? = none,
}

pub data Disclosure { guarantee: Advertised?, rewards: Map<Name, RewardOdds> }

pub RewardOdds is Json { writes_null = true }

pub Disclosure is Json { writes_null = true }

// It lists all that any kind of draw can give and nothing else, and advertises their guarantee.
pub spec fn Disclosure.is_about(self, draws: Draws) -> Bool {
  (every reward: Name { @rewards.has(reward) == is_offered(draws, reward) })
    and (every reward, line in @rewards { describes(line, draws, reward) })
    and match draws.pity {
      none => @guarantee is none
      some(pity) => @guarantee is some(advertised)
        and identical(advertised.any_of, pity.guarantee.rewards)
        and advertised.within_draws == pity.within_draws()
        and is_never_zero(advertised.overall_percent)
        and tells_ramp(advertised.ramp, pity.guarantee, draws.ordinary)
        and tells_featured(advertised.featured, pity)
    }
}

pub spec fn tells_ramp(told: List<RampRow>?, guarantee: Guarantee, ordinary: Odds) -> Bool {
  ramp = guarantee.ramp else return told is none
  usual = Ratio {
    top: ordinary.share_of_any(guarantee.rewards.keys()),
    bottom: ordinary.total.value(),
  }

  told is some(rows)
    and rows.size == guarantee.certain_at() + 1 - ramp.after_misses
    and every at, row in rows {
      row.misses == ramp.after_misses + at
        and row.reads_as(guarantee.forced_chance(row.misses), usual)
    }
}

// `forced` draws in 10,000 can't miss, and the others have the `usual` chance.
pub spec fn RampRow.reads_as(self, forced: Int, usual: Ratio) -> Bool {
  chance = Ratio {
    top: forced * usual.bottom + (10_000 - forced) * usual.top,
    bottom: 10_000 * usual.bottom,
  }

  is_fraction_text(@fraction, chance) and is_percent_text(@percent, chance)
}

pub spec fn tells_featured(told: AdvertisedFeatured?, pity: Pity) -> Bool {
  featured = pity.guarantee.featured else return told is none
  told is some(shown)
    and identical(shown.any_of, featured.rewards)
    and shown.within_draws == pity.featured_within_draws(featured)
    and is_never_zero(shown.overall_percent)
}

pub fn Disclosure.of(draws: Draws) -> Disclosure {
  claim result.is_about(draws)

  pity = draws.pity else return Disclosure { guarantee: none, rewards: lines(draws, none) }
  cycle = Cycle(draws.ordinary, pity)
  average = cycle.any_guaranteed()
  guarantee = Advertised {
    any_of: pity.guarantee.rewards,
    within_draws: pity.within_draws(),
    overall_percent: percent_text(average.overall_chance),
    expected_draws: draws_text(average.expected_draws),
    ramp: ramp_rows(pity.guarantee, draws.ordinary),
    featured: advertise_featured(pity, cycle),
  }

  Disclosure { guarantee, rewards: lines(draws, cycle) }
}

fn ramp_rows(guarantee: Guarantee, ordinary: Odds) -> List<RampRow>? {
  claim tells_ramp(result, guarantee, ordinary)

  ramp = try guarantee.ramp
  resetting = ordinary.combined_share(guarantee.rewards)
  var rows = List<RampRow>()
  for misses in ramp.after_misses..guarantee.certain_at() + 1 {
    invariant rows.size == misses - ramp.after_misses

    rows.push(ramp_row(misses, guarantee.forced_chance(misses), resetting, ordinary.total))
  }

  rows
}

// `resetting` of an ordinary draw's `total` shares give one of the guarantee's rewards.
fn ramp_row(misses: Int, forced: Step, resetting: Nat, total: Nat) -> RampRow {
  proved require total.value() > 0
  claim result.misses == misses
    and result.reads_as(forced, Ratio { top: resetting.value(), bottom: total.value() })

  hits = total.mul(nat(forced)).add(resetting.mul(nat(certainty - forced)))
  chance = Fraction(hits, total.mul(nat(certainty)))
  RampRow { misses, fraction: exact_text(chance), percent: percent_text(chance) }
}

fn advertise_featured(pity: Pity, cycle: Cycle) -> AdvertisedFeatured? {
  claim tells_featured(result, pity)

  featured = try pity.guarantee.featured
  average = cycle.any_featured() else panic("it's this guarantee's cycle")
  AdvertisedFeatured {
    any_of: featured.rewards,
    within_draws: pity.featured_within_draws(featured),
    overall_percent: percent_text(average.overall_chance),
    expected_draws: draws_text(average.expected_draws),
  }
}

fn lines(draws: Draws, cycle: Cycle?) -> Map<Name, RewardOdds> {
  proved require (cycle is none) == (draws.pity is none)
  claim every reward: Name { result.has(reward) == is_offered(draws, reward) }
  claim every reward, line in result { describes(line, draws, reward) }

  var rewards = Map<Name, RewardOdds>()
  for reward in offered(draws) { rewards[reward] = reward_odds(draws, cycle, reward) }

  rewards
}

fn offered(draws: Draws) -> Set<Name> {
  claim every reward: Name { result.has(reward) == is_offered(draws, reward) }

  var rewards = Set.of(draws.ordinary.shares.keys())
  if draws.pity is some(pity) { rewards.extend(pity.forced.shares.keys()) }
  if draws.pity?.owed is some(owed) { rewards.extend(owed.shares.keys()) }
  rewards
}

pub spec fn is_offered(draws: Draws, reward: Name) -> Bool {
  draws.ordinary.shares.has(reward)
    or (draws.pity is some(pity) and pity.forced.shares.has(reward))
    or (draws.pity?.owed is some(owed) and owed.shares.has(reward))
}

// A reward has its own chance for each kind of draw that can give it, and its longest wait is the
// proved one. Under a guarantee, this only says of its averages that the percentage isn't zero.
pub spec fn describes(line: RewardOdds, draws: Draws, reward: Name) -> Bool {
  shows(line.ordinary_draw, draws.ordinary, reward)
    and line.longest_wait == draws.longest_wait(reward)
    and (match draws.pity?.owed {
      none => line.featured_draw is none
      some(owed) => shows(line.featured_chance(), owed, reward)
    })
    and match draws.pity {
      none =>
        line.guaranteed_draw is none and has_steady_averages(line, draws.ordinary.ratio(reward))
      some(pity) =>
        shows(line.guaranteed_draw, pity.forced, reward) and is_never_zero(line.overall_percent)
    }
}

pub spec fn RewardOdds.featured_chance(self) -> Chance? {
  if @featured_draw is some(some(boxed)) { boxed.value } else { none }
}

pub spec fn shows(told: Chance?, odds: Odds, reward: Name) -> Bool {
  match told {
    none => not odds.shares.has(reward)
    some(chance) => odds.shares.has(reward) and chance.reads_as(odds.ratio(reward))
  }
}

pub spec fn Chance.reads_as(self, value: Ratio) -> Bool {
  is_fraction_text(@fraction, value) and is_percent_text(@percent, value)
}

// With no guarantee, all draws are alike, and the average wait is one over the chance.
pub spec fn has_steady_averages(line: RewardOdds, chance: Ratio) -> Bool {
  line.overall_percent is some(percent)
    and is_percent_text(percent, chance)
    and line.expected_draws is some(wait)
    and is_draws_text(wait, Ratio { top: chance.bottom, bottom: chance.top })
}

pub spec fn is_never_zero(percent: Text?) -> Bool {
  text = percent else return true
  any chance: Ratio { is_percent_text(text, chance) }
}

fn reward_odds(draws: Draws, cycle: Cycle?, reward: Name) -> RewardOdds {
  proved require (cycle is none) == (draws.pity is none) and is_offered(draws, reward)
  claim describes(result, draws, reward)

  ordinary = draws.ordinary.chance(reward)
  average = match cycle {
    none => ordinary.map(chance => averages.steady(chance))
    some(known) => known.average(reward)
  }

  RewardOdds {
    ordinary_draw: shown(ordinary),
    guaranteed_draw: shown(draws.pity?.forced.chance(reward)),
    featured_draw: draws.pity?.owed.map(
      owed => shown(owed.chance(reward)).map(chance => Box.of(chance))
    ),
    overall_percent: average.map(known => percent_text(known.overall_chance)),
    expected_draws: average.map(known => draws_text(known.expected_draws)),
    longest_wait: draws.longest_wait(reward),
  }
}

fn shown(chance: Fraction?) -> Chance? {
  chance.map(known => Chance { fraction: exact_text(known), percent: percent_text(known) })
}
