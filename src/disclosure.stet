// What players are told about one treasure. It's stored as they see it, so a later build of this
// program can't change the record of what was published.
import json { Json }
import ./averages { Average, Cycle }
import ./design { Name, Rewards }
import ./fraction { Fraction }
import ./streaks { Draws }

pub data Chance { fraction: Text, percent: Text }

// What can't happen is none, and never a zero.
pub data RewardOdds {
  ordinary_draw: Chance?,
  guaranteed_draw: Chance?,
  overall_percent: Text?,
  expected_draws: Text?,
  longest_wait: Int?,
}

pub data Advertised {
  any_of: Rewards,
  within_draws: Int,
  overall_percent: Text,
  expected_draws: Text,
}

pub data Disclosure { guarantee: Advertised?, rewards: Map<Name, RewardOdds> }

pub RewardOdds is Json { writes_null = true }
pub Disclosure is Json { writes_null = true }

pub fn Disclosure.of(draws: Draws) -> Disclosure {
  // It lists all that either kind of draw can give, and nothing else.
  claim every reward: Name { result.rewards.has(reward) == is_offered(draws, reward) }
  claim every reward, line in result.rewards { describes(line, draws, reward) }
  claim match draws.pity {
    none => result.guarantee is none
    some(pity) => result.guarantee is some(advertised)
      and identical(advertised.any_of, pity.guarantee.rewards)
      and advertised.within_draws == pity.within_draws()
  }

  pity = draws.pity else {
    rewards =
      lines(draws, reward => draws.ordinary.chance(reward).map(chance => averages.steady(chance)))
    return Disclosure { guarantee: none, rewards }
  }

  cycle = Cycle(draws.ordinary, pity)
  average = cycle.any_guaranteed()
  guarantee = Advertised {
    any_of: pity.guarantee.rewards,
    within_draws: pity.within_draws(),
    overall_percent: average.overall_chance.percent_text(),
    expected_draws: average.expected_draws.draws_text(),
  }

  Disclosure { guarantee, rewards: lines(draws, reward => cycle.average(reward)) }
}

fn lines(draws: Draws, average: fn(Name) -> Average?) -> Map<Name, RewardOdds> {
  claim every reward: Name { result.has(reward) == is_offered(draws, reward) }
  claim every reward, line in result { describes(line, draws, reward) }

  var rewards = Map<Name, RewardOdds>()
  for reward in offered(draws) {
    rewards[reward] = reward_odds(draws, reward, average(reward))
  }

  rewards
}

fn offered(draws: Draws) -> Set<Name> {
  claim every reward: Name { result.has(reward) == is_offered(draws, reward) }

  var rewards = Set.of(draws.ordinary.shares.keys())
  if draws.pity is some(pity) { rewards.extend(pity.forced.shares.keys()) }
  rewards
}

pub spec fn is_offered(draws: Draws, reward: Name) -> Bool {
  draws.ordinary.shares.has(reward) or (draws.pity is some(pity) and pity.forced.shares.has(reward))
}

// A reward has a chance for each kind of draw that can give it, and its longest wait is the proved
// one.
pub spec fn describes(line: RewardOdds, draws: Draws, reward: Name) -> Bool {
  (line.ordinary_draw is not none) == draws.ordinary.shares.has(reward)
    and (line.guaranteed_draw is not none)
      == (draws.pity is some(pity) and pity.forced.shares.has(reward))
    and line.longest_wait == draws.longest_wait(reward)
}

fn reward_odds(draws: Draws, reward: Name, average: Average?) -> RewardOdds {
  claim describes(result, draws, reward)

  RewardOdds {
    ordinary_draw: shown(draws.ordinary.chance(reward)),
    guaranteed_draw: shown(draws.pity?.forced.chance(reward)),
    overall_percent: average?.overall_chance.percent_text(),
    expected_draws: average?.expected_draws.draws_text(),
    longest_wait: draws.longest_wait(reward),
  }
}

fn shown(chance: Fraction?) -> Chance? {
  chance.map(known => Chance { fraction: known.exact_text(), percent: known.percent_text() })
}
