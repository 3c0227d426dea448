// The exact odds of one draw from one table.
import big { Nat }
import ./budget
import ./design { Entries, Entry, Name }
import ./fraction { Fraction, Ratio, divide_exactly, nat }

part proofs/odds

// A reward's chance is its share over the total. One that the draw can't give has no share.
pub type Odds { pub readonly shares: Map<Name, Nat>, pub readonly total: Nat }
  // The outcomes of one draw add up to exactly one.
  claim @shares.values().sum(share => share.value()) == @total.value() and @total.value() > 0
  claim every _, share in @shares { share.value() > 0 }

pub spec fn Odds.share(self, reward: Name) -> Int { share_in(@shares, reward) }

pub spec fn Odds.ratio(self, reward: Name) -> Ratio {
  Ratio { top: @share(reward), bottom: @total.value() }
}

pub spec fn share_in(shares: Map<Name, Nat>, reward: Name) -> Int {
  if shares.get(reward) is some(share) { share.value() } else { 0 }
}

pub fn Odds.chance(self, reward: Name) -> Fraction? {
  claim (result is not none) == @shares.has(reward)
  claim if result is some(chance) {
    chance.numerator.value() == @share(reward) and chance.denominator == @total
  }

  Fraction(try @shares.get(reward), @total)
}

pub spec fn Odds.share_of_any(self, rewards: [Name]) -> Int {
  rewards.sum(reward => @share(reward))
}

// The shares of all of these rewards together.
pub fn Odds.combined_share(self, rewards: Set<Name>) -> Nat {
  claim result.value() == @share_of_any(rewards.keys())

  var combined = nat(0)
  for reward in rewards {
    if @shares.get(reward) is some(share) { combined = combined.add(share) }
  }

  combined
}

// What it means for `odds` to be the true odds of a table, given the odds of those that it calls.
// A reward's share is the average, by weight, of what each entry would give it. An entry gives the
// whole total to its reward, or divides it with nothing left over as the table that it calls does.
pub spec fn are_true(odds: Odds, entries: [Entry], called: Map<Name, Odds>) -> Bool {
  total = odds.total.value()
  entries.size > 0
    and entries.all(entry => divides_evenly(entry, total, called))
    and every reward: Name {
      odds.share(reward) * entries.sum(entry => entry.weight)
        == entries.sum(entry => portion(entry, total, called, reward))
    }
}

pub spec fn divides_evenly(entry: Entry, unit: Int, called: Map<Name, Odds>) -> Bool {
  if entry.gives is :table(name) {
    called.get(name) is some(inner) and unit % inner.total.value() == 0
  } else {
    true
  }
}

pub spec fn portion(entry: Entry, unit: Int, called: Map<Name, Odds>, reward: Name) -> Int {
  match entry.gives {
    :reward(name) => if name == reward { entry.weight * unit } else { 0 }
    :table(name) => if called.get(name) is some(inner) {
      entry.weight * (unit / inner.total.value()) * inner.share(reward)
    } else {
      0
    }
  }
}

// `called` has the odds of every table that these entries call. The weights are taken in lowest
// terms, so that no limit depends on the scale that a designer wrote them in.
pub fn Odds.of(entries: Entries, called: Map<Name, Odds>) -> Odds {
  claim if succeeds { are_true(result, entries, called) }

  (factor, unit) = (common_factor(entries), common_total(entries, called))
  spec var weights = 0
  var shares = Map<Name, Nat>(), total = Nat.zero()
  for at, entry in entries {
    invariant total.value() == unit.value() * weights and weights >= at
    invariant weights * factor == entries[..at].sum(done => done.weight)
    invariant shares.values().sum(share => share.value()) == total.value()
    invariant every _, share in shares { share.value() > 0 }
    invariant entries[..at].all(done => divides_evenly(done, unit.value(), called))
    invariant every reward: Name {
      share_in(shares, reward) * factor
        == entries[..at].sum(done => portion(done, unit.value(), called, reward))
    }

    lowest = Entry { ..entry, weight: entry.weight / factor }
    add_entry(edit shares, lowest, unit, called)
    total = total.add(unit.mul(nat(lowest.weight)))
    spec weights += lowest.weight
  }

  prove every reward: Name {
    share_in(shares, reward) * entries.sum(entry => entry.weight)
      == entries.sum(entry => portion(entry, total.value(), called, reward))
  } by {
    portions_scale(entries, unit.value(), weights, called, reward)
    prove share_in(shares, reward) * factor
      == entries.sum(entry => portion(entry, unit.value(), called, reward))
    prove entries.sum(entry => entry.weight) == weights * factor
    sum_same(
      entries,
      entry => portion(entry, total.value(), called, reward),
      entry => portion(entry, unit.value() * weights, called, reward),
    )
  }

  Odds { shares, total }
}

// The greatest common divisor of the weights.
fn common_factor(entries: Entries) -> Int {
  claim result > 0 and every entry in entries { entry.weight % result == 0 }

  var factor: Int = entries[0].weight
  for entry in entries { factor = factor.gcd(entry.weight) }

  factor
}

// The least common multiple of the called tables' totals.
fn common_total(entries: Entries, called: Map<Name, Odds>) -> Nat {
  claim if succeeds { result.value() > 0 }

  var multiple = nat(1)
  for entry in entries {
    if entry.gives is :table(name) {
      total = called[name].total
      multiple = multiple.mul(divide_exactly(total, total.gcd(multiple)))
      budget.check_denominator(multiple)
    }
  }

  multiple
}

fn add_entry(edit shares: Map<Name, Nat>, entry: Entry, unit: Nat, called: Map<Name, Odds>) {
  proved require unit.value() > 0 and every _, share in shares { share.value() > 0 }
  claim every _, share in shares { share.value() > 0 }
  claim divides_evenly(entry, unit.value(), called)
  claim shares.values().sum(share => share.value())
    == (old shares).values().sum(share => share.value()) + unit.value() * entry.weight
  claim every reward: Name {
    share_in(shares, reward)
      == share_in(old shares, reward) + portion(entry, unit.value(), called, reward)
  }

  match entry.gives {
    :reward(reward) => add_share(edit shares, reward, unit.mul(nat(entry.weight)))
    :table(name) => {
      inner = called[name]
      add_scaled(edit shares, inner, nat(entry.weight).mul(divide_exactly(unit, inner.total)))
    }
  }
}

fn add_scaled(edit shares: Map<Name, Nat>, inner: Odds, factor: Nat) {
  proved require factor.value() > 0 and every _, share in shares { share.value() > 0 }
  claim every _, share in shares { share.value() > 0 }
  claim shares.values().sum(share => share.value())
    == (old shares).values().sum(share => share.value()) + factor.value() * inner.total.value()
  claim every reward: Name {
    share_in(shares, reward) == share_in(old shares, reward) + factor.value() * inner.share(reward)
  }

  for reward, share in inner.shares {
    invariant shares.values().sum(each => each.value())
        + factor.value() * _rest.entry_list().sum(each => each.value.value())
      == (old shares).values().sum(each => each.value()) + factor.value() * inner.total.value()
    invariant every other: Name {
      share_in(shares, other)
        == share_in(old shares, other)
          + if _rest.has(other) { 0 } else { factor.value() * inner.share(other) }
    }

    add_share(edit shares, reward, factor.mul(share))
  }
}

fn add_share(edit shares: Map<Name, Nat>, reward: Name, amount: Nat) {
  proved require amount.value() > 0 and every _, share in shares { share.value() > 0 }
  claim every _, share in shares { share.value() > 0 }
  claim shares.values().sum(share => share.value())
    == (old shares).values().sum(share => share.value()) + amount.value()
  claim every other: Name {
    share_in(shares, other)
      == share_in(old shares, other) + if other == reward { amount.value() } else { 0 }
  }

  shares[reward] = if shares.get(reward) is some(share) { share.add(amount) } else { amount }
}
