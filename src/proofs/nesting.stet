part of nesting

// A table's odds are still true once other tables have been added.
proof fn stays_true(
  found: Odds,
  entries: [Entry],
  before: Map<Name, Odds>,
  after: Map<Name, Odds>,
) {
  require are_true(found, entries, before)
  require every name, known in before { after.get(name) is some(kept) and identical(kept, known) }
  claim are_true(found, entries, after)

  unit = found.total.value()
  prove every reward: Name {
    entries.sum(entry => portion(entry, unit, before, reward))
      == entries.sum(entry => portion(entry, unit, after, reward))
  } by {
    sum_same(
      entries,
      entry => portion(entry, unit, before, reward),
      entry => portion(entry, unit, after, reward),
    )
  }
}

// A reward is listed if any entry gives it, or calls a table that lists it.
proof fn one_entry_is_enough(found: Odds, entries: [Entry], called: Map<Name, Odds>, reward: Name) {
  require are_true(found, entries, called)
  require any entry in entries {
    match entry.gives {
      :reward(given) => given == reward
      :table(inner) => called.get(inner) is some(known) and known.shares.has(reward)
    }
  }

  claim found.shares.has(reward)

  unit = found.total.value()
  prove every entry in entries { portion(entry, unit, called, reward) >= 0 }
  prove any entry in entries { portion(entry, unit, called, reward) > 0 }
}

// A reward is only listed if some entry gives it, or calls a table that lists it.
proof fn some_entry_gives(found: Odds, entries: [Entry], called: Map<Name, Odds>, reward: Name) {
  require are_true(found, entries, called) and found.shares.has(reward)
  claim any entry in entries {
    match entry.gives {
      :reward(given) => given == reward
      :table(inner) => called.get(inner) is some(known) and known.shares.has(reward)
    }
  }

  unit = found.total.value()
  prove any entry in entries { portion(entry, unit, called, reward) > 0 }
}

// A draw still ends once other tables have been added, and if it's given more depth.
proof fn still_ends(
  before: Map<Name, Entries>,
  after: Map<Name, Entries>,
  name: Name,
  depth: Int,
  deeper: Int,
) {
  require ends_within(before, name, depth) and depth <= deeper
  require every kept, entries in before { after.get(kept) is some(same) and same == entries }
  claim ends_within(after, name, deeper)
  decreases depth

  prove every entry in before[name] {
    if entry.gives is :table(inner) { ends_within(after, inner, deeper - 1) }
  } by {
    if entry.gives is :table(inner) { still_ends(before, after, inner, depth - 1, deeper - 1) }
  }
}

// If the called tables' odds are exact, these entries' shares are `unit` times their weighted sum.
proof fn portions_add_up(
  resolved: Resolved,
  entries: [Entry],
  unit: Int,
  reward: Name,
  depth: Int,
) {
  require every entry in entries {
    if entry.gives is :table(inner) {
      divides_evenly(entry, unit, resolved.odds)
        and resolved.odds[inner].ratio(reward)
          .equals(true_chance(resolved.tables, inner, reward, depth))
    }
  }

  spec sum = weighted_sum(resolved.tables, entries, reward, depth)
  claim entries.sum(entry => portion(entry, unit, resolved.odds, reward)) * sum.bottom
    == sum.top * unit

  if entries.last() is some(last) {
    others = entries[..entries.size - 1]
    portions_add_up(resolved, others, unit, reward, depth)
    own = match last.gives {
      :reward(given) => Ratio { top: if given == reward { 1 } else { 0 }, bottom: 1 }
      :table(inner) => true_chance(resolved.tables, inner, reward, depth)
    }

    prove portion(last, unit, resolved.odds, reward) * own.bottom == last.weight * own.top * unit
  }
}
