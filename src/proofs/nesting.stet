part of nesting

// A table's odds are still true once other tables have been added.
proof fn stays_true(
  found: Odds,
  entries: [Entry],
  before: Map<Name, Odds>,
  after: Map<Name, Odds>,
) {
  require are_true(found, entries, before)
  require every name, known in before { after.get(name) is some(kept) and identical(kept, known) }
  claim are_true(found, entries, after)

  unit = found.total.value() / max(entries.sum(entry => entry.weight), 1)
  prove every reward: Name {
    entries.sum(entry => portion(entry, unit, before, reward))
      == entries.sum(entry => portion(entry, unit, after, reward))
  } by {
    sum_same(
      entries,
      entry => portion(entry, unit, before, reward),
      entry => portion(entry, unit, after, reward),
    )
  }
}

// A reward is listed if any entry gives it, or calls a table that lists it.
proof fn one_entry_is_enough(found: Odds, entries: [Entry], called: Map<Name, Odds>, reward: Name) {
  require are_true(found, entries, called)
  require any entry in entries {
    match entry.gives {
      :reward(given) => given == reward
      :table(inner) => called.get(inner) is some(known) and known.shares.has(reward)
    }
  }

  claim found.shares.has(reward)

  unit = found.total.value() / max(entries.sum(entry => entry.weight), 1)
  prove every entry in entries { portion(entry, unit, called, reward) >= 0 }
  prove any entry in entries { portion(entry, unit, called, reward) > 0 }
}
