// Follows the tables that call other tables, and keeps each one together with its odds.
import ./budget { Budget }
import ./design { Entries, Entry, Name, Tables }
import ./flaw { Flaw }
import ./fraction { Ratio }
import ./odds { Odds, are_true, divides_evenly, portion }

part proofs/nesting

// Only the tables that something draws from are here, and each comes after those that it calls.
pub type Resolved {
  pub readonly tables: Map<Name, Entries> = Map(),
  pub readonly odds: Map<Name, Odds> = Map(),
}
  // Every table has its true odds, and there are no odds without a table.
  claim every name: Name { @tables.has(name) == @odds.has(name) }
  claim every name, entries in @tables { are_true(@odds[name], entries, @odds) }
  claim every name, _ in @tables { ends_within(@tables, name, @tables.size) }

pub fn Resolved.new() -> Resolved { Resolved {} }

// Whether a draw from this table can end in this reward, going through at most `depth` tables.
pub spec fn can_give(tables: Map<Name, Entries>, name: Name, reward: Name, depth: Int) -> Bool {
  if depth <= 0 { return false }
  entries = tables.get(name) else return false
  any entry in entries {
    match entry.gives {
      :reward(given) => given == reward
      :table(inner) => can_give(tables, inner, reward, depth - 1)
    }
  }
}

// Whatever a draw can give, however deeply it's nested, has a chance above zero.
pub proof fn possible_is_listed(resolved: Resolved, name: Name, reward: Name, depth: Int) {
  claim if can_give(resolved.tables, name, reward, depth) {
    resolved.odds.get(name) is some(found) and found.shares.has(reward)
  }

  decreases depth

  if can_give(resolved.tables, name, reward, depth) {
    prove every inner: Name {
      if can_give(resolved.tables, inner, reward, depth - 1) {
        resolved.odds.get(inner) is some(known) and known.shares.has(reward)
      }
    } by {
      possible_is_listed(resolved, inner, reward, depth - 1)
    }

    one_entry_is_enough(resolved.odds[name], resolved.tables[name], resolved.odds, reward)
  }
}

// Whether every draw from this table ends in a reward, going through at most `depth` tables.
pub spec fn ends_within(tables: Map<Name, Entries>, name: Name, depth: Int) -> Bool {
  if depth <= 0 { return false }
  entries = tables.get(name) else return false
  every entry in entries {
    if entry.gives is :table(inner) { ends_within(tables, inner, depth - 1) }
  }
}

// The chance that a draw from this table ends in this reward, going through at most `depth` tables.
// It's the average of its entries' chances by their weights, and owes nothing to `Odds`.
pub spec fn true_chance(tables: Map<Name, Entries>, name: Name, reward: Name, depth: Int) -> Ratio {
  claim result.bottom > 0
  decreases (max(depth, 0), 0)

  if depth <= 0 { return Ratio { top: 0, bottom: 1 } }
  entries = tables.get(name) else return Ratio { top: 0, bottom: 1 }
  sum = weighted_sum(tables, entries, reward, depth - 1)
  Ratio { top: sum.top, bottom: sum.bottom * entries.sum(entry => entry.weight) }
}

// Adds up each entry's weight times its chance of ending in this reward.
spec fn weighted_sum(
  tables: Map<Name, Entries>,
  entries: [Entry],
  reward: Name,
  depth: Int,
) -> Ratio {
  claim result.bottom > 0
  decreases (max(depth, 0), entries.size + 1)

  last = entries.last() else return Ratio { top: 0, bottom: 1 }
  others = weighted_sum(tables, entries[..entries.size - 1], reward, depth)
  own = match last.gives {
    :reward(given) => Ratio { top: if given == reward { 1 } else { 0 }, bottom: 1 }
    :table(inner) => true_chance(tables, inner, reward, depth)
  }

  Ratio {
    top: others.top * own.bottom + last.weight * own.top * others.bottom,
    bottom: others.bottom * own.bottom,
  }
}

// The odds that were worked out are the true chances, and list nothing that can't be given.
pub proof fn odds_are_exact(resolved: Resolved, name: Name, reward: Name, depth: Int) {
  require ends_within(resolved.tables, name, depth)
  claim resolved.odds[name].ratio(reward).equals(true_chance(resolved.tables, name, reward, depth))
  claim if resolved.odds[name].shares.has(reward) { can_give(resolved.tables, name, reward, depth) }
  decreases depth

  (found, entries) = (resolved.odds[name], resolved.tables[name])
  prove every entry in entries {
    if entry.gives is :table(inner) {
      resolved.odds[inner].ratio(reward)
          .equals(true_chance(resolved.tables, inner, reward, depth - 1))
        and (not resolved.odds[inner].shares.has(reward)
          or can_give(resolved.tables, inner, reward, depth - 1))
    }
  } by {
    if entry.gives is :table(inner) { odds_are_exact(resolved, inner, reward, depth - 1) }
  }

  unit = found.total.value()
  portions_add_up(resolved, entries, unit, reward, depth - 1)
  if found.shares.has(reward) { some_entry_gives(found, entries, resolved.odds, reward) }
}

// Each of these tables has just the entries that its designer wrote, in the same order.
pub spec fn are_as_written(tables: Map<Name, Entries>, written: Tables) -> Bool {
  every name, entries in tables { written.get(name) is some(original) and entries == original }
}

pub spec fn has_call(entries: [Entry], name: Name) -> Bool {
  any entry in entries { entry.gives is :table(inner) and inner == name }
}

pub spec fn is_called(tables: Map<Name, Entries>, name: Name) -> Bool {
  any _, entries in tables { has_call(entries, name) }
}

// `after` is `before` with the table `name`, and any others that it gained are called by its own.
pub spec fn adds_only_needed(
  before: Map<Name, Entries>,
  after: Map<Name, Entries>,
  name: Name,
) -> Bool {
  after.has(name)
    and (every kept, entries in before { after.get(kept) is some(same) and same == entries })
    and every added, _ in after {
      before.has(added) or added == name or is_called(after, added)
    }
}

// Adds the named table from `written`, and every table that it leads to.
pub fn Resolved.include(edit self, written: Tables, name: Name, edit budget: Budget) {
  claim if succeeds and are_as_written(old @tables, written) { are_as_written(@tables, written) }
  claim if succeeds { adds_only_needed(old @tables, @tables, name) }

  var callers = List<Name>()
  @visit(written, name, edit callers, edit budget)
}

// `callers` is the chain of tables that led here.
fn Resolved.visit(
  edit self,
  written: Tables,
  name: Name,
  edit callers: List<Name>,
  edit budget: Budget,
) {
  claim if succeeds and are_as_written(old @tables, written) { are_as_written(@tables, written) }
  claim if succeeds { adds_only_needed(old @tables, @tables, name) }

  if @tables.has(name) { return }
  if callers.find(name) is some(start) {
    chain = callers[start..].join(" -> ")
    fail Flaw { code: :endless_draw, message: "a table leads back to itself: {chain} -> {name}" }
  }

  entries = written.get(name)
    else fail Flaw { code: :unknown_table, message: "there's no table named {name}" }
  callers.push(name)
  var inherited = 0
  for entry in entries {
    invariant if are_as_written(old @tables, written) { are_as_written(@tables, written) }
    invariant every kept, its_entries in old @tables {
      @tables.get(kept) is some(same) and same == its_entries
    }

    invariant every added, _ in @tables {
      (old @tables).has(added) or has_call(entries, added) or is_called(@tables, added)
    }

    :table(inner) = entry.gives else continue

    // allow(may-not-terminate): no table is in the chain twice, and a design has at most 500.
    @visit(written, inner, edit callers, edit budget)
    inherited += @odds[inner].shares.size
  }

  _ = callers.pop()
  budget.spend_on_table(entries.size, inherited)
  @add(name, entries)
}

fn Resolved.add(edit self, name: Name, entries: Entries) {
  require not @tables.has(name)
  claim if succeeds { @tables.get(name) is some(added) and added == entries }
  claim every other: Name {
    other == name or @tables.get(other) == (old @tables).get(other)
  }

  found = Odds.of(entries, @odds)
  spec before = @odds
  spec earlier = @tables
  @odds[name] = found
  @tables[name] = entries
  proof stays_true(@odds[name], entries, before, @odds)
  prove every other, its_entries in earlier { are_true(before[other], its_entries, @odds) } by {
    stays_true(before[other], its_entries, before, @odds)
  }

  prove every other, _ in earlier {
    ends_within(@tables, other, earlier.size) and ends_within(@tables, other, @tables.size)
  } by {
    still_ends(earlier, @tables, other, earlier.size, earlier.size)
  }

  prove ends_within(@tables, name, @tables.size)
}
