// An edition is one set of tables with their odds. Only this module can make one or change one, and
// it's stored and sent whole, so the two can't drift apart.
import json { Json }
import server/store
import ./budget { Budget }
import ./design { Name, Tables, Treasure, Treasures }
import ./disclosure { Disclosure }
import ./honesty { is_as_designed, is_honest }
import ./nesting { Resolved, are_as_written, ends_within, is_called }
import ./shortening { Places, are_shown, shorten }
import ./streaks { Draws, Pity }

pub type Edition {
  pub readonly events: List<Name>,  // Those whose overrides are in these tables.
  pub readonly tables: Map<Name, design.Entries>,
  pub readonly treasures: Treasures,
  pub readonly odds: Map<Name, Disclosure>,
}

pub Edition is Json
pub Edition is Equal
pub Edition is store.Row

// Tables that no treasure can reach are left out, since they may be meant for a later event.
pub fn Edition.new(
  events: [Name],
  written: Tables,
  treasures: Treasures,
  edit budget: Budget,
) -> Edition {
  claim if succeeds { are_as_written(result.tables, written) }
  claim if succeeds { result.events == events and result.has_treasures(treasures) }
  claim if succeeds { result.is_sound() }

  resolved = resolve(written, treasures, edit budget)
  var published = Map<Name, Treasure>(), odds = Map<Name, Disclosure>()
  for name, designed in treasures {
    (treasure, told) = disclose(designed, resolved)
    published[name] = treasure
    odds[name] = told
  }

  Edition { events: copy events, tables: resolved.tables, treasures: published, odds }
}

// This is only for showing. It isn't sound with fewer than six places, so no release can hold it.
pub fn Edition.with_places(take self, places: Places) -> Edition {
  claim identical(result, Edition { ..old self, odds: result.odds })
  claim are_shown(result.odds, old @odds, places)

  Edition { ..self, odds: shorten(take @odds, places) }
}

// It has no spare table and no endless draw, and tells the truth about each of its treasures.
pub spec fn Edition.is_sound(self) -> Bool {
  opaque

  are_all_in_use(@tables, @treasures)
    and (every name, _ in @tables { ends_within(@tables, name, @tables.size) })
    and (every name, _ in @odds { @treasures.has(name) })
    and every name, treasure in @treasures {
      @odds.get(name) is some(told) and is_honest(told, treasure, @tables)
    }
}

pub spec fn Edition.has_treasures(self, designed: Treasures) -> Bool {
  @treasures.keys() == designed.keys() and every name, treasure in designed {
    @treasures.get(name) is some(published) and is_as_designed(published, treasure, @tables)
  }
}

// Each table is one that a treasure draws from, or that one of the others calls.
pub spec fn are_all_in_use(tables: Map<Name, design.Entries>, treasures: Treasures) -> Bool {
  every name, _ in tables { is_drawn_from(treasures, name) or is_called(tables, name) }
}

pub spec fn is_drawn_from(treasures: Treasures, table: Name) -> Bool {
  any _, treasure in treasures {
    treasure.table == table
      or treasure.guarantee?.table == table
      or treasure.guarantee?.featured?.table == table
  }
}

fn resolve(written: Tables, treasures: Treasures, edit budget: Budget) -> Resolved {
  claim if succeeds { are_as_written(result.tables, written) }
  claim if succeeds { are_all_in_use(result.tables, treasures) }

  var resolved = Resolved()
  for _, treasure in treasures {
    spec earlier = resolved.tables
    resolved.include(written, treasure.table, edit budget)
    proof stay_in_use(earlier, resolved.tables, treasure.table, treasures)
    if treasure.guarantee is some(guarantee) {
      spec ordinary = resolved.tables
      resolved.include(written, guarantee.table, edit budget)
      proof stay_in_use(ordinary, resolved.tables, guarantee.table, treasures)
    }

    if treasure.guarantee?.featured is some(featured) {
      spec unfeatured = resolved.tables
      resolved.include(written, featured.table, edit budget)
      proof stay_in_use(unfeatured, resolved.tables, featured.table, treasures)
    }

    budget.spend_on_treasure(treasure, resolved.odds)
  }

  resolved
}

proof fn stay_in_use(
  before: Map<Name, design.Entries>,
  after: Map<Name, design.Entries>,
  added: Name,
  treasures: Treasures,
) {
  require are_all_in_use(before, treasures) and is_drawn_from(treasures, added)
  require nesting.adds_only_needed(before, after, added)
  claim are_all_in_use(after, treasures)
}

// Returns the treasure as it's published with these tables, and its odds.
fn disclose(designed: Treasure, resolved: Resolved) -> (Treasure, Disclosure) {
  claim if succeeds { is_as_designed(result.0, designed, resolved.tables) }
  claim if succeeds { is_honest(result.1, result.0, resolved.tables) }

  ordinary = resolved.odds[designed.table]
  pity = match designed.guarantee {
    none => none
    some(guarantee) => {
      owed = guarantee.featured.map(featured => resolved.odds[featured.table])
      some(Pity(guarantee, resolved.odds[guarantee.table], owed).narrowed(ordinary))
    }
  }

  treasure = Treasure { ..designed, guarantee: pity?.guarantee }
  draws = Draws { ordinary, pity }
  told = Disclosure.of(draws)
  proof honesty.follows_from_draws(told, draws, treasure, resolved)
  proof honesty.odds_match_table(resolved, designed.table)
  if designed.guarantee is some(guarantee) {
    proof honesty.odds_match_table(resolved, guarantee.table)
  }

  if designed.guarantee?.featured is some(featured) {
    proof honesty.odds_match_table(resolved, featured.table)
  }

  (treasure, told)
}
