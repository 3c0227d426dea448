// A design with every edition that its events can lead to. They're all checked before any goes
// live, so an event never starts without its odds.
import server/store
import ./budget { Budget }
import ./design { Design, Entries, Event, Guarantee, Name, Tables }
import ./edition { Edition }
import ./flaw { Flaw }
import ./honesty { can_get, gives, next_losses, next_misses }

part proofs/season

pub type Season { pub readonly design: Design, pub readonly editions: List<Edition> }

pub Season is Equal
pub Season is store.Row

// Every moment has an edition, each edition is the design as its events leave it, and the
// design's guarantees list nothing that none of them gives. This isn't a claim on the type, since
// the store would then have to test it of each release that it loads.
pub spec fn Season.is_sound(self) -> Bool {
  opaque

  gives_all_guaranteed(@design, @editions)
    and (every edition in @editions { follows_design(edition, @design) })
    and every moment: Moment {
      any edition in @editions { edition.events == lineup(@design, moment) }
    }
}

pub spec fn follows_design(edition: Edition, design: Design) -> Bool {
  edition.is_sound()
    and edition.has_treasures(design.treasures)
    and every name, entries in edition.tables { is_in_force(design, edition.events, name, entries) }
}

// While these events run, a table is what any of them replaces it with, or else is as first
// written.
pub spec fn is_in_force(design: Design, events: [Name], table: Name, entries: Entries) -> Bool {
  (every event in events {
    if replacement(design, event, table) is some(new) { entries == new }
  })
    and (design.tables.get(table) == entries
      or any event in events { replacement(design, event, table) is not none })
}

pub spec fn replacement(design: Design, event: Name, table: Name) -> Entries? {
  design.events.get(event)?.tables.get(table)
}

// The events that are running at this moment.
pub spec fn lineup(design: Design, moment: Moment) -> [Name] {
  design.events.entry_list()
    .filter(each => each.value.starts_at <= moment < each.value.ends_at)
    .map(each => each.key)
}

pub fn Season.new(design: Design) -> Season {
  claim if succeeds { identical(result.design, design) and result.is_sound() }

  lineups = all_lineups(design)
  var editions = List<Edition>(), budget = Budget()
  for at, events in lineups {
    invariant editions.size == at and every i in 0..at { editions[i].events == lineups[i] }
    invariant every done in editions { follows_design(done, design) }

    edition = Edition(
      events,
      overridden(design, events),
      design.treasures,
      edit budget,
    ) catch flaw {
      fail Flaw { ..flaw, during: events }
    }

    editions.push(edition)
  }

  check_guaranteed_rewards(design, editions)
  Season { design, editions }
}

pub fn Season.edition_at(self, moment: Moment) -> read Edition {
  claim result.events == lineup(@design, moment)
  claim if @is_sound() { follows_design(result, @design) }

  events = running(@design, moment)
  @editions.first_where(edition => edition.events == events)
    else panic("every lineup has an edition")
}

// Whether a player with these counters can open this treasure `count` times, and never get a reward
// that its guarantee lists at the time. Any of the editions may be live at each draw.
pub spec fn Season.can_keep_missing(
  self,
  name: Name,
  misses: Int,
  losses: Int,
  count: Int,
) -> Bool {
  decreases count

  count <= 0 or any edition in @editions {
    edition.treasures.get(name) is some(treasure) and any reward: Name {
      not (edition.odds.get(name)?.guarantee is some(listed) and listed.any_of.has(reward))
        and can_get(edition.tables, treasure, misses, losses, reward)
        and @can_keep_missing(
          name,
          next_misses(treasure, misses, reward),
          next_losses(treasure, losses, reward),
          count - 1,
        )
    }
  }
}

// A guarantee that a player reads in one edition holds, however the season's events come and go.
pub proof fn guarantee_outlasts_events(
  season: Season,
  seen: Edition,
  name: Name,
  misses: Size,
  losses: Size,
) {
  require season.is_sound() and any edition in season.editions { identical(edition, seen) }
  claim if seen.odds.get(name)?.guarantee is some(advertised) {
    not season.can_keep_missing(name, misses, losses, advertised.within_draws)
  }

  // The misses that a player already has count toward the designer's `after_misses`.
  claim if season.design.treasures.get(name)?.guarantee is some(designed) {
    not season.can_keep_missing(name, misses, losses, max(designed.after_misses - misses, 0) + 1)
  }

  if season.design.treasures.get(name)?.guarantee is some(designed) {
    misses_run_out(season, name, misses, losses, max(designed.after_misses - misses, 0) + 1)
  }

  if seen.odds.get(name)?.guarantee is some(advertised) {
    has_designed_counters(seen, season.design, name)
    misses_run_out(season, name, misses, losses, advertised.within_draws)
  }
}

// The same, for a player who never gets a reward that's listed as featured at the time.
pub spec fn Season.can_keep_losing(self, name: Name, misses: Int, losses: Int, count: Int) -> Bool {
  decreases count

  count <= 0 or any edition in @editions {
    edition.treasures.get(name) is some(treasure) and any reward: Name {
      not (edition.odds.get(name)?.guarantee?.featured is some(listed)
          and listed.any_of.has(reward))
        and can_get(edition.tables, treasure, misses, losses, reward)
        and @can_keep_losing(
          name,
          next_misses(treasure, misses, reward),
          next_losses(treasure, losses, reward),
          count - 1,
        )
    }
  }
}

// The promise of a featured reward holds through events too, whatever the player's counters.
pub proof fn featured_outlasts_events(
  season: Season,
  seen: Edition,
  name: Name,
  misses: Size,
  losses: Size,
) {
  require season.is_sound() and any edition in season.editions { identical(edition, seen) }
  claim if seen.odds.get(name)?.guarantee?.featured is some(advertised) {
    not season.can_keep_losing(name, misses, losses, advertised.within_draws)
  }

  if seen.odds.get(name)?.guarantee?.featured is some(advertised) {
    has_designed_counters(seen, season.design, name)
    losses_run_out(season, name, misses, losses, advertised.within_draws)
  }
}

// The moments at which an event starts or ends, in order.
pub fn changes(design: Design) -> List<Moment> {
  claim every moment: Moment { result.has(moment) == is_change(design, moment) }

  var moments = List<Moment>()
  for _, event in design.events { moments.extend([event.starts_at, event.ends_at]) }
  moments.sorted()
}

pub spec fn is_change(design: Design, moment: Moment) -> Bool {
  any _, event in design.events { event.starts_at == moment or event.ends_at == moment }
}

// Each combination of events that ever runs, starting with none.
fn all_lineups(design: Design) -> List<List<Name>> {
  claim every moment: Moment {
    any events in result { events == lineup(design, moment) }
  }

  var lineups: List<List<Name>> = [[]]
  moments = changes(design)
  for at, moment in moments {
    invariant every done in moments[..at] {
      any events in lineups { events == lineup(design, done) }
    }

    lineups.push_unique(running(design, moment))
  }

  prove every moment: Moment {
    any events in lineups { events == lineup(design, moment) }
  } by {
    lineup_began_at_change(design, moments, moment)
  }

  lineups
}

fn running(design: Design, moment: Moment) -> List<Name> {
  claim result == lineup(design, moment)

  design.events.filter_map((name, event) => if event.starts_at <= moment < event.ends_at {
    some(name)
  } else {
    none
  })
}

fn overridden(design: Design, events: [Name]) -> Tables {
  claim if succeeds {
    every name, entries in result { is_in_force(design, events, name, entries) }
  }

  var tables = copy design.tables, replaced = Set<Name>()
  for at, event in events {
    invariant every name: Name {
      replaced.has(name) == any done in events[..at] { replacement(design, done, name) is not none }
    }

    invariant every name, entries in tables { is_in_force(design, events[..at], name, entries) }

    spec earlier = tables
    spec earlier_replaced = replaced
    replacements = design.events[event].tables
    for name, entries in replacements {
      invariant every table: Name {
        if replacement(design, event, table) is some(new) and not _rest.has(table) {
          tables.get(table) == new and replaced.has(table) and not earlier_replaced.has(table)
        } else {
          tables.get(table) == earlier.get(table)
            and replaced.has(table) == earlier_replaced.has(table)
        }
      }

      if not tables.has(name) {
        fail Flaw {
          code: :unknown_table,
          message: "event {event} replaces {name}, but there's no such table",
        }
      }

      if replaced.has(name) {
        fail Flaw { code: :clashing_events, message: "two events replace table {name} at once" }
      }

      replaced.add(name)
      tables[name] = entries
    }
  }

  tables
}

// A design's guarantee serves through every event, so it may name a reward that only one event
// gives. It may not name one that nothing gives.
pub spec fn gives_all_guaranteed(design: Design, editions: [Edition]) -> Bool {
  every name, treasure in design.treasures {
    if treasure.guarantee is some(guarantee) {
      every reward in guarantee.rewards {
        any edition in editions {
          edition.odds.get(name) is some(told) and told.rewards.has(reward)
        }
      }
    }
  }
}

fn check_guaranteed_rewards(design: Design, editions: [Edition]) {
  claim succeeds == gives_all_guaranteed(design, editions)

  for name, treasure in design.treasures {
    guarantee = treasure.guarantee else continue
    for reward in guarantee.rewards {
      if not editions.any(edition => edition.odds[name].rewards.has(reward)) {
        fail Flaw {
          code: :unreachable_reward,
          message: "the guarantee of {name} lists {reward}, which it never gives",
        }
      }
    }
  }
}
