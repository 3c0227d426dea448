// A design with every edition that its events can lead to. They're all checked before any goes
// live, so an event never starts without its odds.
import server/store
import ./budget { Budget }
import ./design { Design, Event, Name, Tables }
import ./edition { Edition }
import ./flaw { Flaw }

pub type Season { pub readonly design: Design, pub readonly editions: List<Edition> }

pub Season is Equal
pub Season is store.Row

pub fn Season.new(design: Design) -> Season {
  var lineups: List<List<Name>> = [[]]
  for moment in changes(design) { lineups.push_unique(running(design, moment)) }

  var editions = List<Edition>(), budget = Budget()
  for events in lineups {
    edition = Edition(
      events,
      overridden(design, events),
      design.treasures,
      edit budget,
    ) catch flaw {
      fail Flaw { ..flaw, during: events }
    }

    editions.push(edition)
  }

  check_guaranteed_rewards(design, editions)
  Season { design, editions }
}

pub fn Season.edition_at(self, moment: Moment) -> read Edition {
  claim result.events == running(@design, moment)

  events = running(@design, moment)
  @editions.first_where(edition => edition.events == events)
    else panic("every lineup has an edition")
}

// The moments at which an event starts or ends, in order.
pub fn changes(design: Design) -> List<Moment> {
  var moments = List<Moment>()
  for _, event in design.events { moments.extend([event.starts_at, event.ends_at]) }
  moments.sorted()
}

fn running(design: Design, moment: Moment) -> List<Name> {
  design.events.filter_map((name, event) => if event.starts_at <= moment < event.ends_at {
    some(name)
  } else {
    none
  })
}

fn overridden(design: Design, events: [Name]) -> Tables {
  var tables = copy design.tables, replaced = Set<Name>()
  for event in events {
    for name, entries in design.events[event].tables {
      if not tables.has(name) {
        fail Flaw {
          code: :unknown_table,
          message: "event {event} replaces {name}, but there's no such table",
        }
      }

      if replaced.has(name) {
        fail Flaw { code: :clashing_events, message: "two events replace table {name} at once" }
      }

      replaced.add(name)
      tables[name] = entries
    }
  }

  tables
}

// A guarantee is the same through every event, so it may name a reward that only one event gives.
// It may not tempt players with one that nothing gives.
fn check_guaranteed_rewards(design: Design, editions: [Edition]) {
  for name, treasure in design.treasures {
    guarantee = treasure.guarantee else continue
    for reward in guarantee.rewards {
      if not editions.any(edition => edition.odds[name].rewards.has(reward)) {
        fail Flaw {
          code: :unreachable_reward,
          message: "the guarantee of {name} lists {reward}, which it never gives",
        }
      }
    }
  }
}
