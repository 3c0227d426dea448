// Small treasures for the tests of streaks and waits, and a large game for those of the limits.
import ./design {
  Design, Entries, Entry, Event, Featured, Guarantee, Misses, Name, Ramp, Tables, Treasure,
}
import ./odds { Odds }
import ./streaks { Draws, Pity }

pub fn odds_of(weights: [(Name, Int)]) -> Odds {
  possible = weights.filter(((_, weight)) => weight > 0)
  Odds.of(possible.map(((name, weight)) => Entry { weight, gives: :reward(name) }), Map())
}

pub const rare: List<Name> = ["dragon", "phoenix"]
pub const rewards: List<Name> = ["gold", "sword", "dragon", "phoenix"]

// `ordinary` has a weight for each of `rewards`, and `forced` has one for each of `rare`.
pub data Sample { ordinary: [Int; 4], forced: [Int; 2], after_misses: Misses? }

pub fn Sample.draws(self) -> Draws {
  ordinary = odds_of(List.filled_by(4, i => (rewards[i], @ordinary[i])))
  after_misses = @after_misses else return Draws { ordinary, pity: none }
  guarantee = Guarantee { rewards: Set.of(rare), after_misses, table: "rare" }
  Draws { ordinary, pity: Pity(guarantee, odds_of(List.filled_by(2, i => (rare[i], @forced[i])))) }
}

// The weight of each of `rewards`, for a player whose counter stands at `misses`.
pub fn Sample.weights(self, misses: Int) -> [Int; 4] {
  is_forced = @after_misses is some(limit) and misses >= limit
  if is_forced { [0, 0, @forced[0], @forced[1]] } else { @ordinary }
}

// Every way to make each reward possible or not, with no counter and with a few short ones.
pub fn small_samples() -> List<Sample> {
  var samples = List<Sample>()
  for bits in 1..16 {
    ordinary = [7 * (bits & 1), 3 * ((bits >> 1) & 1), 2 * ((bits >> 2) & 1), bits >> 3]
    samples.push(Sample { ordinary, forced: [0, 0], after_misses: none })
    for forced in [[1, 0], [0, 5], [3, 2]] {
      for after_misses in 1..=4 { samples.push(Sample { ordinary, forced, after_misses }) }
    }
  }

  samples
}

// Gold and swords are misses, the two old prizes are losses, and the two new ones are featured.
pub const banner_rewards: List<Name> = ["gold", "sword", "old-a", "old-b", "new-a", "new-b"]

// Each table has one bit for each of `banner_rewards` that it gives.
pub data Banner { ordinary: Int, forced: Int, owed: Int, guarantee: Guarantee }

// No two rewards have the same weight, so a mix-up between them would show.
fn entries_of(bits: Int) -> Entries {
  given = List.filled_by(6, at => at).filter(at => ((bits >> at) & 1) == 1)
  given.map(at => Entry { weight: 7 - at, gives: :reward(banner_rewards[at]) })
}

pub fn Banner.tables(self) -> Tables {
  Map.of_pairs([
    ("common", entries_of(@ordinary)),
    ("rare", entries_of(@forced)),
    ("owed", entries_of(@owed)),
  ])
}

pub fn Banner.draws(self) -> Draws {
  (forced, owed) = (Odds.of(entries_of(@forced), Map()), Odds.of(entries_of(@owed), Map()))
  Draws { ordinary: Odds.of(entries_of(@ordinary), Map()), pity: Pity(@guarantee, forced, owed) }
}

// Every way to make each reward possible or not in each table, with these counters.
pub fn small_banners(
  after_misses: Misses,
  ramp: Ramp?,
  after_losses: design.Losses,
) -> List<Banner> {
  featured = Featured { rewards: Set.of(banner_rewards[4..]), after_losses, table: "owed" }
  guarantee = Guarantee {
    rewards: Set.of(banner_rewards[2..]),
    after_misses,
    table: "rare",
    ramp,
    featured,
  }

  var banners = List<Banner>()
  for ordinary in 1..64 {
    for forced in 1..16 {
      for owed in 1..4 {
        banners.push(Banner { ordinary, forced: forced << 2, owed: owed << 4, guarantee })
      }
    }
  }

  banners
}

// Twenty treasures of 100 rewards, each with a guarantee, and 50 weekly events that each change the
// first weight of one table. The weights are the 100 numbers from `least_weight` up.
pub fn weekly_game(first_week: Moment, least_weight: Int = 1, after_misses: Misses = 49) -> Design {
  var game = Design { tables: Map(), treasures: Map() }
  for i in 0..20 {
    prize: Name = "r{i}-1"
    game.tables["t{i}"] = List.filled_by(100, at => Entry {
      weight: least_weight + at,
      gives: :reward("r{i}-{at + 1}"),
    })

    game.tables["j{i}"] = [Entry { weight: 1, gives: :reward(prize) }]
    guarantee = Guarantee { rewards: Set.of([prize]), after_misses, table: "j{i}" }
    game.treasures["c{i}"] = Treasure { table: "t{i}", guarantee }
  }

  week = 24h * 7
  for k in 0..50 {
    table: Name = "t{k % 20}"
    var entries = copy game.tables[table]
    entries[0].weight = k + 2
    starts_at = first_week + week * k
    tables = Map<Name, Entries>.of_pairs([(table, entries)])
    game.events["w{k}"] = Event { starts_at, ends_at: starts_at + week, tables }
  }

  game
}
