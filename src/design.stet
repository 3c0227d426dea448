// What a designer writes: weighted tables, and the treasures that draw from them. These types check
// the shape and size of each part. A draft may be saved while its parts don't yet fit together.
import json { Json }

// Names appear in paths and in errors, and each has only one spelling.
pub type Name = Text where is_name(it), "must be 1 to 64 of a-z, 0-9, - and _"

fn is_name(text: Str) -> Bool {
  1 <= text.size <= 64 and text.bytes.all(byte => byte is 'a'..='z' | '0'..='9' | '-' | '_')
}

pub type Weight = Int where 1 <= it <= 1_000_000_000

// An entry either gives a reward, or draws again from another table.
pub type Target = reward(Name) | table(Name)

// In JSON this is {"weight":9,"gives":{"reward":"gold"}} or {"weight":1,"gives":{"table":"rare"}}.
pub data Entry { weight: Weight, gives: Target }

pub type Entries = List<Entry> where 1 <= it.size <= 5_000, "must have 1 to 5000 entries"
pub type Tables = Map<Name, Entries> where it.size <= 500, "can have at most 500 tables"

pub type Misses = Int where 1 <= it <= 1_000
pub type Rewards = Set<Name> where 1 <= it.size <= 1_000, "must have 1 to 1000 rewards"

// A ramp's chances are out of this.
pub const certainty = 10_000

pub type Step = Int where 1 <= it <= certainty

// Once the counter reaches `after_misses`, a draw may come from the guarantee's table early. The
// chance of that starts at `step`, and rises by as much with each further miss.
pub data Ramp { after_misses: Misses, step: Step }

pub type Losses = Int where 1 <= it <= 10

// A game server keeps a second counter, of losses. Any of `rewards` sets it to 0, and any other of
// the guarantee's is a loss, which adds 1. While it's at least `after_losses`, a featured reward is
// owed, and a draw that would give any of the guarantee's rewards gives a draw from this table.
pub data Featured { rewards: Rewards, after_losses: Losses, table: Name }

// A game server keeps a counter for each player and treasure. Any of `rewards` sets it to 0, and
// anything else is a miss, which adds 1. While it's at least `after_misses`, the player draws from
// this table in place of the treasure's own. An edition lists just the `rewards` that it can give.
pub data Guarantee {
  rewards: Rewards,
  after_misses: Misses,
  table: Name,
  ramp: Ramp? = none,
  featured: Featured? = none,
}
  where (ramp?.after_misses else 0) < after_misses,
    "must have its ramp start before its own after_misses"

pub fn Guarantee.is_loss(self, reward: Name) -> Bool {
  @rewards.has(reward) and @featured is some(featured) and not featured.rewards.has(reward)
}

// The first counter at which a draw may come from the guarantee's table.
pub fn Guarantee.possible_at(self) -> Misses { @ramp?.after_misses else @after_misses }

// The first counter at which it has to.
pub fn Guarantee.certain_at(self) -> Misses {
  ramp = @ramp else return @after_misses
  min(ramp.after_misses + certainty.ceil_div(ramp.step) - 1, @after_misses)
}

// The chance that a draw at this counter comes from the guarantee's table, out of `certainty`.
pub fn Guarantee.forced_chance(self, misses: Int) -> Size {
  if misses >= @certain_at() { return certainty }
  ramp = @ramp else return 0
  if misses < ramp.after_misses { 0 } else { ramp.step * (misses - ramp.after_misses + 1) }
}

// Something that a player opens, such as a chest. Opening it is one draw from its table.
pub data Treasure { table: Name, guarantee: Guarantee? = none }

pub type Treasures = Map<Name, Treasure> where it.size <= 100, "can have at most 100 treasures"

// From its start until just before its end, an event's tables replace those of the same names.
pub data Event { starts_at: Moment, ends_at: Moment, tables: Tables }
  where starts_at < ends_at, "must end after it starts"

pub type Events = Map<Name, Event> where it.size <= 50, "can have at most 50 events"

pub data Design { tables: Tables, treasures: Treasures, events: Events = Map() }
pub Design is Json
