// A small design can imply an enormous amount of exact arithmetic. So each piece of work is paid
// for before it's done, in steps that cover its time, its memory and what it adds to a release.
// Unlike a timer, that gives a preview and a release the same answer.
//
// All of the prices are here. Changing one changes which designs are accepted.
import big { Nat }
import ./design { Name, Treasure }
import ./flaw { Flaw }
import ./odds { Odds }

pub type Budget { steps_left: Int = 3_000_000 }

// Enough for a request that spends the whole budget, which can take a couple of seconds.
pub const request_memory = 512 << 20
pub const request_cpu = 10s

// These two prices set the size of the largest release, which has to fit in the 64 MiB that the
// store lets one change write. That's some 22 bytes a step. A published entry takes up to about
// 100, and a listed reward, with its chances and waits, about three times that. test/largest.stet
// tries both.
const steps_per_entry = 5
const steps_per_listing = 16

// A reward that comes through a called table takes a multiplication and an addition, and adds
// nothing to the release.
const steps_per_inherited_reward = 2

// The other prices are for arithmetic on long numbers. They're rough rates, at which a design that
// spends the whole budget on it stays within those couple of seconds. test/banners.stet and
// test/goes_live.stet try the slowest. A step buys fewer of a ramp's products than of a power's,
// since only one of a counter's five long multiplications is counted, and each makes a new number.
const fraction_bits_per_step = 8
const power_words_per_step = 8
const power_products_per_step = 4_000
const ramp_products_per_step = 200

// Each counter of a ramp multiplies a streak's denominator by 10,000, which takes this many bits.
const bits_per_ramp_counter = 14

pub fn Budget.new() -> Budget { Budget {} }

// Keeps any one operation on shares cheap. It's a little over 300 decimal digits.
const max_bits = 1_024

pub fn check_denominator(denominator: Nat) {
  if denominator.bit_length() > max_bits {
    message = "the nested tables need a denominator of over 300 digits, so give more of them the same total weight"
    fail Flaw { code: :too_large, message }
  }
}

// `inherited` is how many rewards the entries take from the tables that they call, with repeats.
pub fn Budget.spend_on_table(edit self, entries: Int, inherited: Int) {
  @spend(steps_per_entry * entries + steps_per_inherited_reward * inherited)
}

// `odds` has those of the treasure's tables, which are paid for already.
pub fn Budget.spend_on_treasure(edit self, treasure: Treasure, odds: Map<Name, Odds>) {
  ordinary = odds[treasure.table]
  (rewards, ordinary_bits) = (ordinary.shares.size, ordinary.total.bit_length())
  @spend(rewards * listing_cost(ordinary_bits))

  // Under a guarantee, each reward's averages raise its denominator to the power of `certain_at`.
  // The guarantee's own rewards are paid for again, with the denominators of both tables.
  guarantee = treasure.guarantee else return
  certain_at = guarantee.certain_at()
  prizes = guarantee.rewards.size
  prize_bits = ordinary_bits + odds[guarantee.table].total.bit_length()
  @spend(rewards * power_cost(ordinary_bits * certain_at))
  @spend(prizes * (listing_cost(prize_bits) + power_cost(prize_bits * certain_at)))

  // A ramp lists a row for each of its counters. Each reward's streak is followed through them all,
  // and so is the guarantee's. `streak_bits` is the size of a streak's denominator in the end.
  uncertain_counters = certain_at - guarantee.possible_at()
  streak_bits = ordinary_bits * certain_at + bits_per_ramp_counter * uncertain_counters
  if guarantee.ramp is not none {
    rows = uncertain_counters + 1
    @spend(rows * listing_cost(ordinary_bits))
    @spend((rewards + 1) * rows * ramp_counter_cost(streak_bits, ordinary_bits))
  }

  // With a featured part, each of the guarantee's rewards has a chance as long as a streak's. It's
  // raised to the power of `after_losses`, and multiplied by some four more as long. What they all
  // share costs as much as one more of them.
  featured = guarantee.featured else return
  @spend(featured.rewards.size * listing_cost(odds[featured.table].total.bit_length()))
  @spend((prizes + 1) * power_cost((streak_bits + prize_bits) * (featured.after_losses + 4)))
}

// Listing a chance whose denominator has so many bits, which is reduced and written out in full.
fn listing_cost(bits: Int) -> Int { steps_per_listing + bits / fraction_bits_per_step }

// Working with a power that has so many bits. Adding takes time in proportion to its words, and
// multiplying takes a product for each pair of them.
fn power_cost(bits: Int) -> Int {
  size = words(bits)
  size / power_words_per_step + size * size / power_products_per_step
}

// Taking a streak past one counter, which multiplies it by an ordinary draw's denominator and by
// one more word, for the ramp's chance.
fn ramp_counter_cost(streak_bits: Int, ordinary_bits: Int) -> Int {
  1 + words(streak_bits) * (words(ordinary_bits) + 1) / ramp_products_per_step
}

fn words(bits: Int) -> Int { bits.ceil_div(64) }

fn Budget.spend(edit self, steps: Int) {
  if steps > @steps_left {
    message = "the odds are too much to work out, so use fewer events or rewards, smaller weights or a shorter guarantee"
    fail Flaw { code: :too_large, message }
  }

  @steps_left -= steps
}
