// A small design can imply an enormous amount of exact arithmetic. So each piece of work is paid
// for before it's done, in steps that cover its time, its memory and what it adds to a release.
// Unlike a timer, that gives a preview and a release the same answer.
//
// The prices of an entry and of a listed reward set the size of the largest release, which has to
// fit in the 64 MiB that the store lets one change write. test/largest.stet tries that.
import big { Nat }
import ./flaw { Flaw }

pub type Budget { steps_left: Int = 3_000_000 }

// Enough for a request that spends the whole budget, which can take a couple of seconds.
pub const request_memory = 512 << 20
pub const request_cpu = 10s

pub fn Budget.new() -> Budget { Budget {} }

// Keeps any one operation on shares cheap. It's a little over 300 decimal digits.
const max_bits = 1_024

pub fn check_denominator(denominator: Nat) {
  if denominator.bit_length() > max_bits {
    message = "the nested tables need a denominator of over 300 digits, so give more of them the same total weight"
    fail Flaw { code: :too_large, message }
  }
}

// `inherited` is how many rewards the entries take from the tables that they call, with repeats.
pub fn Budget.spend_on_table(edit self, entries: Int, inherited: Int) {
  @spend(5 * entries + 2 * inherited)
}

// `bits` is the size of the treasure's denominators. Averages raise them to the power of
// `after_misses`, which is 0 if there's no guarantee.
pub fn Budget.spend_on_rewards(edit self, rewards: Int, bits: Int, after_misses: Int) {
  power_words = (bits * after_misses).ceil_div(64)
  @spend(rewards * (16 + bits / 8 + power_words / 8 + power_words * power_words / 4_000))
}

// Each of `rows` counters is shown, and each of `streaks` is followed through them all. `bits` is
// the size of the ordinary draw's denominator, and `streak_bits` is that of a streak's in the end.
pub fn Budget.spend_on_ramp(edit self, rows: Int, streaks: Int, bits: Int, streak_bits: Int) {
  @spend_on_rewards(rows, bits, 0)
  word_products = streak_bits.ceil_div(64) * (bits.ceil_div(64) + 1)
  @spend(streaks * rows * (1 + word_products / 200))
}

// Each of the guarantee's rewards has a chance as long as a streak's, which is raised to the power
// of `after_losses` and multiplied by a few more as long. What they all share costs as much as one.
pub fn Budget.spend_on_featured(edit self, rewards: Int, streak_bits: Int, after_losses: Int) {
  power_words = (streak_bits * (after_losses + 4)).ceil_div(64)
  @spend((rewards + 1) * (power_words / 8 + power_words * power_words / 4_000))
}

fn Budget.spend(edit self, steps: Int) {
  if steps > @steps_left {
    message = "the odds are too much to work out, so use fewer events or rewards, smaller weights or a shorter guarantee"
    fail Flaw { code: :too_large, message }
  }

  @steps_left -= steps
}
