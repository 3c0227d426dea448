import ./figures { draws_text, exact_text }
import ./samples { Sample }

fn cycle_of(sample: Sample) -> Cycle? {
  draws = sample.draws()
  Cycle(draws.ordinary, try draws.pity)
}

test "a 0.6% reward that's guaranteed by draw 90 takes 69.7 draws" {
  sample = Sample { ordinary: [994, 0, 6, 0], forced: [1, 0], after_misses: 89 }
  dragon = cycle_of(sample)?.average("dragon") else panic("it's possible")
  expect draws_text(dragon.expected_draws) == "69.7"  // (1 - 0.994^90) / 0.006
}

test "a reward that only the guarantee gives takes exactly that many draws" {
  sample = Sample { ordinary: [1, 0, 0, 0], forced: [1, 0], after_misses: 9 }
  cycle = cycle_of(sample) else panic("it has a guarantee")
  dragon = cycle.average("dragon") else panic("it's possible")
  gold = cycle.average("gold") else panic("it's possible")
  expect exact_text(dragon.expected_draws) == "10/1"
  expect exact_text(gold.overall_chance) == "9/10"
  expect exact_text(gold.expected_draws) == "1/1"
}

// The model plays draw after draw, and tracks the chance of each counter. Those who get a wanted
// reward stop if `stops` is set. It returns the chance that each draw is made, and that it's a win.
fn play(sample: Sample, wanted: [Int], stops: Bool) -> List<(F64, F64)> {
  var counters = [1.0, 0.0, 0.0, 0.0, 0.0], draws = List<(F64, F64)>()
  for _ in 0..1_260 {
    var next = [0.0; 5], playing = 0.0, won = 0.0
    for misses, chance in counters {
      playing += chance
      weights = sample.weights(misses)
      for at, weight in weights {
        flow = chance * F64(weight) / F64(weights.sum())
        if wanted.has(at) { won += flow }
        if flow > 0.0 and not (stops and wanted.has(at)) {
          next[if at >= 2 { 0 } else { misses + 1 }] += flow
        }
      }
    }

    draws.push((playing, won))
    counters = next
  }

  draws
}

fn is_near(exact: Fraction, played: F64) -> Bool {
  value =
    exact.numerator.to_integer().divide_to_float(exact.denominator.to_integer()) else return false
  (value - played).abs() < 1e-9 * value
}

fn expect_as_played(average: Average?, sample: Sample, wanted: [Int]) {
  // 60 draws are a whole number of streaks, if those always have the same length.
  rate = play(sample, wanted, stops: false).last_items(60).sum(draw => draw.1) / 60.0
  expect (average is none) == (rate == 0.0)
  found = average else return
  expect is_near(found.overall_chance, rate)
  expect is_near(found.expected_draws, play(sample, wanted, stops: true).sum(draw => draw.0))
}

test "each average agrees with playing draw by draw" {
  set_time_limit(120s)
  for sample in samples.small_samples() {
    cycle = cycle_of(sample) else continue
    expect_as_played(cycle.any_guaranteed(), sample, [2, 3])
    for at, reward in samples.rewards { expect_as_played(cycle.average(reward), sample, [at]) }
  }
}
