import ./samples { Sample, odds_of }

test "a guarantee is refused if its table can miss, however rarely" {
  guarantee = Guarantee { rewards: Set.of(samples.rare), after_misses: 89, table: "rare" }
  expect Pity(guarantee, odds_of([("dragon", 1)])).within_draws() == 90
  expect Pity(guarantee, odds_of([("dragon", 1_000_000_000), ("gold", 1)])) fails Flaw {
    code: :broken_guarantee,
    message: "table rare can give gold, which isn't one of the guaranteed rewards",
    during: [],
  }
}

test "a reward has no longest wait if another one can reset the counter" {
  alone = Sample { ordinary: [99, 0, 1, 0], forced: [1, 0], after_misses: 89 }
  expect alone.draws().longest_wait("dragon") == 90
  expect Sample { ..alone, ordinary: [98, 0, 1, 1] }.draws().longest_wait("dragon") is none
}

// The model follows every counter that an unlucky player could have. With so few counters, anyone
// who is still waiting after 20 draws has gone around a loop.
fn longest_by_search(sample: Sample, wanted: Int) -> Int? {
  var waiting = Set.of([0, 1, 2, 3, 4, 5])
  for draw in 1..=20 {
    var next = Set<Int>()
    for misses in waiting {
      for at, weight in sample.weights(misses) {
        if weight > 0 and at != wanted {
          next.add(if at >= 2 { 0 } else { misses + 1 })
        }
      }
    }

    if next.is_empty() { return draw }
    waiting = next
  }

  none
}

test "each longest wait agrees with a search for the worst luck" {
  for sample in samples.small_samples() {
    for at, reward in samples.rewards {
      expect sample.draws().longest_wait(reward) == longest_by_search(sample, at)
    }
  }
}
