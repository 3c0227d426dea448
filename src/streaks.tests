import ./design { Ramp }
import ./samples { Banner, Sample, odds_of }

test "a guarantee is refused if its table can miss, however rarely" {
  guarantee = Guarantee { rewards: Set.of(samples.rare), after_misses: 89, table: "rare" }
  expect Pity(guarantee, odds_of([("dragon", 1)])).within_draws() == 90
  expect Pity(guarantee, odds_of([("dragon", 1_000_000_000), ("gold", 1)])) fails Flaw {
    code: :broken_guarantee,
    message: "table rare can give gold, which isn't one of the guaranteed rewards",
    during: [],
  }
}

test "a reward has no longest wait if another one can reset the counter" {
  alone = Sample { ordinary: [99, 0, 1, 0], forced: [1, 0], after_misses: 89 }
  expect alone.draws().longest_wait("dragon") == 90
  expect Sample { ..alone, ordinary: [98, 0, 1, 1] }.draws().longest_wait("dragon") is none
}

// The model follows every counter that an unlucky player could have. With so few counters, anyone
// who is still waiting after 20 draws has gone around a loop.
fn longest_by_search(sample: Sample, wanted: Int) -> Int? {
  var waiting = Set.of([0, 1, 2, 3, 4, 5])
  for draw in 1..=20 {
    var next = Set<Int>()
    for misses in waiting {
      for at, weight in sample.weights(misses) {
        if weight > 0 and at != wanted {
          next.add(if at >= 2 { 0 } else { misses + 1 })
        }
      }
    }

    if next.is_empty() { return draw }
    waiting = next
  }

  none
}

test "each longest wait agrees with a search for the worst luck" {
  for sample in samples.small_samples() {
    for at, reward in samples.rewards {
      expect sample.draws().longest_wait(reward) == longest_by_search(sample, at)
    }
  }
}

// The same search for a banner, whose table may come early from `possible_at` misses and has to
// from `certain_at`. A player's counters are their misses and their losses.
fn longest_banner_wait(banner: Banner, possible_at: Int, certain_at: Int, wanted: Name) -> Int? {
  featured = banner.guarantee.featured else panic("it's a banner")
  var waiting = Set<(Int, Int)>()
  for misses in 0..=certain_at + 1 {
    for losses in 0..=featured.after_losses + 1 { waiting.add((misses, losses)) }
  }

  for draw in 1..=20 {
    var next = Set<(Int, Int)>()
    for (misses, losses) in waiting {
      var given = if misses < certain_at { banner.ordinary } else { 0 }
      if misses >= possible_at { given |= banner.forced }
      if losses >= featured.after_losses and given > 3 { given = (given & 3) | banner.owed }
      for at, reward in samples.banner_rewards {
        if ((given >> at) & 1) == 1 and reward != wanted {
          next.add([(misses + 1, losses), (0, losses + 1), (0, 0)][at / 2])
        }
      }
    }

    if next.is_empty() { return draw }
    waiting = next
  }

  none
}

test "each longest wait of a banner agrees with a search for the worst luck" {
  set_time_limit(120s)
  (after_misses, ramp, possible_at, certain_at, after_losses) = each(
    (1, none, 1, 1, 1),
    (2, some(Ramp { after_misses: 1, step: 1 }), 1, 2, 3),
    (9, some(Ramp { after_misses: 2, step: 5_000 }), 2, 3, 2),
  )
  for banner in samples.small_banners(after_misses, ramp, after_losses) {
    draws = banner.draws()
    for reward in ["gold", "old-a", "new-a"] {
      expect draws.longest_wait(reward)
        == longest_banner_wait(banner, possible_at, certain_at, reward)
    }
  }
}
