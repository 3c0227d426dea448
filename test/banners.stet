// Takes the slowest banners that the work budget allows through the built server, and restarts it.
import exec
import ./built { Design, Featured, Ramp, design, release, reward_name }

// Makes each treasure a banner, on which the first `prizes` rewards are guaranteed.
fn banners(take written: Design, prizes: Int, ramp: Ramp?, after_losses: Int) -> Design {
  for _, edit treasure in written.treasures {
    edit guarantee = treasure.guarantee else panic("a banner has a guarantee")
    guarantee.rewards = List.filled_by(prizes, i => reward_name(i))
    guarantee.ramp = ramp
    guarantee.featured = Featured { rewards: [reward_name(0)], after_losses, table: "rare" }
  }

  written
}

fn main() {
  api = built.producer()
  var server = built.start()

  // These are the slowest banners, by their ramps and by their losses.
  ramped = design(treasures: 1, depth: 0, rewards: 240, after_misses: 1_000)
  _ = release(
    api,
    banners(ramped, prizes: 2, ramp: Ramp { after_misses: 1, step: 1 }, after_losses: 1),
  )
  losing = design(treasures: 3, depth: 0, rewards: 900, after_misses: 200)
  _ = release(api, banners(losing, prizes: 800, ramp: none, after_losses: 10))

  _ = exec.stop(server, :kill, 0s)
  server = built.start()
  built.stop(server)
}
