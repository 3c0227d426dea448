// The designs that scenes of several subjects use.

// The chest gives gold 9 times in 10, a sword 3 times in 40, and a dragon once in 40. The
// tenth draw is never gold after nine that were.
pub const chest = `
  {
    "tables": {
      "common": [
        {"weight": 9, "gives": {"reward": "gold"}},
        {"weight": 1, "gives": {"table": "rare"}}
      ],
      "rare": [
        {"weight": 3, "gives": {"reward": "sword"}},
        {"weight": 1, "gives": {"reward": "dragon"}}
      ]
    },
    "treasures": {
      "chest": {
        "table": "common",
        "guarantee": {"rewards": ["sword", "dragon"], "after_misses": 9, "table": "rare"}
      }
    }
  }
  `

pub const calls_missing_table = chest.replace(`{"table": "rare"}`, `{"table": "missing"}`)

// Adds an event that lasts a day, during which `table` has these weights and rewards. Scenes begin
// on 2027-03-01 just after 09:00, so it starts about a day later.
pub fn with_event(design: Str, name: Str, table: Str, rewards: [(Int, Str)]) -> Text {
  event = `
    "events": {
      "NAME": {
        "starts_at": "2027-03-02T09:00:00Z",
        "ends_at": "2027-03-03T09:00:00Z",
        "tables": {"TABLE": [ENTRIES]}
      }
    },
    `

  entries = rewards.map(((weight, reward)) => {
    "\{\"weight\": {weight}, \"gives\": \{\"reward\": \"{reward}\"}}"
  })

  filled = event.replace("NAME", name).replace("TABLE", table).replace("ENTRIES", entries.join(","))
  design.replace(`"treasures"`, "{filled} \"treasures\"")
}

// The event makes a dragon three times as likely.
pub fn chest_with_event() -> Text {
  with_event(chest, "dragon-day", "rare", [(1, "sword"), (3, "dragon")])
}

// The crate shares a table with the chest and the shrine shares its rewards, so that a mix-up
// between any two of them gives a plausible answer.
pub fn three_treasures() -> Text {
  others = `
    "treasures": {
      "crate": {"table": "common"},
      "shrine": {
        "table": "rare",
        "guarantee": {"rewards": ["dragon"], "after_misses": 2, "table": "jackpot"}
      },
    `

  chest
    .replace(`"treasures": {`, others)
    .replace(`"rare": [`, `"jackpot": [{"weight": 1, "gives": {"reward": "dragon"}}], "rare": [`)
}

// Only the dragon can be won from this chest. The phoenix is the prize of an event that's a day
// away, and the yeti was that of one that's over.
pub const seasonal_chest = `
  {
    "tables": {
      "top": [{"weight": 9, "gives": {"reward": "gold"}}, {"weight": 1, "gives": {"reward": "dragon"}}],
      "jack": [{"weight": 1, "gives": {"reward": "dragon"}}]
    },
    "treasures": {
      "chest": {
        "table": "top",
        "guarantee": {"rewards": ["phoenix", "dragon", "yeti"], "after_misses": 9, "table": "jack"}
      }
    },
    "events": {
      "spring": {
        "starts_at": "2027-03-02T09:00:00Z",
        "ends_at": "2027-03-03T09:00:00Z",
        "tables": {
          "top": [
            {"weight": 8, "gives": {"reward": "gold"}},
            {"weight": 1, "gives": {"reward": "dragon"}},
            {"weight": 1, "gives": {"reward": "phoenix"}}
          ]
        }
      },
      "winter": {
        "starts_at": "2026-12-01T00:00:00Z",
        "ends_at": "2027-01-01T00:00:00Z",
        "tables": {"jack": [{"weight": 1, "gives": {"reward": "yeti"}}]}
      }
    }
  }
  `

// The chest that README.md shows.
pub const shop_chest = `
  {
    "tables": {
      "common": [{"weight": 9, "gives": {"reward": "gold"}}, {"weight": 1, "gives": {"table": "rare"}}],
      "rare": [{"weight": 3, "gives": {"reward": "sword"}}, {"weight": 1, "gives": {"reward": "dragon"}}],
      "jackpot": [{"weight": 1, "gives": {"reward": "dragon"}}]
    },
    "treasures": {
      "chest": {"table": "common", "guarantee": {"rewards": ["dragon"], "after_misses": 49, "table": "jackpot"}}
    },
    "events": {
      "gold-rush": {
        "starts_at": "2040-04-01T00:00:00Z",
        "ends_at": "2040-04-08T00:00:00Z",
        "tables": {"common": [{"weight": 4, "gives": {"reward": "gold-pile"}}, {"weight": 1, "gives": {"table": "rare"}}]}
      }
    }
  }
  `

pub const wish_ramp = `, "ramp": {"after_misses": 73, "step": 600}`
pub const wish_featured = `, "featured": {"rewards": ["star"], "after_losses": 1, "table": "promo"}`

// A banner. Its top prize is a star or an old one, which comes 6 times in 1,000 and by draw 90.
pub fn wish(parts: Str = wish_ramp + wish_featured) -> Text {
  design = `
    {
      "tables": {
        "top": [{"weight": 994, "gives": {"reward": "dust"}}, {"weight": 6, "gives": {"table": "five"}}],
        "five": [{"weight": 1, "gives": {"reward": "star"}}, {"weight": 1, "gives": {"reward": "old"}}],
        "promo": [{"weight": 1, "gives": {"reward": "star"}}]
      },
      "treasures": {
        "wish": {
          "table": "top",
          "guarantee": {"rewards": ["star", "old"], "after_misses": 89, "table": "five" PARTS}
        }
      }
    }
    `

  design.replace("PARTS", parts)
}
