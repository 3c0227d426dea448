part of season

// The lineup stays the same if no event starts or ends in between.
pub proof fn lineup_lasts(design: Design, since: Moment, moment: Moment) {
  require since <= moment
  require every change: Moment {
    if is_change(design, change) { change <= since or change > moment }
  }

  claim lineup(design, since) == lineup(design, moment)

  filter_same(
    design.events.entry_list(),
    each => each.value.starts_at <= since < each.value.ends_at,
    each => each.value.starts_at <= moment < each.value.ends_at,
  )
}

// Any lineup but the empty one was already there at the latest change.
proof fn lineup_began_at_change(design: Design, moments: [Moment], moment: Moment) {
  require every change: Moment { moments.has(change) == is_change(design, change) }
  claim lineup(design, moment).size == 0
    or any change in moments { lineup(design, change) == lineup(design, moment) }

  if moments.filter(change => change <= moment).max() is some(latest) {
    lineup_lasts(design, latest, moment)
  } else {
    prove every each in design.events.entry_list() { is_change(design, each.value.starts_at) }
  }
}

// Each miss raises the counter, and no edition's forced draw can miss.
proof fn misses_run_out(season: Season, name: Name, misses: Int, losses: Int, count: Int) {
  require season.is_sound()
  require season.design.treasures.get(name)?.guarantee is some(guarantee)
    and count > 0
    and misses + count > guarantee.certain_at()
  claim not season.can_keep_missing(name, misses, losses, count)
  decreases count

  prove every edition in season.editions {
    draws_as_designed(edition, season.design, name, misses, losses)
  } by {
    has_designed_draws(edition, season.design, name, misses, losses)
  }

  if count > 1 { misses_run_out(season, name, misses + 1, losses, count - 1) }
}

// The most draws until a featured reward: the rest of this streak, and a whole one for each loss.
spec fn draws_to_featured(guarantee: Guarantee, misses: Int, losses: Int) -> Int {
  to_lose = max((guarantee.featured?.after_losses else 0) - losses, 0)
  max(guarantee.certain_at() - misses, 0) + 1 + to_lose * (guarantee.certain_at() + 1)
}

// Each streak ends in a loss, and no edition's owed draw can lose.
proof fn losses_run_out(season: Season, name: Name, misses: Int, losses: Int, count: Int) {
  require season.is_sound()
  require season.design.treasures.get(name)?.guarantee is some(guarantee)
    and guarantee.featured is not none
    and count >= draws_to_featured(guarantee, misses, losses)
  claim not season.can_keep_losing(name, misses, losses, count)
  decreases count

  prove every edition in season.editions {
    draws_as_designed(edition, season.design, name, misses, losses)
  } by {
    has_designed_draws(edition, season.design, name, misses, losses)
  }

  if season.design.treasures.get(name)?.guarantee is some(guarantee)
      and guarantee.featured is some(featured) {
    if misses < guarantee.certain_at() {
      losses_run_out(season, name, misses + 1, losses, count - 1)
    }

    if losses < featured.after_losses { losses_run_out(season, name, 0, losses + 1, count - 1) }
  }
}

// The edition's guarantee has the designer's numbers, and advertises the rewards that move the
// counters.
spec fn keeps_counters(edition: Edition, design: Design, name: Name) -> Bool {
  design.treasures.get(name)?.guarantee is some(designed)
    and edition.treasures.get(name)?.guarantee is some(published)
    and edition.odds.get(name)?.guarantee is some(advertised)
    and published.certain_at() == designed.certain_at()
    and published.featured?.after_losses == designed.featured?.after_losses
    and advertised.within_draws == designed.certain_at() + 1
    and identical(advertised.any_of, published.rewards)
    and honesty.has_true_featured(advertised, published, edition.tables)
    and every reward: Name {
      if gives(edition.tables, published.table, reward) { published.rewards.has(reward) }
    }
}

proof fn has_designed_counters(edition: Edition, design: Design, name: Name) {
  require follows_design(edition, design)
  require design.treasures.get(name)?.guarantee is not none
    or edition.odds.get(name)?.guarantee is not none
  claim keeps_counters(edition, design, name)

  if edition.treasures.get(name)?.guarantee is some(published)
      and edition.odds.get(name)?.guarantee is some(advertised) {
    honesty.ramp_has_ends(published, advertised.within_draws - 1)
    honesty.ramp_has_ends(published, advertised.within_draws - 2)
  }
}

// At these counters, the edition only gives a miss or a loss if the designer's numbers allow it.
spec fn draws_as_designed(
  edition: Edition,
  design: Design,
  name: Name,
  misses: Int,
  losses: Int,
) -> Bool {
  design.treasures.get(name)?.guarantee is some(designed)
    and edition.treasures.get(name) is some(treasure)
    and edition.odds.get(name)?.guarantee is some(advertised)
    and every reward: Name {
      if can_get(edition.tables, treasure, misses, losses, reward) {
        next = (next_misses(treasure, misses, reward), next_losses(treasure, losses, reward))
        if not advertised.any_of.has(reward) {
          misses < designed.certain_at() and next == (misses + 1, losses)
        } else if designed.featured is some(featured) {
          (advertised.featured is some(shown) and shown.any_of.has(reward))
            or (losses < featured.after_losses and next == (0, losses + 1))
        } else {
          true
        }
      }
    }
}

proof fn has_designed_draws(
  edition: Edition,
  design: Design,
  name: Name,
  misses: Int,
  losses: Int,
) {
  require follows_design(edition, design) and design.treasures.get(name)?.guarantee is not none
  claim draws_as_designed(edition, design, name, misses, losses)

  has_designed_counters(edition, design, name)
}
