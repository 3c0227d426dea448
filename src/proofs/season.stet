part of season

// The lineup stays the same if no event starts or ends in between.
pub proof fn lineup_lasts(design: Design, since: Moment, moment: Moment) {
  require since <= moment
  require every change: Moment {
    if is_change(design, change) { change <= since or change > moment }
  }

  claim lineup(design, since) == lineup(design, moment)

  filter_same(
    design.events.entry_list(),
    each => each.value.starts_at <= since < each.value.ends_at,
    each => each.value.starts_at <= moment < each.value.ends_at,
  )
}

// Any lineup but the empty one was already there at the latest change.
proof fn lineup_began_at_change(design: Design, moments: [Moment], moment: Moment) {
  require every change: Moment { moments.has(change) == is_change(design, change) }
  claim lineup(design, moment).size == 0
    or any change in moments { lineup(design, change) == lineup(design, moment) }

  if moments.filter(change => change <= moment).max() is some(latest) {
    lineup_lasts(design, latest, moment)
  } else {
    prove every each in design.events.entry_list() { is_change(design, each.value.starts_at) }
  }
}

// Each miss raises the counter, and no edition's forced draw can miss.
proof fn misses_run_out(season: Season, name: Name, misses: Int, count: Int) {
  require season.is_sound()
  require season.design.treasures.get(name)?.guarantee is some(guarantee)
    and count > 0
    and misses + count > guarantee.after_misses
  claim not season.can_keep_missing(name, misses, count)
  decreases count

  prove every edition in season.editions { keeps_counter(edition, season.design, name) } by {
    has_designed_counter(edition, season.design, name)
  }

  if count > 1 { misses_run_out(season, name, misses + 1, count - 1) }
}

// The edition's guarantee comes after the designer's number of misses, advertises the rewards that
// reset the counter, and forces one of them.
spec fn keeps_counter(edition: Edition, design: Design, name: Name) -> Bool {
  design.treasures.get(name)?.guarantee is some(designed)
    and edition.treasures.get(name)?.guarantee is some(published)
    and edition.odds.get(name)?.guarantee is some(advertised)
    and published.after_misses == designed.after_misses
    and advertised.within_draws == designed.after_misses + 1
    and identical(advertised.any_of, published.rewards)
    and every reward: Name {
      if gives(edition.tables, published.table, reward) { published.rewards.has(reward) }
    }
}

proof fn has_designed_counter(edition: Edition, design: Design, name: Name) {
  require follows_design(edition, design)
  require design.treasures.get(name)?.guarantee is not none
    or edition.odds.get(name)?.guarantee is not none
  claim keeps_counter(edition, design, name)
}
