part of season

// The lineup stays the same if no event starts or ends in between.
pub proof fn lineup_lasts(design: Design, since: Moment, moment: Moment) {
  require since <= moment
  require every change: Moment {
    if is_change(design, change) { change <= since or change > moment }
  }

  claim lineup(design, since) == lineup(design, moment)

  filter_same(
    design.events.entry_list(),
    each => each.value.starts_at <= since < each.value.ends_at,
    each => each.value.starts_at <= moment < each.value.ends_at,
  )
}

// Any lineup but the empty one was already there at the latest change.
proof fn lineup_began_at_change(design: Design, moments: [Moment], moment: Moment) {
  require every change: Moment { moments.has(change) == is_change(design, change) }
  claim lineup(design, moment).size == 0
    or any change in moments { lineup(design, change) == lineup(design, moment) }

  if moments.filter(change => change <= moment).max() is some(latest) {
    lineup_lasts(design, latest, moment)
  } else {
    prove every each in design.events.entry_list() { is_change(design, each.value.starts_at) }
  }
}

// Each miss raises the counter, and no edition's forced draw can miss.
proof fn misses_run_out(season: Season, name: Name, wanted: Rewards, misses: Int, count: Int) {
  require season.is_sound()
  require season.design.treasures.get(name)?.guarantee is some(guarantee)
    and identical(wanted, guarantee.rewards)
    and count > 0
    and misses + count > guarantee.after_misses
  claim not season.can_keep_missing(name, wanted, misses, count)
  decreases count

  if count > 1 { misses_run_out(season, name, wanted, misses + 1, count - 1) }
}
