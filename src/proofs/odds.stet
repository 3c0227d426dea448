part of odds

// Dividing up so many times as many shares gives each reward so many times as many.
proof fn portions_scale(
  entries: [Entry],
  unit: Int,
  times: Int,
  called: Map<Name, Odds>,
  reward: Name,
) {
  require entries.all(entry => divides_evenly(entry, unit, called))
  claim entries.sum(entry => portion(entry, unit * times, called, reward))
    == times * entries.sum(entry => portion(entry, unit, called, reward))

  if entries.last() is some(last) {
    portions_scale(entries[..entries.size - 1], unit, times, called, reward)
    if last.gives is :table(name) { quotient_scales(unit, times, called[name].total.value()) }
  }
}

proof fn quotient_scales(number: Int, times: Int, divisor: Int) {
  require divisor > 0 and number % divisor == 0
  claim number * times / divisor == times * (number / divisor)
}
