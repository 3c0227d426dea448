// Lemmas about percentages with fewer places.
part of shortening

// A number has a point before its last `places` digits just if none of its zeros were dropped.
proof fn counts_places(number: [u8], units: Int, places: Places) {
  require 0 <= units <= whole and number.size < 1 << 48
  claim if is_decimal_text(number, units, places) {
    has_places(number, places) == (number == fixed_point_text(units, places))
  }
}

// This is `shortened_is_fair` for a percentage that was published as a number, and not as a bound.
proof fn rounded_is_fair(
  text: [u8],
  published: [u8],
  chance: Ratio,
  places: Places,
  millionths: Int,
) {
  require chance.bottom > 0 and 1 <= millionths <= whole
  require is_percentage(published, "", millionths, 6) and is_shortened(text, published, places)
  require (millionths == whole) == (chance.top == chance.bottom)
  require 2 * (millionths * chance.bottom - chance.top * whole).abs() <= chance.bottom
  claim is_fair_to(text, chance, places)

  Ratio { top, bottom } = chance
  (step, certain) = (pow10(6 - places), 100 * pow10(places))
  nearest = (2 * millionths + step) / (2 * step)
  prove published[0] != '<' and published[0] != '>'
  prove 0 <= nearest <= certain and (nearest * bottom - top * certain).abs() < bottom by {
    cases places
  }

  prove if millionths == whole { nearest == certain } else { top < bottom } by { cases places }
  if nearest == 0 {
    prove is_percentage(text, "<", 1, places)
  } else if nearest == certain and millionths < whole {
    prove is_percentage(text, ">", certain - 1, places)
  } else {
    prove is_percentage(text, "", nearest, places)
  }
}
