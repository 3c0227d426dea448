import ./model

fn of(numerator: Size, denominator: Size) -> Fraction {
  require numerator > 0 and denominator > 0

  Fraction(nat(numerator), nat(denominator))
}

test "a fraction is written in its lowest terms" {
  expect of(6, 80).exact_text() == "3/40"
  expect of(7, 7).exact_text() == "1/1"
}

fn percent(numerator: Size, denominator: Size) -> Text { of(numerator, denominator).percent_text() }

test percent {
  3, 40                    => "7.5%"
  1, 10                    => "10%"
  1, 3                     => "33.333333%"
  2, 3                     => "66.666667%"
  5, 5                     => "100%"
  3, 200_000_000           => "0.000002%"
  1, 100_000_000           => "0.000001%"
  1, 100_000_001           => "<0.000001%"
  99_999_999, 100_000_000  => "99.999999%"
  100_000_000, 100_000_001 => ">99.999999%"
}

test "no chance reads as zero, and only a certainty reads as 100%" (
  wins: u32,
  losses: u32,
  power: u8,
) {
  numerator = nat(Int(wins) + 1)
  shown = Fraction(numerator, numerator.add(nat(losses).shl(power))).percent_text()
  expect shown.bytes.any(byte => byte is '1'..='9')
  expect (shown == "100%") == (losses == 0)
}

test shortened {
  "3.481836%", 6   => "3.481836%"
  "3.481836%", 5   => "3.48184%"
  "3.481836%", 2   => "3.48%"
  "3.481836%", 0   => "3%"
  "2.5%", 0        => "3%"
  "2.499999%", 0   => "2%"
  "7.5%", 2        => "7.5%"
  "90%", 0         => "90%"
  "96.024%", 1     => "96%"
  "9.995%", 2      => "10%"
  "1.049%", 3      => "1.049%"
  "100%", 0        => "100%"
  "100%", 2        => "100%"
  "0.005%", 2      => "0.01%"
  "0.004999%", 2   => "<0.01%"
  "0.5%", 0        => "1%"
  "0.3%", 0        => "<1%"
  "0.000001%", 5   => "<0.00001%"
  "0.000001%", 6   => "0.000001%"
  "<0.000001%", 0  => "<1%"
  "<0.000001%", 2  => "<0.01%"
  "<0.000001%", 6  => "<0.000001%"
  "99.994999%", 2  => "99.99%"
  "99.995%", 2     => ">99.99%"
  "99.5%", 0       => ">99%"
  "99.999999%", 6  => "99.999999%"
  ">99.999999%", 0 => ">99%"
  ">99.999999%", 2 => ">99.99%"
  ">99.999999%", 6 => ">99.999999%"
}

test "with fewer places too, no chance reads as zero, and only a certainty reads as 100%" (
  wins: u32,
  losses: u32,
  power: u8,
  places: Places,
) {
  numerator = nat(Int(wins) + 1)
  published = Fraction(numerator, numerator.add(nat(losses).shl(power))).percent_text()
  shown = shortened(published, places)
  expect shown.bytes.any(byte => byte is '1'..='9')
  expect (shown == "100%") == (losses == 0)
  expect shortened(published, 6) == published
}

type Millionths = Int where 1 <= it <= 100_000_000

test "a shortened percentage is what rounding on paper gives" (units: Millionths, places: Places) {
  published = percent(units, 100_000_000)
  expect shortened(published, places) == model.with_places(published, places)
}

fn draws(numerator: Size, denominator: Size) -> Text { of(numerator, denominator).draws_text() }

test draws {
  40, 1                    => "40"
  40, 3                    => "13.33"
  20, 3                    => "6.67"
  1_000_000_000_000_000, 1 => "1000000000000000"
  2_000_000_000_000_001, 2 => ">1000000000000000"
}
