fn of(numerator: Size, denominator: Size) -> Fraction {
  require numerator > 0 and denominator > 0

  Fraction(nat(numerator), nat(denominator))
}

test "a fraction is written in its lowest terms" {
  expect of(6, 80).exact_text() == "3/40"
  expect of(7, 7).exact_text() == "1/1"
}

fn percent(numerator: Size, denominator: Size) -> Text { of(numerator, denominator).percent_text() }

test percent {
  3, 40                    => "7.5%"
  1, 10                    => "10%"
  1, 3                     => "33.333333%"
  2, 3                     => "66.666667%"
  5, 5                     => "100%"
  3, 200_000_000           => "0.000002%"
  1, 100_000_000           => "0.000001%"
  1, 100_000_001           => "<0.000001%"
  99_999_999, 100_000_000  => "99.999999%"
  100_000_000, 100_000_001 => ">99.999999%"
}

test "no chance reads as zero, and only a certainty reads as 100%" (
  wins: u32,
  losses: u32,
  power: u8,
) {
  numerator = nat(Int(wins) + 1)
  shown = Fraction(numerator, numerator.add(nat(losses).shl(power))).percent_text()
  expect shown.bytes.any(byte => byte is '1'..='9')
  expect (shown == "100%") == (losses == 0)
}

fn draws(numerator: Size, denominator: Size) -> Text { of(numerator, denominator).draws_text() }

test draws {
  40, 1                    => "40"
  40, 3                    => "13.33"
  20, 3                    => "6.67"
  1_000_000_000_000_000, 1 => "1000000000000000"
  2_000_000_000_000_001, 2 => ">1000000000000000"
}
