fn of(numerator: Size, denominator: Size) -> Fraction {
  require numerator > 0 and denominator > 0

  Fraction(nat(numerator), nat(denominator))
}

test "a fraction is written in its lowest terms" {
  expect exact_text(of(6, 80)) == "3/40"
  expect exact_text(of(7, 7)) == "1/1"
}

fn percent(numerator: Size, denominator: Size) -> Text { percent_text(of(numerator, denominator)) }

test percent {
  3, 40                    => "7.5%"
  1, 10                    => "10%"
  1, 3                     => "33.333333%"
  2, 3                     => "66.666667%"
  5, 5                     => "100%"
  3, 200_000_000           => "0.000002%"
  1, 100_000_000           => "0.000001%"
  1, 100_000_001           => "<0.000001%"
  99_999_999, 100_000_000  => "99.999999%"
  100_000_000, 100_000_001 => ">99.999999%"
}

test "no chance reads as zero, and only a certainty reads as 100%" (
  wins: u32,
  losses: u32,
  power: u8,
) {
  numerator = nat(Int(wins) + 1)
  shown = percent_text(Fraction(numerator, numerator.add(nat(losses).shl(power))))
  expect shown.bytes.any(byte => byte is '1'..='9')
  expect (shown == "100%") == (losses == 0)
}

fn draws(numerator: Size, denominator: Size) -> Text { draws_text(of(numerator, denominator)) }

test draws {
  40, 1                    => "40"
  40, 3                    => "13.33"
  20, 3                    => "6.67"
  1_000_000_000_000_000, 1 => "1000000000000000"
  2_000_000_000_000_001, 2 => ">1000000000000000"
}
