import ./figures { percent_text }
import ./fraction { Fraction, nat }
import ./model

test shortened {
  "3.481836%", 6   => "3.481836%"
  "3.481836%", 5   => "3.48184%"
  "3.481836%", 2   => "3.48%"
  "3.481836%", 0   => "3%"
  "2.5%", 0        => "3%"
  "2.499999%", 0   => "2%"
  "7.5%", 2        => "7.5%"
  "90%", 0         => "90%"
  "96.024%", 1     => "96%"
  "9.995%", 2      => "10%"
  "1.049%", 3      => "1.049%"
  "100%", 0        => "100%"
  "100%", 2        => "100%"
  "0.005%", 2      => "0.01%"
  "0.004999%", 2   => "<0.01%"
  "0.5%", 0        => "1%"
  "0.3%", 0        => "<1%"
  "0.000001%", 5   => "<0.00001%"
  "0.000001%", 6   => "0.000001%"
  "<0.000001%", 0  => "<1%"
  "<0.000001%", 2  => "<0.01%"
  "<0.000001%", 6  => "<0.000001%"
  "99.994999%", 2  => "99.99%"
  "99.995%", 2     => ">99.99%"
  "99.5%", 0       => ">99%"
  "99.999999%", 6  => "99.999999%"
  ">99.999999%", 0 => ">99%"
  ">99.999999%", 2 => ">99.99%"
  ">99.999999%", 6 => ">99.999999%"
}

test "with fewer places too, no chance reads as zero, and only a certainty reads as 100%" (
  wins: u32,
  losses: u32,
  power: u8,
  places: Places,
) {
  numerator = nat(Int(wins) + 1)
  published = percent_text(Fraction(numerator, numerator.add(nat(losses).shl(power))))
  shown = shortened(published, places)
  expect shown.bytes.any(byte => byte is '1'..='9')
  expect (shown == "100%") == (losses == 0)
  expect shortened(published, 6) == published
}

type Millionths = Int where 1 <= it <= 100_000_000

test "a shortened percentage is what rounding on paper gives" (units: Millionths, places: Places) {
  published = percent_text(Fraction(nat(units), nat(100_000_000)))
  expect shortened(published, places) == model.with_places(published, places)
}
