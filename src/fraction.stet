// Exact fractions above zero. Something impossible has no Fraction at all.
import big { Nat }

pub type Fraction { pub readonly numerator: Nat, pub readonly denominator: Nat }
  claim @numerator.value() > 0 and @denominator.value() > 0

pub fn Fraction.new(take numerator: Nat, take denominator: Nat) -> Fraction {
  proved require numerator.value() > 0 and denominator.value() > 0
  claim result.numerator == numerator and result.denominator == denominator

  Fraction { numerator, denominator }
}

// A fraction for claims, which may be zero and has no limit on its size.
pub spec data Ratio { top: Int, bottom: Int }

pub spec fn Ratio.equals(self, other: Ratio) -> Bool {
  @bottom > 0 and other.bottom > 0 and @top * other.bottom == other.top * @bottom
}

pub spec fn Fraction.ratio(self) -> Ratio {
  Ratio { top: @numerator.value(), bottom: @denominator.value() }
}

pub fn nat(number: Size) -> Nat {
  claim result.value() == number

  Nat.from_u64(u64(number))
}

// Divides by a number that's known to be a factor, such as a greatest common divisor.
pub fn divide_exactly(number: Nat, factor: Nat) -> Nat {
  claim result.value() * factor.value() == number.value() and factor.value() > 0

  division = number.div_rem(factor) else panic("a factor isn't zero")
  if not division.remainder.is_zero() { panic("a factor leaves no remainder") }
  division.quotient
}

pub fn Fraction.in_lowest_terms(self) -> Fraction {
  claim result.numerator.value() * @denominator.value()
    == @numerator.value() * result.denominator.value()

  common = @numerator.gcd(@denominator)
  Fraction(divide_exactly(@numerator, common), divide_exactly(@denominator, common))
}

pub fn Fraction.inverse(self) -> Fraction { Fraction(@denominator, @numerator) }

pub fn Fraction.times(self, other: Fraction) -> Fraction {
  Fraction(@numerator.mul(other.numerator), @denominator.mul(other.denominator))
}
