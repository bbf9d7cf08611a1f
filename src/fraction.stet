// Exact fractions, so that nothing is rounded until it's printed.
import big { Integer }

pub data Fraction { numerator: Integer, denominator: Integer } where denominator.sign() > 0

pub fn Fraction.abs(self) -> Fraction { Fraction { ..self, numerator: @numerator.abs() } }

pub spec fn exceeds(a: Fraction, b: Fraction) -> Bool {
  a.numerator.value() * b.denominator.value() > b.numerator.value() * a.denominator.value()
}

// Returns -1, 0 or 1, as this is less than, equal to or greater than `other`.
pub fn Fraction.compare(self, other: Fraction) -> Int {
  claim result == if exceeds(self, other) { 1 } else if exceeds(other, self) { -1 } else { 0 }

  @numerator.mul(other.denominator).compare(other.numerator.mul(@denominator))
}
