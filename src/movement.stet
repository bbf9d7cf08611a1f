// How a total or a ratio moved from one period to another.
import big { Integer }
import ./fraction { Fraction, exceeds }

// Two unrounded values, as numerators over one denominator.
pub data Movement { earlier: Integer, current: Integer, denominator: Integer }
  where denominator.sign() > 0

pub type Direction = up | down | flat

// The reason that growth can't be given as a percentage.
pub type NoRate = from_zero | still_zero | from_negative

pub type Growth = percent(Fraction) | no_rate(NoRate)

pub fn Movement.between(earlier: Fraction, current: Fraction) -> Movement {
  // Neither value changes.
  claim result.earlier.value() * earlier.denominator.value()
    == earlier.numerator.value() * result.denominator.value()
  claim result.current.value() * current.denominator.value()
    == current.numerator.value() * result.denominator.value()

  // A ratio is never said to have risen just because its sums did.
  claim (result.direction() is :up) == exceeds(current, earlier)
  claim (result.direction() is :down) == exceeds(earlier, current)

  if earlier.denominator.compare(current.denominator) == 0 {
    return Movement {
      earlier: earlier.numerator,
      current: current.numerator,
      denominator: current.denominator,
    }
  }

  Movement {
    earlier: earlier.numerator.mul(current.denominator),
    current: current.numerator.mul(earlier.denominator),
    denominator: earlier.denominator.mul(current.denominator),
  }
}

pub fn Movement.change(self) -> Fraction {
  claim result.numerator.value() == @current.value() - @earlier.value()
  claim result.denominator == @denominator

  Fraction { numerator: @current.sub(@earlier), denominator: @denominator }
}

pub fn Movement.direction(self) -> Direction {
  claim (result is :up) == (@current.value() > @earlier.value())
  claim (result is :down) == (@current.value() < @earlier.value())

  order = @current.compare(@earlier)
  if order > 0 { :up } else if order < 0 { :down } else { :flat }
}

pub fn Movement.growth(self) -> Growth {
  claim (result is :percent(_)) == (@earlier.value() > 0)
  claim if result is :percent(rate) {
    rate.numerator.value() == 100 * (@current.value() - @earlier.value())
      and rate.denominator.value() == @earlier.value()
  }

  // A reader is never shown positive growth for a total that fell, or the opposite.
  claim if result is :percent(rate) {
    (rate.numerator.value() > 0) == (@current.value() > @earlier.value())
      and (rate.numerator.value() < 0) == (@current.value() < @earlier.value())
  }

  if @earlier.sign() > 0 {
    :percent(Fraction { numerator: @change().numerator.mul_int(100), denominator: @earlier })
  } else if @earlier.sign() < 0 {
    :no_rate(:from_negative)
  } else if @current.is_zero() {
    :no_rate(:still_zero)
  } else {
    :no_rate(:from_zero)
  }
}
