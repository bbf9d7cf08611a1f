// How a total moved from one period to another.
import big { Integer }
import ./fraction { Fraction }

// Two unrounded totals, in the same unit.
pub data Movement { earlier: Integer, current: Integer }

pub type Direction = up | down | flat

// The reason that growth can't be given as a percentage.
pub type NoRate = from_zero | still_zero | from_negative

pub type Growth = percent(Fraction) | no_rate(NoRate)

pub fn Movement.change(self) -> Integer {
  claim result.value() == @current.value() - @earlier.value()

  @current.sub(@earlier)
}

pub fn Movement.direction(self) -> Direction {
  claim (result is :up) == (@current.value() > @earlier.value())
  claim (result is :down) == (@current.value() < @earlier.value())

  order = @current.compare(@earlier)
  if order > 0 { :up } else if order < 0 { :down } else { :flat }
}

pub fn Movement.growth(self) -> Growth {
  claim (result is :percent(_)) == (@earlier.value() > 0)
  claim if result is :percent(rate) {
    rate.numerator.value() == 100 * (@current.value() - @earlier.value())
      and rate.denominator.value() == @earlier.value()
  }

  // A reader is never shown positive growth for a total that fell, or the opposite.
  claim if result is :percent(rate) {
    (rate.numerator.value() > 0) == (@current.value() > @earlier.value())
      and (rate.numerator.value() < 0) == (@current.value() < @earlier.value())
  }

  if @earlier.sign() > 0 {
    :percent(Fraction { numerator: @change().mul_int(100), denominator: @earlier })
  } else if @earlier.sign() < 0 {
    :no_rate(:from_negative)
  } else if @current.is_zero() {
    :no_rate(:still_zero)
  } else {
    :no_rate(:from_zero)
  }
}
