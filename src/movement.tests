fn over(numerator: Int, denominator: Int) -> Fraction {
  Fraction { numerator: Integer.from_int(numerator), denominator: Integer.from_int(denominator) }
}

fn moved(earlier: Int, current: Int) -> Movement {
  Movement.between(over(earlier, 1), over(current, 1))
}

test "the smallest difference decides the direction" {
  expect moved(Int.max_value() - 1, Int.max_value()).direction() == :up
  expect moved(Int.max_value(), Int.max_value() - 1).direction() == :down
  expect moved(7, 7).direction() == :flat
  expect moved(-10, -4).direction() == :up
}

test "growth from a positive base is an exact percentage" {
  :percent(rate) = moved(200, 150).growth() else panic("the base is positive")
  expect rate.compare(over(-25, 1)) == 0
}

test "growth from zero or from a loss has no rate" {
  expect moved(0, each(5, -5)).growth() == :no_rate(:from_zero)
  expect moved(0, 0).growth() == :no_rate(:still_zero)
  expect moved(-10, each(-20, 0, 5)).growth() == :no_rate(:from_negative)
}

test "fractions move by their exact values" {
  expect Movement.between(over(1, 3), over(2, 6)).direction() == :flat
  expect Movement.between(over(1, 3), over(333_333, 1_000_000)).direction() == :down

  rise = Movement.between(over(1, 5), over(21, 100))
  expect rise.change().compare(over(1, 100)) == 0
  expect rise.growth() is :percent(rate) and rate.compare(over(5, 1)) == 0
}
