fn moved(earlier: Int, current: Int) -> Movement {
  Movement { earlier: Integer.from_int(earlier), current: Integer.from_int(current) }
}

test "the smallest difference decides the direction" {
  expect moved(Int.max_value() - 1, Int.max_value()).direction() == :up
  expect moved(Int.max_value(), Int.max_value() - 1).direction() == :down
  expect moved(7, 7).direction() == :flat
  expect moved(-10, -4).direction() == :up
}

test "growth from a positive base is an exact percentage" {
  :percent(rate) = moved(200, 150).growth() else panic("the base is positive")
  expect rate.compare(Fraction.whole(Integer.from_int(-25))) == 0
}

test "growth from zero or from a loss has no rate" {
  expect moved(0, each(5, -5)).growth() == :no_rate(:from_zero)
  expect moved(0, 0).growth() == :no_rate(:still_zero)
  expect moved(-10, each(-20, 0, 5)).growth() == :no_rate(:from_negative)
}
