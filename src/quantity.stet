// Works out the exact value of what a tag measures. Columns are added up, and only then divided.
import big { Integer }
import ./fraction { Fraction, exceeds }
import ./period { Period }
import ./problem { Problem }
import ./request { Request }
import ./results { City, Measure, Results }

pub type Quantity =
  | column(Measure)
  | ratio(dividend: Measure, divisor: Measure, is_percent: Bool)
  | share(Measure)

pub fn Quantity.new(request: Request, results: Results) -> Quantity {
  ratio = request.ratio else {
    measure = results.measure(request.get("measure"))
    return if request.is_share() { :share(measure) } else { :column(measure) }
  }

  if request.is_share() {
    fail Problem("a share needs measure= to be a column, and not a ratio")
  }

  :ratio(results.measure(ratio.dividend), results.measure(ratio.divisor), ratio.is_percent)
}

// A fixed divisor is the same for every city.
type Divisor = fixed(Integer) | column(Measure)

// A quantity in one period.
pub type Formula { period: Period, dividend: Measure, divisor: Divisor, is_percent: Bool = false }

pub fn Quantity.during(self, period: Period, results: Results) -> Formula {
  match self {
    :column(dividend) => Formula { period, dividend, divisor: :fixed(results.units_per_peso) }
    :share(dividend) => Formula {
      period,
      dividend,
      divisor: :fixed(results.total(dividend, period)),
      is_percent: true,
    }
    :ratio(dividend, divisor, is_percent) => Formula {
      period,
      dividend,
      divisor: :column(divisor),
      is_percent,
    }
  }
}

// Returns none if there's no ratio.
pub fn Formula.in_city(self, city: City) -> Fraction? {
  @divide(city.total(@dividend, @period), match @divisor {
    :fixed(number) => number
    :column(measure) => city.total(measure, @period)
  })
}

// Every city counts, even one that has no ratio of its own.
pub fn Formula.in_all_cities(self, results: Results) -> Fraction? {
  @divide(results.total(@dividend, @period), match @divisor {
    :fixed(number) => number
    :column(measure) => results.total(measure, @period)
  })
}

fn Formula.divide(self, take dividend: Integer, take divisor: Integer) -> Fraction? {
  if divisor.sign() <= 0 { return none }
  numerator = if @is_percent { dividend.mul_int(100) } else { dividend }
  Fraction { numerator, denominator: divisor }
}

// These cities' dividends come to at most `limit` times their divisors.
pub spec fn Formula.is_within(self, limit: Fraction, cities: [City]) -> Bool {
  :column(divisor) = @divisor else return false
  factor = limit.denominator.value() * if @is_percent { 100 } else { 1 }
  factor * cities.sum(city => city.sum(@dividend, @period))
    <= limit.numerator.value() * cities.sum(city => city.sum(divisor, @period))
}

// Margins of 21% and 6% never come to 27%: if no city's ratio is over a limit, nor is the whole's.
pub proof fn ratios_never_add_up(formula: Formula, results: Results, limit: Fraction) {
  require formula.divisor is :column(_)
  require every city in results.cities.values() { formula.is_within(limit, [city]) }
  claim if formula.in_all_cities(results) returns some(whole) { not exceeds(whole, limit) }

  stay_within_together(formula, results.cities.values(), limit)
}

proof fn stay_within_together(formula: Formula, cities: [City], limit: Fraction) {
  require formula.divisor is :column(_)
  require every city in cities { formula.is_within(limit, [city]) }
  claim formula.is_within(limit, cities)

  if cities.size > 0 {
    stay_within_together(formula, cities[..cities.size - 1], limit)
  }
}
