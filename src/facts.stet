// Finds the unrounded numbers that a tag is about.
import big { Integer }
import ./fraction { Fraction }
import ./movement { Movement }
import ./period { Period }
import ./problem { Problem }
import ./request { Request }
import ./results { Results }

fn parse_period(text: Str) -> Period {
  Period.parse(text) else fail Problem("\"{text}\" isn't like 2026-11 or 2026-01..2026-11")
}

fn current_period(request: Request) -> Period {
  month = request.get("month") else fail Problem("this needs month=, here or in a defaults tag")
  parse_period(month)
}

// A tag that names no city is about all of them.
fn total_in(period: Period, request: Request, results: Results) -> Integer {
  measure = results.measure(request.get("measure"))
  name = request.get("city") else return results.total(measure, period)
  results.city(name).total(measure, period)
}

fn in_pesos(take amount: Integer, results: Results) -> Fraction {
  Fraction { numerator: amount, denominator: results.units_per_peso }
}

pub fn total(request: Request, results: Results) -> Fraction {
  in_pesos(total_in(current_period(request), request, results), results)
}

fn earlier_period(request: Request) -> Period {
  if request.get("vs") is some(text) { return parse_period(text) }
  current_period(request).previous() else fail Problem("no period comes before this one")
}

pub fn movement_of(request: Request, results: Results) -> Movement {
  Movement {
    current: total_in(current_period(request), request, results),
    earlier: total_in(earlier_period(request), request, results),
  }
}

pub fn change(request: Request, results: Results) -> Fraction {
  in_pesos(movement_of(request, results).change(), results)
}
