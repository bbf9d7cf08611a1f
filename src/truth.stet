// Says what a tag is about, straight from its attributes and the table's cells. Only claims use
// this. It repeats facts.stet on purpose, so that one slip can't change both.
import ./movement { Direction }
import ./period { Period }
import ./request { Request }
import ./results { Results }

pub spec fn own_period(request: Request) -> Period? { Period.parse(try request.get("month")) }

pub spec fn compared_period(request: Request) -> Period? {
  text = request.get("vs") else return (try own_period(request)).previous()
  Period.parse(text)
}

// The tag's measure over a period, in its city or else in all of them.
pub spec fn sum_over(period: Period, request: Request, results: Results) -> Int? {
  measure = try results.measure_called(request.get("measure"))
  name = request.get("city") else return results.sum(measure, period)
  (try results.city_called(name)).sum(measure, period)
}

pub spec fn current(request: Request, results: Results) -> Int? {
  sum_over(try own_period(request), request, results)
}

pub spec fn earlier(request: Request, results: Results) -> Int? {
  sum_over(try compared_period(request), request, results)
}

pub spec fn change(request: Request, results: Results) -> Int? {
  (try current(request, results)) - (try earlier(request, results))
}

pub spec fn has_moved(direction: Direction, request: Request, results: Results) -> Bool {
  change(request, results) is some(moved) and match direction {
    :up => moved > 0
    :down => moved < 0
    :flat => moved == 0
  }
}
