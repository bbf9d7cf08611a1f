// Finds the unrounded numbers that a tag is about.
import big { Integer }
import ./fraction { Fraction }
import ./movement { Direction, Movement }
import ./period { Period }
import ./problem { Problem }
import ./ranking { Basis, End, Entry, Place }
import ./request { Request }
import ./results { City, Measure, Results }
import ./truth

fn parse_period(text: Str) -> Period {
  Period.parse(text) else fail Problem("\"{text}\" isn't like 2026-11 or 2026-01..2026-11")
}

fn current_period(request: Request) -> Period {
  claim if succeeds { truth.own_period(request) == result }

  month = request.get("month") else fail Problem("this needs month=, here or in a defaults tag")
  parse_period(month)
}

// A tag that names no city is about all of them.
fn total_in(period: Period, request: Request, results: Results) -> Integer {
  claim if succeeds { truth.sum_over(period, request, results) == result.value() }

  measure = results.measure(request.get("measure"))
  name = request.get("city") else return results.total(measure, period)
  results.city(name).total(measure, period)
}

fn in_pesos(take amount: Integer, results: Results) -> Fraction {
  Fraction { numerator: amount, denominator: results.units_per_peso }
}

pub fn total(request: Request, results: Results) -> Fraction {
  claim if succeeds { truth.current(request, results) == result.numerator.value() }
  claim if succeeds { result.denominator == results.units_per_peso }

  in_pesos(total_in(current_period(request), request, results), results)
}

fn earlier_period(request: Request) -> Period {
  claim if succeeds { truth.compared_period(request) == result }

  if request.get("vs") is some(text) { return parse_period(text) }
  current_period(request).previous() else fail Problem("no period comes before this one")
}

// A vs= of another length is usually a forgotten range, which would show false growth.
pub fn check_lengths(request: Request) {
  claim if succeeds { truth.compares_fairly(request) }

  if request.get("vs") is none or request.is_uneven() { return }
  own = current_period(request).months().size
  other = earlier_period(request).months().size
  if own != other {
    lengths = "{own.with_noun("month", "months")} with {other.with_noun("month", "months")}"
    fail Problem("this compares {lengths}; mend month= or vs=, or add the word uneven")
  }
}

pub fn movement_of(request: Request, results: Results) -> Movement {
  claim if succeeds { truth.current(request, results) == result.current.value() }
  claim if succeeds { truth.earlier(request, results) == result.earlier.value() }

  Movement {
    current: total_in(current_period(request), request, results),
    earlier: total_in(earlier_period(request), request, results),
    denominator: results.units_per_peso,
  }
}

pub fn change(request: Request, results: Results) -> Fraction {
  claim if succeeds { truth.change(request, results) == result.numerator.value() }
  claim if succeeds { result.denominator == results.units_per_peso }

  movement_of(request, results).change()
}

pub fn basis(request: Request) -> Basis {
  claim if succeeds { truth.basis(request) == result }

  match request.get("by") else "total" {
    "change" => :change(among(request))
    "growth" => :growth(among(request))
    "total" if request.get("among") is none and request.get("vs") is none => :total
    "total" => fail Problem("among= and vs= need by=change or by=growth")
    else => fail Problem("by= is total, change or growth")
  }
}

// This has no default, since a city that only fell least mustn't be called the fastest-growing.
fn among(request: Request) -> Direction? {
  match request.get("among") {
    some("up") => :up
    some("down") => :down
    some("all") => none
    else => fail Problem("this ranking needs among=up, among=down or among=all")
  }
}

// Among cities that moved the same way, the size of the move counts, so the largest fall is top.
fn score_among(wanted: Direction?, moved: Movement, score: Fraction) -> Fraction? {
  if wanted is none { score } else if wanted == moved.direction() { score.abs() } else { none }
}

fn city_movement(city: City, measure: Measure, request: Request) -> Movement {
  Movement {
    current: city.total(measure, current_period(request)),
    earlier: city.total(measure, earlier_period(request)),
    denominator: Integer.from_int(1),
  }
}

fn score_of(city: City, measure: Measure, request: Request) -> Fraction? {
  spec expected = truth.contender(city, measure, request)
  claim if succeeds { (result is none) == (expected is none) }
  claim if succeeds and result is some(score) {
    expected == truth.as_contender(Entry { city: city.name, score })
  }

  match basis(request) {
    :total => Fraction.whole(city.total(measure, current_period(request)))
    :change(wanted) => {
      moved = city_movement(city, measure, request)
      score_among(wanted, moved, moved.change())
    }
    :growth(wanted) => {
      moved = city_movement(city, measure, request)
      :percent(rate) = moved.growth() else return none
      score_among(wanted, moved, rate)
    }
  }
}

// Returns the cities that take part in a tag's ranking, in the table's order.
pub fn entries(request: Request, results: Results) -> List<Entry> {
  claim if succeeds { truth.as_field(result) == truth.field(request, results) }

  claim if succeeds { truth.has_distinct_names(result) }

  measure = results.measure(request.get("measure"))
  var ranked = List<Entry>()
  for _, city in results.cities {
    if score_of(city, measure, request) is some(score) {
      ranked.push(Entry { city: city.name, score })
    }
  }

  ranked
}

// Returns where the tag's city is among the entries, or none if it takes no part in that ranking.
pub fn find_city(ranked: [Entry], request: Request, results: Results) -> Size? {
  proved require truth.as_field(ranked) == truth.field(request, results)
  claim if succeeds {
    (result is none) == (truth.own_contender(request, results) is none)
  }

  claim if succeeds and result is some(at) {
    at < ranked.size and truth.own_contender(request, results) == truth.as_contender(ranked[at])
  }

  name = request.get("city") else fail Problem("this needs city=")
  city = results.city(name)
  ranked.find_where(entry => entry.city == city.name)
}

// Returns the names of the cities at the place that a tag asks for.
pub fn holders(request: Request, results: Results) -> List<Text> {
  claim if succeeds { result == truth.holders(request, results) }

  end = End.from_name(request.get("from") else "top") else fail Problem("from= is top or bottom")
  number = (request.get("place") else "1").to_int() else fail Problem("place= is a number")
  place = Place.of(number) else fail Problem("place= starts at 1")
  ranked = entries(request, results)
  proof truth.holders_agree(ranked, ranked, place, end)
  ranking.holders(ranked, place, end).map(entry => entry.city)
}
