// Finds the unrounded numbers that a tag is about.
import ./fraction { Fraction }
import ./movement { Direction, Movement }
import ./period { Period }
import ./problem { Problem }
import ./quantity { Formula, Quantity }
import ./ranking { Basis, End, Entry, Place }
import ./request { Request }
import ./results { City, Results }
import ./truth

fn parse_period(text: Str) -> Period {
  Period.parse(text) else fail Problem("\"{text}\" isn't like 2026-11 or 2026-01..2026-11")
}

fn current_period(request: Request) -> Period {
  claim if succeeds { truth.own_period(request) == result }

  month = request.get("month") else fail Problem("this needs month=, here or in a defaults tag")
  parse_period(month)
}

// A tag that names no city is about all of them.
fn value_in(period: Period, request: Request, results: Results) -> Fraction? {
  claim if succeeds {
    truth.is_value(result, truth.own_value(period, request, results))
  }

  formula = Quantity(request, results).during(period, results)
  name = request.get("city") else return formula.in_all_cities(results)
  formula.in_city(results.city(name))
}

// Returns none if there's no ratio.
pub fn total(request: Request, results: Results) -> Fraction? {
  claim if succeeds { truth.is_value(result, truth.current(request, results)) }

  value_in(current_period(request), request, results)
}

fn earlier_period(request: Request) -> Period {
  claim if succeeds { truth.compared_period(request) == result }

  if request.get("vs") is some(text) { return parse_period(text) }
  current_period(request).previous() else fail Problem("no period comes before this one")
}

// A vs= of another length is usually a forgotten range, which would show false growth.
pub fn check_lengths(request: Request) {
  claim if succeeds { truth.compares_fairly(request) }

  if request.get("vs") is none or request.is_uneven() { return }
  own = current_period(request).months().size
  other = earlier_period(request).months().size
  if own != other {
    lengths = "{own.with_noun("month", "months")} with {other.with_noun("month", "months")}"
    fail Problem("this compares {lengths}; mend month= or vs=, or add the word uneven")
  }
}

// Returns none if either period has no ratio.
pub fn movement_of(request: Request, results: Results) -> Movement? {
  claim if succeeds { truth.is_move(result, truth.movement(request, results)) }
  claim if succeeds { (result is none) == truth.lacks_a_ratio(request, results) }

  current = total(request, results)
  earlier = value_in(earlier_period(request), request, results)
  Movement.between(try earlier, try current)
}

pub fn basis(request: Request) -> Basis {
  claim if succeeds { truth.basis(request) == result }

  match request.get("by") else "total" {
    "change" => :change(among(request))
    "growth" => :growth(among(request))
    "total" if request.get("among") is none and request.get("vs") is none => :total
    "total" => fail Problem("among= and vs= need by=change or by=growth")
    else => fail Problem("by= is total, change or growth")
  }
}

// This has no default, since a city that only fell least mustn't be called the fastest-growing.
fn among(request: Request) -> Direction? {
  match request.get("among") {
    some("up") => :up
    some("down") => :down
    some("all") => none
    else => fail Problem("this ranking needs among=up, among=down or among=all")
  }
}

// Among cities that moved the same way, the size of the move counts, so the largest fall is top.
fn score_among(wanted: Direction?, moved: Movement, score: Fraction) -> Fraction? {
  if wanted is none { score } else if wanted == moved.direction() { score.abs() } else { none }
}

// A basis, with the periods that it uses, which are looked up once for all cities.
type Scoring =
  | total(current: Formula)
  | change(among: Direction?, current: Formula, earlier: Formula)
  | growth(among: Direction?, current: Formula, earlier: Formula)

fn Scoring.new(request: Request, results: Results) -> Scoring {
  measured = Quantity(request, results)
  ranked_by = basis(request)
  current = measured.during(current_period(request), results)
  match ranked_by {
    :total => :total(current)
    :change(wanted) => :change(wanted, current, measured.during(earlier_period(request), results))
    :growth(wanted) => :growth(wanted, current, measured.during(earlier_period(request), results))
  }
}

fn city_movement(city: City, current: Formula, earlier: Formula) -> Movement? {
  (now, before) = (current.in_city(city), earlier.in_city(city))
  Movement.between(try before, try now)
}

fn score_of(city: City, scoring: Scoring) -> Fraction? {
  match scoring {
    :total(current) => current.in_city(city)
    :change(wanted, current, earlier) => {
      moved = try city_movement(city, current, earlier)
      score_among(wanted, moved, moved.change())
    }
    :growth(wanted, current, earlier) => {
      moved = try city_movement(city, current, earlier)
      :percent(rate) = moved.growth() else return none
      score_among(wanted, moved, rate)
    }
  }
}

proof fn score_is_true(city: City, scoring: Scoring, request: Request, results: Results) {
  require Scoring(request, results) returns made and made == scoring

  spec expected = truth.contender(city, request, results)
  claim if score_of(city, scoring) returns found { (found is none) == (expected is none) }
  claim if score_of(city, scoring) returns some(score) {
    expected == truth.as_contender(Entry { city: city.name, score })
  }
}

// Returns the cities that take part in a tag's ranking, in the table's order.
pub fn entries(request: Request, results: Results) -> List<Entry> {
  claim if succeeds { truth.as_field(result) == truth.field(request, results) }

  claim if succeeds { truth.has_distinct_names(result) }

  scoring = Scoring(request, results)
  var ranked = List<Entry>()
  for _, city in results.cities {
    proof score_is_true(city, scoring, request, results)
    if score_of(city, scoring) is some(score) { ranked.push(Entry { city: city.name, score }) }
  }

  ranked
}

// Returns where the tag's city is among the entries, or none if it takes no part in that ranking.
pub fn find_city(ranked: [Entry], request: Request, results: Results) -> Size? {
  proved require truth.as_field(ranked) == truth.field(request, results)
  claim if succeeds {
    (result is none) == (truth.own_contender(request, results) is none)
  }

  claim if succeeds and result is some(at) {
    at < ranked.size and truth.own_contender(request, results) == truth.as_contender(ranked[at])
  }

  name = request.get("city") else fail Problem("this needs city=")
  city = results.city(name)
  ranked.find_where(entry => entry.city == city.name)
}

// Returns the names of the cities at the place that a tag asks for.
pub fn holders(request: Request, results: Results) -> List<Text> {
  claim if succeeds { result == truth.holders(request, results) }

  end = End.from_name(request.get("from") else "top") else fail Problem("from= is top or bottom")
  number = (request.get("place") else "1").to_int() else fail Problem("place= is a number")
  place = Place.of(number) else fail Problem("place= starts at 1")
  ranked = entries(request, results)
  proof truth.holders_agree(ranked, ranked, place, end)
  ranking.holders(ranked, place, end).map(entry => entry.city)
}
