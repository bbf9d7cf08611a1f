// Says what a tag is about, straight from its attributes and the table's cells. Only claims use
// this. It repeats facts.stet and quantity.stet on purpose, so that one slip can't change both.
import ./fraction { Fraction }
import ./movement { Direction, Movement }
import ./period { Period }
import ./ranking { Basis, End, Entry, ties, true_place }
import ./request { Request }
import ./results { City, Results }

pub spec fn own_period(request: Request) -> Period? { Period.parse(try request.get("month")) }

pub spec fn compared_period(request: Request) -> Period? {
  text = request.get("vs") else return (try own_period(request)).previous()
  Period.parse(text)
}

// Periods of different lengths are never compared unless the tag says so.
pub spec fn compares_fairly(request: Request) -> Bool {
  own = own_period(request) else return true
  other = compared_period(request) else return true
  own.length() == other.length() or request.get("uneven") is not none
}

// A column over a period, in one city or else in all of them.
spec fn sum_of(column: Str?, city: City?, period: Period, results: Results) -> Int? {
  measure = try results.measure_called(column)
  if city is some(one) { one.sum(measure, period) } else { results.sum(measure, period) }
}

// There's no ratio if the divisor is zero or less.
pub spec data Quotient { dividend: Int, divisor: Int }

// What the tag measures, in one city or else in all of them.
pub spec fn value(city: City?, period: Period, request: Request, results: Results) -> Quotient? {
  is_share = request.get("share") is not none
  if request.ratio is some(ratio) {
    if is_share { return none }
    factor = if ratio.is_percent { 100 } else { 1 }
    return Quotient {
      dividend: factor * (try sum_of(ratio.dividend, city, period, results)),
      divisor: try sum_of(ratio.divisor, city, period, results),
    }
  }

  own = try sum_of(request.get("measure"), city, period, results)
  if not is_share {
    return Quotient { dividend: own, divisor: results.units_per_peso.value() }
  }

  whole = try sum_of(request.get("measure"), none, period, results)
  Quotient { dividend: 100 * own, divisor: whole }
}

pub spec fn own_value(period: Period, request: Request, results: Results) -> Quotient? {
  name = request.get("city") else return value(none, period, request, results)
  city = try results.city_called(name)
  value(city, period, request, results)
}

pub spec fn current(request: Request, results: Results) -> Quotient? {
  own_value(try own_period(request), request, results)
}

pub spec fn earlier(request: Request, results: Results) -> Quotient? {
  own_value(try compared_period(request), request, results)
}

pub spec fn is_value(found: Fraction?, expected: Quotient?) -> Bool {
  exact = expected else return false
  fraction = found else return exact.divisor <= 0
  fraction.numerator.value() == exact.dividend and fraction.denominator.value() == exact.divisor
}

// Two values, as dividends over one divisor.
pub spec data Move { before: Int, now: Int, divisor: Int }

pub spec fn move_between(before: Quotient, now: Quotient) -> Move? {
  if before.divisor <= 0 or now.divisor <= 0 { return none }
  if before.divisor == now.divisor {
    return Move { before: before.dividend, now: now.dividend, divisor: now.divisor }
  }

  Move {
    before: before.dividend * now.divisor,
    now: now.dividend * before.divisor,
    divisor: before.divisor * now.divisor,
  }
}

pub spec fn movement(request: Request, results: Results) -> Move? {
  move_between(try earlier(request, results), try current(request, results))
}

pub spec fn is_move(found: Movement?, expected: Move?) -> Bool {
  moved = found else return expected is none
  expected == Move {
    before: moved.earlier.value(),
    now: moved.current.value(),
    divisor: moved.denominator.value(),
  }
}

// One of the two periods that the tag compares has no ratio.
pub spec fn lacks_a_ratio(request: Request, results: Results) -> Bool {
  current(request, results) is some(now)
    and earlier(request, results) is some(before)
    and (now.divisor <= 0 or before.divisor <= 0)
}

pub spec fn has_moved(direction: Direction, request: Request, results: Results) -> Bool {
  movement(request, results) is some(moved) and match direction {
    :up => moved.now > moved.before
    :down => moved.now < moved.before
    :flat => moved.now == moved.before
  }
}

pub spec fn basis(request: Request) -> Basis? {
  by = request.get("by") else "total"
  if by == "total" { return :total }

  name = try request.get("among")
  if name != "up" and name != "down" and name != "all" { return none }
  among: Direction? = if name == "up" { :up } else if name == "down" { :down } else { none }
  if by == "change" { :change(among) } else if by == "growth" { :growth(among) } else { none }
}

// A city that takes part in a ranking. Its score is `numerator` over `denominator`.
pub spec data Contender { name: Text, numerator: Int, denominator: Int }

pub spec fn as_contender(entry: Entry) -> Contender {
  Contender {
    name: entry.city,
    numerator: entry.score.numerator.value(),
    denominator: entry.score.denominator.value(),
  }
}

pub spec fn as_field(entries: [Entry]) -> [Contender] { entries.map(entry => as_contender(entry)) }

pub spec fn has_distinct_names(ranked: [Entry]) -> Bool {
  every at, entry in ranked {
    every other in ranked[..at] { other.city != entry.city }
  }
}

// The change as a ranking counts it, or none if the city didn't move the way that it asks for.
spec fn move_among(among: Direction?, moved: Int) -> Int? {
  match among {
    none => moved
    some(:up) => if moved > 0 { moved } else { none }
    some(:down) => if moved < 0 { -moved } else { none }
    some(:flat) => if moved == 0 { 0 } else { none }
  }
}

pub spec fn contender(city: City, request: Request, results: Results) -> Contender? {
  // Only a real fraction is ever ranked.
  claim if result is some(ranked) { ranked.denominator > 0 }

  name = city.name
  now = try value(city, try own_period(request), request, results)
  if now.divisor <= 0 { return none }
  match try basis(request) {
    :total => Contender { name, numerator: now.dividend, denominator: now.divisor }
    :change(among) => {
      moved = try move_between(try value(city, try compared_period(request), request, results), now)
      change = try move_among(among, moved.now - moved.before)
      Contender { name, numerator: change, denominator: moved.divisor }
    }
    :growth(among) => {
      moved = try move_between(try value(city, try compared_period(request), request, results), now)
      if moved.before <= 0 { return none }
      change = try move_among(among, moved.now - moved.before)
      Contender { name, numerator: 100 * change, denominator: moved.before }
    }
  }
}

// All the cities in the tag's ranking, in the table's order.
pub spec fn field(request: Request, results: Results) -> [Contender] {
  results.cities.values().filter_map(city => contender(city, request, results))
}

// The tag's own city, if it takes part.
pub spec fn own_contender(request: Request, results: Results) -> Contender? {
  contender(try results.city_called(try request.get("city")), request, results)
}

pub spec fn is_ahead(a: Contender, b: Contender, end: End) -> Bool {
  lead = a.numerator * b.denominator - b.numerator * a.denominator
  if end is :top { lead > 0 } else { lead < 0 }
}

pub spec fn place(city: Contender, others: [Contender], end: End) -> Int {
  1 + others.count(other => is_ahead(other, city, end))
}

pub spec fn is_tied(city: Contender, others: [Contender]) -> Bool {
  any other in others {
    other.name != city.name and not is_ahead(other, city, :top) and not is_ahead(city, other, :top)
  }
}

// The names of the cities in the place that the tag asks for.
pub spec fn holders(request: Request, results: Results) -> [Text] {
  end = End.from_name(request.get("from") else "top") else return []
  wanted = (request.get("place") else "1").to_int() else return []
  cities = field(request, results)
  cities.filter(city => place(city, cities, end) == wanted).map(city => city.name)
}

// The tag's city takes part in its ranking, and is strictly ahead of every other that does.
pub spec fn leads_alone(end: End, request: Request, results: Results) -> Bool {
  own_contender(request, results) is some(city) and every other in field(request, results) {
    other.name == city.name or is_ahead(city, other, end)
  }
}

pub spec fn premise_holds(request: Request, results: Results) -> Bool {
  assumed = request.get("assumes") else return false
  if Direction.from_name(assumed) is some(direction) {
    return has_moved(direction, request, results)
  }

  End.from_name(assumed) is some(end) and leads_alone(end, request, results)
}

// These lemmas carry what ranking.stet claims of entries over to the definitions above.
pub proof fn places_agree(entries: [Entry], entry: Entry, end: End) {
  claim true_place(entries, entry, end) == place(as_contender(entry), as_field(entries), end)
}

pub proof fn ties_agree(entries: [Entry], index: Size) {
  require index < entries.size, has_distinct_names(entries)
  claim is_tied(as_contender(entries[index]), as_field(entries))
    == any at, other in entries { at != index and ties(other, entries[index]) }
}

pub proof fn holders_agree(some_entries: [Entry], entries: [Entry], wanted: Int, end: End) {
  claim some_entries
      .filter(entry => true_place(entries, entry, end) == wanted)
      .map(entry => entry.city)
    == as_field(some_entries)
      .filter(city => place(city, as_field(entries), end) == wanted)
      .map(city => city.name)

  if some_entries.last() is some(last) {
    places_agree(entries, last, end)
    holders_agree(some_entries[..some_entries.size - 1], entries, wanted, end)
  }
}
