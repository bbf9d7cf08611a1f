// Compares a refreshed commentary with one that's worked out directly from small numbers.
import ./refresh
import ./results { Results }
import ./word_list { WordList }

const english: Str = embed "../words/en.txt"
const month_names: List<Text> = ["2026-08", "2026-09", "2026-10", "2026-11", "2026-12", "2027-01"]

// Without its needs rows, the list has words for every ranking, even with among=all.
const for_any_ranking: Text =
  english.lines().filter(line => not line.starts_with("needs")).join("\n")

// With so few values, ties, zeros and losses are common.
type Centavos = Int where -1 <= it <= 4
data Sales { by_month: [Centavos; 6] }
type Cities = List<Sales> where 1 <= it.size <= 4
type By = total | change | growth
type Among = all | up | down

type Month = Int where 0 <= it <= 5
data Span { first: Month, last: Month } where first <= last

// The table reaches back far enough for the period before any of these.
data Periods { current: Span, vs: Span? } where current.first >= 3

// With `has_defaults`, the tag leaves its month and measure to a defaults tag.
data World { cities: Cities, periods: Periods, has_defaults: Bool }

fn Span.text(self) -> Text {
  if @first == @last { month_names[@first] } else { "{month_names[@first]}..{month_names[@last]}" }
}

fn Periods.vs_attribute(self) -> Text {
  span = @vs else return ""
  is_even = span.last - span.first == @current.last - @current.first
  if is_even { "vs={span.text()}" } else { "vs={span.text()} uneven" }
}

fn Sales.during(self, first: Int, last: Int) -> Int {
  var total = 0
  for month in first..=last { total += @by_month[month] }
  total
}

fn Sales.current(self, periods: Periods) -> Int {
  @during(periods.current.first, periods.current.last)
}

fn Sales.earlier(self, periods: Periods) -> Int {
  if periods.vs is some(span) { return @during(span.first, span.last) }
  length = periods.current.last - periods.current.first + 1
  @during(periods.current.first - length, periods.current.first - 1)
}

// Every base that a city can have, from 1 to 24, divides this, so growth in these units is exact.
const growth_units = 5_354_228_880

fn score(sales: Sales, periods: Periods, basis: By, among: Among) -> Int? {
  (earlier, current) = (sales.earlier(periods), sales.current(periods))
  change = current - earlier
  if basis is :total { return current }
  if (among is :up and change <= 0) or (among is :down and change >= 0) { return none }
  if basis is :growth and earlier <= 0 { return none }

  value = if basis is :change { change } else { growth_units * change / earlier }
  if among is :down { -value } else { value }
}

fn pesos(centavos: Int) -> Text {
  "{if centavos < 0 { "-" } else { "" }}$0.{centavos.abs().zero_pad(2)}"
}

fn growth_text(earlier: Int, current: Int) -> Text {
  if earlier < 0 { return "from a negative base" }
  if earlier == 0 {
    return if current == 0 { "at zero" } else { "from zero" }
  }

  tenths = (2000 * (current - earlier).abs() + earlier) / (2 * earlier)
  "{if current < earlier { "-" } else { "" }}{(tenths / 10).with_commas()}.{tenths % 10}%"
}

// The real program's inputs for one world.
type Inputs { results: Results, words: WordList, defaults: Text, own: Text }

// The cities are called C0, C1 and so on.
fn World.inputs(self) -> Inputs {
  var csv_text = "month,other,sales,city\n"
  for index, sales in @cities {
    for month, centavos in reverse sales.by_month {
      csv_text.add("{month_names[month]},8.125,{pesos(centavos).replace("$", "")},C{index}\n")
    }
  }

  scope = "month={@periods.current.text()} measure=sales"
  Inputs {
    results: Results.parse(csv_text),
    words: WordList.parse(for_any_ranking),
    defaults: if @has_defaults { scope } else { "month=2026-09 measure=other" },
    own: if @has_defaults { "" } else { scope },
  }
}

// Returns what one tag says after a refresh. It also checks that a flag is reported exactly when
// the text shows one.
fn Inputs.says(self, attributes: Str, body: Str) -> Text {
  start = "<fig defaults {@defaults}></fig>"
  text = "{start}<fig {attributes} {@own}>{body}</fig>"
  refreshed = refresh.commentary(text, @results, @words)
  said = refreshed.text.trim_prefix(start).trim_suffix("</fig>").cut('>').1
    else panic("the tag is still there")
  expect refreshed.updates.map(update => update.flag is not none)
    == [false, said.contains("[CHECK]")]
  said
}

test "figures, directions and flags match the model" (world: World, chosen: u8?) {
  (scope, included): (Text, List<Sales>) = match chosen.map(n => Int(n) % world.cities.size) {
    some(city) => ("city=C{city}", [world.cities[city]])
    none => ("", world.cities)
  }

  earlier = included.sum(city => city.earlier(world.periods))
  current = included.sum(city => city.current(world.periods))
  direction = if current > earlier { "up" } else if current < earlier { "down" } else { "flat" }
  compared = "{scope} {world.periods.vs_attribute()}"
  inputs = world.inputs()

  expect inputs.says("total {scope}", "$9.99") == pesos(current)
  expect inputs.says("change {compared}", "$9.99") == pesos(current - earlier)
  expect inputs.says("change {compared} unsigned", "$9.99") == pesos((current - earlier).abs())
  expect inputs.says("growth {compared}", "9.9%") == growth_text(earlier, current)
  expect inputs.says("growth {compared} unsigned", "9.9%")
    == growth_text(earlier, current).trim_prefix("-")
  for word in ["up", "down", "flat"] {
    expect inputs.says("direction {compared}", word) == direction
    expect inputs.says("why {compared} assumes={word}", "so")
      == if word == direction { "so" } else { "[CHECK] so" }
  }
}

test "rankings match the model" (world: World, basis: By, among: Among, is_top: Bool) {
  compared = "by={basis.name} among={among.name} {world.periods.vs_attribute()}"
  ranking = if basis is :total { "" } else { compared }
  (end, adjective) = if is_top { ("top", "largest") } else { ("bottom", "smallest") }
  scores = world.cities.map(city => score(city, world.periods, basis, among))
  in_order = scores.filter_map(each => each).sorted_by(each => if is_top { -each } else { each })
  inputs = world.inputs()

  var ranks = List.filled(scores.size, copy "[CHECK]")
  for position, ordinal in ["", "second ", "third ", "fourth "] {
    var holders = List<Int>()
    for index, each in scores {
      if each is some(value) and in_order.find(value) == position { holders.push(index) }
    }

    names = holders.map(index => "C{index}")
    (listed, verb): (Text, Text) = match names {
      [] => ("[CHECK]", "[CHECK]")
      [only] => (only, "was")
      else => ("{names[..names.size - 1].join(", ")} and {names[names.size - 1]} (tied)", "were")
    }

    place = "{ranking} from={end} place={position + 1}"
    expect inputs.says("cities {place}", "C0") == listed
    expect inputs.says("tie {place}", "was") == verb
    for index in holders {
      ranks[index] = "{if holders.size > 1 { "joint " } else { "" }}{ordinal}{adjective}"
    }
  }

  for index, rank in ranks {
    expect inputs.says("rank city=C{index} {ranking}", adjective) == rank
    expect inputs.says("why city=C{index} {ranking} assumes={end}", "so")
      == if rank == adjective { "so" } else { "[CHECK] so" }
  }
}
