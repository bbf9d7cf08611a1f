// Compares a refreshed commentary with one that's worked out directly from small numbers.
import ./helpers { english }
import ./refresh
import ./results { Results }
import ./word_list { WordList }

const month_names: List<Text> = ["2026-08", "2026-09", "2026-10", "2026-11", "2026-12", "2027-01"]

// Without its needs rows, the list has words for every ranking, even with among=all.
const for_any_ranking: Text =
  english.lines().filter(line => not line.starts_with("needs")).join("\n")

const ratios = "[ratios]\nmargin | sales | base | percent\naverage | sales | base | amount"

// The last two columns are what follows the number in a total and in a change.
table Measured  | measure: Str | total_unit: Str | change_unit: Str {
  column        | "sales"      | ""              | ""
  amount_ratio  | "average"    | ""              | ""
  percent_ratio | "margin"     | "%"             | " pp"
  share         | "sales"      | "%"             | " pp"
}

// With so few values, ties, zeros and losses are common.
type Centavos = Int where -1 <= it <= 4
data Sales { by_month: [Centavos; 6], bases: [Centavos; 6] }
type Cities = List<Sales> where 1 <= it.size <= 4
type By = total | change | growth
type Among = all | up | down

type Month = Int where 0 <= it <= 5
data Span { first: Month, last: Month } where first <= last

// The table reaches back far enough for the period before any of these.
data Periods { current: Span, vs: Span? } where current.first >= 3

// With `has_defaults`, the tag leaves its month and measure to a defaults tag.
data World { cities: Cities, periods: Periods, has_defaults: Bool }

fn Span.text(self) -> Text {
  if @first == @last { month_names[@first] } else { "{month_names[@first]}..{month_names[@last]}" }
}

fn Periods.vs_attribute(self) -> Text {
  span = @vs else return ""
  is_even = span.last - span.first == @current.last - @current.first
  if is_even { "vs={span.text()}" } else { "vs={span.text()} uneven" }
}

fn Periods.earlier(self) -> Span {
  length = @current.last - @current.first + 1
  @vs else Span { first: @current.first - length, last: @current.first - 1 }
}

// These numbers are small enough to multiply as Ints.
data Rational { top: Int, bottom: Int } where bottom > 0

fn Rational.minus(self, other: Rational) -> Rational {
  Rational { top: @top * other.bottom - other.top * @bottom, bottom: @bottom * other.bottom }
}

// They're also so small that two round to the same float only if they're equal.
fn Rational.float(self) -> F64 { F64(@top) / F64(@bottom) }

// Writes it with two decimals, as pesos if there's no unit.
fn Rational.text(self, unit: Str) -> Text {
  hundredths = (200 * @top.abs() + @bottom) / (2 * @bottom)
  (sign, symbol) = (if @top < 0 { "-" } else { "" }, if unit == "" { "$" } else { "" })
  "{sign}{symbol}{(hundredths / 100).with_commas()}.{(hundredths % 100).zero_pad(2)}{unit}"
}

fn World.value(self, measured: Measured, included: [Sales], span: Span) -> Rational? {
  var sales = 0, base = 0, all_sales = 0
  for month in span.first..=span.last {
    sales += included.sum(city => Int(city.by_month[month]))
    base += included.sum(city => Int(city.bases[month]))
    all_sales += @cities.sum(city => Int(city.by_month[month]))
  }

  (top, bottom) = match measured {
    :column => (sales, 100)
    :amount_ratio => (sales, base)
    :percent_ratio => (100 * sales, base)
    :share => (100 * sales, all_sales)
  }

  if bottom > 0 { Rational { top, bottom } } else { none }
}

fn World.score(self, measured: Measured, city: Sales, basis: By, among: Among) -> F64? {
  current = try @value(measured, [city], @periods.current)
  if basis is :total { return current.float() }

  earlier = try @value(measured, [city], @periods.earlier())
  change = current.minus(earlier)
  if (among is :up and change.top <= 0) or (among is :down and change.top >= 0) { return none }
  if basis is :growth and earlier.top <= 0 { return none }

  value = if basis is :change {
    change
  } else {
    Rational { top: change.top * earlier.bottom, bottom: change.bottom * earlier.top }
  }

  if among is :down { -value.float() } else { value.float() }
}

fn pesos(centavos: Int) -> Text {
  "{if centavos < 0 { "-" } else { "" }}$0.{centavos.abs().zero_pad(2)}"
}

fn growth_text(earlier: Int, current: Int) -> Text {
  if earlier < 0 { return "from a negative base" }
  if earlier == 0 {
    return if current == 0 { "at zero" } else { "from zero" }
  }

  tenths = (2000 * (current - earlier).abs() + earlier) / (2 * earlier)
  "{if current < earlier { "-" } else { "" }}{(tenths / 10).with_commas()}.{tenths % 10}%"
}

// The real program's inputs for one world.
type Inputs { results: Results, words: WordList, defaults: Text, own: Text }

// The cities are called C0, C1 and so on.
fn World.inputs(self, measured: Measured) -> Inputs {
  var csv_text = "month,other,sales,base,city\n"
  for index, sales in @cities {
    for month, centavos in reverse sales.by_month {
      cells = "{pesos(centavos)},{pesos(sales.bases[month])}".replace("$", "")
      csv_text.add("{month_names[month]},8.125,{cells},C{index}\n")
    }
  }

  scope = "month={@periods.current.text()} measure={measured.measure}"
  share = if measured is :share { "share" } else { "" }
  Inputs {
    results: Results.parse(csv_text),
    words: WordList.parse("{for_any_ranking}\n{ratios}"),
    defaults: if @has_defaults { scope } else { "month=2026-09 measure=other" },
    own: if @has_defaults { share } else { "{scope} {share}" },
  }
}

// Returns what one tag says after a refresh. It also checks that a flag is reported exactly when
// the text shows one.
fn Inputs.says(self, attributes: Str, body: Str) -> Text {
  start = "<fig defaults {@defaults}></fig>"
  text = "{start}<fig {attributes} {@own}>{body}</fig>"
  refreshed = refresh.commentary(text, @results, @words)
  said = refreshed.text.trim_prefix(start).trim_suffix("</fig>").cut('>').1
    else panic("the tag is still there")
  expect refreshed.updates.map(update => update.warning is not none)
    == [false, said.contains("[CHECK]")]
  said
}

test "figures, directions and flags match the model" (world: World, chosen: u8?) {
  for measured in Measured.all {
    // A share has to name a city.
    expect_figures(world, measured, if measured is :share { chosen else 0 } else { chosen })
  }
}

fn expect_figures(world: World, measured: Measured, chosen: u8?) {
  (scope, included): (Text, List<Sales>) = match chosen.map(n => Int(n) % world.cities.size) {
    some(city) => ("city=C{city}", [world.cities[city]])
    none => ("", world.cities)
  }

  earlier = world.value(measured, included, world.periods.earlier())
  current = world.value(measured, included, world.periods.current)
  var change = "[CHECK]", growth = "[CHECK]", direction = "[CHECK]"
  if earlier is some(before) and current is some(now) {
    moved = now.minus(before)
    change = moved.text(measured.change_unit)
    growth = growth_text(before.top * now.bottom, now.top * before.bottom)
    direction = if moved.top > 0 { "up" } else if moved.top < 0 { "down" } else { "flat" }
  }

  compared = "{scope} {world.periods.vs_attribute()}"
  inputs = world.inputs(measured)
  stale = Rational { top: 999, bottom: 100 }

  expect inputs.says("total {scope}", stale.text(measured.total_unit))
    == (current?.text(measured.total_unit) else "[CHECK]")
  expect inputs.says("change {compared}", stale.text(measured.change_unit)) == change
  expect inputs.says("change {compared} unsigned", stale.text(measured.change_unit))
    == change.trim_prefix("-")
  expect inputs.says("growth {compared}", "9.9%") == growth
  expect inputs.says("growth {compared} unsigned", "9.9%") == growth.trim_prefix("-")
  for word in ["up", "down", "flat"] {
    expect inputs.says("direction {compared}", word) == direction
    expect inputs.says("why {compared} assumes={word}", "so")
      == if word == direction { "so" } else { "[CHECK] so" }
  }
}

test "rankings match the model" (world: World, basis: By, among: Among, is_top: Bool) {
  for measured in Measured.all { expect_rankings(world, measured, basis, among, is_top) }
}

fn expect_rankings(world: World, measured: Measured, basis: By, among: Among, is_top: Bool) {
  compared = "by={basis.name} among={among.name} {world.periods.vs_attribute()}"
  ranking = if basis is :total { "" } else { compared }
  (end, adjective) = if is_top { ("top", "largest") } else { ("bottom", "smallest") }
  scores = world.cities.map(city => world.score(measured, city, basis, among))
  in_order = scores.filter_map(each => each).sorted_by(each => if is_top { -each } else { each })
  inputs = world.inputs(measured)

  var ranks = List.filled(scores.size, copy "[CHECK]")
  for position, ordinal in ["", "second ", "third ", "fourth "] {
    var holders = List<Int>()
    for index, each in scores {
      if each is some(value) and in_order.find(value) == position { holders.push(index) }
    }

    names = holders.map(index => "C{index}")
    (listed, verb): (Text, Text) = match names {
      [] => ("[CHECK]", "[CHECK]")
      [only] => (only, "was")
      else => ("{names[..names.size - 1].join(", ")} and {names[names.size - 1]} (tied)", "were")
    }

    place = "{ranking} from={end} place={position + 1}"
    expect inputs.says("cities {place}", "C0") == listed
    expect inputs.says("tie {place}", "was") == verb
    for index in holders {
      ranks[index] = "{if holders.size > 1 { "joint " } else { "" }}{ordinal}{adjective}"
    }
  }

  for index, rank in ranks {
    expect inputs.says("rank city=C{index} {ranking}", adjective) == rank
    expect inputs.says("why city=C{index} {ranking} assumes={end}", "so")
      == if rank == adjective { "so" } else { "[CHECK] so" }
  }
}
