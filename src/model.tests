// Compares a refreshed commentary with one that's worked out directly from small numbers.
import ./refresh
import ./results { Results }
import ./word_list { WordList }

const english: Str = embed "../words/en.txt"

// With so few values, ties, zeros and losses are common.
type Centavos = Int where -1 <= it <= 4
data Sales { october: Centavos, november: Centavos }
type Cities = List<Sales> where 1 <= it.size <= 4
type By = total | change | growth
type Among = all | up | down

// Every base divides 1200, so this is exact.
fn growth_in_1200ths(sales: Sales) -> Int {
  1200 * (sales.november - sales.october) / sales.october
}

fn score(sales: Sales, basis: By, among: Among) -> Int? {
  change = sales.november - sales.october
  if basis is :total { return sales.november }
  if (among is :up and change <= 0) or (among is :down and change >= 0) { return none }
  if basis is :growth and sales.october <= 0 { return none }

  value = if basis is :change { change } else { growth_in_1200ths(sales) }
  if among is :down { -value } else { value }
}

fn pesos(centavos: Int) -> Text {
  "{if centavos < 0 { "-" } else { "" }}$0.{centavos.abs().zero_pad(2)}"
}

fn growth_text(october: Int, november: Int) -> Text {
  if october < 0 { return "from a negative base" }
  if october == 0 {
    return if november == 0 { "at zero" } else { "from zero" }
  }

  tenths = (2000 * (november - october).abs() + october) / (2 * october)
  "{if november < october { "-" } else { "" }}{(tenths / 10).with_commas()}.{tenths % 10}%"
}

// Returns what one tag says after a refresh. The cities are called C0, C1 and so on.
fn says(cities: [Sales], attributes: Str, body: Str) -> Text {
  var csv_text = "month,other,sales,city\n"
  for index, sales in cities {
    csv_text.add("2026-11,7,{pesos(sales.november).replace("$", "")},C{index}\n")
    csv_text.add("2026-10,8.125,{pesos(sales.october).replace("$", "")},C{index}\n")
  }

  text = "<fig {attributes} month=2026-11 measure=sales>{body}</fig>"
  refreshed = refresh.commentary(text, Results.parse(csv_text), WordList.parse(english))
  refreshed.text.trim_suffix("</fig>").cut('>').1 else panic("the tag is still there")
}

test "figures, directions and flags match the model" (cities: Cities, is_one_city: Bool) {
  (scope, included) = if is_one_city { ("city=C0", cities[..1]) } else { ("", cities[..]) }
  (october, november) = (included.sum(city => city.october), included.sum(city => city.november))
  direction = if november > october { "up" } else if november < october { "down" } else { "flat" }

  expect says(cities, "total {scope}", "$9.99") == pesos(november)
  expect says(cities, "change {scope}", "$9.99") == pesos(november - october)
  expect says(cities, "growth {scope}", "9.9%") == growth_text(october, november)
  for word in ["up", "down", "flat"] {
    expect says(cities, "direction {scope}", word) == direction
    expect says(cities, "why {scope} assumes={word}", "so")
      == if word == direction { "so" } else { "[CHECK] so" }
  }
}

test "rankings match the model" (cities: Cities, basis: By, among: Among, is_top: Bool) {
  ranking = if basis is :total { "" } else { "by={basis.name} among={among.name}" }
  (end, adjective) = if is_top { ("top", "largest") } else { ("bottom", "smallest") }
  scores = cities.map(city => score(city, basis, among))
  in_order = scores.filter_map(each => each).sorted_by(each => if is_top { -each } else { each })

  var rank_of_first = "[CHECK]"
  for position, ordinal in ["", "second ", "third ", "fourth "] {
    var names = List<Text>()
    for index, each in scores {
      if each is some(value) and in_order.find(value) == position { names.push("C{index}") }
    }

    (listed, verb): (Text, Text) = match names {
      [] => ("[CHECK]", "[CHECK]")
      [only] => (only, "was")
      else => ("{names[..names.size - 1].join(", ")} and {names[names.size - 1]} (tied)", "were")
    }

    place = "{ranking} from={end} place={position + 1}"
    expect says(cities, "cities {place}", "C0") == listed
    expect says(cities, "tie {place}", "was") == verb
    if names.has("C0") {
      rank_of_first = "{if names.size > 1 { "joint " } else { "" }}{ordinal}{adjective}"
    }
  }

  expect says(cities, "rank city=C0 {ranking}", adjective) == rank_of_first
  expect says(cities, "why city=C0 {ranking} assumes={end}", "so")
    == if rank_of_first == adjective { "so" } else { "[CHECK] so" }
}
