// The table of results, which has a row for each city and month, and a column for each measure.
import big { Integer }
import csv
import text_search
import time { YearMonth }
import unicode
import ./period { Period }
import ./problem { Problem }

// An amount is none if its cell isn't a number, which only matters if a tag needs it.
type Row { line: Int, amounts: List<Integer?> }

pub type City { pub readonly name: Text, rows: Map<YearMonth, Row> = Map() }
pub type Measure { pub readonly name: Text, column: Size, decimal_mark: Ascii }

// Amounts are whole numbers of a unit that's small enough for the table's most precise cell.
pub type Results {
  pub readonly cities: Map<Text, City>,
  pub readonly units_per_peso: Integer,
  measures: List<Measure>,
}
  // So no two cities have the same name.
  claim are_keyed_by_name(@cities)
  // So a plain column always has a value.
  claim @units_per_peso.value() > 0

spec fn are_keyed_by_name(cities: Map<Text, City>) -> Bool {
  every key, city in cities { name_key(city.name) returns _ and name_key(city.name) == key }
}

const total_words: List<Text> = [
  "total", "totals", "totales", "subtotal", "subtotals", "subtotales",
]

const word_breaks = ascii_set_where(c => not c.is_letter())

// Names match whatever their case, accents and spacing, so Merida is Mérida.
pub fn name_key(name: Str) -> Text { text_search.fold(unicode.words(name).join(" ")) }

pub fn Results.parse(text: Str) -> Results {
  sheet = read_sheet(text) catch e { fail Problem("{e.kind.message()}").at(e.line) }
  city_column = sheet.column("city", "ciudad")
  month_column = sheet.column("month", "mes")
  var measures = List<Measure>()
  for column, name in sheet.headings {
    if column == city_column or column == month_column or name.is_empty() { continue }
    measures.push(Measure { name, column, decimal_mark: sheet.decimal_mark })
  }

  places = sheet.most_places()
  var cities = Map<Text, City>()
  for (line, cells) in sheet.rows {
    amounts = cells.map(cell => parse_amount(cell, sheet.decimal_mark, places))
    add_row(edit cities, cells[city_column], cells[month_column], Row { line, amounts }) catch e {
      fail e.at(line)
    }
  }

  if cities.is_empty() { fail Problem("the table has no rows") }
  Results { cities, measures, units_per_peso: Integer.from_int(10).pow(places) }
}

fn add_row(edit cities: Map<Text, City>, name: Str, month_text: Str, take row: Row) {
  claim if are_keyed_by_name(old cities) { are_keyed_by_name(cities) }

  key = name_key(name)

  // A name is written into the commentary, where < or > could make a tag.
  if key.is_empty() or name.has('<') or name.has('>') or name.has_controls() {
    fail Problem("\"{name}\" can't be a city's name")
  }

  if key.split_in(word_breaks).any(word => total_words.has(word)) {
    fail Problem("remove this total, or its cities will count twice")
  }

  month =
    YearMonth.parse(month_text) else fail Problem("\"{month_text}\" isn't a month such as 2026-11")
  edit city = cities.get_or_insert(key, City { name })
  if city.rows.get(month) is some(earlier) {
    fail Problem("{name} already has a row for {month}, on line {earlier.line}")
  }

  city.rows[month] = row
}

pub spec fn Results.city_called(self, name: Str) -> City? { @cities.get(name_key(name)) }

pub fn Results.city(self, name: Str) -> read City {
  from self
  claim if succeeds { @city_called(name) is some(city) and identical(city, result) }

  @cities.get(name_key(name)) else fail Problem("the results have no city called \"{name}\"")
}

// Each name is a city of the table, and each city of the table is named.
pub spec fn Results.has_exactly(self, names: [Text]) -> Bool {
  (every name in names { @city_called(name) is not none })
    and (every key, _ in @cities {
      any name in names { name_key(name) == key }
    })
}

// Returns a problem for each city that's only in the table, or only in her list.
pub fn Results.mismatches(self, listed: [Text]) -> List<Problem> {
  claim result.is_empty() == @has_exactly(listed)

  keys = Set.of(listed.map(name => name_key(name)))
  var problems = List<Problem>()
  for key, city in @cities {
    if not keys.has(key) { problems.push(unlisted(city.name)) }
  }

  for name in listed {
    if not @cities.has(name_key(name)) { problems.push(lost(name)) }
  }

  problems
}

fn unlisted(name: Str) -> Problem {
  Problem("\"{name}\" isn't under [cities]; list it, or remove its rows from the results")
}

fn lost(name: Str) -> Problem {
  Problem("the results have no row for \"{name}\"; add its rows, or remove it from [cities]")
}

// The name can be left out if the table has only one measure.
pub spec fn Results.measure_called(self, name: Str?) -> Measure? {
  wanted = name else return if @measures.size == 1 { @measures[0] } else { none }
  key = name_key(wanted)
  @measures.first_where(measure => measure.name == key)
}

pub fn Results.measure(self, name: Str?) -> Measure {
  claim if succeeds { @measure_called(name) == result }

  choices = @measures.map(measure => measure.name).join(", ")
  some(wanted) = name else {
    [only] = @measures else fail Problem("this needs measure=, with one of: {choices}")
    return only
  }

  @measures.first_where(measure => measure.name == name_key(wanted))
    else fail Problem("the results have no measure called \"{wanted}\", only: {choices}")
}

// The number in one cell of the table, if there is one.
pub spec fn City.cell(self, measure: Measure, month: YearMonth) -> Int? {
  row = try @rows.get(month)
  amount = try row.amounts.get(measure.column)
  (try amount).value()
}

pub spec fn City.has_every_cell(self, measure: Measure, period: Period) -> Bool {
  every month in period.months() { @cell(measure, month) is not none }
}

pub spec fn City.sum(self, measure: Measure, period: Period) -> Int {
  period.months().sum(month => @cell(measure, month) else 0)
}

pub spec fn Results.sum(self, measure: Measure, period: Period) -> Int {
  @cities.values().sum(city => city.sum(measure, period))
}

// A missing row isn't taken for zero, since it may just not have arrived yet.
fn City.amount(self, measure: Measure, month: YearMonth) -> Integer {
  claim succeeds == (@cell(measure, month) is not none)
  claim if succeeds { @cell(measure, month) == result.value() }

  row = @rows.get(month)
    else fail Problem("the results have no row for {@name} in {month}; add one, even if it's 0")
  row.amounts[measure.column] else {
    example = "1234{Char(measure.decimal_mark)}56"
    fail Problem("{measure.name} on line {row.line} of the results isn't a number like {example}")
  }
}

pub fn City.total(self, measure: Measure, period: Period) -> Integer {
  claim succeeds == @has_every_cell(measure, period)
  claim if succeeds { result.value() == @sum(measure, period) }

  var total = Integer.from_int(0)
  for month in period.months() { total = total.add(@amount(measure, month)) }
  total
}

pub fn Results.total(self, measure: Measure, period: Period) -> Integer {
  claim succeeds == every _, city in @cities { city.has_every_cell(measure, period) }
  claim if succeeds { result.value() == @sum(measure, period) }

  var total = Integer.from_int(0)
  for _, city in @cities { total = total.add(city.total(measure, period)) }
  total
}

// A CSV file's trimmed cells. Each row comes with its line number.
type Sheet { headings: List<Text>, rows: List<(Int, List<Text>)>, decimal_mark: Ascii }

fn read_sheet(text: Str) -> Sheet {
  separator = csv.guess_separator(text)
  var reader = csv.named_reader(text, separator), rows = List<(Int, List<Text>)>()
  reader.rename_columns(name => name_key(name))
  while reader.next() {
    cells: List<Text> = reader.row.map(cell => copy unicode.trim(cell))
    if cells.any(cell => not cell.is_empty()) { rows.push((reader.line, cells)) }
  }

  // A spreadsheet separates with semicolons when the comma is its decimal mark.
  Sheet { headings: reader.names, rows, decimal_mark: if separator == ';' { ',' } else { '.' } }
}

fn Sheet.column(self, english: Str, spanish: Str) -> Size {
  @headings.find_where(heading => heading == english or heading == spanish)
    else fail Problem("the table needs a column called {english} or {spanish}")
}

fn Sheet.most_places(self) -> Size {
  var places: Size = 0
  for (_, cells) in @rows {
    for cell in cells {
      if split_number(cell, @decimal_mark) is some((_, decimals)) {
        places = max(places, decimals.size)
      }
    }
  }

  places
}

fn is_digits(text: Str) -> Bool {
  not text.is_empty() and text.bytes.all(byte => byte.is_digit())
}

// Returns a plain number's whole part, with any minus sign, and its decimals.
fn split_number(cell: Str, decimal_mark: Ascii) -> (Str, Str)? {
  (whole, decimals) = cell.cut(decimal_mark)
  if not is_digits(whole.trim_prefix("-")) or not is_digits(decimals else "0") { return none }
  (whole, decimals else "")
}

fn parse_amount(cell: Str, decimal_mark: Ascii, places: Size) -> Integer? {
  (whole, decimals) = try split_number(cell, decimal_mark)
  Integer.parse_decimal(whole + decimals.pad_end(places, '0'))
}
