// Reads the writer's word list. It has [sections] of rows, whose cells are separated by bars.
import unicode
import ./article { Articles }
import ./figure { Marks, Notation, Scale, Unit }
import ./flag { Flag }
import ./movement { Direction }
import ./phrases { DirectionWords, NoPercentage, NoRateWords, RankWords, Sense, TieWords, key }
import ./problem { Problem }
import ./ranking { Basis, End }
import ./ratio { Ratio }
import ./results { name_key }

// Each Map of words leads from a phrase's key to the first set of words that has that phrase.
pub data WordList {
  notation: Notation,
  conjunction: Text,
  tie_note: Text,
  flag: Flag,
  no_rate: NoRateWords,
  directions: Map<Text, DirectionWords>,
  ties: Map<Text, TieWords>,
  ranks: Map<Text, RankWords>,
  cities: List<Text>,        // if there are any, the table has to have just these
  ratios: Map<Text, Ratio>,  // by the name_key of each name
}

table Heading      | text: Str {
  settings         | "[settings]"
  cities           | "[cities]"
  ratios           | "[ratios]"
  percent          | "[percent]"
  points           | "[points]"
  units            | "[units]"
  labels           | "[labels]"
  direction        | "[direction]"
  tie              | "[tie]"
  rank_from_top    | "[rank from top]"
  rank_from_bottom | "[rank from bottom]"
}

table SettingName | text: Str {
  decimal_mark    | "decimal mark"
  conjunction     | "and"
  tied            | "tied"
  flag            | "flag"
  from_zero       | "from zero"
  still_zero      | "still zero"
  from_negative   | "from negative"
  articles        | "articles"
}

type Row { line: Int, cells: List<Text> }
type Section { heading: Heading, rows: List<Row> = [] }

fn Row.problem(self, message: Str) -> Problem { Problem(message).at(@line) }

pub fn WordList.parse(text: Str) -> WordList {
  sections = read_sections(text)
  settings = rows_under(sections, :settings)
  WordList {
    notation: Notation {
      marks: read_marks(settings),
      units: read_units(sections),
      labels: cells_under(sections, :labels),
      articles: read_articles(settings),
    },
    conjunction: setting(settings, :conjunction).cells[1],
    tie_note: setting(settings, :tied).cells[1],
    flag: setting(settings, :flag).cells[1],
    no_rate: NoRateWords {
      from_zero: read_no_rate(settings, :from_zero),
      still_zero: read_no_rate(settings, :still_zero),
      from_negative: read_no_rate(settings, :from_negative),
    },
    directions: read_directions(rows_under(sections, :direction)),
    ties: read_ties(rows_under(sections, :tie)),
    ranks: read_ranks(sections),
    cities: cells_under(sections, :cities),
    ratios: read_ratios(rows_under(sections, :ratios)),
  }
}

fn read_sections(text: Str) -> List<Section> {
  var sections = List<Section>()
  for index, untrimmed in text.trim_prefix("\u{feff}").lines() {
    line = unicode.trim(untrimmed)
    if line.is_empty() or is_comment(line, sections.last()?.heading) { continue }

    row = Row { line: index + 1, cells: line.split('|').map(cell => copy unicode.trim(cell)) }
    if line.starts_with("[") {
      heading = Heading.all.first_where(known => known.text == line)
        else fail row.problem("there's no section called {line}")
      sections.push(Section { heading })
      continue
    }

    // A setting's own check comes first, so that a mistake in its row is reported by its name.
    if sections.last()?.heading is some(:settings) { row.check_setting() }

    // Words are written into the commentary and its tags, where these have a meaning. Her cities
    // and ratios are only matched, and a table may have such marks in its names.
    is_written = sections.last()?.heading is not some(:cities | :ratios)
    if is_written and (line.has('<') or line.has('>') or line.has('"')) {
      fail row.problem(`a word can't contain <, > or "`)
    }

    if row.cells.has("") { fail row.problem("a word is missing") }
    if sections.is_empty() { fail row.problem("this comes before the first [section]") }
    sections[sections.size - 1].rows.push(row)
  }

  sections
}

// In a ranking, #2 is a place. Skipping its row would move all the later places up.
fn is_comment(line: Str, under: Heading?) -> Bool {
  is_ranking = under is some(:rank_from_top | :rank_from_bottom)
  line.starts_with("#") and not (is_ranking and line.get(1) is some('0'..='9'))
}

fn rows_under(sections: [Section], heading: Heading) -> List<Row> {
  sections.filter(section => section.heading == heading).flat_map(section => section.rows)
}

fn cells_under(sections: [Section], heading: Heading) -> List<Text> {
  rows_under(sections, heading).flat_map(row => row.cells)
}

fn Row.check_setting(self) {
  if @is_articles() {
    _ = @articles()
  } else if not SettingName.all.any(name => name.text == @cells[0]) {
    names = SettingName.all.map(name => name.text).join(", ")
    fail @problem("this row is under [settings], which only has: {names}")
  }
}

fn setting(settings: [Row], name: SettingName) -> Row {
  [row] = settings.filter(each => each.cells[0] == name.text)
    else fail Problem("[settings] needs exactly one row for \"{name.text}\"")
  if row.cells.size != 2 { fail row.problem("expected: name | value") }
  row
}

fn read_marks(settings: [Row]) -> Marks {
  row = setting(settings, :decimal_mark)
  Marks.from_name(row.cells[1]) else fail row.problem("the decimal mark is point or comma")
}

fn read_no_rate(settings: [Row], name: SettingName) -> NoPercentage {
  row = setting(settings, name)
  NoPercentage.of(row.cells[1]) else fail row.problem("this can't have a digit or a percent sign")
}

// The row is optional, so it mustn't be passed over for a capital or a missing bar.
fn Row.is_articles(self) -> Bool { key(@cells[0]).cut(' ').0 == "articles" }

fn Row.articles(self) -> Articles {
  if @cells.map(cell => unicode.nfc(unicode.lower(cell))) is ["articles", first, second]
      and is_word(first)
      and is_word(second)
      and key(first) != key(second) {
    return Articles { first, second }
  }

  fail @problem("expected two different single words, as in: articles | a | an")
}

fn is_word(text: Str) -> Bool {
  not text.is_empty() and text.char_list().all(c => unicode.is_letter(c))
}

fn read_articles(settings: [Row]) -> Articles? {
  match settings.filter(row => row.is_articles()) {
    [] => none
    [row] => row.articles()
    [_, second, ..] => fail second.problem(`[settings] has "articles" twice`)
  }
}

fn read_ratios(rows: [Row]) -> Map<Text, Ratio> {
  var ratios = Map<Text, Ratio>()
  for row in rows {
    [name, dividend, divisor, form] = row.cells
      else fail row.problem("expected: name | column | divided by column | percent or amount")
    if form is not "percent" | "amount" { fail row.problem("a ratio is percent or amount") }
    if ratios.has(name_key(name)) { fail row.problem("\"{name}\" is already a ratio") }
    ratios[name_key(name)] = Ratio { dividend, divisor, is_percent: form == "percent" }
  }

  ratios
}

fn read_units(sections: [Section]) -> List<Unit> {
  var units = cells_under(sections, :percent)
    .map(name => { Unit { singular: name, plural: name, dimension: :percent } })
  for row in rows_under(sections, :units) {
    [size, singular, plural] =
      row.cells else fail row.problem("expected: pesos | singular | plural")
    scale = Scale.of(row.whole_number(size)) else fail row.problem("a unit is at least 1 peso")
    add_unit(edit units, row, Unit { singular, plural, scale })
  }

  for row in rows_under(sections, :points) {
    [count, singular, plural] = row.cells
      else fail row.problem("expected: how many make a percentage point | singular | plural")
    per_point = Scale.of(row.whole_number(count))
      else fail row.problem("it takes at least 1 to make a percentage point")
    add_unit(edit units, row, Unit { singular, plural, dimension: :points, per_point })
  }

  units
}

fn Row.whole_number(self, cell: Str) -> Int {
  cell.to_int() else fail @problem("\"{cell}\" isn't a whole number")
}

fn add_unit(edit units: List<Unit>, row: Row, take added: Unit) {
  for name in [added.singular, added.plural] {
    if units.any(unit => unit.singular == name or unit.plural == name) {
      fail row.problem("\"{name}\" is already a unit")
    }
  }

  units.push(added)
}

// A phrase means what its column says, and in a ranking its end, place and sense count too.
data Meaning { column: Size, rank: (End, Size, Sense)? }

type Index<W> { words: Map<Text, W> = Map(), meanings: Map<Text, Meaning> = Map() }

// A phrase may be in several rows, but only with one meaning, or it could be swapped for a word
// that says the opposite.
fn Index.add<W: Copy + Owned>(edit self, row: Row, words: W, rank: (End, Size, Sense)? = none) {
  for column, phrase in row.cells {
    meaning = Meaning { column, rank: copy rank }
    if @meanings.get_or_insert(key(phrase), meaning) != meaning {
      fail row.problem("\"{phrase}\" is listed with two meanings")
    }

    if not @words.has(key(phrase)) { @words[key(phrase)] = words }
  }
}

fn read_directions(rows: [Row]) -> Map<Text, DirectionWords> {
  var index = Index<DirectionWords> {}
  for row in rows {
    [up, down, flat] = row.cells else fail row.problem("expected: up | down | unchanged")
    index.add(row, DirectionWords { up, down, flat })
  }

  index.words
}

fn Row.tie_words(self) -> TieWords {
  [sole, tied] = @cells else fail @problem("expected: alone | tied")
  if sole == tied { fail @problem("a tie needs words of its own") }
  TieWords { sole, tied }
}

fn read_ties(rows: [Row]) -> Map<Text, TieWords> {
  var index = Index<TieWords> {}
  for row in rows { index.add(row, row.tie_words()) }
  index.words
}

fn optional_row(rows: [Row], name: Str) -> Row? {
  named = rows.filter(row => key(row.cells[0]) == name)
  if named is [_, second, ..] { fail second.problem("this ranking has \"{name}\" twice") }
  named.first()
}

fn Row.needed_bases(self) -> List<Basis> {
  listed = @cells[1..]
  needed = ranking.bases.filter(basis => listed.has(basis.attributes()))
  if listed.is_empty() or needed.size != listed.size {
    choices = ranking.bases.map(basis => basis.attributes()).join(" | ")
    fail @problem("expected needs, and then some of: {choices}")
  }

  needed
}

fn Row.assumed_direction(self) -> Direction {
  if @cells is [_, name] and Direction.from_name(name) is some(direction) { return direction }
  fail @problem("expected assumes, and then up, down or flat")
}

fn read_sense(rows: [Row]) -> Sense {
  var sense = Sense {}
  if optional_row(rows, "needs") is some(row) { sense.needs = row.needed_bases() }
  if optional_row(rows, "assumes") is some(row) { sense.assumes = row.assumed_direction() }
  sense
}

// If a mistyped needs or assumes row were taken for a place, it would move all the later ones down.
fn Row.place_words(self) -> TieWords {
  ends_with_direction = Direction.from_name(key(@cells[@cells.size - 1])) is not none
  if ends_with_direction or @cells.any(cell => cell.has('=')) {
    fail @problem(
      `this isn't a place; expected a row such as "needs | by=growth among=up" or "assumes | up"`
    )
  }

  @tie_words()
}

fn read_ranks(sections: [Section]) -> Map<Text, RankWords> {
  var index = Index<RankWords> {}
  for section in sections {
    if section.heading is not :rank_from_top | :rank_from_bottom { continue }
    end: End = if section.heading is :rank_from_top { :top } else { :bottom }
    sense = read_sense(section.rows)
    rows = section.rows.filter(row => key(row.cells[0]) is not "needs" | "assumes")
    words = RankWords { end, sense, places: rows.map(row => row.place_words()) }
    for place, row in rows { index.add(row, words, rank: (end, place, sense)) }
  }

  index.words
}
