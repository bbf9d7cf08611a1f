// Reads the writer's word list, by the rules of each of its [sections].
import ./figure { Notation, Scale, Unit }
import ./flag { Flag }
import ./movement { Direction }
import ./outline { Outline, Row }
import ./phrases { DirectionWords, NoRateWords, RankWords, Sense, TieWords, key }
import ./problem { Problem }
import ./ranking { Basis, End }
import ./ratio { Ratio }
import ./results { name_key }
import ./setting { Settings }

// Each Map of words leads from a phrase's key to the first set of words that has that phrase.
pub data WordList {
  notation: Notation,
  conjunction: Text,
  tie_note: Text,
  flag: Flag,
  no_rate: NoRateWords,
  directions: Map<Text, DirectionWords>,
  ties: Map<Text, TieWords>,
  ranks: Map<Text, RankWords>,
  cities: List<Text>,        // if there are any, the table has to have just these
  ratios: Map<Text, Ratio>,  // by the name_key of each name
}

// `is_written` means that a section's words go into the commentary. Her cities and ratios are only
// matched. A ranking has the `end` that its places are counted from.
table Heading      | text: Str            | is_written: Bool | end: End? {
  settings         | "[settings]"         | true             | none
  cities           | "[cities]"           | false            | none
  ratios           | "[ratios]"           | false            | none
  percent          | "[percent]"          | true             | none
  points           | "[points]"           | true             | none
  units            | "[units]"            | true             | none
  labels           | "[labels]"           | true             | none
  direction        | "[direction]"        | true             | none
  tie              | "[tie]"              | true             | none
  rank_from_top    | "[rank from top]"    | true             | :top
  rank_from_bottom | "[rank from bottom]" | true             | :bottom
}

type Section { heading: Heading, rows: List<Row> }

pub fn WordList.parse(text: Str) -> WordList {
  (sections, settings) = read_sections(Outline.parse(text))
  WordList {
    notation: Notation {
      marks: settings.marks(),
      units: read_units(sections),
      labels: cells_under(sections, :labels),
      articles: settings.articles(),
    },
    conjunction: settings.value(:conjunction),
    tie_note: settings.value(:tied),
    flag: settings.value(:flag),
    no_rate: NoRateWords {
      from_zero: settings.no_rate(:from_zero),
      still_zero: settings.no_rate(:still_zero),
      from_negative: settings.no_rate(:from_negative),
    },
    directions: read_directions(rows_under(sections, :direction)),
    ties: read_ties(rows_under(sections, :tie)),
    ranks: read_ranks(sections),
    cities: cells_under(sections, :cities),
    ratios: read_ratios(rows_under(sections, :ratios)),
  }
}

// Checks each row in the file's order, so that of two malformed lines, the earlier is reported.
fn read_sections(take outline: Outline) -> (List<Section>, Settings) {
  if outline.untitled.first_where(row => not is_comment(row)) is some(row) {
    check_cells(row, is_written: true)
    fail row.problem("this comes before the first [section]")
  }

  var sections = List<Section>(), settings = Settings()
  for block in take outline.blocks {
    heading = Heading.all.first_where(known => known.text == block.title)
      else fail Problem("there's no section called {block.title}").at(block.line)
    var rows = take block.rows
    rows.retain(row => not is_comment(row, in_ranking: heading.end is not none))
    for row in rows {
      // A setting's own check comes first, so that a mistake in its row is reported by its name.
      if heading is :settings { settings.add(row) }
      check_cells(row, heading.is_written)
    }

    sections.push(Section { heading, rows })
  }

  (sections, settings)
}

// In a ranking, #2 is a place. Skipping its row would move all the later places up.
fn is_comment(row: Row, in_ranking: Bool = false) -> Bool {
  start = row.cells[0]
  start.starts_with("#") and not (in_ranking and start.get(1) is some('0'..='9'))
}

fn check_cells(row: Row, is_written: Bool) {
  // These have a meaning in the commentary and its tags, but a table may have them in its names.
  if is_written and row.cells.any(cell => cell.has('<') or cell.has('>') or cell.has('"')) {
    fail row.problem(`a word can't contain <, > or "`)
  }

  if row.cells.has("") { fail row.problem("a word is missing") }
}

fn rows_under(sections: [Section], heading: Heading) -> List<Row> {
  sections.filter(section => section.heading == heading).flat_map(section => section.rows)
}

fn cells_under(sections: [Section], heading: Heading) -> List<Text> {
  rows_under(sections, heading).flat_map(row => row.cells)
}

fn read_ratios(rows: [Row]) -> Map<Text, Ratio> {
  var ratios = Map<Text, Ratio>()
  for row in rows {
    [name, dividend, divisor, form] = row.cells
      else fail row.problem("expected: name | column | divided by column | percent or amount")
    if form is not "percent" | "amount" { fail row.problem("a ratio is percent or amount") }
    if ratios.has(name_key(name)) { fail row.problem("\"{name}\" is already a ratio") }
    ratios[name_key(name)] = Ratio { dividend, divisor, is_percent: form == "percent" }
  }

  ratios
}

fn read_units(sections: [Section]) -> List<Unit> {
  var units = cells_under(sections, :percent)
    .map(name => { Unit { singular: name, plural: name, dimension: :percent } })
  for row in rows_under(sections, :units) {
    [size, singular, plural] =
      row.cells else fail row.problem("expected: pesos | singular | plural")
    scale = Scale.of(whole_number(row, size)) else fail row.problem("a unit is at least 1 peso")
    add_unit(edit units, row, Unit { singular, plural, scale })
  }

  for row in rows_under(sections, :points) {
    [count, singular, plural] = row.cells
      else fail row.problem("expected: how many make a percentage point | singular | plural")
    per_point = Scale.of(whole_number(row, count))
      else fail row.problem("it takes at least 1 to make a percentage point")
    add_unit(edit units, row, Unit { singular, plural, dimension: :points, per_point })
  }

  units
}

fn whole_number(row: Row, cell: Str) -> Int {
  cell.to_int() else fail row.problem("\"{cell}\" isn't a whole number")
}

fn add_unit(edit units: List<Unit>, row: Row, take added: Unit) {
  for name in [added.singular, added.plural] {
    if units.any(unit => unit.singular == name or unit.plural == name) {
      fail row.problem("\"{name}\" is already a unit")
    }
  }

  units.push(added)
}

// A phrase means what its column says, and in a ranking its end, place and sense count too.
data Meaning { column: Size, rank: (End, Size, Sense)? }

type Index<W> { words: Map<Text, W> = Map(), meanings: Map<Text, Meaning> = Map() }

// A phrase may be in several rows, but only with one meaning, or it could be swapped for a word
// that says the opposite.
fn Index.add<W: Copy + Owned>(edit self, row: Row, words: W, rank: (End, Size, Sense)? = none) {
  for column, phrase in row.cells {
    meaning = Meaning { column, rank: copy rank }
    if @meanings.get_or_insert(key(phrase), meaning) != meaning {
      fail row.problem("\"{phrase}\" is listed with two meanings")
    }

    if not @words.has(key(phrase)) { @words[key(phrase)] = words }
  }
}

fn read_directions(rows: [Row]) -> Map<Text, DirectionWords> {
  var index = Index<DirectionWords> {}
  for row in rows {
    [up, down, flat] = row.cells else fail row.problem("expected: up | down | unchanged")
    index.add(row, DirectionWords { up, down, flat })
  }

  index.words
}

fn tie_words(row: Row) -> TieWords {
  [sole, tied] = row.cells else fail row.problem("expected: alone | tied")
  if sole == tied { fail row.problem("a tie needs words of its own") }
  TieWords { sole, tied }
}

fn read_ties(rows: [Row]) -> Map<Text, TieWords> {
  var index = Index<TieWords> {}
  for row in rows { index.add(row, tie_words(row)) }
  index.words
}

// What a row of a ranking is for. If a mistyped needs or assumes row were taken for a place, it
// would move all the later ones down.
type Role = needs | assumes | mistyped | place

fn role_of(row: Row) -> Role {
  name = key(row.cells[0])
  if name == "needs" { return :needs }
  if name == "assumes" { return :assumes }

  ends_with_direction = Direction.from_name(key(row.cells[row.cells.size - 1])) is not none
  if ends_with_direction or row.cells.any(cell => cell.has('=')) { :mistyped } else { :place }
}

fn optional_row(rows: [(Role, Row)], role: Role) -> Row? {
  match rows.filter(((each, _)) => each == role) {
    [] => none
    [(_, row)] => row
    [_, (_, second), ..] => fail second.problem("this ranking has \"{role.name}\" twice")
  }
}

fn needed_bases(row: Row) -> List<Basis> {
  listed = row.cells[1..]
  needed = ranking.bases.filter(basis => listed.has(basis.attributes()))
  if listed.is_empty() or needed.size != listed.size {
    choices = ranking.bases.map(basis => basis.attributes()).join(" | ")
    fail row.problem("expected needs, and then some of: {choices}")
  }

  needed
}

fn assumed_direction(row: Row) -> Direction {
  if row.cells is [_, name] and Direction.from_name(name) is some(direction) { return direction }
  fail row.problem("expected assumes, and then up, down or flat")
}

fn read_sense(rows: [(Role, Row)]) -> Sense {
  var sense = Sense {}
  if optional_row(rows, :needs) is some(row) { sense.needs = needed_bases(row) }
  if optional_row(rows, :assumes) is some(row) { sense.assumes = assumed_direction(row) }
  sense
}

fn read_ranking(edit index: Index<RankWords>, section: Section, end: End) {
  rows = section.rows.map(row => (role_of(row), row))
  sense = read_sense(rows)
  var words = RankWords { end, sense, places: [] }, place_rows = List<Row>()
  for (role, row) in take rows {
    match role {
      :needs | :assumes => {}
      :mistyped => fail row.problem(
        `this isn't a place; expected a row such as "needs | by=growth among=up" or "assumes | up"`
      )
      :place => {
        words.places.push(tie_words(row))
        place_rows.push(row)
      }
    }
  }

  for place, row in place_rows { index.add(row, words, rank: (end, place, sense)) }
}

fn read_ranks(sections: [Section]) -> Map<Text, RankWords> {
  var index = Index<RankWords> {}
  for section in sections {
    if section.heading.end is some(end) { read_ranking(edit index, section, end) }
  }

  index.words
}
