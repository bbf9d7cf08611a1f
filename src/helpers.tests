// What the tests of every rule share. The helpers that run the whole command are in main.tests.
import ./refresh { Refreshed, Refused }
import ./results { Results }
import ./word_list { WordList }

pub const english: Str = embed "../words/en.txt"
pub const spanish: Str = embed "../words/es.txt"

// The seven settings that every word list needs, on lines 2 to 8.
pub const least_settings = """
  [settings]
  decimal mark | point
  and | and
  tied | (tied)
  flag | [CHECK]
  from zero | from zero
  still zero | at zero
  from negative | from a negative base
  """

pub const defaults = "<fig defaults month=2026-11></fig>"

// Each row gives a city's sales in October and in November, as in "A 100 110", or its profit over
// its sales, as in "A 1/5 2/8".
pub fn table_of(rows: [Str]) -> Text {
  var text = if rows.any(row => row.has('/')) {
    "city,month,profit,sales\n"
  } else {
    "city,month,sales\n"
  }

  for row in rows {
    [city, october, november] = row.words().list() else panic("a row has three words")
    text.add("{city},2026-10,{october}\n{city},2026-11,{november}\n".replace("/", ","))
  }

  text
}

pub fn results_of(rows: [Str]) -> Results { Results.parse(table_of(rows)) }

// Refreshes a text about November, and checks that a second refresh changes nothing.
fn refresh_twice(text: Str, rows: [Str], word_list: Str) -> Refreshed {
  (results, words) = (results_of(rows), WordList.parse(word_list))
  once = refresh.commentary(defaults + text, results, words)
  expect refresh.commentary(once.text, results, words).text == once.text
  once
}

pub fn refreshed(text: Str, rows: [Str], word_list: Str = english) -> Text {
  refresh_twice(text, rows, word_list).text.trim_prefix(defaults)
}

// Returns what the report says after each FLAG.
pub fn warnings(text: Str, rows: [Str], word_list: Str = english) -> List<Text> {
  refresh_twice(text, rows, word_list).updates.filter_map(update => update.warning)
}

// Returns each problem's line and message, or nothing if the text is accepted.
pub fn refusals(text: Str, rows: [Str] = ["A 1 2"], word_list: Str = english) -> List<Text> {
  _ = refreshed(text, rows, word_list) catch Refused(refused) {
    return refused.problems.map(problem => "{problem.line else 0}: {problem.message}")
  }

  []
}

// Returns what a reader sees.
pub fn visible(text: Str) -> Text {
  text.split('<').map(part => part.cut('>').1 else part).join("")
}

// What may stand between a tag and a word beside it, and what sets the two apart.
pub const spaces: List<Text> = [" ", "\u{a0}", "&nbsp;", "&#160;", "&#x202f;", "\r\n  ", "\n> > "]

pub const new_blocks: List<Text> = [
  " | ", "|", "</td><td>", "\n\n", "\r\n>\r\n> ", "</p>\n<p>", "</li><li>", "\n* ", "\n- ",
]

// With so few values, ties, zeros and losses are common.
pub type Amount = Int where -1 <= it <= 3
pub data Table { amounts: [Amount; 6] }

pub fn Table.rows(self) -> List<Text> {
  [a, b, c, d, e, f] = @amounts.map(amount => amount * 700) else panic("there are six")
  ["A {a} {b}", "B {c} {d}", "C {e} {f}"]
}

pub table Gap | text: Str {
  nothing     | ""
  space       | " "
  tab         | "\t"
  hard        | "\u{a0}"
  line        | "\r\n  "
}

pub const revenue_rose = "Revenue <fig direction>rose</fig> <fig growth unsigned>by 2.0%</fig>"
