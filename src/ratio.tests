import ./refresh { Refreshed, Refused }
import ./results { Results }
import ./word_list { WordList }

const english: Str = embed "../words/en.txt"
const her_rows = """
  [ratios]
  margin  | Profit  | SALES | percent
  markup  | profit  | sales | amount
  returns | refunds | sales | percent
  """

// Each row gives a city's profit and sales in October and in November, as in "A 1/5 2/8".
fn results_of(rows: [Str]) -> Results {
  var text = "city,month,profit,sales\n"
  for row in rows {
    [city, october, november] = row.words().list() else panic("a row has three words")
    text.add("{city},2026-10,{october}\n{city},2026-11,{november}\n".replace("/", ","))
  }

  Results.parse(text)
}

const defaults = "<fig defaults month=2026-11 measure=MÁRGIN></fig>"

// This also checks that a second refresh changes nothing.
fn run(text: Str, rows: [Str], more_words: Str = "") -> Refreshed {
  (results, words) = (results_of(rows), WordList.parse("{english}{her_rows}\n{more_words}"))
  once = refresh.commentary(defaults + text, results, words)
  expect refresh.commentary(once.text, results, words).text == once.text
  once
}

fn Refreshed.source(self) -> Text { @text.trim_prefix(defaults) }
fn Refreshed.visible(self) -> Text { @updates[1..].map(update => update.after.body).join(", ") }
fn Refreshed.flags(self) -> List<Text> { @updates.filter_map(update => update.flag) }

fn refusal(text: Str, rows: [Str] = ["A 1/5 2/8"]) -> Text {
  _ = run(text, rows) catch Refused(refused) { return refused.problems[0].message }
  "accepted"
}

const margin_tags =
  "<fig direction>Grew</fig><fig change>+5 bps</fig><fig growth>(2%)</fig><fig total>9.0%</fig>"

test "both columns are added up over the cities and months, and only then divided" {
  rows = ["A 180/900 105/500", "B 5/100 45/750"]
  expect run(margin_tags, rows).visible() == "Shrank, -650 bps, (35%), 12.0%"
  expect run("<fig total city=B month=2026-10..2026-11>9.00%</fig>", rows).visible() == "5.88%"
  expect run(margin_tags, ["A 20/100 42/200"]).visible() == "Grew, +100 bps, 5%, 21.0%"
}

test "a city with no ratio still counts towards all cities" {
  expect run("<fig total>1%</fig>", ["A 0/1 30/100", "B 0/1 -10/0", "C 0/1 0/-20"]).visible()
    == "25%"
}

test "a ratio beats a column of the same name, but its parts are columns" {
  text = "<fig total measure=profit>1%</fig><fig total>1%</fig>"
  expect run(text, ["A 1/5 2/8"], "profit | profit | sales | percent").visible() == "25%, 25%"
}

test "a missing column or number is refused only if a tag needs it" {
  expect refusal("<fig total measure=returns>1%</fig>")
    == `the results have no measure called "refunds", only: profit, sales`

  rows = [each("A /5 2/8", "A /0 2/8", "A 1/ 2/8", "A /5 2/0")]
  expect refusal("<fig total>1%</fig><fig cities></fig>", rows) == "accepted"
  expect refusal(each("<fig change>1 pp</fig>", "<fig cities by=change among=all></fig>"), rows)
    .ends_with("on line 2 of the results isn't a number like 1234.56")
}

test "each figure takes one style, whether or not there's a ratio" {
  (attributes, right) = each(
    ("total", "1%"),
    ("change", "1 pp"),
    ("growth", "1%"),
    ("total measure=markup", "$1"),
    ("change measure=markup", "$1"),
    ("growth measure=markup", "1%"),
  )

  (style, rows) = (each("$1", "1%", "1 pp"), [each("A 1/5 2/8", "A 1/0 2/0")])
  expect (refusal("<fig {attributes}>{style}</fig>", rows) == "accepted") == (style == right)
}

test "a mistake isn't hidden behind the flag" {
  text = each(
    "<fig direction>soared</fig>",
    "<fig change unsigned>+1 pp</fig>",
    "<fig growth unsigned>+1%</fig>",
    "<fig total measure=markup>$1.250</fig>",
  )

  expect refusal(text) != "accepted"
  expect refusal(text, ["A 1/0 2/0"]) == refusal(text)
}

test "with no ratio a tag becomes the flag, and then returns in her style" {
  flagged = run(margin_tags, [each("A 1/5 2/0", "A 1/5 -2/-8", "A 0/0 0/0")])
  expect flagged.visible() == "[CHECK], [CHECK], [CHECK], [CHECK]"
  expect flagged.flags() == List.filled(4, copy no_ratio)

  launched = run(flagged.source(), ["A 1/0 2/8"])
  expect launched.visible() == "[CHECK], [CHECK], [CHECK], 25.0%"
  expect run(launched.source(), ["A 1/5 2/8"]).text == run(margin_tags, ["A 1/5 2/8"]).text
}

test "her own 'From zero' comes back after the flag" {
  text = "<fig growth>From zero</fig>"
  flagged = run(text, ["A 0/0 2/8"])
  expect flagged.visible() == "[CHECK]"
  expect run(flagged.source(), ["A 0/5 2/8"]).source() == text
}

test "no premise about a direction holds without a ratio" {
  assumed = each("up", "down", "flat")
  expect run("<fig why assumes={assumed}>so</fig>", [each("A 0/0 0/0", "A 0/0 1/5")]).flags()
    == ["this explanation assumes {assumed}, but {no_ratio}"]
}

test "a ranking by total doesn't use the earlier period, unless its words assume a move" {
  rows = ["A 0/0 1/2", "B 1/9 1/3", "C 1/1 9/0"]
  expect run("<fig rank city=A>lowest</fig><fig rank city=C>highest</fig>", rows).visible()
    == "second lowest, [CHECK]"

  rising = "[rank from top]\nassumes | up\ntop riser | joint top riser"
  expect run("<fig rank city=A>top riser</fig>", rows, rising).flags()
    == ["\"top riser\" assumes up, but {no_ratio}"]
}

fn share_of_profit(kind: Str, city: Str, body: Str) -> Text {
  "<fig {kind} share measure=profit city={city}>{body}</fig>"
}

test "a share may be negative or over 100%" {
  text = share_of_profit("total", "A", "1%") + share_of_profit("total", "B", "1%")
  expect run(text, ["A 0/0 50/0", "B 0/0 -10/0"]).visible() == "125%, -25%"
}

test "a city can grow and still lose share" {
  text = share_of_profit("direction", "A", "rose") + share_of_profit("change", "A", "1 bp")
  expect run(text, ["A 1/0 2/0", "B 1/0 6/0"]).visible() == "fell, -2,500 bps"
}

test "nobody has a share of nothing, or of a loss" {
  text = share_of_profit("total", "A", "1%") + "<fig cities share measure=profit>A</fig>"
  expect run(text, ["A 0/0 5/0", "B 0/0 {each(-5, -6)}/0"]).visible() == "[CHECK], [CHECK]"
}

test "a share needs every city's number, and can't be of a ratio" {
  expect refusal(share_of_profit("total", "A", "1%"), ["A 1/1 1/1", "B 1/1 /1"])
    == "profit on line 5 of the results isn't a number like 1234.56"
  expect refusal(
    "<fig {each("total city=A", "cities", "growth city=A measure=markup")} share>1%</fig>"
  ) == "a share needs measure= to be a column, and not a ratio"
}

// With so few values, zeros and losses are common.
type Amount = Int where -1 <= it <= 3
data Row { amounts: [Amount; 4] }

fn rows_of(rows: [Row]) -> List<Text> {
  var lines = List<Text>()
  for index, row in rows {
    [a, b, c, d] = row.amounts
    lines.push("C{index} {a}/{b} {c}/{d}")
  }

  lines
}

test "a ratio that comes and goes leaves no trace" (first: [Row; 2], last: [Row; 2]) {
  text = margin_tags
    + "<fig change unsigned>by 2 percentage points</fig><fig total measure=markup>($1200.5)</fig>"
    + "<fig rank city=C0>Highest</fig><fig why assumes=flat> so</fig>"
    + share_of_profit("change", "C1", "−1000 basis points")
  adjusted = run(text, rows_of(first)).source()
  expect run(adjusted, rows_of(last)).visible() == run(text, rows_of(last)).visible()
}
