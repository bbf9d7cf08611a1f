// Ratios and shares.
import ./helpers { english, flags, refreshed, refusals, visible }

const with_ratios = """
  {english}
  [ratios]
  margin  | Profit  | SALES | percent
  markup  | profit  | sales | amount
  returns | refunds | sales | percent

  """

const by_margin = "<fig defaults measure=MÁRGIN></fig>"

const margin_tags = "{by_margin}<fig direction>Grew</fig>, <fig change>+5 bps</fig>, "
  + "<fig growth>(2%)</fig>, <fig total>9.0%</fig>"

// With so few values, zeros and losses are common.
type Amount = Int where -1 <= it <= 3
data Row { amounts: [Amount; 4] }

fn rows_of(rows: [Row]) -> List<Text> {
  var lines = List<Text>()
  for index, row in rows {
    [a, b, c, d] = row.amounts
    lines.push("C{index} {a}/{b} {c}/{d}")
  }

  lines
}

fn share_of_profit(kind: Str, city: Str, body: Str) -> Text {
  "<fig {kind} share measure=profit city={city}>{body}</fig>"
}

test "both columns are added up over the cities and months, and only then divided" {
  rows = ["A 180/900 105/500", "B 5/100 45/750"]
  expect visible(refreshed(margin_tags, rows, with_ratios)) == "Shrank, -650 bps, (35%), 12.0%"
  expect visible(refreshed(margin_tags, ["A 20/100 42/200"], with_ratios))
    == "Grew, +100 bps, 5%, 21.0%"

  text = "{by_margin}<fig total city=B month=2026-10..2026-11>9.00%</fig>"
  expect visible(refreshed(text, rows, with_ratios)) == "5.88%"
}

test "a city with no ratio still counts towards all cities" {
  rows = ["A 0/1 30/100", "B 0/1 -10/0", "C 0/1 0/-20"]
  expect visible(refreshed("{by_margin}<fig total>1%</fig>", rows, with_ratios)) == "25%"
}

test "a ratio beats a column of the same name, but its parts are columns" {
  text = "{by_margin}<fig total measure=profit>1%</fig>, <fig total>1%</fig>"
  words = "{with_ratios}profit | profit | sales | percent"
  expect visible(refreshed(text, ["A 1/5 2/8"], words)) == "25%, 25%"
}

test "a missing column or number is refused only if a tag needs it" {
  expect refusals("{by_margin}<fig total measure=returns>1%</fig>", ["A 1/5 2/8"], with_ratios)
    == [`1: the results have no measure called "refunds", only: profit, sales`]

  rows = [each("A /5 2/8", "A /0 2/8", "A 1/ 2/8", "A /5 2/0")]
  expect refusals("{by_margin}<fig total>1%</fig><fig cities></fig>", rows, with_ratios).is_empty()

  comparing = each("<fig change>1 pp</fig>", "<fig cities by=change among=all></fig>")
  expect refusals(by_margin + comparing, rows, with_ratios) is [problem]
    and problem.ends_with("on line 2 of the results isn't a number like 1234.56")
}

test "each figure takes one style, whether or not there's a ratio" {
  (attributes, right) = each(
    ("total", "1%"),
    ("change", "1 pp"),
    ("growth", "1%"),
    ("total measure=markup", "$1"),
    ("change measure=markup", "$1"),
    ("growth measure=markup", "1%"),
  )

  (style, rows) = (each("$1", "1%", "1 pp"), [each("A 1/5 2/8", "A 1/0 2/0")])
  expect refusals("{by_margin}<fig {attributes}>{style}</fig>", rows, with_ratios).is_empty()
    == (style == right)
}

test "a mistake isn't hidden behind the flag" {
  tag = each(
    "<fig direction>soared</fig>",
    "<fig change unsigned>+1 pp</fig>",
    "<fig growth unsigned>+1%</fig>",
    "<fig total measure=markup>$1.250</fig>",
  )

  problems = refusals(by_margin + tag, ["A 1/5 2/8"], with_ratios)
  expect not problems.is_empty()
  expect refusals(by_margin + tag, ["A 1/0 2/0"], with_ratios) == problems
}

test "with no ratio a tag becomes the flag, and then returns in her style" {
  rows = [each("A 1/5 2/0", "A 1/5 -2/-8", "A 0/0 0/0")]
  flagged = refreshed(margin_tags, rows, with_ratios)
  expect visible(flagged) == "[CHECK], [CHECK], [CHECK], [CHECK]"
  expect flags(margin_tags, rows, with_ratios) == List.filled(4, copy no_ratio)

  launched = refreshed(flagged, ["A 1/0 2/8"], with_ratios)
  expect visible(launched) == "[CHECK], [CHECK], [CHECK], 25.0%"
  expect refreshed(launched, ["A 1/5 2/8"], with_ratios)
    == refreshed(margin_tags, ["A 1/5 2/8"], with_ratios)
}

test "her own 'From zero' comes back after the flag" {
  text = "{by_margin}<fig growth>From zero</fig>"
  flagged = refreshed(text, ["A 0/0 2/8"], with_ratios)
  expect visible(flagged) == "[CHECK]"
  expect refreshed(flagged, ["A 0/5 2/8"], with_ratios) == text
}

test "no premise about a direction holds without a ratio" {
  assumed = each("up", "down", "flat")
  text = "{by_margin}<fig why assumes={assumed}>so</fig>"
  expect flags(text, [each("A 0/0 0/0", "A 0/0 1/5")], with_ratios)
    == ["this explanation assumes {assumed}, but {no_ratio}"]
}

test "a ranking by total doesn't use the earlier period, unless its words assume a move" {
  rows = ["A 0/0 1/2", "B 1/9 1/3", "C 1/1 9/0"]
  text = "{by_margin}<fig rank city=A>lowest</fig>, <fig rank city=C>highest</fig>"
  expect visible(refreshed(text, rows, with_ratios)) == "second lowest, [CHECK]"

  rising = "{with_ratios}[rank from top]\nassumes | up\ntop riser | joint top riser"
  expect flags("{by_margin}<fig rank city=A>top riser</fig>", rows, rising)
    == ["\"top riser\" assumes up, but {no_ratio}"]
}

test "a share may be negative or over 100%" {
  text = "{share_of_profit("total", "A", "1%")}, {share_of_profit("total", "B", "1%")}"
  expect visible(refreshed(text, ["A 0/0 50/0", "B 0/0 -10/0"], with_ratios)) == "125%, -25%"
}

test "a city can grow and still lose share" {
  text = "{share_of_profit("direction", "A", "rose")}, {share_of_profit("change", "A", "1 bp")}"
  expect visible(refreshed(text, ["A 1/0 2/0", "B 1/0 6/0"], with_ratios)) == "fell, -2,500 bps"
}

test "nobody has a share of nothing, or of a loss" {
  text = "{share_of_profit("total", "A", "1%")}, <fig cities share measure=profit>A</fig>"
  expect visible(refreshed(text, ["A 0/0 5/0", "B 0/0 {each(-5, -6)}/0"], with_ratios))
    == "[CHECK], [CHECK]"
}

test "a share needs every city's number, and can't be of a ratio" {
  expect refusals(share_of_profit("total", "A", "1%"), ["A 1/1 1/1", "B 1/1 /1"], with_ratios)
    == ["1: profit on line 5 of the results isn't a number like 1234.56"]

  attributes = each("total city=A", "cities", "growth city=A measure=markup")
  expect refusals("{by_margin}<fig {attributes} share>1%</fig>", ["A 1/5 2/8"], with_ratios)
    == ["1: a share needs measure= to be a column, and not a ratio"]
}

test "a ratio that comes and goes leaves no trace" (first: [Row; 2], last: [Row; 2]) {
  text = [
    margin_tags,
    "<fig change unsigned>by 2 percentage points</fig>, <fig total measure=markup>($1200.5)</fig>",
    "<fig rank city=C0>Highest</fig>, <fig why assumes=flat> so</fig>",
    share_of_profit("change", "C1", "−1000 basis points"),
  ].join(", ")

  adjusted = refreshed(text, rows_of(first), with_ratios)
  expect visible(refreshed(adjusted, rows_of(last), with_ratios))
    == visible(refreshed(text, rows_of(last), with_ratios))
}
