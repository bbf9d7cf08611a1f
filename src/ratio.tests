// Ratios and shares: in tags, then through the whole command, and then in the word list.
import server/scenarios { write_file }
import ./helpers {
  Amount, defaults, english, least_settings, refreshed, refusals, spanish, visible, warnings,
}
import ./main { command, expect_refusal, expect_report, with_tool }
import ./word_list { WordList }

const with_ratios = """
  {english}
  [ratios]
  margin  | Profit  | SALES | percent
  markup  | profit  | sales | amount
  returns | refunds | sales | percent

  """

const by_margin = "<fig defaults measure=MÁRGIN></fig>"

const margin_tags = "{by_margin}<fig direction>Grew</fig>, <fig change>+5 bps</fig>, "
  + "<fig growth>(2%)</fig>, <fig total>9.0%</fig>"

data Row { amounts: [Amount; 4] }

fn rows_of(rows: [Row]) -> List<Text> {
  var lines = List<Text>()
  for index, row in rows {
    [a, b, c, d] = row.amounts
    lines.push("C{index} {a}/{b} {c}/{d}")
  }

  lines
}

fn share_of_profit(kind: Str, city: Str, body: Str) -> Text {
  "<fig {kind} share measure=profit city={city}>{body}</fig>"
}

const launch_words = """
  {least_settings}
  [percent]
  %
  [units]
  1000000 | million | million
  [labels]
  $
  [direction]
  rose | fell | was flat
  [tie]
  was | were
  [rank from top]
  highest | joint highest
  second highest | joint second highest
  third highest | joint third highest
  [ratios]
  margin | profit | revenue | percent
  average order | revenue | orders | amount
  refund rate | refunds | revenue | percent
  [points]
  1 | pp | pp
  1 | percentage point | percentage points
  100 | bp | bps
  """

// Mérida launched in November. The margin column is there to be ignored.
const launch = """
  city,month,revenue,profit,orders,margin
  León,2026-10,900000,180000,4500,20
  León,2026-11,500000,105000,2000,21
  Puebla,2026-10,100000,5000,800,5
  Puebla,2026-11,750000,45000,3000,6
  Mérida,2026-10,0,-10000,0,0
  Mérida,2026-11,250000,-30000,1400,-12
  """

test "both columns are added up over the cities and months, and only then divided" {
  rows = ["A 180/900 105/500", "B 5/100 45/750"]
  expect visible(refreshed(margin_tags, rows, with_ratios)) == "Shrank, -650 bps, (35%), 12.0%"
  expect visible(refreshed(margin_tags, ["A 20/100 42/200"], with_ratios))
    == "Grew, +100 bps, 5%, 21.0%"

  text = "{by_margin}<fig total city=B month=2026-10..2026-11>9.00%</fig>"
  expect visible(refreshed(text, rows, with_ratios)) == "5.88%"
}

test "a city with no ratio still counts towards all cities" {
  rows = ["A 0/1 30/100", "B 0/1 -10/0", "C 0/1 0/-20"]
  expect visible(refreshed("{by_margin}<fig total>1%</fig>", rows, with_ratios)) == "25%"
}

test "a ratio beats a column of the same name, but its parts are columns" {
  text = "{by_margin}<fig total measure=profit>1%</fig>, <fig total>1%</fig>"
  words = "{with_ratios}profit | profit | sales | percent"
  expect visible(refreshed(text, ["A 1/5 2/8"], words)) == "25%, 25%"
}

test "a missing column or number is refused only if a tag needs it" {
  expect refusals("{by_margin}<fig total measure=returns>1%</fig>", ["A 1/5 2/8"], with_ratios)
    == [`1: the results have no measure called "refunds", only: profit, sales`]

  rows = [each("A /5 2/8", "A /0 2/8", "A 1/ 2/8", "A /5 2/0")]
  expect refusals("{by_margin}<fig total>1%</fig><fig cities></fig>", rows, with_ratios).is_empty()

  comparing = each("<fig change>1 pp</fig>", "<fig cities by=change among=all></fig>")
  expect refusals(by_margin + comparing, rows, with_ratios) is [problem]
    and problem.ends_with("on line 2 of the results isn't a number like 1234.56")
}

test "each figure takes one style, whether or not there's a ratio" {
  (attributes, right) = each(
    ("total", "1%"),
    ("change", "1 pp"),
    ("growth", "1%"),
    ("total measure=markup", "$1"),
    ("change measure=markup", "$1"),
    ("growth measure=markup", "1%"),
  )

  (style, rows) = (each("$1", "1%", "1 pp"), [each("A 1/5 2/8", "A 1/0 2/0")])
  expect refusals("{by_margin}<fig {attributes}>{style}</fig>", rows, with_ratios).is_empty()
    == (style == right)
}

test "a mistake isn't hidden behind the flag" {
  tag = each(
    "<fig direction>soared</fig>",
    "<fig change unsigned>+1 pp</fig>",
    "<fig growth unsigned>+1%</fig>",
    "<fig total measure=markup>$1.250</fig>",
  )

  problems = refusals(by_margin + tag, ["A 1/5 2/8"], with_ratios)
  expect not problems.is_empty()
  expect refusals(by_margin + tag, ["A 1/0 2/0"], with_ratios) == problems
}

test "with no ratio a tag becomes the flag, and then returns in her style" {
  rows = [each("A 1/5 2/0", "A 1/5 -2/-8", "A 0/0 0/0")]
  flagged = refreshed(margin_tags, rows, with_ratios)
  expect visible(flagged) == "[CHECK], [CHECK], [CHECK], [CHECK]"
  expect warnings(margin_tags, rows, with_ratios) == List.filled(4, copy no_ratio)

  launched = refreshed(flagged, ["A 1/0 2/8"], with_ratios)
  expect visible(launched) == "[CHECK], [CHECK], [CHECK], 25.0%"
  expect refreshed(launched, ["A 1/5 2/8"], with_ratios)
    == refreshed(margin_tags, ["A 1/5 2/8"], with_ratios)
}

test "her own 'From zero' comes back after the flag" {
  text = "{by_margin}<fig growth>From zero</fig>"
  flagged = refreshed(text, ["A 0/0 2/8"], with_ratios)
  expect visible(flagged) == "[CHECK]"
  expect refreshed(flagged, ["A 0/5 2/8"], with_ratios) == text
}

test "no premise about a direction holds without a ratio" {
  assumed = each("up", "down", "flat")
  text = "{by_margin}<fig why assumes={assumed}>so</fig>"
  expect warnings(text, [each("A 0/0 0/0", "A 0/0 1/5")], with_ratios)
    == ["this explanation assumes {assumed}, but {no_ratio}"]
}

test "a ranking by total doesn't use the earlier period, unless its words assume a move" {
  rows = ["A 0/0 1/2", "B 1/9 1/3", "C 1/1 9/0"]
  text = "{by_margin}<fig rank city=A>lowest</fig>, <fig rank city=C>highest</fig>"
  expect visible(refreshed(text, rows, with_ratios)) == "second lowest, [CHECK]"

  rising = "{with_ratios}[rank from top]\nassumes | up\ntop riser | joint top riser"
  expect warnings("{by_margin}<fig rank city=A>top riser</fig>", rows, rising)
    == ["\"top riser\" assumes up, but {no_ratio}"]
}

test "a share may be negative or over 100%" {
  text = "{share_of_profit("total", "A", "1%")}, {share_of_profit("total", "B", "1%")}"
  expect visible(refreshed(text, ["A 0/0 50/0", "B 0/0 -10/0"], with_ratios)) == "125%, -25%"
}

test "a city can grow and still lose share" {
  text = "{share_of_profit("direction", "A", "rose")}, {share_of_profit("change", "A", "1 bp")}"
  expect visible(refreshed(text, ["A 1/0 2/0", "B 1/0 6/0"], with_ratios)) == "fell, -2,500 bps"
}

test "nobody has a share of nothing, or of a loss" {
  text = "{share_of_profit("total", "A", "1%")}, <fig cities share measure=profit>A</fig>"
  expect visible(refreshed(text, ["A 0/0 5/0", "B 0/0 {each(-5, -6)}/0"], with_ratios))
    == "[CHECK], [CHECK]"
}

test "a share needs every city's number, and can't be of a ratio" {
  expect refusals(share_of_profit("total", "A", "1%"), ["A 1/1 1/1", "B 1/1 /1"], with_ratios)
    == ["1: profit on line 5 of the results isn't a number like 1234.56"]

  attributes = each("total city=A", "cities", "growth city=A measure=markup")
  expect refusals("{by_margin}<fig {attributes} share>1%</fig>", ["A 1/5 2/8"], with_ratios)
    == ["1: a share needs measure= to be a column, and not a ratio"]
}

test "a ratio that comes and goes leaves no trace" (first: [Row; 2], last: [Row; 2]) {
  text = [
    margin_tags,
    "<fig change unsigned>by 2 percentage points</fig>, <fig total measure=markup>($1200.5)</fig>",
    "<fig rank city=C0>Highest</fig>, <fig why assumes=flat> so</fig>",
    share_of_profit("change", "C1", "−1000 basis points"),
  ].join(", ")

  adjusted = refreshed(text, rows_of(first), with_ratios)
  expect visible(refreshed(adjusted, rows_of(last), with_ratios))
    == visible(refreshed(text, rows_of(last), with_ratios))
}

test "a margin is a percentage, and changes in points" with scenarios {
  note = """
    <fig defaults month=2026-11 measure=Margin></fig>
    Margin <fig direction>rose</fig> <fig change unsigned>1.0 pp</fig> to <fig total>19.0%</fig>.
    That is <fig change>+100 bps</fig>, or <fig growth>5.0%</fig>.
    León gained <fig change city=León>2 percentage points</fig>.
    Over both months it was <fig total month=2026-10..2026-11>18.00%</fig>.
    """

  with_tool(note, launch, launch_words, () => {
    expect_report(command, 0, """
      line 2: rose → fell
      line 2: 1.0 pp → 9.5 pp
      line 2: 19.0% → 8.0%
      line 3: +100 bps → -950 bps
      line 3: 5.0% → -54.3%
      line 4: 2 percentage points → 1 percentage point
      line 5: 18.00% → 11.80%
      7 updated, 0 flagged
      """)
  })
}

test "an average order is an amount, and can be ranked" with scenarios {
  note = """
    <fig defaults month=2026-11 measure="average order"></fig>
    The average order was <fig total>$200.00</fig> (<fig change>+$1.00</fig>).
    <fig cities>León</fig> <fig tie>was</fig> first, <fig why city=León assumes=top>thanks to groceries</fig>.
    Mérida was <fig rank city=Mérida>second highest</fig>.
    """

  with_tool(note, launch, launch_words, () => {
    expect_report(command, 1, """
      line 2: $200.00 → $234.38
      line 2: +$1.00 → +$45.70
      line 3: León → León and Puebla (tied)
      line 3: was → were
      line 3: thanks to groceries → [CHECK] thanks to groceries
      line 3: FLAG: this explanation assumes top, but the city is tied
      line 4: second highest → third highest
      6 updated, 1 flagged
      """)
  })
}

test "a share is a percent ratio" with scenarios {
  note = """
    <fig defaults month=2026-11 measure=revenue></fig>
    León's share <fig direction share city=León>rose</fig> <fig change share city=León unsigned>1.000 pp</fig> to <fig total share city=León>91.0%</fig>.
    <fig cities share by=change among=up>León</fig> gained the most share.
    Mérida's share grew <fig growth share city=Mérida>10%</fig>.
    Its share of profit was <fig total share city=Mérida measure=profit>1%</fig>.
    """

  with_tool(note, launch, launch_words, () => {
    expect_report(command, 0, """
      line 2: rose → fell
      line 2: 1.000 pp → 56.667 pp
      line 2: 91.0% → 33.3%
      line 3: León → Puebla
      line 4: 10% → from zero
      line 5: 1% → -25%
      6 updated, 0 flagged
      """)
  })
}

test "a launch has no margin to compare with, until an adjustment gives it one" with scenarios {
  note = """
    <fig defaults month=2026-11 measure=margin></fig>
    Mérida's margin <fig direction city=Mérida>fell</fig> (<fig change city=Mérida>+10 bps</fig>) to <fig total city=Mérida>1.0%</fig>,
    <fig why city=Mérida assumes=up>as launch offers ended</fig>.
    Its gain was the <fig rank city=Mérida by=change among=up>second highest</fig>.
    The best gain was in <fig cities by=change among=up>Mérida</fig>.
    """

  with_tool(note, launch, launch_words, () => {
    expect_report(command, 1, """
      line 2: fell → [CHECK]
      line 2: FLAG: there is no ratio, as its divisor is zero or less
      line 2: +10 bps → [CHECK]
      line 2: FLAG: there is no ratio, as its divisor is zero or less
      line 2: 1.0% → -12.0%
      line 3: as launch offers ended → [CHECK] as launch offers ended
      line 3: FLAG: this explanation assumes up, but there is no ratio, as its divisor is zero or less
      line 4: second highest → [CHECK]
      line 4: FLAG: this city takes no part in that ranking
      line 5: Mérida → León and Puebla (tied)
      6 updated, 4 flagged
      """)

    write_file("results.csv", launch.replace(",0,-10000,0,0", ",40000,-10000,200,-25"))
    expect_report(command, 0, """
      line 2: [CHECK] → rose
      line 2: [CHECK] → +1,300 bps
      line 3: [CHECK] as launch offers ended → as launch offers ended
      line 4: [CHECK] → highest
      line 5: León and Puebla (tied) → Mérida
      5 updated, 0 flagged
      """)
  })
}

test "1/3 ties with 2/6, and beats 0.333333" with scenarios {
  note = """
    <fig defaults month=2026-11 measure=margin></fig>
    León's margin <fig direction city=León>rose</fig>, and Puebla's <fig direction city=Puebla>was flat</fig> (<fig change city=Puebla>0.1 pp</fig>).
    <fig cities>Puebla</fig> led, and Puebla was <fig rank city=Puebla>highest</fig>.
    Mérida's grew <fig growth city=Mérida>2.0%</fig>.
    """

  results = """
    city,month,revenue,profit
    León,2026-10,300,100
    León,2026-11,600,200
    Puebla,2026-10,3000000,1000000
    Puebla,2026-11,1000000,333333
    Mérida,2026-10,50,-5
    Mérida,2026-11,0.90,0.30
    """

  with_tool(note, results, launch_words, () => {
    expect_report("{command} --check", 1, """
      line 2: rose → was flat
      line 2: was flat → fell
      line 2: 0.1 pp → -0.0 pp
      line 3: Puebla → León and Mérida (tied)
      line 3: highest → third highest
      line 4: 2.0% → from a negative base
      6 out of date, 0 flagged
      """)
  })
}

test "a margin's change needs points, and a share needs a city" with scenarios {
  (tag, message) = each(
    (
      "<fig change measure=margin>1.0%</fig>",
      `this tag is for points, so "1.0%" needs a unit from [points] inside it`,
    ),
    ("<fig total share measure=revenue>10.0%</fig>", "a share needs city="),
  )

  with_tool("{defaults}\n{tag}", launch, launch_words, () => expect_refusal("note.md:2: {message}"))
}

test "a malformed or repeated unit of points is refused" {
  expect word_list.refusal("[points]\n" + each("1 | a", "1 | a | b | c"))
    == "2: expected: how many make a percentage point | singular | plural"
  expect word_list.refusal("[points]\n{each(0, -100)} | a | b")
    == "2: it takes at least 1 to make a percentage point"
  expect word_list.refusal("[points]\n0.01 | a | b") == `2: "0.01" isn't a whole number`
  expect word_list.refusal("[points]\n1 | a | {each("%", "million", "bps")}")
    .ends_with("is already a unit")
}

test "a ratio may name any columns" {
  rows = "Comisión  Media | Comisión | orders | amount\nlate | orders > 1 h | orders | percent"
  expect WordList.parse("{english}\n[ratios]\n{rows}").ratios == Map.of_pairs([
    ("comision media", Ratio { dividend: "Comisión", divisor: "orders", is_percent: false }),
    ("late", Ratio { dividend: "orders > 1 h", divisor: "orders", is_percent: true }),
  ])
}

test "a malformed or repeated ratio is refused" {
  expect word_list.refusal("[ratios]\n" + each("a | b | c", "a | b | c | percent | d"))
    == "2: expected: name | column | divided by column | percent or amount"
  expect word_list.refusal("[ratios]\na | | c | percent") == "2: a word is missing"
  expect word_list.refusal("[ratios]\na | b | c | %") == "2: a ratio is percent or amount"
  expect word_list.refusal("[ratios]\nmargen | b | c | percent\n[ratios]\nMÁRGEN | b | c | percent")
    == `4: "MÁRGEN" is already a ratio`
}

test "the shipped lists show [ratios] in a comment, which works without its marks" {
  text = each(english, spanish)
  expect WordList.parse(text).ratios.is_empty()

  (_, some(rest)) = text.cut_text("\n# [ratios]") else panic("the list shows the section")
  rows = rest.cut_text("\n\n").0.replace("\n# ", "\n")
  expect WordList.parse("{text}[ratios]{rows}").ratios.size == 2
}
