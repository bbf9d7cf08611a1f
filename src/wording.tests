// Figures, growth and direction words, and how a tag keeps her style.
import unicode
import server/scenarios { read_file, write_file }
import ./helpers {
  Table, defaults, english, refreshed, refusals, revenue_rose, spanish, table_of, visible,
}
import ./main { command, expect_refusal, expect_report, short_list, with_tool }

fn capitalized(phrase: Str) -> Text { phrase[..1].upper_ascii() + phrase[1..] }

test "a total is for one city or all, and for one month or several" {
  rows = ["A 100 1000.4", "B 200 2000.4"]
  expect refreshed("Was $1, is <fig total>$1</fig>.", rows) == "Was $1, is <fig total>$3,001</fig>."
  expect refreshed("<fig total city=b>$1</fig>", rows) == "<fig total city=b>$2,000</fig>"
  expect refreshed("<fig total month=2026-10..2026-11>$1.0k</fig>", rows)
    == "<fig total month=2026-10..2026-11>$3.3k</fig>"
}

test "the word list sets the decimal mark" {
  with_comma = spanish.replace("| point", "| comma")
  expect visible(refreshed("<fig total>$1.000,00</fig>", ["A 0 1234.5"], with_comma)) == "$1.234,50"
}

test "a figure has a sign unless it's marked unsigned" {
  text = "<fig growth>2%</fig> <fig change>$2</fig> <fig change unsigned>$2</fig>"
  expect visible(refreshed(text, ["A 200 150"])) == "-25% -$50 $50"
}

test "points are refused for pesos and for growth" {
  expect refusals("<fig {each("total", "change")}>1 pp</fig>")
    == [`1: this tag is for pesos, but "1 pp" is in points`]
  expect refusals("<fig growth>5 bps</fig>") == [`1: "5 bps" isn't a percentage`]
}

test "$1.250 millones isn't read as one and a quarter million" with scenarios {
  results = "city,month,revenue\nBogotá,2026-11,980000000\n"
  with_tool("{defaults}\n<fig total>$1.250 millones</fig>\n", results, spanish, () => {
    expect_refusal(
      `note.md:2: "$1.250 millones" has three decimals, which could be read as thousands; `
        + "change the word list's decimal mark, or use more or fewer decimals"
    )
  })
}

test "the direction word and the growth follow the unrounded data" {
  expect visible(refreshed(revenue_rose, ["A 200 150"])) == "Revenue fell by 25.0%"
  expect visible(refreshed(revenue_rose, ["A 200 199.9999999"])) == "Revenue fell by 0.0%"
  expect visible(refreshed(revenue_rose, ["A 0.1 0.3", "B 0.2 0"])) == "Revenue was flat by 0.0%"
}

test "growth from zero is given in words, and the percentage comes back with the base" {
  expect visible(refreshed(revenue_rose, ["A 0 150"])) == "Revenue rose from zero"
  expect visible(refreshed(revenue_rose, ["A 5 0", "B -5 0"])) == "Revenue was flat at zero"
  expect visible(refreshed(revenue_rose, ["A -10 -5"])) == "Revenue rose from a negative base"
  expect refreshed(refreshed(revenue_rose, ["A 0 102"]), ["A 100 102"]) == revenue_rose
}

test "her own 'from zero' needs a format only once there's a percentage" {
  text = "<fig growth>from zero</fig>"
  expect refreshed(text, ["A 0 1"]) == text
  expect refusals(text) == [`1: this is a percentage now, so add a format such as like="1.0%"`]
}

test "her own 'From zero' keeps its capital" {
  expect refreshed("<fig growth>From zero</fig>", ["A 0 1"]) == "<fig growth>From zero</fig>"
}

test "a Spanish verb keeps its number and its capital, even by way of a shared word" {
  text = "<fig direction>Crecieron</fig>"
  flat = refreshed(text, ["A 5 5"], spanish)
  expect visible(flat) == "Se mantuvieron"
  expect refreshed(flat, ["A 5 4"], spanish) == "<fig direction>Cayeron</fig>"
}

test "a movement that can't be worded truthfully is refused" {
  expect refusals("<fig direction>soared</fig>")
    == [`1: "soared" isn't in the word list under [direction]`]
  expect refusals("<fig growth>$5</fig>") == [`1: "$5" isn't a percentage`]
  expect refusals("<fig growth unsigned>+5%</fig>")
    == ["1: an unsigned figure can't have a plus sign"]
  expect refusals("<fig growth unsigned=no>5%</fig>") == ["1: unsigned takes no value"]
}

test "a style is remembered while the figure can't show it" {
  original = "<fig total>($1200)</fig>"
  adjusted = refreshed(original, ["A 0 5"])
  expect adjusted == `<fig total like="($1200)">$5</fig>`
  expect refreshed(adjusted, ["A 0 -1200"]) == original
}

test "taking out a like= leaves the attributes on each side of it apart" {
  expect refreshed(`<fig total month=2026-11 like="$5"city=A>$1</fig>`, ["A 1 2"])
    == "<fig total month=2026-11 city=A>$2</fig>"
}

test "a style is remembered if the new figure couldn't be read as an example" {
  expect refreshed("<fig total>MXN-$5</fig>", ["A 0 2"]) == `<fig total like="MXN-$5">MXN$2</fig>`
}

test "her own words come back, even by way of one that two rows share" {
  needs =
    english.lines().first_where(line => line.starts_with("needs")) else panic("largest has one")
  rows = "[tie]\nheaded | shared the lead\n[rank from top]\n{needs}\nbiggest | joint largest"
  text = "<fig tie>headed</fig> <fig rank city=A>biggest</fig>"
  tied = refreshed(text, ["A 0 5", "B 0 5"], "{english}\n{rows}")
  expect visible(tied) == "shared the lead joint largest"
  expect refreshed(tied, ["A 0 6", "B 0 5"], "{english}\n{rows}") == text
}

test "each tag gains a like= while it can't show her style, and then loses it" with scenarios {
  note = """
    {defaults}
    León made <fig total city=León>($1,200)</fig>, a move of <fig growth city=León>4.0%</fig>.
    PUEBLA <fig direction city=Puebla>GREW</fig>: <fig change city=Puebla>+$5</fig>.
    """

  words = "{short_list}\n[direction]\nrose | fell | was flat\ngrew | shrank | was flat"
  with_tool(note, table_of(["León -1000 2500.50", "Puebla 100 100"]), words, () => {
    expect_report(command, 0, """
      line 2: ($1,200) → $2,501
      line 2: 4.0% → from a negative base
      line 3: GREW → WAS FLAT
      line 3: +$5 → $0
      4 updated, 0 flagged
      """)

    expect read_file("note.md") == """
      {defaults}
      León made <fig total city=León like="($1,200)">$2,501</fig>, a move of <fig growth city=León like="4.0%">from a negative base</fig>.
      PUEBLA <fig direction city=Puebla like="GREW">WAS FLAT</fig>: <fig change city=Puebla like="+$5">$0</fig>.
      """

    write_file("results.csv", table_of(["León 1000 -2500.50", "Puebla 100 100.01"]))
    expect_report(command, 0, """
      line 2: $2,501 → ($2,501)
      line 2: from a negative base → -350.1%
      line 3: WAS FLAT → GREW
      line 3: $0 → +$0
      4 updated, 0 flagged
      """)

    expect read_file("note.md")
      == note.replace("1,200", "2,501").replace("4.0%", "-350.1%").replace("+$5", "+$0")
  })
}

test "every phrase from the word list is written with her capitals" (amounts: Table) {
  for (attributes, phrase) in [
    ("direction city=A", "held steady"),
    ("rank city=A", "second largest"),
    ("tie", "led"),
    ("growth city=Z", "from a negative base"),
  ] {
    rows = amounts.rows() + ["Z {min(amounts.amounts[0], 0)} {amounts.amounts[1]}"]
    lower = visible(refreshed("<fig {attributes}>{phrase}</fig>", rows))
    for (hers, expected) in [
      (unicode.upper(phrase), unicode.upper(lower)),
      (capitalized(phrase), capitalized(lower)),
    ] {
      expect visible(refreshed("<fig {attributes}>{hers}</fig>", rows)) == expected
    }
  }
}
