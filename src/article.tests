// "A" and "an": inside a tag, then just before one, and then their row in the word list.
import big { Integer }
import server/scenarios { read_file, write_file }
import ./figure { Format, Style }
import ./fraction { Fraction }
import ./helpers {
  Table, defaults, english, new_blocks, refreshed, refusals, spaces, spanish, visible, warnings,
}
import ./main {
  by_revenue, command, expect_refusal, expect_report, short_list, two_cities, with_tool,
}
import ./ratio
import ./word_list { WordList }

// Returns the new text of a total's tag, which mustn't have needed a like=.
fn total_as(example: Str, amount: Str, word_list: Str = english) -> Text {
  text = refreshed("<fig total>{example}</fig>", ["A 0 {amount}"], word_list)
  expect text.starts_with("<fig total>")
  visible(text)
}

fn unsuited(word: Str) -> Text { "\"{word}\" before this tag doesn't suit its figure" }

const below_twenty = "zero one two three four five six seven eight nine ten eleven twelve thirteen "
  + "fourteen fifteen sixteen seventeen eighteen nineteen"

const tens = "twenty thirty forty fifty sixty seventy eighty ninety"

fn first_spoken_word(number: Int) -> Text {
  if number >= 1000 { return first_spoken_word(number / 1000) }
  if number >= 100 { return first_spoken_word(number / 100) }
  if number >= 20 { return tens.words().list()[number / 10 - 2] }
  below_twenty.words().list()[number]
}

type Leading = Int where 0 <= it <= 99
type Zeros = Int where 0 <= it <= 12

test "an article suits the whole part of the rounded number" {
  text = "<fig total>{each("a $1.0", "an $1.0", "a 1000.0", "an MXN 1 000.0")}</fig>"
  for amount in ["8", "85", "11.9", "18500", "11000", "800000", "7.96", "10.95", "17999.99"] {
    expect visible(refreshed(text, ["A 0 {amount}"])).starts_with("an ")
  }

  for amount in ["0", "0.8", "1.1", "1.8", "110", "1800", "7.94", "8.96", "11.95", "180000"] {
    expect visible(refreshed(text, ["A 0 {amount}"])).starts_with("a ")
  }
}

test "an article keeps her capital and her spacing" {
  expect total_as("A $5", "8") == "An $8"
  expect total_as(each("An $8", "AN $8"), "5") == "A $5"
  expect total_as("AN $8", "11") == "AN $11"
  expect total_as("a MXN 5", "8") == "an MXN 8"

  gap = each("  ", "\u{a0}", "\r\n\t")
  expect total_as("{gap}a{gap}$8{gap}", "8") == "{gap}an{gap}$8{gap}"
}

test "an article is found after a label or a bracket" {
  expect total_as("by a $5", "8") == "by an $8"
  expect total_as("(an $8)", "-8") == "(a $8)"
  expect visible(refreshed("<fig total>(a $5)</fig>", ["A 0 8"])) == "an $8"
}

test "only the article just before the figure changes, even if it's a label too" {
  labeled = "{english}[labels]\na | A$ | month"
  expect total_as("a $5 a month", "8", labeled) == "an $8 a month"
  expect total_as("a a $5", "8", labeled) == "a an $8"
  expect total_as("A$ 5", "8", labeled) == "A$ 8"
}

test "any other a or an still has to be a label" {
  (example, word_list) =
    each(("$5 a", english), ("a an $5", english), ("a-$5", english), ("a $5", spanish))
  expect refusals("<fig total>{example}</fig>", word_list: word_list)
    == ["1: \"a\" in \"{example}\" isn't a unit or a label in the word list"]
}

test "an article goes with its figure, and returns with it" {
  launched = refreshed("<fig growth>A  6.4%</fig>", ["A 0 185"])
  expect launched == `<fig growth like="A  6.4%">From zero</fig>`
  expect refreshed(launched, ["A 100 185"]) == "<fig growth>An  85.0%</fig>"
}

test "a tag with an article is the same but for that word, even in its like=" (amounts: Table) {
  for (kind, style) in [
    ("total city=A", "($1200)"),
    ("total", "MXN 1.0k"),
    ("change", "+$ 5"),
    ("change unsigned", "1 peso"),
    ("growth city=Z", "−2.50%"),
  ] {
    rows = amounts.rows() + ["Z 11 {amounts.amounts[0] * 10}"]
    with_article = refreshed("<fig {kind}>an {style}</fig>", rows)
    expect with_article.replace("an ", "").replace("a ", "")
      == refreshed("<fig {kind}>{style}</fig>", rows)
  }
}

test "an article suits the figure as it's read aloud, and changes nothing else" (
  style: Style,
  leading: Leading,
  zeros: Zeros,
) {
  notation = Notation {
    ..figure.notation(style.marks),
    articles: Articles { first: "a", second: "an" },
  }

  for hers in ["a", "an"] {
    format = Format.parse("{hers} {style.spell(7_654_321, is_negative: true)}", notation)
    for start in [leading + 1, -leading - 1, 8, 11, 18, -18] {
      // The value is half of the last digit short of this count, and only reaches it by rounding.
      count = start.abs() * 10.pow(zeros)
      value = Fraction {
        numerator: Integer.from_int(start.sign() * (2 * count - 1)).mul_int(style.scaled.scale),
        denominator: Integer.from_int(2 * 10.pow(style.places)),
      }

      spoken = if start < 0 { "minus" } else { first_spoken_word(count / 10.pow(style.places)) }
      wanted = if spoken.starts_with("e") { "an" } else { "a" }
      expect corrected(format.write(value), notation)
        == "{wanted} {style.spell(count, is_negative: start < 0)}"
    }
  }
}

test "an article follows the rounded figure, in pesos, percent or points" with scenarios {
  note = """
    <fig defaults month=2026-11 measure=revenue></fig>
    Revenue saw <fig growth unsigned>a 6.4%</fig> rise, or <fig growth>an 8.25%</fig> one to be exact.
    <fig change unsigned>A $6.4 million</fig> gain made it <fig total>an MXN 85.0 million</fig> month.
    We had <fig total measure=margin>an 11.5%</fig> margin, after <fig change measure=margin unsigned>a 30 bp</fig> move.
    """

  results = """
    city,month,revenue,profit
    León,2026-10,100000000,11200000
    León,2026-11,107960000,12955200
    """

  with_tool(note, results, short_list, () => {
    expect_report(command, 0, """
      line 2: a 6.4% → an 8.0%
      line 2: an 8.25% → a 7.96%
      line 3: A $6.4 million → An $8.0 million
      line 3: an MXN 85.0 million → a MXN 108.0 million
      line 4: an 11.5% → a 12.0%
      line 4: a 30 bp → an 80 bp
      6 updated, 0 flagged
      """)
  })
}

test "11 and 18 take an only before whole groups of three digits" with scenarios {
  note = """
    <fig defaults month=2026-11 measure=revenue></fig>
    <fig total city=León>a $5</fig>
    <fig total city=Puebla>a $5000</fig>
    <fig total city=Mérida>an $8</fig>
    <fig total city=Toluca>An $8</fig>
    <fig total city=Cancún>an $8.0 million</fig>
    <fig total city=Cancún>a $5</fig>
    """

  results = """
    city,month,revenue,profit
    León,2026-10,1,0
    León,2026-11,18500,0
    Puebla,2026-10,1,0
    Puebla,2026-11,11000,0
    Mérida,2026-10,1,0
    Mérida,2026-11,1800,0
    Toluca,2026-10,1,0
    Toluca,2026-11,110,0
    Cancún,2026-10,1,0
    Cancún,2026-11,800000,0
    """

  with_tool(note, results, short_list, () => {
    expect_report(command, 0, """
      line 2: a $5 → an $18,500
      line 3: a $5000 → an $11000
      line 4: an $8 → a $1,800
      line 5: An $8 → A $110
      line 6: an $8.0 million → a $0.8 million
      line 7: a $5 → an $800,000
      6 updated, 0 flagged
      """)
  })
}

test "a figure with a sign or brackets takes the first article" with scenarios {
  note = """
    <fig defaults month=2026-11 measure=revenue></fig>
    <fig growth city=León>an 11.0%</fig>
    <fig growth city=León unsigned>a 5.0%</fig>
    <fig change city=León>a ($5)</fig>
    <fig growth city=Puebla>a +5.0%</fig>
    <fig growth city=Puebla>a -5.0%</fig>
    """

  results = """
    city,month,revenue,profit
    León,2026-10,100,0
    León,2026-11,92,0
    Puebla,2026-10,100,0
    Puebla,2026-11,118,0
    """

  with_tool(note, results, short_list, () => {
    expect_report(command, 0, """
      line 2: an 11.0% → a -8.0%
      line 3: a 5.0% → an 8.0%
      line 4: a ($5) → a ($8)
      line 5: a +5.0% → a +18.0%
      line 6: a -5.0% → an 18.0%
      5 updated, 0 flagged
      """)
  })
}

test "an article gives way to words or a flag, and returns with its figure" with scenarios {
  note = """
    <fig defaults month=2026-11 measure=revenue></fig>
    <fig growth unsigned>A 6.4%</fig>
    <fig total measure=margin month=2026-10>an 11.0%</fig>
    """

  results = """
    city,month,revenue,profit
    Mérida,2026-10,0,-10
    Mérida,2026-11,185,20
    """

  with_tool(note, results, short_list, () => {
    expect_report(command, 1, """
      line 2: A 6.4% → From zero
      line 3: an 11.0% → [CHECK]
      line 3: FLAG: there is no ratio, as its divisor is zero or less
      2 updated, 1 flagged
      """)

    write_file("results.csv", results.replace(",0,-10", ",100,9"))
    expect_report(command, 0, """
      line 2: From zero → An 85.0%
      line 3: [CHECK] → a 9.0%
      2 updated, 0 flagged
      """)
  })
}

test "a check reports a wrong article before a right number" with scenarios {
  note =
    "{defaults}\nIt was <fig growth unsigned>a 8.2%</fig> rise, and <fig change>an $82</fig> gain."
  with_tool(note, "city,month,revenue\nLeón,2026-10,1000\nLeón,2026-11,1082", short_list, () => {
    expect_report("{command} --check", 1, "line 2: a 8.2% → an 8.2%\n1 out of date, 0 flagged")
    expect read_file("note.md") == note
  })
}

test "without the articles row, a is a label like any other" with scenarios {
  note = "{defaults}\nSubió <fig total>a $6.4 million</fig>.\n"
  results = "city,month,revenue\nLeón,2026-10,1000000\nLeón,2026-11,8200000"
  words = short_list.replace("articles | a | an\n", "") + "\na"
  with_tool(note, results, words, () => {
    expect_report(command, 0, "line 2: a $6.4 million → a $8.2 million\n1 updated, 0 flagged")
  })
}

test "an article outside its tag is prose, and stays" {
  expect refreshed("a <fig total>$5</fig>", ["A 0 8"]) == "a <fig total>$8</fig>"
}

test "an article outside its tag is reported exactly when it would be corrected inside" (
  amount: i16,
) {
  rows = ["A 100 {amount}"]
  (kind, style) = each(("total", "$1"), ("total", "MXN 1.0k"), ("change", "+1"), ("growth", "(1%)"))
  for hers in ["a", "An"] {
    is_kept = visible(refreshed("<fig {kind}>{hers} {style}</fig>", rows)).starts_with("{hers} ")
    expect warnings("{hers} <fig {kind}>{style}</fig>", rows)
      == if is_kept { [] } else { [unsuited(hers)] }
  }
}

test "an article is found past spaces, one line break, and bold and italic marks" {
  for start in ["", "saw ", "(", "\"", "'", "so—", "so--", "<p>", "|", "[", "\n> ", "**", "<i>"] {
    for gap in spaces + ["\t ", "** ", " _", "</i>\n<strong>", " <b>*"] {
      expect warnings("{start}A{gap}<fig total>$5</fig>", ["A 0 8"]) == [unsuited("A")]
    }
  }
}

test "no other word or gap makes an article" {
  for before in ["Puebla ", "M&A ", "M&amp;A ", "n/a ", "S.A ", "5a ", "Garci\u{301}a ", "</a> "] {
    expect warnings("{before}<fig total>$5</fig>", ["A 0 8"]).is_empty()
  }

  for gap in new_blocks + [", ", ". ", " (", " [", " -", " $", " <small>", "\n<b>\n", " new "] {
    expect warnings("a{gap}<fig total>$5</fig>", ["A 0 8"]).is_empty()
  }
}

test "an article isn't reported without a number or the articles row, or if the tag has its own" {
  expect warnings("an <fig growth>5%</fig>", ["A 0 8"]).is_empty()
  expect warnings("a <fig total>a $5</fig>", ["A 0 8"]).is_empty()
  expect warnings("a <fig total>$5</fig>", ["A 0 8"], spanish).is_empty()
  expect warnings("a <fig cities></fig> a <fig why assumes=up>8 ads</fig>", ["8 0 8"]).is_empty()

  words = english.replace("[CHECK]", "[CHECK 8]") + "[ratios]\nr | sales | sales | amount"
  expect warnings("a <fig total measure=r>$5</fig>", ["A 0 0"], words) == [ratio.no_ratio]
}

test "an article outside its tag is reported on every run, and stays as it is" with scenarios {
  note = """
    León saw a <fig growth city=León>6.4%</fig> rise.
    An **<fig growth city=Puebla unsigned>8.0%</fig>** fall hit Puebla.
    That made a <fig change>$8.0 million</fig> gain.
    Refunds cost Puebla <fig total city=Puebla measure=refunds>$5</fig>.
    """

  with_tool("{by_revenue}{note}\n", two_cities, short_list, () => {
    expect_report(command, 1, """
      line 2: 6.4% → 8.2%
      line 2: FLAG: "a" before this tag doesn't suit its figure
      line 3: 8.0% → 10.0%
      line 3: FLAG: "An" before this tag doesn't suit its figure
      line 4: $8.0 million → $3.2 million
      line 5: $5 → $800,000
      4 updated, 2 flagged
      """)

    expect read_file("note.md")
        ?.contains("León saw a <fig growth city=León>8.2%</fig> rise.\nAn **<")
      == true
    expect_report("{command} --check", 1, """
      line 2: FLAG: "a" before this tag doesn't suit its figure
      line 3: FLAG: "An" before this tag doesn't suit its figure
      0 out of date, 2 flagged
      """)
  })
}

test "articles are optional, and are read in any case" {
  expect WordList.parse(english).notation.articles == Articles { first: "a", second: "an" }
  expect WordList.parse(spanish).notation.articles is none

  row = each("articles | a | an", "Articles|A|AN")
  expect WordList.parse("[settings]\n{row}\n{spanish}").notation.articles
    == Articles { first: "a", second: "an" }
}

test "the articles row needs two different single words" {
  too_few = ["", " |", " | a", " | a |", " | | an", " a an", " a | an"]
  too_many = [" | a | an | the", " | a | an |", " | a | an odd", " | a\u{a0}big | an"]
  the_same = [" | a | a", " | a | A"]
  not_words = [" | a | 8", " | - | an", " | a | an(", ` | "a" | "an"`, " | a | <an>"]
  for rest in too_few[..] + too_many + the_same + not_words {
    expect word_list.refusal("[settings]\narticles{rest}")
      == "2: expected two different single words, as in: articles | a | an"
  }
}

test "the articles row can't be repeated, and only counts under [settings]" {
  expect word_list.refusal("[settings]\narticles | a | an\n".repeat(2))
    == `4: [settings] has "articles" twice`
  expect word_list.refusal("[labels]\narticles") == "accepted"
}

test "an articles row with one word is refused" with scenarios {
  note = "{defaults}\n<fig total>$5</fig>"
  with_tool(note, words: short_list.replace("| a | an", "| a"), () => {
    expect_refusal("words.txt:9: expected two different single words, as in: articles | a | an")
  })
}
