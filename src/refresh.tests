import unicode
import ./helpers { Gap, Table, defaults, english, refreshed, refusals, spanish, visible }

const revenue_rose = "Revenue <fig direction>rose</fig> <fig growth unsigned>by 2.0%</fig>"

const english_tags = """
  <fig total city=A>($1200)</fig> <fig change>+MX$1.5k</fig> <fig growth city=B>(2.50%)</fig>
  <fig direction city=C>Climbed</fig> <fig growth unsigned>by 1,000%</fig>
  <fig rank city=A by=growth among=all>FASTEST-GROWING</fig> <fig cities place=2>B</fig>
  <fig tie place=2>Led</fig> <fig why city=B assumes=top> as ever</fig>
  <fig total>An ($8)</fig> <fig change city=A>an +8</fig> <fig growth>a 5%</fig>
  """

const spanish_tags = """
  <fig total>2 mil de pesos</fig> <fig direction city=A>Aumentaron</fig> <fig growth>un 1 %</fig>
  <fig rank city=B by=change among=down>La menor</fig> <fig tie from=bottom>lideró</fig>
  <fig why assumes=flat>sin más</fig>
  """

// One of each kind of tag whose text the program writes, as its attributes and its text.
const written_tags: List<(Text, Text)> = [
  ("total city=A", "1.5 thousand pesos"),
  ("change", "- $5"),
  ("change", "( $5 )"),
  ("growth city=B", "+ 2 per cent"),
  ("growth unsigned", "An 8%"),
  ("direction city=C", "Was flat"),
  ("rank city=A by=growth among=up", "second largest"),
  ("cities place=2", "B"),
  ("tie", "led"),
]

fn capitalized(phrase: Str) -> Text { phrase[..1].upper_ascii() + phrase[1..] }

// Replaces one byte of a text, or cuts the text there.
fn damaged(text: Str, position: u16, replacement: u8?) -> Text {
  var bytes = copy text.bytes
  at = Int(position) % bytes.size
  if replacement is some(byte) { bytes[at] = byte } else { bytes.truncate(at) }
  bytes.utf8_lossy()
}

test "a total is for one city or all, and for one month or several" {
  rows = ["A 100 1000.4", "B 200 2000.4"]
  expect refreshed("Was $1, is <fig total>$1</fig>.", rows) == "Was $1, is <fig total>$3,001</fig>."
  expect refreshed("<fig total city=b>$1</fig>", rows) == "<fig total city=b>$2,000</fig>"
  expect refreshed("<fig total month=2026-10..2026-11>$1.0k</fig>", rows)
    == "<fig total month=2026-10..2026-11>$3.3k</fig>"
}

test "defaults hold until the next defaults tag changes them" {
  later = "<fig defaults month=2026-10></fig><fig defaults measure=sales></fig>"
  expect refreshed("<fig total>$0</fig>{later}<fig total>$0</fig>", ["A 1 2"])
    == "<fig total>$2</fig>{later}<fig total>$1</fig>"
}

test "a style is remembered while the figure can't show it" {
  original = "<fig total>($1200)</fig>"
  adjusted = refreshed(original, ["A 0 5"])
  expect adjusted == `<fig total like="($1200)">$5</fig>`
  expect refreshed(adjusted, ["A 0 -1200"]) == original
}

test "taking out a like= leaves the attributes on each side of it apart" {
  expect refreshed(`<fig total month=2026-11 like="$5"city=A>$1</fig>`, ["A 1 2"])
    == "<fig total month=2026-11 city=A>$2</fig>"
}

test "a style is remembered if the new figure couldn't be read as an example" {
  expect refreshed("<fig total>MXN-$5</fig>", ["A 0 2"]) == `<fig total like="MXN-$5">MXN$2</fig>`
}

test "her own words come back, even by way of one that two rows share" {
  needs =
    english.lines().first_where(line => line.starts_with("needs")) else panic("largest has one")
  rows = "[tie]\nheaded | shared the lead\n[rank from top]\n{needs}\nbiggest | joint largest"
  text = "<fig tie>headed</fig> <fig rank city=A>biggest</fig>"
  tied = refreshed(text, ["A 0 5", "B 0 5"], "{english}\n{rows}")
  expect visible(tied) == "shared the lead joint largest"
  expect refreshed(tied, ["A 0 6", "B 0 5"], "{english}\n{rows}") == text
}

test "the word list sets the decimal mark" {
  with_comma = spanish.replace("| point", "| comma")
  expect visible(refreshed("<fig total>$1.000,00</fig>", ["A 0 1234.5"], with_comma)) == "$1.234,50"
}

test "every tag that can't be refreshed is reported" {
  expect refusals("<fig total city=Z>$1</fig>\n<fig total>1%</fig>\n<fig total month=11>$1</fig>")
    == [
      `1: the results have no city called "Z"`,
      `2: this tag is for pesos, but "1%" is a percentage`,
      `3: "11" isn't like 2026-11 or 2026-01..2026-11`,
    ]
}

test "the direction word and the growth follow the unrounded data" {
  expect visible(refreshed(revenue_rose, ["A 200 150"])) == "Revenue fell by 25.0%"
  expect visible(refreshed(revenue_rose, ["A 200 199.9999999"])) == "Revenue fell by 0.0%"
  expect visible(refreshed(revenue_rose, ["A 0.1 0.3", "B 0.2 0"])) == "Revenue was flat by 0.0%"
}

test "a figure has a sign unless it's marked unsigned" {
  text = "<fig growth>2%</fig> <fig change>$2</fig> <fig change unsigned>$2</fig>"
  expect visible(refreshed(text, ["A 200 150"])) == "-25% -$50 $50"
}

test "growth from zero is given in words, and the percentage comes back with the base" {
  expect visible(refreshed(revenue_rose, ["A 0 150"])) == "Revenue rose from zero"
  expect visible(refreshed(revenue_rose, ["A 5 0", "B -5 0"])) == "Revenue was flat at zero"
  expect visible(refreshed(revenue_rose, ["A -10 -5"])) == "Revenue rose from a negative base"
  expect refreshed(refreshed(revenue_rose, ["A 0 102"]), ["A 100 102"]) == revenue_rose
}

test "her own 'from zero' needs a format only once there's a percentage" {
  text = "<fig growth>from zero</fig>"
  expect refreshed(text, ["A 0 1"]) == text
  expect refusals(text) == [`1: this is a percentage now, so add a format such as like="1.0%"`]
}

test "her own 'From zero' keeps its capital" {
  expect refreshed("<fig growth>From zero</fig>", ["A 0 1"]) == "<fig growth>From zero</fig>"
}

test "a space just inside a tag still separates its words from hers" {
  expect visible(refreshed("our <fig rank city=A>largest </fig>market", ["A 0 1", "B 0 2"]))
    == "our second largest market"
}

test "a tie that her editor has rewrapped is still up to date" {
  text = "<fig cities>A and\nB (tied)</fig>"
  expect refreshed(text, ["A 0 1", "B 0 1"]) == text
}

test "a Spanish verb keeps its number and its capital, even by way of a shared word" {
  text = "<fig direction>Crecieron</fig>"
  flat = refreshed(text, ["A 5 5"], spanish)
  expect visible(flat) == "Se mantuvieron"
  expect refreshed(flat, ["A 5 4"], spanish) == "<fig direction>Cayeron</fig>"
}

test "a movement that can't be worded truthfully is refused" {
  expect refusals("<fig direction>soared</fig>")
    == [`1: "soared" isn't in the word list under [direction]`]
  expect refusals("<fig growth>$5</fig>") == [`1: "$5" isn't a percentage`]
  expect refusals("<fig growth unsigned>+5%</fig>")
    == ["1: an unsigned figure can't have a plus sign"]
  expect refusals("<fig growth unsigned=no>5%</fig>") == ["1: unsigned takes no value"]
}

test "points are refused for pesos and for growth" {
  expect refusals("<fig {each("total", "change")}>1 pp</fig>")
    == [`1: this tag is for pesos, but "1 pp" is in points`]
  expect refusals("<fig growth>5 bps</fig>") == [`1: "5 bps" isn't a percentage`]
}

test "earlier adjustments leave no trace in the commentary" (first: Table, last: Table) {
  for (text, word_list) in [(english_tags, english), (spanish_tags, spanish)] {
    adjusted = refreshed(refreshed(text, first.rows(), word_list), last.rows(), word_list)
    expect visible(adjusted) == visible(refreshed(text, last.rows(), word_list))
  }
}

test "the spaces at a tag's ends stay through any adjustments" (
  first: Table,
  last: Table,
  before: Gap,
  after: Gap,
) {
  for (attributes, body) in written_tags {
    bare = visible(refreshed("<fig {attributes}>{body}</fig>", last.rows())).trim()
    spaced = "<fig {attributes}>{before.text}{body}{after.text}</fig>"
    expect visible(refreshed(refreshed(spaced, first.rows()), last.rows()))
      == "{before.text}{bare}{after.text}"
  }
}

test "rewrapping a tag's text never makes it out of date" (amounts: Table) {
  for (attributes, body) in written_tags {
    fresh = refreshed("<fig {attributes}>{body}</fig>", amounts.rows())
    (opening, some(rest)) = fresh.cut('>') else panic("the tag is still there")
    rewrapped = "{opening}>{rest.replace(" ", "\n  ")}"
    expect refreshed(rewrapped, amounts.rows()) == rewrapped
  }
}

test "every phrase from the word list is written with her capitals" (amounts: Table) {
  for (attributes, phrase) in [
    ("direction city=A", "held steady"),
    ("rank city=A", "second largest"),
    ("tie", "led"),
    ("growth city=Z", "from a negative base"),
  ] {
    rows = amounts.rows() + ["Z {min(amounts.amounts[0], 0)} {amounts.amounts[1]}"]
    lower = visible(refreshed("<fig {attributes}>{phrase}</fig>", rows))
    for (hers, expected) in [
      (unicode.upper(phrase), unicode.upper(lower)),
      (capitalized(phrase), capitalized(lower)),
    ] {
      expect visible(refreshed("<fig {attributes}>{hers}</fig>", rows)) == expected
    }
  }
}

test "a damaged commentary is refused, or settles in one refresh" (position: u16, byte: u8?) {
  text = revenue_rose
    + `<fig change city="A" like='($1,200.5 k)'>$1</fig> ñ <fig rank city=B>largest</fig>`
    + `<fig cities place=2>B</fig> <fig tie>was</fig> <fig why assumes=down>so</fig>`
  _ = refusals(damaged(text, position, byte), ["A 0 5", "B 0 5"])
}

test "a damaged table doesn't crash the program" (position: u16, byte: u8?) {
  text = "city,month,sales\n\"León\",2026-10,-1.50\nLeón,2026-11,20\n"
  results = Results.parse(damaged(text, position, byte)) catch _ { return }
  _ = commentary(defaults + revenue_rose, results, WordList.parse(english)) catch _ { return }
}
