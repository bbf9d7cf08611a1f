// A scale, and then a sign, that's left outside its tag. Articles are in article.tests.
import sim
import server/scenarios
import ./helpers {
  defaults, english, new_blocks, refreshed, refusals, results_of, spaces, spanish, visible,
}
import ./main {
  by_revenue, command, expect_refusal, expect_report, short_list, two_cities, with_tool,
}
import ./refresh { Refused, commentary }
import ./word_list { WordList }

const units: List<Unit> = [
  Unit { singular: "peso", plural: "pesos" },
  Unit { singular: "mil", plural: "mil", scale: 1000 },
  Unit { singular: "M", plural: "M", scale: 1_000_000 },
  Unit { singular: "millón", plural: "millones", scale: 1_000_000 },
]

const notation = Notation { marks: :point, units, labels: ["$", "MXN", "un"] }

fn sign(prose: Str, follows_tag: Bool = false) -> Char? {
  sign_before(prose, follows_tag, notation)
}

// Markup that a reader doesn't see.
table Wrapper | opening: Str         | closing: Str {
  stars       | "**"                 | "**"
  underscore  | "_"                  | "_"
  bold        | "<b>"                | "</b>"
  strong      | "<STRONG>"           | "</STRONG>"
  italic      | "<em\nlang=en>"      | "</em >"
  small       | "<small>"            | "</small>"
  span        | `<span class="a-1">` | "</span>"
  anchor      | `<a href="/a?b=1">`  | "</a>"
  link        | "["                  | "](a_(b).md)"
  reference   | "["                  | "][1]"
  comment     | "<!-- a > b -->"     | "<!---->"
}

fn openings(wrappers: [Wrapper]) -> Text { wrappers.map(each => each.opening).join("") }
fn closings(wrappers: [Wrapper]) -> Text { wrappers.reversed().map(each => each.closing).join("") }

fn is_refused_for(word: Str, text: Str, results: Results, words: WordList) -> Bool {
  _ = commentary(text, results, words) catch Refused(refused) {
    expect refused.problems is [problem] and problem.message.contains(word)
    return true
  }

  false
}

const minuses: List<Text> = ["-", "−", "–", "‑", "\\-", "&minus;", "&ndash;", "&#8722;"]
const pluses: List<Text> = ["+", "\\+", "&plus;", "&#x2B;"]

table Currency | text: Str {
  unnamed      | ""
  symbol       | "MX$"
  escaped      | "\\$"
  code         | "MXN "
  wrapped      | "MXN\n> "
  both         | "MXN&nbsp;$"
}

// The cities' sales are 5, 0 and just below 0, and the ratios have the same signs.
const signed_sales = """
  city,month,sales,base
  A,2026-10,1,1
  A,2026-11,5,1
  B,2026-10,1,1
  B,2026-11,0,1
  C,2026-10,1,1
  C,2026-11,-0.001,1
  """

const ratios = "[ratios]\nmargin | sales | base | percent\naverage | sales | base | amount"

// With each tag is whether it may be a cost.
const signed_tags: List<(Text, Bool)> = [
  ("<fig total measure=sales city=A>1</fig>", true),
  ("<fig total measure=sales city=B>1</fig>", true),
  ("<fig total measure=sales city=C>1</fig>", false),
  ("<fig total measure=average city=A>1</fig>", true),
  ("<fig total measure=average city=C>(1)</fig>", false),
  ("<fig total measure=margin city=A>1%</fig>", false),
  ("<fig total measure=sales share city=B>1%</fig>", false),
  ("<fig change measure=sales city=A>1</fig>", false),
  ("<fig change measure=margin city=B unsigned>1 pp</fig>", false),
  ("<fig growth measure=sales city=A>1%</fig>", false),
]

fn stray_sign(sign: Str) -> Text {
  "note.md:2: the sign \"{sign}\" has to go inside the tag, with its figure"
}

test "a scale is found past spaces and bold marks, and before punctuation" {
  gap = each(" ", "\r\n", "&nbsp;", "** ", "</em></strong> ")
  expect scale_after(gap + each("millones", "Millones.", "millones/mes"), units) == "millones"
  expect scale_after(each("M", "M.", "M. Luego", "m, y", "M</td>"), units) == "M"
}

test "other words after a figure aren't taken for a scale" {
  expect scale_after(each("", " pesos", " militares", " M.N.", " m/m", " M&A", " M2"), units)
    is none
  expect scale_after(each(". Mil gracias", "\n\nM. López", "</td><td>M", " y mil más"), units)
    is none
}

test "a scale of one letter is found before a slash and a word, but not a single letter" {
  expect scale_after(each("M/mes", " M/año", "**M**/mo", "M/12", "-M"), units) == "M"
  expect scale_after(each(" m/m.", " *m/m*", " m/m a", " M/d", " M&amp;A", " m-o-m"), units) is none
}

test "a footnote doesn't hide a scale, and a dash with a space doesn't join one" {
  expect scale_after(" millones" + each("<sup>1</sup>", "[1]", "[^a]", "*"), units) == "millones"
  expect scale_after(each("- mil", " - mil", "—mil", "-militar"), units) is none
}

test "a scale that's left outside its tag is refused" {
  expect refusals("<fig total>$91.4</fig> million", ["A 0 90200000"])
    == [`1: the scale "million" has to go inside the tag, with its figure`]
}

test "wherever a figure's tag is closed, a reader gets the same amount or it's refused" {
  word_list = each(english, spanish)
  (kind, gap) = (each("total", "change"), each(" ", "\u{a0}", "\r\n  "))
  rows = ["A 0 7200000000000"]
  for unit in WordList.parse(word_list).notation.units.filter(unit => unit.dimension is :pesos) {
    parts = "$1.5 {unit.plural} MXN".words().list()
    whole = refreshed("<fig {kind}>{parts.join(" ")}</fig>.", rows, word_list)
    for cut in 1..parts.size {
      text = "<fig {kind}>{parts[..cut].join(" ")}</fig>{gap}{parts[cut..].join(" ")}."
      split = refreshed(text, rows, word_list) catch Refused(_) { continue }
      expect visible(split).replace(gap, " ") == visible(whole)
    }
  }
}

test "a scale is refused in any markup, unless it's in the next cell or paragraph" (
  around_tag: List<Wrapper>,
  around_scale: List<Wrapper>,
) {
  (results, words) = (results_of(["A 1 2"]), WordList.parse(english))
  for gap in spaces + ["", "-", "&#8209;"] + new_blocks {
    for (kind, scale) in [("total", "million"), ("change", "M/month"), ("total", "k.")] {
      text = "{defaults}{openings(around_tag)}<fig {kind}>$1</fig>{closings(around_tag)}{gap}"
        + "{openings(around_scale)}{scale}{closings(around_scale)}"
      expect is_refused_for("scale", text, results, words) != new_blocks.has(gap)
    }
  }
}

test "points straight after a tag aren't taken for a scale" {
  expect visible(refreshed("<fig total>9</fig> BP stations", ["A 1 2"])) == "2 BP stations"
}

test "a scale isn't missed for the markup around it" with scenarios {
  (after, scale) = each(
    (" **million**", "million"),
    ("M/month", "M"),
    ("k/day", "k"),
    ("-million", "million"),
    ("&#160;million", "million"),
    ("</a> million", "million"),
    ("](x) million", "million"),
    (" <small>million</small>", "million"),
    ("\n> million", "million"),
  )

  words = "{short_list}\n[units]\n1000 | k | k"
  note = "{by_revenue}> Revenue was <fig total>$151.4</fig>{after}.\n"
  with_tool(note, two_cities, words, () => {
    expect_refusal("note.md:2: the scale \"{scale}\" has to go inside the tag, with its figure")
  })
}

test "a sign is found past a currency symbol and bold marks" {
  expect sign(each("by -", "(-$", "<td>-", "\n**-", " -**", " -**MXN** ", " MX$-")) == '-'
}

test "a bullet, a range and a dash aren't taken for a sign" {
  expect sign(each("", "\n- ", " 5-", " --", " —", " -so ", " - MXN ", " –un ", " +IVA ")) is none
  expect sign(each(`"5"-`, "5$-", "MXN 5–MXN ", "5 <small>millones</small>–", "**mid**-")) is none
}

test "a sign may start the file, but after a tag it's in a range" {
  expect sign(each("-", "\u{feff}-")) == '-'
  expect sign(each("-", "</b>–<b>"), follows_tag: true) is none
}

test "a dash that a figure can't have as its sign is refused inside its tag and out" {
  dash = each("‐", "‑", "‒")
  expect refusals("<fig growth>{dash}5%</fig>")
    == ["1: \"{dash}\" in \"{dash}5%\" isn't a unit or a label in the word list"]
  expect refusals("was {dash}<fig growth>5%</fig>")
    == ["1: the sign \"{dash}\" has to go inside the tag, with its figure"]
}

test "HTML doesn't join a sign to a heading" {
  expect sign(each("<b>León</b>-", "<span>Growth.</span><span>-")) == '-'
}

test "a sign that's left outside its tag is refused" {
  expect refusals("Sales: -<fig change>$5</fig>", ["A 100 110"])
    == [`1: the sign "-" has to go inside the tag, with its figure`]
}

test "wherever a figure's tag is opened, a reader gets the true sign or it's refused" {
  (kind, parts): (Text, List<Text>) = each(("growth", ["5%"]), ("change", ["MX$", "5"]))
  figure = [each("+", "-", "−")] + parts
  (start, november) = (each("Sales: ", "(", "|", "\n**"), each(90, 100, 110))
  for cut in 0..figure.size {
    text = "{start}{figure[..cut].join("")}<fig {kind}>{figure[cut..].join("")}</fig>"
    shown = visible(refreshed(text, ["A 100 {november}"])) catch Refused(_) { continue }
    expect shown.count("-") + shown.count("−") == if november < 100 { 1 } else { 0 }
    expect november > 100 or not shown.contains("+")
  }
}

test "any sign is refused in any markup, unless it's the minus of a cost" (
  around_sign: List<Wrapper>,
  around_tag: List<Wrapper>,
  currency: Currency,
) {
  (results, words) = (Results.parse(signed_sales), WordList.parse("{english}\n{ratios}"))
  start = sim.one_of(["", "was ", "\n>", "was(", "was \"", "«", "was[", "5|", "5<td>", "so—", "$"])
  for sign in minuses + pluses {
    before = "{start}{openings(around_sign)}{sign}{currency.text}{openings(around_tag)}"
    for (tag, may_be_cost) in signed_tags {
      is_cost = may_be_cost and minuses.has(sign)
      expect is_refused_for("sign", "{defaults}{before}{tag}", results, words) != is_cost
    }
  }
}

test "a bullet, a range, a dash and a sign in another cell stay prose in any markup" (
  wrappers: List<Wrapper>,
) {
  (results, words) = (results_of(["A 1 2"]), WordList.parse(english))
  (opening, closing) = (openings(wrappers), closings(wrappers))
  var befores: List<Text> = ["so —", "so &mdash;", "so --", "so +/-"]
  for dash in minuses {
    for low in ["2", "2%", "$2 million", "($2)", "<fig growth>1%</fig>"] {
      befores.push("from {opening}{low}{closing}{dash}")
    }

    befores.append((spaces + new_blocks).map(gap => "\n{dash}{gap}"))
  }

  for before in befores {
    text = "{defaults}{before}{opening}<fig growth>1%</fig>{closing}"
    expect not is_refused_for("sign", text, results, words)
  }
}

test "a minus before an average that isn't there leaves it to be flagged" {
  text = "-<fig total measure=average>$1</fig>"
  words = "{english}[ratios]\naverage | sales | sales | amount"
  expect visible(refreshed(text, ["A 0 0"], words)) == "-[CHECK]"
}

test "a sign isn't missed for its spelling, or the markup around it" with scenarios {
  (before, sign, after) = each(
    ("–", "–", ""),
    ("‑", "‑", ""),
    ("–<b>", "–", "</b>"),
    ("&minus;", "−", ""),
    ("+<b>", "+", "</b>"),
    ("-<strong>", "-", "</strong>"),
    ("\"-", "-", "\""),
    ("[-", "-", "]"),
    ("\\-", "-", ""),
    ("-MXN ", "-", ""),
  )

  note = "{by_revenue}Growth was {before}<fig growth>2.0%</fig>{after}.\n"
  with_tool(note, two_cities, short_list, () => expect_refusal(stray_sign(sign)))
}

test "a sign before a total isn't doubled, and doesn't reverse a margin" with scenarios {
  (sign, tag) = each(
    ("-", "<fig total city=León measure=profit>$180,000</fig>"),
    ("-", "<fig total city=León measure=margin>12%</fig>"),
    ("-", "<fig total city=Puebla measure=margin>12%</fig>"),
    ("+", "<fig total city=Puebla measure=profit>$5</fig>"),
  )

  with_tool("{by_revenue}It made {sign}{tag}.\n", two_cities, short_list, () => {
    expect_refusal(stray_sign(sign))
  })
}

test "quotations, bullets, ranges, costs and table cells are still refreshed" with scenarios {
  note = """
    > León grew, <fig why assumes=up city=León>thanks to
    > grocers</fig>.

    - <fig growth>1.0%</fig> in all – <fig change>$5</fig> m/m.
    - Growth ran at 2–<fig growth city=León>6.4%</fig>, and refunds were -<fig total measure=refunds>$5</fig> M.N.

    <table><tr><td>-</td><td><fig change city=Puebla>$5</fig></td><td>M</td></tr></table>
    """

  with_tool("{by_revenue}{note}\n", two_cities, short_list, () => {
    expect_report(command, 0, """
      line 5: 1.0% → 2.1%
      line 5: $5 → $3,200,000
      line 6: 6.4% → 8.2%
      line 6: $5 → $1,600,000
      line 8: $5 → -$5,000,000
      5 updated, 0 flagged
      """)
  })
}
