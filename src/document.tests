// Telling tags from prose, however they're wrapped or commented out.
import server/scenarios
import ./helpers { Gap, defaults, refreshed, refusals, visible }
import ./main { by_revenue, expect_refusal, short_list, two_cities, with_tool }

fn refusal(text: Str) -> Text {
  _ = Document.parse(text) catch e { return "{e.line else 0}: {e.message}" }
  "accepted"
}

fn commented(text: Str) -> List<Int> {
  Document.parse(text.replace("#", "<fig a></fig>")).tags_in_comments().keys()
}

// Each of these says something else without its last attribute.
const narrowed_tags: List<(Text, Text)> = [
  ("defaults month=2026-10", ""),
  ("total city=A", "$1"),
  ("change city=B unsigned", "$1"),
  ("growth vs=2026-10 city=B", "1%"),
  ("direction city=B", "rose"),
  ("rank city=A by=change among=down", "largest"),
  ("cities from=bottom", "A"),
  ("tie place=3", "was"),
  ("why assumes=up city=B", "so"),
]

table Piece      | text: Str {
  opening        | "<!--"
  closing        | "-->"
  dash           | "-"
  bracket        | ">"
  figure         | "<fig total>$1</fig>"
  opening_in_tag | "<fig why assumes=up>so <!-- </fig>"
  closing_in_tag | "<fig why assumes=up>so --></fig>"
  defaults_tag   | "\n<fig defaults month=2026-11></fig>"
}

test "only fig tags are tags" {
  document = Document.parse("\u{feff}<figure>ñ\r\n<fig\ntotal>$5</fig> < 6 <fig a></fig>")
  expect document.prose == ["\u{feff}<figure>ñ\r\n", " < 6 ", ""]
  expect document.tags == [
    Tag { line: 2, attributes: "\ntotal", body: "$5" },
    Tag { line: 3, attributes: " a", body: "" },
  ]
}

test "lines are counted inside tags too" {
  expect Document.parse("<fig\na>b\nc</fig><fig d></fig>").tags.map(tag => tag.line) == [1, 3]
}

test "a broken tag never swallows prose, and is never skipped" {
  expect refusal("\n<fig total>$5 and prose") == "2: this tag has no </fig>"
  expect refusal("<fig total>$5 and prose <fig total>$6</fig>")
    == "1: this tag needs its </fig> before the next tag starts"
  expect refusal("<fig total $5</fig>") == "1: this tag has no >"
  expect refusal("\n" + each("<fgi total>$5</fig>", "<fig>$5</fig>"))
    == "2: this </fig> closes no <fig …>"
}

test "a tag in capitals is refused, however it's closed" {
  tag = each(
    "<FIG total>$5</FIG>",
    "<Fig total>$5<Fig>",
    "<FIG total>$5</FIG >",
    "<Fig defaults month=2026-10>",
  )
  expect refusal("<fig total>$1</fig>\n{tag}") == "2: write this tag as <fig …>, in lower case"
}

test "two mistyped tags don't turn the prose between them into one tag's text" {
  (closing, opening) = each(("</FIG>", "<FIG tie>"), ("</fig >", "<fgi tie>"), ("", "<fig>"))
  expect refusal("<fig cities>A{closing} and my prose {opening}was</fig>")
    == "1: this tag needs its </fig> before the next tag starts"
}

test "a tag can't end at the start of a line even in HTML, but its text may have a > there" {
  expect refusal("<p>\n<fig total\n  >$5</fig></p>").starts_with("2: this tag ends at a >")
  expect refusal("> <fig why\n  assumes=up >thanks to\n> grocers</fig>") == "accepted"
}

test "wrapping a tag never changes what it's about, and is refused in a quotation" (
  indent: List<Gap>,
  is_crlf: Bool,
) {
  set_time_limit(120s)
  rows = ["A 10 30", "B 10 5"]
  quote = each("", ">", "> > ")
  wrap = "{if is_crlf { "\r" } else { "" }}\n{indent.map(gap => gap.text).join("")}{quote}"
  for (attributes, body) in narrowed_tags {
    rest = ">{body}</fig> <fig total>$1</fig>"
    expected = visible(refreshed("<fig {attributes}{rest}", rows))
    words = "<fig {attributes}".words().list()
    for cut in 1..words.size {
      text = "{words[..cut].join(" ")}{wrap}{words[cut..].join(" ")}{rest}"
      if quote != "" {
        expect refusals(text, rows) is [problem] and problem.contains("quotation")
      } else if indent.has(:hard) {
        expect not refusals(text, rows).is_empty()  // A no-break space can't separate attributes.
      } else {
        expect visible(refreshed(text, rows)) == expected
      }
    }
  }
}

test "a tag that's wrapped in a quotation doesn't lose its attributes" with scenarios {
  note = each(
    "> Refunds were highest in <fig cities\n> measure=refunds>León and Puebla (tied)</fig>.",
    "> Puebla did well, <fig why assumes=up\n> city=Puebla>thanks to grocers</fig>.",
    "> <fig defaults month=2026-11\n> measure=profit></fig>\n> Profit was <fig total>$5</fig>.",
  )

  with_tool("{by_revenue}{note}\n", two_cities, short_list, () => {
    expect_refusal(
      "note.md:2: this tag ends at a > that starts a line, as in a quotation; "
        + "put all of its <fig …> on one line"
    )
  })
}

test "a comment runs to the next -->, and isn't one without it" {
  expect commented("# <!-- # <!-- # --> # --> <!--#--><!--#-->#") == [1, 2, 4, 5]
  expect commented("<fig a><!--</fig> # <fig a>--></fig> #") == [1, 2]
  expect commented(each("<!-- #", "# -->", "<!--> # -->", "<!-- <fig a>--</fig>>")).is_empty()
}

test "a defaults tag is refused exactly when a comment hides it" (pieces: List<Piece>) {
  text = pieces.map(piece => piece.text).join("")
  var hidden_lines = List<Int>()
  for start in 0..text.size {
    if not text[start..].starts_with("<!--") { continue }
    (comment, some(_)) = text[start..].cut_text("-->") else continue
    for at in start..start + comment.size {
      if text[at..].starts_with("<fig defaults") {
        hidden_lines.push_unique(1 + text[..at].count("\n"))
      }
    }
  }

  message = "this defaults tag is in a comment; delete it, or move it outside"
  expect refusals(text) == hidden_lines.map(line => "{line}: {message}")
}

test "a paragraph that she commented out doesn't change the month" with scenarios {
  note = """
    {defaults}
    <!-- Sales <fig direction>fell</fig>.
    <fig defaults month=2026-10></fig> October had <fig total>$200</fig>. -->
    November had <fig total>$100</fig>.
    """

  with_tool(note, () => {
    expect_refusal("note.md:3: this defaults tag is in a comment; delete it, or move it outside")
  })
}

test "any prose comes back as it was" (before: Text, after: Text) {
  if (before + after).lower_ascii().contains("fig") { return }
  document = Document.parse("{before}<fig a>old</fig>{after}")
  expect document.with_tags([Tag { line: 1, attributes: " b", body: "new" }])
    == "{before}<fig b>new</fig>{after}"
}
