fn refusal(text: Str) -> Text {
  _ = Document.parse(text) catch e { return "{e.line else 0}: {e.message}" }
  "accepted"
}

test "only fig tags are tags" {
  document = Document.parse("\u{feff}<figure>ñ\r\n<fig\ntotal>$5</fig> < 6 <fig a></fig>")
  expect document.prose == ["\u{feff}<figure>ñ\r\n", " < 6 ", ""]
  expect document.tags == [
    Tag { line: 2, attributes: "\ntotal", body: "$5" },
    Tag { line: 3, attributes: " a", body: "" },
  ]
}

test "lines are counted inside tags too" {
  expect Document.parse("<fig\na>b\nc</fig><fig d></fig>").tags.map(tag => tag.line) == [1, 3]
}

test "a broken tag never swallows prose, and is never skipped" {
  expect refusal("\n<fig total>$5 and prose") == "2: this tag has no </fig>"
  expect refusal("<fig total>$5 and prose <fig total>$6</fig>")
    == "1: this tag needs its </fig> before the next tag starts"
  expect refusal("<fig total $5</fig>") == "1: this tag has no >"
  expect refusal("\n" + each("<fgi total>$5</fig>", "<fig>$5</fig>"))
    == "2: this </fig> closes no <fig …>"
}

test "a tag in capitals is refused, however it's closed" {
  tag = each(
    "<FIG total>$5</FIG>",
    "<Fig total>$5<Fig>",
    "<FIG total>$5</FIG >",
    "<Fig defaults month=2026-10>",
  )
  expect refusal("<fig total>$1</fig>\n{tag}") == "2: write this tag as <fig …>, in lower case"
}

test "two mistyped tags don't turn the prose between them into one tag's text" {
  (closing, opening) = each(("</FIG>", "<FIG tie>"), ("</fig >", "<fgi tie>"), ("", "<fig>"))
  expect refusal("<fig cities>A{closing} and my prose {opening}was</fig>")
    == "1: this tag needs its </fig> before the next tag starts"
}

test "a tag can't end at the start of a line even in HTML, but its text may have a > there" {
  expect refusal("<p>\n<fig total\n  >$5</fig></p>").starts_with("2: this tag ends at a >")
  expect refusal("> <fig why\n  assumes=up >thanks to\n> grocers</fig>") == "accepted"
}

fn commented(text: Str) -> List<Int> {
  Document.parse(text.replace("#", "<fig a></fig>")).tags_in_comments().keys()
}

test "a comment runs to the next -->, and isn't one without it" {
  expect commented("# <!-- # <!-- # --> # --> <!--#--><!--#-->#") == [1, 2, 4, 5]
  expect commented("<fig a><!--</fig> # <fig a>--></fig> #") == [1, 2]
  expect commented(each("<!-- #", "# -->", "<!--> # -->", "<!-- <fig a>--</fig>>")).is_empty()
}

test "any prose comes back as it was" (before: Text, after: Text) {
  if (before + after).lower_ascii().contains("fig") { return }
  document = Document.parse("{before}<fig a>old</fig>{after}")
  expect document.with_tags([Tag { line: 1, attributes: " b", body: "new" }])
    == "{before}<fig b>new</fig>{after}"
}
