// Each piece of markup is shown as a ~.
fn seen(prose: Str) -> Text { as_text(pieces(prose), hidden: "~") }

test "markup is hidden, and references and escapes are read" {
  expect seen(`**a** <B class="x">b</b> [c](d(e)) [f][g] <!-- > -->`) == "~a~ ~b~ ~c~ ~f~ ~"
  expect seen(`&minus;&#160;&amp;lt; \- \* \| \n`) == "−\u{a0}&lt; - * | \\n"
  expect seen("\u{feff}a&shy;b") == "ab"
}

test "what only looks like markup is shown" {
  text = each("2 * 3", "a < b > c", "<5 or >6", "a <b", "<!-- a", "M&A", "\\")
  expect seen(text) == text
  expect seen("](a") == "~(a"
}

test "a line may wrap in a quotation, but a cell or a paragraph ends" {
  expect seen("a\n  > > b\nc") == "a\nb\nc"
  expect seen("a{each("|", "\n\n", "\n>\n> ", "<td>", "</TH>", "<br/>", "</p>", "<h2>")}b") == "a|b"
}

test "any prose can be read" (prose: Text) { expect pieces(prose).size <= prose.size }
