// Her spaces and line breaks in a tag's text.
import ./helpers { Gap, Table, refreshed, visible }

// One of each kind of tag whose text the program writes, as its attributes and its text.
const written_tags: List<(Text, Text)> = [
  ("total city=A", "1.5 thousand pesos"),
  ("change", "- $5"),
  ("change", "( $5 )"),
  ("growth city=B", "+ 2 per cent"),
  ("growth unsigned", "An 8%"),
  ("direction city=C", "Was flat"),
  ("rank city=A by=growth among=up", "second largest"),
  ("cities place=2", "B"),
  ("tie", "led"),
]

test "a space just inside a tag still separates its words from hers" {
  expect visible(refreshed("our <fig rank city=A>largest </fig>market", ["A 0 1", "B 0 2"]))
    == "our second largest market"
}

test "a tie that her editor has rewrapped is still up to date" {
  text = "<fig cities>A and\nB (tied)</fig>"
  expect refreshed(text, ["A 0 1", "B 0 1"]) == text
}

test "the spaces at a tag's ends stay through any adjustments" (
  first: Table,
  last: Table,
  before: Gap,
  after: Gap,
) {
  for (attributes, body) in written_tags {
    bare = visible(refreshed("<fig {attributes}>{body}</fig>", last.rows())).trim()
    spaced = "<fig {attributes}>{before.text}{body}{after.text}</fig>"
    expect visible(refreshed(refreshed(spaced, first.rows()), last.rows()))
      == "{before.text}{bare}{after.text}"
  }
}

test "rewrapping a tag's text never makes it out of date" (amounts: Table) {
  for (attributes, body) in written_tags {
    fresh = refreshed("<fig {attributes}>{body}</fig>", amounts.rows())
    (opening, some(rest)) = fresh.cut('>') else panic("the tag is still there")
    rewrapped = "{opening}>{rest.replace(" ", "\n  ")}"
    expect refreshed(rewrapped, amounts.rows()) == rewrapped
  }
}
