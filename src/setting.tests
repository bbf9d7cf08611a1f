// The rows under [settings]. The articles row has more tests in article.tests.
import server/scenarios
import ./helpers { english, least_settings }
import ./main { by_revenue, expect_refusal, short_list, two_cities, with_tool }
import ./word_list { WordList }

test "a setting has one clear value" {
  expect WordList.parse(english.replace("| point", "| dot")) fails Problem {
    message: "the decimal mark is point or comma",
    ..,
  }

  expect WordList.parse(english.replace("| point", "| point | comma")) fails Problem {
    message: "expected: name | value",
    ..,
  }
}

test "growth from zero can't be worded as a percentage" {
  text = english.replace("| from zero", each("| 100", "| n/a %"))
  expect WordList.parse(text) fails Problem {
    message: "this can't have a digit or a percent sign",
    ..,
  }
}

test "any row under [settings] changes the list, or is refused" (typed: Ascii, other: Text) {
  without = WordList.parse(least_settings)
  rows = ["articles | a | an", "flag | OJO", "Toluca | Puebla"]
  for row in rows.flat_map(row => word_list.slips(row, "{Char(typed)}"))
      + [other, "{other} | {other}"] {
    line = unicode.trim(row)
    if line.is_empty() or line.starts_with("#") or line.starts_with("[") { continue }
    words = WordList.parse("{least_settings}\n{row}") catch _ { continue }
    expect words != without
  }
}

test "a row under [settings] that isn't one is refused, and not ignored" with scenarios {
  (rows, line) = each(
    ("articles | a | an\n# [cities]\nLeón | Puebla", 11),
    ("articles: a | an", 9),
    ("article | a | an", 9),
  )

  note = "{by_revenue}Revenue was <fig total>$151.4 million</fig>.\n"
  results = "{two_cities}\nNacional,2026-11,153200000,1600000,2750000\n"
  words = short_list.replace("articles | a | an", rows)
  with_tool(note, results, words, () => {
    expect_refusal(
      "words.txt:{line}: this row is under [settings], which only has: "
        + "decimal mark, and, tied, flag, from zero, still zero, from negative, articles"
    )
  })
}
