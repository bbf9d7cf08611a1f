const english: Str = embed "../words/en.txt"
const defaults = "<fig defaults month=2026-11></fig>"

// Each row gives a city's sales in October and in November, as in "A 100 110".
fn results_of(rows: [Str]) -> Results {
  var text = "city,month,sales\n"
  for row in rows {
    [city, october, november] = row.words().list() else panic("a row has three words")
    text.add("{city},2026-10,{october}\n{city},2026-11,{november}\n")
  }

  Results.parse(text)
}

// This also checks that a second refresh changes nothing.
fn refreshed(text: Str, rows: [Str], word_list: Str = english) -> Text {
  (results, words) = (results_of(rows), WordList.parse(word_list))
  once = commentary(defaults + text, results, words).text
  expect commentary(once, results, words).text == once
  once.trim_prefix(defaults)
}

fn refusals(text: Str, rows: [Str] = ["A 1 2"]) -> List<Text> {
  _ = refreshed(text, rows) catch Refused(refused) {
    return refused.problems.map(problem => "{problem.line else 0}: {problem.message}")
  }

  []
}

test "a total is for one city or all, and for one month or several" {
  rows = ["A 100 1000.4", "B 200 2000.4"]
  expect refreshed("Was $1, is <fig total>$1</fig>.", rows) == "Was $1, is <fig total>$3,001</fig>."
  expect refreshed("<fig total city=b>$1</fig>", rows) == "<fig total city=b>$2,000</fig>"
  expect refreshed("<fig total month=2026-10..2026-11>$1.0k</fig>", rows)
    == "<fig total month=2026-10..2026-11>$3.3k</fig>"
}

test "defaults hold until the next defaults tag changes them" {
  later = "<fig defaults month=2026-10></fig><fig defaults measure=sales></fig>"
  expect refreshed("<fig total>$0</fig>{later}<fig total>$0</fig>", ["A 1 2"])
    == "<fig total>$2</fig>{later}<fig total>$1</fig>"
}

test "a style is remembered while the figure can't show it" {
  original = "<fig total>($1200)</fig>"
  adjusted = refreshed(original, ["A 0 5"])
  expect adjusted == `<fig total like="($1200)">$5</fig>`
  expect refreshed(adjusted, ["A 0 -1200"]) == original
}

test "every tag that can't be refreshed is reported" {
  expect refusals("<fig total city=Z>$1</fig>\n<fig total>1%</fig>\n<fig total month=11>$1</fig>")
    == [
      `1: the results have no city called "Z"`,
      `2: this tag is for pesos, but "1%" is a percentage`,
      `3: "11" isn't like 2026-11 or 2026-01..2026-11`,
    ]
}
