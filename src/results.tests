// Reading the table, and checking it against the cities that she lists.
import server/scenarios
import ./helpers { defaults, english, refreshed, refusals, table_of }
import ./main { both_fell, expect_refusal, with_tool }

fn period(text: Str) -> Period { Period.parse(text) else panic("that's a period") }

// Returns a total as a fraction of pesos.
fn total(csv_text: Str, months: Str, measure: Str? = none) -> Text {
  results = Results.parse(csv_text)
  "{results.total(results.measure(measure), period(months))}/{results.units_per_peso}"
}

fn refusal(csv_text: Str, measure: Str? = none) -> Text {
  total(csv_text, "2026-11", measure) catch e { "{e.line else 0}: {e.message}" }
}

type Places = Int where 0 <= it <= 6
data Cell { digits: i32, places: Places }

test "totals keep every decimal, over cities and months in any order" {
  text = "city,month,sales\nA,2026-11,0.1\nB,2026-10,-7\nA,2026-10,1000\nB,2026-11,0.20005\n"
  expect total(text, "2026-11") == "30005/100000"
  expect total(text, "2026-10..2026-11") == "99330005/100000"
}

test "cells with any mix of decimals add up exactly" (first: Cell, others: List<Cell>) {
  var text = "city,month,sales\n", millionths = 0
  for index, cell in [first] + others {
    (size, unit) = (Int(cell.digits).abs(), 10.pow(cell.places))
    decimals = if cell.places == 0 { "" } else { ".{(size % unit).zero_pad(cell.places)}" }
    text.add("C{index},2026-11,{if cell.digits < 0 { "-" } else { "" }}{size / unit}{decimals}\n")
    millionths += Int(cell.digits) * 1_000_000 / unit
  }

  results = Results.parse(text)
  sum = results.total(results.measure(none), period("2026-11"))
  expect sum.mul_int(1_000_000) == results.units_per_peso.mul_int(millionths)
}

test "a column with no heading isn't a measure" {
  expect total("city,month,sales,\nA,2026-11,1,9\n", "2026-11") == "1/1"
}

test "totals don't overflow" {
  text = "city,month,sales\nA,2026-11,9223372036854775807\nB,2026-11,1\n"
  expect total(text, "2026-11") == "9223372036854775808/1"
}

test "a Spanish spreadsheet has semicolons and decimal commas" {
  text = "\u{feff}Ciudad;Mes;Comisión;Nota\r\nMérida; 2026-11 ;12,5;ajuste\r\n;;;\r\n"
  expect total(text, "2026-11", "comision") == "125/10"
  expect Results.parse(text).city("MERIDA").name == "Mérida"
}

test "names differ unless only their case, accents or spacing do" {
  expect name_key("San  Luis\u{a0}Potosí ") == name_key("SAN LUIS POTOSI")
  expect name_key("Ciudad de México Norte") != name_key("Ciudad de México Sur")
  expect name_key("San Luis") != name_key(each("San Luis Potosí", "San José", "San Luis 2", "Luis"))
}

test "a table that could give a wrong total is refused" {
  start = "city,month,sales\nLeón,2026-11,1\n"
  expect refusal(start + "leon,2026-11,2") == "3: leon already has a row for 2026-11, on line 2"
  expect refusal(start + "Total,2026-11,1")
    == "3: remove this total, or its cities will count twice"
  expect refusal(start + "B,nov-26,1") == `3: "nov-26" isn't a month such as 2026-11`
  expect refusal(start + ",2026-11,1") == `3: "" can't be a city's name`
  expect refusal(start + "</fig>,2026-11,1") == `3: "</fig>" can't be a city's name`
  expect refusal(start + "\"A\nB\",2026-11,1").ends_with("can't be a city's name")
  expect refusal(start + "B,2026-11,1,234").starts_with("3: ")
  expect refusal("city,month,sales\n") == "0: the table has no rows"
  expect refusal("") == "0: the table needs a column called city or ciudad"
}

test "a total is refused however it's labeled, and a city with a similar name isn't" {
  start = "city,month,sales\nLeón,2026-11,1\n"
  label = each("TOTAL:", "Totals", "Grand total", "Total general", "Gran Total", "Subtotal (norte)")
  expect refusal("{start}{label},2026-11,1")
    == "3: remove this total, or its cities will count twice"
  expect total(start + "Totalco,2026-11,1", "2026-11") == "2/1"
}

test "a missing row or number isn't zero" {
  start = "city,month,sales\nA,2026-11,1\n"
  expect refusal(start + "B,2026-10,1")
    == "0: the results have no row for B in 2026-11; add one, even if it's 0"
  expect refusal(start + "B,2026-11," + each("", "-", "1.", "$5", `"1,234"`, "1E+3"))
    == "0: sales on line 3 of the results isn't a number like 1234.56"
}

test "a city that lacks last month's row isn't taken to have launched" with scenarios {
  note = "{defaults}\nProfit was <fig total>$5</fig>, up <fig change>$5</fig>.\n"
  with_tool(note, "{table_of(["León 100 110"])}Puebla,2026-11,40\n", () => {
    expect_refusal(
      "note.md:2: the results have no row for Puebla in 2026-10; add one, even if it's 0"
    )
  })
}

test "a measure has to be named if there are several" {
  text = "city,month,sales,orders\nA,2026-11,1,2\n"
  expect total(text, "2026-11", "Orders") == "2/1"
  expect refusal(text) == "0: this needs measure=, with one of: sales, orders"
  expect refusal(text, "tips")
    == `0: the results have no measure called "tips", only: sales, orders`
}

test "her cities match as city= does, and the table still gives their spelling and order" {
  listed = each("", "PUEBLA | leon", "puebla\nLeón\nLEÓN")
  expect refreshed("<fig cities></fig>", ["León 0 5", "Puebla 0 5"], "{english}[cities]\n{listed}")
    == "<fig cities>León and Puebla (tied)</fig>"
}

test "every city that's unlisted or lost is named at once" {
  words = "{english}[cities]\nA | C | D"
  problems = refusals("", ["A 0 1", "B 0 1", "E 0 1"], words)
  expect problems.map(problem => problem.split('"').list()[1]) == ["B", "E", "C", "D"]
}

test "a subtotal that isn't among her cities is refused" with scenarios {
  note = "{defaults}\n<fig total>$100</fig>, led by <fig cities>León</fig>.\n"
  results = "{both_fell}\nNacional,2026-10,200\nNacional,2026-11,100\n"
  words = "{english}[cities]\nLeón | Puebla\n"
  with_tool(note, results, words, () => {
    expect_refusal(
      `note.md: "Nacional" isn't under [cities]; list it, or remove its rows from the results`
    )
  })
}

test "a table that has lost one of her cities is refused" with scenarios {
  note = "{defaults}\n<fig total>$100</fig>\n"
  results = "city,month,revenue\nLeón,2026-10,100\nLeón,2026-11,99\n"
  words = "{english}[cities]\nLeón\nPuebla\n"
  with_tool(note, results, words, () => {
    expect_refusal(
      `note.md: the results have no row for "Puebla"; add its rows, or remove it from [cities]`
    )
  })
}
