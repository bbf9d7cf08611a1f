fn refusal(attributes: Str) -> Text {
  _ = Request.parse(attributes) catch e { return e.message }
  "accepted"
}

test "values may be bare or quoted, and like= can be taken out" {
  request = Request.parse(" total\n city=\"San Luis\" like='$5 M' month=2026-11 ")
  expect request.kind == :total
  expect request.get("city") == "San Luis"
  expect request.get("like") == "$5 M"
  expect request.without_like == " total\n city=\"San Luis\" month=2026-11 "
}

test "a mistyped tag is refused, and not taken to be about all cities" {
  expect refusal(" total cty=León") == `a total tag can't have "cty", only: measure month city like`
  expect refusal(" total city=San Luis").starts_with(`a total tag can't have "Luis"`)
  expect refusal(" total city") == "city needs = and a value"
  expect refusal(" total city=A city=B") == "this tag has city twice"
  expect refusal(` total city="A`) == "a quote isn't closed"
  expect refusal(" sum").starts_with(`there's no tag called "sum"`)
}
