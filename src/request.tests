fn refusal(attributes: Str) -> Text {
  _ = Request.parse(attributes) catch e { return e.message }
  "accepted"
}

test "values may be bare or quoted, and like= can be taken out" {
  request = Request.parse(" total\n city=\"San Luis\" like='$5 M' month=2026-11 ")
  expect request.kind == :total
  expect request.get("city") == "San Luis"
  expect request.get("like") == "$5 M"
  expect request.without_like == " total\n city=\"San Luis\" month=2026-11 "
}

test "a mistyped tag is refused, and not taken to be about all cities" {
  expect refusal(" total cty=León")
    == `a total tag can't have "cty", only: measure share month city like`
  expect refusal(" total city=San Luis").starts_with(`a total tag can't have "Luis"`)
  expect refusal(" total city") == "city needs = and a value"
  expect refusal(" total city=A city=B") == "this tag has city twice"
  expect refusal(` total city="A`) == "a quote isn't closed"
  expect refusal(" sum").starts_with(`there's no tag called "sum"`)
}

test "uneven takes no value, and goes with vs= and nothing else" {
  kind = each(Kind.all)
  takes_vs = refusal(" {kind.name} vs=2026-10") == "accepted"
  expect (refusal(" {kind.name} uneven vs=2026-10") == "accepted") == takes_vs
  expect refusal(" {kind.name} uneven").contains("uneven")
  expect refusal(" growth vs=2026-10 uneven={each("", "yes")}") == "uneven takes no value"
}

test "share takes no value, goes on any tag but defaults, and needs a city where one can be named" {
  kind = each(Kind.all)
  expect refusal(" {kind.name} share") == match kind {
    :defaults => `a defaults tag can't have "share", only: measure month`
    :cities | :tie => "accepted"
    else => "a share needs city="
  }

  expect (refusal(" {kind.name} share city=A") == "accepted")
    == (kind is not :defaults | :cities | :tie)
  expect refusal(" total city=A share={each("", "yes")}") == "share takes no value"
}

table Spelling | quote: Str | gap: Str {
  bare         | ""         | " "
  wrapped      | ""         | "\r\n"
  quoted       | "\""       | " "
  tight        | "\""       | ""
  tight_single | "'"        | ""
}

type Position = Int where 0 <= it <= 3

test "a tag asks for the same once like= is taken out" (spellings: [Spelling; 4], at: Position) {
  var names: List<Text> = ["city", "month", "vs"], attributes = " change "
  names.insert(at, "like")
  for index, name in names {
    spelling = spellings[index]
    attributes.add("{name}={spelling.quote}v{index}{spelling.quote}{spelling.gap}")
  }

  request = Request.parse(attributes)
  saved = Request.parse(request.without_like)
  expect saved.kind == :change and saved.get("like") is none
  for name in ["city", "month", "vs"] { expect saved.get(name) == request.get(name) }
}
