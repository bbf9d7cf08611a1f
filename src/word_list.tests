import server/scenarios
import ./helpers { english, least_settings, spanish }
import ./main { by_revenue, expect_refusal, short_list, two_cities, with_tool }

// Returns the message for the English list with these lines put before it.
pub fn refusal(lines: Str) -> Text {
  _ = WordList.parse("{lines}\n{english}") catch e { return "{e.line else 0}: {e.message}" }
  "accepted"
}

// Returns the row with each character in turn left out, or with `typed` in its place or before it.
pub fn slips(row: Str, typed: Str) -> List<Text> {
  var found = List<Text>()
  for at in 0..row.size {
    for rest in [copy row[at + 1..], typed + row[at + 1..], typed + row[at..]] {
      found.push(row[..at] + rest)
    }
  }

  found
}

test "any word of a row leads to the whole row" {
  words = WordList.parse("\u{feff}" + english.replace("\n", "\r\n"))
  expect words.directions.get(key(each("Rose", "fell", "was\nflat")))?.down == "fell"
  expect words.ties.get("were")?.sole == "was"
  expect words.ranks.get("joint third largest")?.end == :top
  expect words.ranks.get("smallest")?.end == :bottom
}

test "cities are listed on separate rows or between bars, in any number of sections" {
  lines = "[cities]\nLeón | San Luis\n# Puebla\nMérida\n[cities]\nZona \"A\""
  expect WordList.parse("{english}\n{lines}").cities == ["León", "San Luis", "Mérida", `Zona "A"`]
}

test "the shipped lists show [cities] only in a comment" {
  text = each(english, spanish)
  expect text.contains("\n# [cities]\n") and WordList.parse(text).cities.is_empty()
}

test "a word that's in several rows leads to the first" {
  expect WordList.parse(spanish).directions.get("se mantuvo")?.up == "subió"
}

test "a word can't have two meanings" {
  expect refusal("[direction]\nbetter | worse | same\nWorse | better | same")
    == `3: "Worse" is listed with two meanings`
  expect refusal("[direction]\nmoved | moved | same") == `2: "moved" is listed with two meanings`
  expect refusal("[rank from top]\na | b\n[rank from bottom]\na | b")
    == `4: "a" is listed with two meanings`
  expect refusal("[rank from top]\na | b\nc | b") == `3: "b" is listed with two meanings`
  expect refusal("[rank from top]\nbest | best") == "2: a tie needs words of its own"
  expect refusal("[tie]\nwon | Won") == `2: "Won" is listed with two meanings`
  expect refusal("[units]\n1000 | MM | MM\n1000000 | MM | MM") == `3: "MM" is already a unit`
}

test "a ranking can say what it needs and assumes, and otherwise suits any tag" {
  rows = "steepest | joint steepest\nNeeds | by=growth among=down\nassumes | down"
  words = WordList.parse("{english}\n[rank from top]\n{rows}\n[rank from top]\nfirst | level")
  expect words.ranks.get("steepest") == RankWords {
    end: :top,
    places: [TieWords { sole: "steepest", tied: "joint steepest" }],
    sense: Sense { needs: [:growth(:down)], assumes: :down },
  }

  expect words.ranks.get("first")?.sense.needs.size == 7
}

test "a place that's written as #2 isn't a comment" {
  rows = "top | joint top\n#2 | joint #2\nthird | joint third"
  expect WordList.parse("{english}\n[rank from top]\n{rows}").ranks
      .get("top")?.places
      .map(place => place.sole)
    == ["top", "#2", "third"]
}

test "however a place's number is marked, it keeps its place or the list is refused" {
  second = "{Char(u8(each(33..127)))}2"
  rows = "top | joint top\n# A comment.\n#another\n{second} | joint {second}\nthird | joint third"
  text = "{english}\n[rank from {each("top", "bottom")}]\n{rows}"
  words = WordList.parse(text) catch _ { return }
  expect words.ranks.get("top")?.places.map(place => place.sole) == ["top", second, "third"]
}

test "no slip in a needs or assumes row moves a place" (typed: Ascii, is_between: Bool) {
  (first, second) = ("top | joint top", "next | joint next")
  for row in [
    "needs | by=total",
    "needs | by=growth among=up | by=growth among=all",
    "assumes | up",
    "assumes | down",
    "Assumes | Flat",
  ] {
    for slip in slips(row, "{Char(typed)}") {
      rows = if is_between { "{first}\n{slip}\n{second}" } else { "{slip}\n{first}\n{second}" }
      words = WordList.parse("{least_settings}\n[rank from top]\n{rows}") catch _ { continue }
      expect words.ranks.get("top")?.places.map(place => place.sole) == ["top", "next"]
    }
  }
}

test "only a ranking's rows can't have an = or end with a direction" {
  expect refusal("[rank from bottom]\n" + each("=1 | level", "last | =1", "went | DOWN", "flat"))
    .starts_with("2: this isn't a place")
  expect refusal("[rank from top]\nup | level\nrunner-up | joint runner up") == "accepted"
  expect refusal("[tie]\nalone = 1 | up") == "accepted"
}

test "a ranking's sense has to be clear" {
  start = "[rank from top]\na | b\n"
  expect refusal(start + each("needs", "needs | by=growth", "needs | by=total | size"))
    .starts_with("3: expected needs, and then some of: by=total | by=change among=up | ")
  expect refusal(start + each("assumes", "assumes | top", "assumes | up | flat"))
    == "3: expected assumes, and then up, down or flat"
  expect refusal(start + "assumes | up\nassumes | down") == `4: this ranking has "assumes" twice`
  expect refusal(start + start + "assumes | up") == `4: "a" is listed with two meanings`
}

test "a malformed list is refused" {
  expect refusal("rose") == "1: this comes before the first [section]"
  expect refusal("[verbs]") == "1: there's no section called [verbs]"
  expect refusal("[direction]\na | b") == "2: expected: up | down | unchanged"
  expect refusal("[direction]\na | b |") == "2: a word is missing"
  expect refusal("[labels]\n</fig>") == `2: a word can't contain <, > or "`
  expect refusal("[labels]\n\"") == `2: a word can't contain <, > or "`
  expect refusal("[units]\n0 | a | b") == "2: a unit is at least 1 peso"
  expect refusal("[units]\n1000 | a") == "2: expected: pesos | singular | plural"
  expect refusal("[units]\n1,000 | a | b") == `2: "1,000" isn't a whole number`
  expect refusal("[tie]\na | b | c") == "2: expected: alone | tied"
  expect refusal("[settings]\nand | &") == `0: [settings] needs exactly one row for "and"`
}

test "of two malformed lines, the earlier is reported" {
  expect refusal("[labels]\na |\n[verbs]") == "2: a word is missing"
  expect refusal("[verbs]\n[labels]\na |") == "1: there's no section called [verbs]"
  expect refusal("[settings]\narticles | a\nflag |").starts_with("2: expected two different")
}

test "a mistyped needs or assumes row doesn't keep the runner-up first" with scenarios {
  rows = each(
    "needs by=growth among=up | by=growth among=all\nassumes | up",
    "needs: | by=growth among=up\nassumes | up",
    "assume | up",
  )

  places =
    "fastest-growing | joint fastest-growing\nsecond fastest-growing | joint second fastest-growing"
  note = by_revenue
    + "Puebla was the <fig rank city=Puebla by=growth among=up>fastest-growing</fig> city.\n"
  results = two_cities.replace("45000000", "52000000")
  words = "{short_list}\n[rank from top]\n{rows}\n{places}\n"
  with_tool(note, results, words, () => {
    expect_refusal(
      "words.txt:22: this isn't a place; expected a row such as "
        + `"needs | by=growth among=up" or "assumes | up"`
    )
  })
}
