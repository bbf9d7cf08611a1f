// Places and ties, and the rank, cities and tie tags that put them in words.
import big { Integer }
import server/scenarios { CommandResult, run_command, write_file }
import ./helpers { defaults, english, refreshed, refusals, spanish, table_of, visible }
import ./main { command, expect_refusal, expect_report, sales_fell, short_list, with_tool }
import ./refresh { Refused }
import ./word_list { WordList }

fn entry(city: Str, numerator: Int, denominator: Int = 1) -> Entry {
  score = Fraction {
    numerator: Integer.from_int(numerator),
    denominator: Integer.from_int(denominator),
  }

  Entry { city, score }
}

type Score = Int where -2 <= it <= 2

test "equal fractions tie, however they're written" {
  entries = [entry("a", 1, 3), entry("b", 333_333, 1_000_000), entry("c", 2, 6)]
  expect standing(entries, 0, :top) == Standing { place: 1, is_tied: true }
  expect standing(entries, 1, :top) == Standing { place: 3, is_tied: false }
  expect standing(entries, 1, :bottom) == Standing { place: 1, is_tied: false }
  expect holders(entries, 1, :top) == [entries[0], entries[2]]
  expect holders(entries, 2, :top).is_empty()
}

test "nobody leads an empty ranking" { expect holders([], 1, :top).is_empty() }

test "a place is where the score first appears in sorted order" (scores: List<Score>, end: End) {
  entries = scores.map(score => entry("{score}", score))
  in_order = if end is :top { scores.sorted().reversed() } else { scores.sorted() }
  for index, score in scores {
    place = 1 + (in_order.find(score) else panic("it's in the list"))
    sharing = scores.count(other => other == score)
    expect standing(entries, index, end) == Standing { place, is_tied: sharing > 1 }
    expect holders(entries, place, end) == List.filled(sharing, entries[index])
  }
}

test "a rank word follows its city, and says when it's tied" {
  text = "<fig rank city=A>largest</fig>, <fig rank city=A>smallest</fig>"
  expect visible(refreshed(text, ["A 0 5.000001", "B 0 5", "C 0 1"])) == "largest, third smallest"
  expect visible(refreshed(text, ["A 0 5", "B 0 5", "C 0 1"]))
    == "joint largest, joint second smallest"
  expect visible(refreshed(text, ["A 0 1", "B 0 5", "C 0 5"])) == "third largest, smallest"
}

test "a capital comes back after a tie" {
  text = "<fig rank city=A>El mayor</fig>"
  expect refreshed(refreshed(text, ["A 0 5", "B 0 5"], spanish), ["A 0 6", "B 0 5"], spanish)
    == text
}

test "all the leaders are named, and the verb agrees" {
  text = "<fig cities>león</fig> <fig tie>lideró</fig>"
  expect visible(refreshed(text, ["León 0 5", "Irapuato 0 4"], spanish)) == "león lideró"
  expect visible(refreshed(text, ["León 0 5", "Irapuato 0 6"], spanish)) == "Irapuato lideró"
  expect visible(refreshed(text, ["León 0 5", "Irapuato 0 5"], spanish))
    == "León e Irapuato (en empate) compartieron el liderazgo"
  expect visible(refreshed(text, ["A 0 5", "B 0 5", "Hierro 0 5"], spanish))
    == "A, B y Hierro (en empate) compartieron el liderazgo"
  expect visible(refreshed("<fig cities></fig>", ["León 0 5", "Irapuato 0 5"]))
    == "León and Irapuato (tied)"
}

test "a ranking by growth leaves out a launch, and one by change doesn't" {
  rows = ["A 0 900", "B 10 20", "C 100 150", "D 100 99", "E 100 40"]
  expect visible(refreshed("<fig cities by=growth among=up></fig>", rows)) == "B"
  expect visible(refreshed("<fig cities by=change among=up></fig>", rows)) == "A"
  expect visible(refreshed("<fig cities by=change among=down></fig>", rows)) == "E"
  expect visible(refreshed("<fig cities by=growth among=all from=bottom place=2></fig>", rows))
    == "D"
}

test "a ranking uses all of its period, and the period that it's compared with" {
  rows = ["A 50 1", "B 1 10"]
  expect visible(refreshed("<fig cities></fig>", rows)) == "B"
  expect visible(refreshed("<fig cities month=2026-10..2026-11></fig>", rows)) == "A"

  ranking = "by={each("change", "growth")} among=up"
  expect visible(refreshed("<fig cities {ranking}></fig>", rows)) == "B"
  expect visible(refreshed("<fig cities {ranking} month=2026-10 vs=2026-11></fig>", rows)) == "A"
}

test "a ranking that nothing makes true is flagged, until something does" {
  fastest = "<fig rank city=A by=growth among=up>fastest-growing</fig>"
  flagged = refreshed(fastest, ["A 10 9", "B 10 5"])
  expect visible(flagged) == "[CHECK]"
  expect refreshed(flagged, ["A 10 11", "B 10 5"]) == fastest

  second = "<fig cities place=2>B</fig> <fig tie place=2>was</fig>"
  expect visible(refreshed(second, ["A 0 5", "B 0 5", "C 0 1"])) == "[CHECK] [CHECK]"

  one_place = "{english}\n[rank from top]\nbest | joint best"
  expect visible(refreshed("<fig rank city=A>best</fig>", ["A 0 1", "B 0 2"], one_place))
    == "[CHECK]"
}

test "a ranking's words are refused if it ranks by something else" {
  rows = ["A 100 110", "B 100 2", "C 5 5"]
  wrong = each("", "by=change among=up", "by=change among=all", "by=growth among=down")
  expect refusals("<fig rank city=B {wrong}>fastest-growing</fig>", rows)
    == [`1: "fastest-growing" needs by=growth among=up, or by=growth among=all`]
}

test "the city that fell least isn't called the weakest" {
  [problem] = refusals("<fig rank city=A by=growth among=down>weakest</fig>", ["A 9 8", "B 9 1"])
    else panic("the tag is refused")
  expect problem.starts_with(`1: "weakest" needs by=total, or `)
}

// If every city moved the same way, a reader can't tell among=all from among= that way. So words
// that give a city two different places are false in one of them.
test "no shipped ranking gives the same move two places" {
  word_list = each(english, spanish)
  (way, rows): (Text, List<Str>) =
    each(("up", ["A 100 101", "B 100 199"]), ("down", ["A 100 99", "B 100 1"]))
  basis = each("change", "growth")
  for phrase in Set.of(WordList.parse(word_list).ranks.map((_, words) => words.places[0].sole)) {
    var places = Set<Text>()
    for among in ["all", way] {
      text = "<fig rank city=A by={basis} among={among}>{phrase}</fig>"
      shown = visible(refreshed(text, rows, word_list)) catch Refused(_) { continue }
      if shown is not "[CHECK]" | "[REVISAR]" { places.add(shown) }
    }

    expect places.size <= 1
  }
}

test "only a city that grew is called fastest-growing, even among all of them" {
  text = "<fig rank city=A by=growth among=all>fastest-growing</fig>"
  flagged = refreshed(text, [each("A 10 10", "A 10 9"), "B 10 5"])
  expect visible(flagged) == "[CHECK]"
  expect refreshed(flagged, ["A 10 11", "B 10 5"]) == text
  expect visible(refreshed(flagged, ["A 10 11", "B 10 12"])) == "second fastest-growing"
}

test "Spanish has words for a ranking among all cities" {
  tag = "<fig rank city=A by=growth among=all>"
  text = "{tag}el de mayor crecimiento</fig>, {tag}la más débil</fig>"
  expect visible(refreshed(text, ["A 10 11", "B 10 12", "C 10 13"], spanish))
    == "el tercero de mayor crecimiento, la más débil"
  expect visible(refreshed(text, ["A 100 99", "B 100 1"], spanish))
    == "[REVISAR], la segunda más débil"
}

test "a ranking that's unclear is refused" {
  expect refusals("<fig rank>largest</fig>") == ["1: this needs city="]
  expect refusals("<fig cities by=growth></fig>")
    == ["1: this ranking needs among=up, among=down or among=all"]
  expect refusals("<fig cities among=up></fig>")
    == ["1: among= and vs= need by=change or by=growth"]
  expect refusals("<fig cities by=size></fig>") == ["1: by= is total, change or growth"]
  expect refusals("<fig cities place=0></fig>") == ["1: place= starts at 1"]
  expect refusals("<fig cities from=end></fig>") == ["1: from= is top or bottom"]
}

test "a ranking that has no true words is reported, with the reason" with scenarios {
  vacant = "no city holds that place, as a tie has used it up or too few take part"
  (attributes, word, reason) = each(
    ("rank city=A by=change among=up", "largest", "this city takes no part in that ranking"),
    ("rank city=A", "best", "this city is in place 2, which the word list doesn't reach"),
    (
      "rank city=A by=growth among=all",
      "fastest-growing",
      `"fastest-growing" assumes up, but the result is down`,
    ),
    ("cities place=3", "A", vacant),
    ("tie place=3", "was", vacant),
  )

  note = "<fig {attributes} month=2026-11>{word}</fig>"
  results = "{sales_fell}B,2026-10,1\nB,2026-11,9999\n"
  with_tool(note, results, "{english}\n[rank from top]\nbest | joint best", () => {
    flag = "line 1: FLAG: {reason}\n"
    expect run_command(command) == CommandResult {
      exit_code: 1,
      stdout: "line 1: {word} → [CHECK]\n{flag}1 updated, 1 flagged\n",
    }

    expect run_command("{command} --check")
      == CommandResult { exit_code: 1, stdout: "{flag}0 out of date, 1 flagged\n" }
  })
}

test "the smallest decrease isn't ranked among all cities" with scenarios {
  note = "{defaults}\nthe <fig rank city=León by=change among=all>smallest</fig> decrease"
  with_tool(note, () => {
    expect_refusal(
      `note.md:2: "smallest" needs by=total, or by=change among=up, or by=change among=down, `
        + "or by=growth among=up, or by=growth among=down"
    )
  })
}

test "rankings follow an adjustment that breaks a tie and launches a city" with scenarios {
  note = """
    {defaults}
    Mérida was the <fig rank city=Mérida>second largest</fig> and the <fig rank city=Mérida>smallest</fig>.
    <fig cities place=2>Puebla</fig> came second, and <fig cities from=bottom>Mérida</fig> last.
    Toluca was the <fig rank city=Toluca>largest</fig>, <fig why city=Toluca assumes=bottom>as it has yet to open</fig>.
    León was the <fig rank city=León by=growth among=all>fastest-growing</fig>. Toluca moved <fig growth city=Toluca>1.0%</fig>.
    """

  words = """
    {short_list}
    [rank from top]
    largest | joint largest
    second largest | joint second largest
    third largest | joint third largest
    [rank from bottom]
    smallest | joint smallest
    second smallest | joint second smallest
    [rank from top]
    needs | by=growth among=up | by=growth among=all
    assumes | up
    fastest-growing | joint fastest-growing
    """

  results = table_of(["León 100 90", "Puebla 120 90", "Mérida 200 50", "Toluca 0 0"])
  adjusted = table_of(["León 100 130", "Puebla 120 90", "Mérida 200 92", "Toluca 0 95"])
  with_tool(note, results, words, () => {
    expect_report(command, 1, """
      line 2: second largest → third largest
      line 2: smallest → second smallest
      line 3: Puebla → [CHECK]
      line 3: FLAG: no city holds that place, as a tie has used it up or too few take part
      line 3: Mérida → Toluca
      line 4: largest → [CHECK]
      line 4: FLAG: this city is in place 4, which the word list doesn't reach
      line 5: fastest-growing → [CHECK]
      line 5: FLAG: "fastest-growing" assumes up, but the result is down
      line 5: 1.0% → at zero
      7 updated, 3 flagged
      """)

    write_file("results.csv", adjusted)
    expect_report(command, 1, """
      line 3: [CHECK] → Toluca
      line 3: Toluca → Puebla
      line 4: [CHECK] → second largest
      line 4: as it has yet to open → [CHECK] as it has yet to open
      line 4: FLAG: this explanation assumes bottom, but the city is in place 3 from the bottom
      line 5: [CHECK] → fastest-growing
      line 5: at zero → from zero
      6 updated, 1 flagged
      """)
  })
}
