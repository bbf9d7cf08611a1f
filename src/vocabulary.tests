// Checks what the word lists that we ship mean. Any phrase fits any column as far as the program
// knows, so the meanings are written out again here. A new phrase in words/ needs a line here too.
import unicode
import ./figure { Unit }
import ./helpers { english, spanish }
import ./phrases { RankWords, Sense, TieWords, in_case_of }
import ./ranking { End }
import ./word_list { WordList }

fn set(phrases: Str) -> Set<Text> { Set.of(phrases.split(',').map(each => copy each.trim())) }

// Returns every phrase that can be written for a rise, for a fall and for no change.
fn direction_phrases(word_list: Str) -> (Set<Text>, Set<Text>, Set<Text>) {
  rows = WordList.parse(word_list).directions.values()
  (
    Set.of(rows.map(row => row.up)),
    Set.of(rows.map(row => row.down)),
    Set.of(rows.map(row => row.flat)),
  )
}

test "the English direction words mean what their columns say" {
  (up, down, flat) = direction_phrases(english)
  expect up == set("rose, grew, increased, climbed, up, above, higher than, an increase")
  expect down == set("fell, shrank, decreased, dropped, down, below, lower than, a decrease")
  expect flat == set("was flat, held steady, was unchanged, stayed level, flat, level with")
    .union(set("the same as, no change"))
}

test "the Spanish direction words mean what their columns say" {
  (up, down, flat) = direction_phrases(spanish)
  expect up
    == set("subió, subieron, creció, crecieron, aumentó, aumentaron, por encima, un aumento")
  expect down == set("bajó, bajaron, cayó, cayeron, disminuyó, disminuyeron, por debajo, una caída")
  expect flat == set("se mantuvo, se mantuvieron, al nivel, una variación nula")
}

test "a Spanish verb is only swapped for one of the same number" {
  for _, row in WordList.parse(spanish).directions {
    expect row.down.ends_with("ron") == row.up.ends_with("ron")
    expect row.flat.ends_with("ron") == row.up.ends_with("ron")
  }
}

fn tie_phrases(word_list: Str) -> Set<Text> {
  Set.of(WordList.parse(word_list).ties.map((_, row) => "{row.sole}/{row.tied}"))
}

test "the words for one city come before the words for several" {
  expect tie_phrases(english) == set("was/were, is/are, market/markets, led/shared the lead")
  expect tie_phrases(spanish)
    == set("fue/fueron, es/son, tuvo/tuvieron, lideró/compartieron el liderazgo")
}

// Words for size don't suit among=all, where the biggest fall comes last.
const by_size = Sense {
  needs: [:total, :change(:up), :change(:down), :growth(:up), :growth(:down)],
}

const growing = Sense { needs: [:growth(:up), :growth(none)], assumes: :up }
const weak = Sense { needs: [:total, :change(:up), :change(none), :growth(:up), :growth(none)] }

// `pattern` has a # where each place's ordinal goes, and `tie_mark` goes before a tied place.
fn rank_words(end: End, sense: Sense, pattern: Str, ordinals: Str, tie_mark: Str) -> RankWords {
  var places = List<TieWords>()
  for ordinal in " {ordinals}".split(' ') {
    sole = pattern.replace("#", ordinal).words().list().join(" ")
    places.push(TieWords { sole, tied: "{tie_mark} {sole}" })
  }

  RankWords { end, places, sense }
}

fn expect_rankings(word_list: Str, expected: [RankWords]) {
  var rankings = WordList.parse(word_list).ranks.values()
  rankings.dedup()
  expect rankings == expected
}

test "each English ranking counts in order from its own end, and marks its ties" {
  ordinals = "second third fourth fifth sixth seventh eighth ninth tenth"
  expect_rankings(english, [
    rank_words(:top, by_size, "# largest", ordinals, "joint"),
    rank_words(:top, by_size, "# highest", ordinals, "joint"),
    rank_words(:top, growing, "# fastest-growing", ordinals, "joint"),
    rank_words(:bottom, by_size, "# smallest", ordinals, "joint"),
    rank_words(:bottom, by_size, "# lowest", ordinals, "joint"),
    rank_words(:bottom, weak, "# weakest", ordinals, "joint"),
  ])
}

test "each Spanish ranking counts in order from its own end, and marks its ties" {
  masculine = "segundo tercer cuarto quinto sexto séptimo octavo noveno décimo"
  without_noun = masculine.replace("tercer", "tercero")
  feminine = "segunda tercera cuarta quinta sexta séptima octava novena décima"
  expect_rankings(spanish, [
    rank_words(:top, by_size, "el # mayor", masculine, "(en empate)"),
    rank_words(:top, by_size, "la # mayor", feminine, "(en empate)"),
    rank_words(:top, growing, "el # de mayor crecimiento", without_noun, "(en empate)"),
    rank_words(:top, growing, "la # de mayor crecimiento", feminine, "(en empate)"),
    rank_words(:bottom, by_size, "el # menor", masculine, "(en empate)"),
    rank_words(:bottom, by_size, "la # menor", feminine, "(en empate)"),
    rank_words(:bottom, weak, "el # más débil", without_noun, "(en empate)"),
    rank_words(:bottom, weak, "la # más débil", feminine, "(en empate)"),
  ])
}

fn unit_size(unit: Unit) -> Text {
  match unit.dimension {
    :pesos => unit.scale.with_commas()
    :percent => "%"
    :points => "{unit.per_point} to a point"
  }
}

// Returns the names of the units of each size, as singular/plural if those differ.
fn unit_names(word_list: Str) -> Map<Text, Set<Text>> {
  var names = Map<Text, Set<Text>>()
  for unit in WordList.parse(word_list).notation.units {
    plural = if unit.plural == unit.singular { "" } else { "/{unit.plural}" }
    names.get_or_insert(unit_size(unit), Set()).add(unit.singular + plural)
  }

  names
}

test "each unit has its real size, and a billón is a million millions" {
  expect unit_names(english) == Map.of_pairs([
    ("%", set("%, percent, per cent")),
    ("1 to a point", set("percentage point/percentage points, pp")),
    ("100 to a point", set("basis point/basis points, bp/bps")),
    ("1", set("peso/pesos")),
    ("1,000", set("thousand, k, K")),
    ("1,000,000", set("million, m, M")),
    ("1,000,000,000", set("billion, bn")),
  ])

  expect unit_names(spanish) == Map.of_pairs([
    ("%", set("%, por ciento")),
    ("1 to a point", set("punto porcentual/puntos porcentuales, pp")),
    ("100 to a point", set("punto base/puntos base, punto básico/puntos básicos, pb")),
    ("1", set("peso/pesos")),
    ("1,000", set("mil")),
    ("1,000,000", set("millón/millones, M, mdp")),
    ("1,000,000,000", set("mil millones, mmdp")),
    ("1,000,000,000,000", set("billón/billones")),
  ])
}

test "no label is a scale, which would be ignored" {
  expect Set.of(WordList.parse(english).notation.labels)
    == set("$, MX$, COL$, ₱, MXN, COP, ARS, CLP, PHP, pesos, by")
  expect Set.of(WordList.parse(spanish).notation.labels)
    == set("$, MX$, COL$, MXN, COP, ARS, CLP, M.N., de, pesos, un, en")
}

fn no_rate_phrases(word_list: Str) -> List<Text> {
  words = WordList.parse(word_list).no_rate
  [words.from_zero, words.still_zero, words.from_negative]
}

test "each base that has no percentage gets its own words" {
  expect no_rate_phrases(english) == ["from zero", "at zero", "from a negative base"]
  expect no_rate_phrases(spanish) == ["desde cero", "en cero", "desde una base negativa"]
}

fn expect_only_capitals_change(choices: [Text]) {
  for example in choices {
    for phrase in choices {
      expect in_case_of(example, phrase) == phrase
      expect in_case_of(unicode.upper(example), phrase) == unicode.upper(phrase)
      capitalized = in_case_of("Zz", example)
      expect unicode.lower(in_case_of(capitalized, phrase)) == phrase
    }
  }
}

// The claims take in_case_of on trust, so it mustn't keep a stale phrase or alter a new one.
test "copying capitals never turns one phrase into another" {
  words = WordList.parse(each(english, spanish))
  for _, row in words.directions { expect_only_capitals_change([row.up, row.down, row.flat]) }
  for _, row in words.ties { expect_only_capitals_change([row.sole, row.tied]) }

  var rankings = words.ranks.values()
  rankings.dedup()
  for ranking in rankings {
    expect_only_capitals_change(ranking.places.flat_map(row => [row.sole, row.tied]))
  }
}
