// Writes what each kind of tag should say. `example` is text of the writer's that shows her style.
// A value or a movement is none where there's no ratio.
import text_search
import ./article
import ./figure { Dimension, Format }
import ./flag { is_flagged, own_words }
import ./fraction { Fraction }
import ./movement { Movement }
import ./phrases { NoPercentage, RankWords, in_case_of, key }
import ./problem { Problem }
import ./ranking { Basis, Entry }
import ./ratio { no_ratio }
import ./results { name_key }
import ./word_list { WordList }

// `loses_style` means that the text doesn't show all that the example did, as -3% doesn't show
// that a rise is written with a plus sign. `warning` says why the writer has to look at it.
pub data Wording { text: Text, loses_style: Bool = false, warning: Text? = none }

fn check_sign(format: Format, is_unsigned: Bool) {
  if is_unsigned and format.shows_plus() {
    fail Problem("an unsigned figure can't have a plus sign")
  }
}

fn in_format(value: Fraction?, is_unsigned: Bool, format: Format, words: WordList) -> Wording {
  check_sign(format, is_unsigned)
  exact = value else return unwritable(no_ratio, words)
  text = format.write(if is_unsigned { exact.abs() } else { exact })
  shows_format = (Format.parse(text, words.notation) == format) catch _ { false }

  // The article is corrected last, since a new one is no loss of style.
  Wording { text: article.corrected(text, words.notation), loses_style: not shows_format }
}

pub fn amount(
  value: Fraction?,
  dimension: Dimension,
  is_unsigned: Bool,
  example: Str,
  words: WordList,
) -> Wording {
  in_format(value, is_unsigned, format_for(dimension, example, words), words)
}

pub fn growth(movement: Movement?, is_unsigned: Bool, example: Str, words: WordList) -> Wording {
  // Growth from zero or less is written with no number and no percent sign.
  claim if succeeds and movement is some(moved) and moved.earlier.value() <= 0 {
    every byte in result.text.bytes { byte != '%' and not ('0' <= byte <= '9') }
  }

  // She may have written "from zero" herself, and then there's no format to learn yet.
  format: Format? = if words.no_rate.has(example) {
    none
  } else {
    format_for(:percent, example, words)
  }

  moved = movement else {
    // A format is still checked, so that the flag doesn't hide a mistake in it.
    if format is some(known) { check_sign(known, is_unsigned) }
    return unwritable(no_ratio, words)
  }

  match moved.growth() {
    :no_rate(reason) => {
      // Her capitals are only copied if the phrase is still no percentage with them.
      phrase = words.no_rate.pick(reason)
      text = NoPercentage.of(in_case_of(example, phrase)) else phrase
      Wording { text, loses_style: format is not none }
    }
    :percent(rate) => {
      known =
        format else fail Problem(`this is a percentage now, so add a format such as like="1.0%"`)
      in_format(rate, is_unsigned, known, words)
    }
  }
}

fn format_for(wanted: Dimension, example: Str, words: WordList) -> Format {
  format = Format.parse(example, words.notation)
  if format.dimension() == wanted { return format }

  fail Problem(match (wanted, format.dimension()) {
    (:pesos, :points) => "this tag is for pesos, but \"{example}\" is in points"
    (:pesos, _) => "this tag is for pesos, but \"{example}\" is a percentage"
    (:percent, _) => "\"{example}\" isn't a percentage"
    (:points, _) => "this tag is for points, so \"{example}\" needs a unit from [points] inside it"
  })
}

fn not_listed(example: Str, section: Str) -> Problem {
  Problem("\"{example}\" isn't in the word list under {section}")
}

// Writes one of `choices` in her capitals. Her style is lost if `index` leads from that phrase to
// other words, as when two rows share it.
fn in_her_style<W: Equal>(phrase: Str, example: Str, choices: W, index: Map<Text, W>) -> Wording {
  Wording { text: in_case_of(example, phrase), loses_style: index.get(key(phrase)) != choices }
}

pub fn direction(movement: Movement?, example: Str, words: WordList) -> Wording {
  choices = words.directions.get(key(example)) else fail not_listed(example, "[direction]")
  moved = movement else return unwritable(no_ratio, words)
  in_her_style(choices.pick(moved), example, choices, words.directions)
}

// Finds the ranking that the example belongs to, and refuses it if it's about something else.
pub fn rank_words(basis: Basis, example: Str, words: WordList) -> RankWords {
  choices = words.ranks.get(key(example)) else fail not_listed(example, "any ranking")
  if not choices.sense.needs.has(basis) {
    needed = choices.sense.needs.map(each => each.attributes()).join(", or ")
    fail Problem("\"{example}\" needs {needed}")
  }

  choices
}

// `index` is the city's entry, or none if it takes no part in the ranking.
pub fn rank(
  entries: [Entry],
  index: Size?,
  choices: RankWords,
  example: Str,
  words: WordList,
) -> Wording {
  at = index else return unwritable("this city takes no part in that ranking", words)
  phrase = choices.pick(entries, at) else {
    place = ranking.standing(entries, at, choices.end).place
    return unwritable("this city is in place {place}, which the word list doesn't reach", words)
  }

  in_her_style(phrase, example, choices, words.ranks)
}

// No phrase or figure would be true, so the flag takes the place of the stale one.
pub fn unwritable(reason: Str, words: WordList) -> Wording {
  Wording { text: words.flag, loses_style: true, warning: reason }
}

const vacant_place = "no city holds that place, as a tie has used it up or too few take part"

// Writes a word that has to agree with how many cities hold a place, such as "was" or "were".
pub fn tie(holders: [Text], example: Str, words: WordList) -> Wording {
  choices = words.ties.get(key(example)) else fail not_listed(example, "[tie]")
  if holders.is_empty() { return unwritable(vacant_place, words) }
  in_her_style(choices.pick(holders.size > 1), example, choices, words.ties)
}

pub fn cities(holders: [Text], example: Str, words: WordList) -> Wording {
  // A tie is spelled out, whatever the untagged words around it say.
  claim if holders.size > 1 { result.text.ends_with(words.tie_note) }

  // Names come from the table, so there's no style to lose, and this tag can't have a like=.
  last = holders.last()
    else return Wording { ..unwritable(vacant_place, words), loses_style: false }
  if holders.size == 1 {
    return Wording { text: if name_key(example) == name_key(last) { example } else { last } }
  }

  others = holders[..holders.size - 1].join(", ")
  Wording { text: "{others} {conjunction_before(last, words)} {last} {words.tie_note}" }
}

// Spanish turns "y" into "e" before the sound of an i, as in "León e Irapuato".
fn conjunction_before(name: Str, words: WordList) -> Text {
  sound = text_search.fold(name).trim_prefix("h").char_list()
  starts_with_i = sound is ['i', ..] and sound is not ['i', 'a' | 'e' | 'o' | 'u', ..]
  if words.conjunction == "y" and starts_with_i { "e" } else { words.conjunction }
}

// An explanation keeps her own words, and has the flag exactly while its premise fails.
pub spec fn explains(worded: Wording, holds: Bool, body: Str, words: WordList) -> Bool {
  (worded.warning is none) == holds
    and is_flagged(worded.text, words.flag) != holds
    and own_words(worded.text, words.flag) == own_words(body, words.flag)
}

pub fn explanation(objection: Text?, body: Str, words: WordList) -> Wording {
  claim explains(result, objection is none, body, words)

  if objection is none { return Wording { text: flag.removed(body, words.flag) } }
  Wording { text: flag.added(body, words.flag), warning: objection }
}
