// What each kind of tag has to say after a refresh, in terms of the table. Only claims use this.
import unicode
import ./article
import ./figure { Dimension, Format }
import ./flag { is_flagged, own_words }
import ./fraction { Fraction }
import ./phrases { RankWords, in_case_of, key }
import ./request { Request }
import ./results { Results, name_key }
import ./truth
import ./word_list { WordList }

// A tag's new text, apart from her spacing, and whether the report warns her about it.
pub spec data Said { text: Text, has_warning: Bool }

// `body` is what the tag said before.
pub spec fn agrees(
  said: Said,
  request: Request,
  body: Str,
  results: Results,
  words: WordList,
) -> Bool {
  example = unicode.trim(request.get("like") else body)
  match request.kind {
    :defaults => said.text == body and not said.has_warning
    :total => is_total(said, request, example, results, words)
    :change => is_change(said, request, example, results, words)
    :growth => is_growth(said, request, example, results, words)
    :direction => is_direction(said, request, example, results, words)
    :rank => is_rank(said, request, example, results, words)
    :cities => names_holders(said, truth.holders(request, results), example, words)
    :tie => is_tie_word(said, truth.holders(request, results), example, words)
    :why => is_explanation(said, request, body, results, words)
  }
}

spec fn dimension(request: Request) -> Dimension {
  is_percent = request.ratio?.is_percent == true or request.get("share") is not none
  match request.kind {
    :growth => :percent
    :total if is_percent => :percent
    :change if is_percent => :points
    else => :pesos
  }
}

// The text is this exact fraction, written in the example's format, with the article that suits it.
spec fn is_figure(
  text: Text,
  numerator: Int,
  denominator: Int,
  request: Request,
  example: Str,
  words: WordList,
) -> Bool {
  shown = if request.get("unsigned") is none { numerator } else { numerator.abs() }
  Format.parse(example, words.notation) returns format
    and format.dimension() == dimension(request)
    and any value: Fraction {
      value.numerator.value() == shown
        and value.denominator.value() == denominator
        and article.is_corrected(text, format.write(value), words.notation)
    }
}

spec fn is_total(
  said: Said,
  request: Request,
  example: Str,
  results: Results,
  words: WordList,
) -> Bool {
  value = truth.current(request, results) else return false
  if value.divisor <= 0 { return is_only_flag(said, words) }
  is_figure(said.text, value.dividend, value.divisor, request, example, words)
    and not said.has_warning
}

spec fn is_change(
  said: Said,
  request: Request,
  example: Str,
  results: Results,
  words: WordList,
) -> Bool {
  moved = truth.movement(request, results) else return is_no_ratio(said, request, results, words)
  is_figure(said.text, moved.now - moved.before, moved.divisor, request, example, words)
    and not said.has_warning
}

pub spec fn is_growth(
  said: Said,
  request: Request,
  example: Str,
  results: Results,
  words: WordList,
) -> Bool {
  moved = truth.movement(request, results) else return is_no_ratio(said, request, results, words)
  (earlier, current) = (moved.before, moved.now)
  if said.has_warning { return false }
  if earlier > 0 {
    return is_figure(said.text, 100 * (current - earlier), earlier, request, example, words)
  }

  reasons = words.no_rate
  reason = if earlier < 0 {
    reasons.from_negative
  } else if current == 0 {
    reasons.still_zero
  } else {
    reasons.from_zero
  }

  (said.text == in_case_of(example, reason) or said.text == reason)
    and every byte in said.text.bytes { byte != '%' and not ('0' <= byte <= '9') }
}

spec fn is_direction(
  said: Said,
  request: Request,
  example: Str,
  results: Results,
  words: WordList,
) -> Bool {
  row = words.directions.get(key(example)) else return false
  moved = truth.movement(request, results) else return is_no_ratio(said, request, results, words)
  change = moved.now - moved.before
  phrase = if change > 0 { row.up } else if change < 0 { row.down } else { row.flat }
  said.text == in_case_of(example, phrase) and not said.has_warning
}

spec fn is_only_flag(said: Said, words: WordList) -> Bool {
  said.text == words.flag and said.has_warning
}

spec fn is_no_ratio(said: Said, request: Request, results: Results, words: WordList) -> Bool {
  truth.lacks_a_ratio(request, results) and is_only_flag(said, words)
}

// The phrase for the city's place, or none if no phrase of this ranking is true of it.
spec fn rank_phrase(choices: RankWords, request: Request, results: Results) -> Text? {
  city = try truth.own_contender(request, results)
  if choices.sense.assumes is some(assumed) and not truth.has_moved(assumed, request, results) {
    return none
  }

  cities = truth.field(request, results)
  row = try choices.places.get(truth.place(city, cities, choices.end) - 1)
  if truth.is_tied(city, cities) { row.tied } else { row.sole }
}

pub spec fn is_rank(
  said: Said,
  request: Request,
  example: Str,
  results: Results,
  words: WordList,
) -> Bool {
  choices = words.ranks.get(key(example)) else return false
  basis = truth.basis(request) else return false
  if not choices.sense.needs.has(basis) { return false }

  phrase = rank_phrase(choices, request, results) else return is_only_flag(said, words)
  said.text == in_case_of(example, phrase) and not said.has_warning
}

// A sole holder keeps her spelling of its name. Several are all named, before her note for a tie.
pub spec fn names_holders(said: Said, holders: [Text], example: Str, words: WordList) -> Bool {
  last = holders.last() else return is_only_flag(said, words)
  if said.has_warning { return false }
  if holders.size == 1 {
    return said.text == last or (said.text == example and name_key(example) == name_key(last))
  }

  said.text.starts_with(holders[..holders.size - 1].join(", ") + " ")
    and said.text.ends_with(" " + last + " " + words.tie_note)
}

spec fn is_tie_word(said: Said, holders: [Text], example: Str, words: WordList) -> Bool {
  row = words.ties.get(key(example)) else return false
  if holders.size == 0 { return is_only_flag(said, words) }
  phrase = if holders.size == 1 { row.sole } else { row.tied }
  said.text == in_case_of(example, phrase) and not said.has_warning
}

// An explanation keeps her own words, and has the flag exactly while its premise fails.
spec fn is_explanation(
  said: Said,
  request: Request,
  body: Str,
  results: Results,
  words: WordList,
) -> Bool {
  own_words(said.text, words.flag) == own_words(body, words.flag)
    and is_flagged(said.text, words.flag) == said.has_warning
    and said.has_warning != truth.premise_holds(request, results)
}

// Whatever the rules above say, a ratio that isn't there gets no figure, direction or place.
pub proof fn no_ratio_says_nothing(
  said: Said,
  request: Request,
  body: Str,
  results: Results,
  words: WordList,
) {
  require agrees(said, request, body, results, words)
  require request.kind is not :defaults | :cities | :tie

  spec compares = request.kind is :change | :growth | :direction
    or (request.kind is :rank | :why and truth.basis(request) != :total)
    or (request.kind is :why and request.get("assumes") is some("up" | "down" | "flat"))
  spec lacks_ratio = (truth.current(request, results) is some(now) and now.divisor <= 0)
    or (compares and truth.earlier(request, results) is some(before) and before.divisor <= 0)
  claim if lacks_ratio {
    said.has_warning and (request.kind is :why or said.text == words.flag)
  }
}
