// What each kind of tag has to say after a refresh, in terms of the table. Only claims use this.
import ./figure { Format }
import ./flag { is_flagged, own_words }
import ./fraction { Fraction }
import ./movement { Direction }
import ./phrases { in_case_of, key }
import ./request { Request }
import ./results { Results }
import ./truth
import ./word_list { WordList }

// A tag's new text, and whether a flag is reported for it.
pub spec data Said { text: Text, reports_flag: Bool }

// `body` is what the tag said before.
pub spec fn agrees(
  said: Said,
  request: Request,
  body: Str,
  results: Results,
  words: WordList,
) -> Bool {
  example = request.get("like") else body
  match request.kind {
    :defaults => said.text == body and not said.reports_flag
    :total => is_amount(said, truth.current(request, results), request, example, results, words)
    :change => is_amount(said, truth.change(request, results), request, example, results, words)
    :growth => is_growth(said, request, example, results, words)
    :direction => is_direction(said, truth.change(request, results), example, words)
    :rank | :cities | :tie => true
    :why => is_explanation(said, request, body, results, words)
  }
}

// The text is this exact fraction, written in the example's format.
spec fn is_figure(
  text: Text,
  numerator: Int,
  denominator: Int,
  request: Request,
  example: Str,
  words: WordList,
) -> Bool {
  shown = if request.get("unsigned") is none { numerator } else { numerator.abs() }
  Format.parse(example, words.notation) returns format
    and format.is_percent() == (request.kind is :growth)
    and any value: Fraction {
      value.numerator.value() == shown
        and value.denominator.value() == denominator
        and text == format.write(value)
    }
}

spec fn is_amount(
  said: Said,
  amount: Int?,
  request: Request,
  example: Str,
  results: Results,
  words: WordList,
) -> Bool {
  amount is some(units)
    and is_figure(said.text, units, results.units_per_peso.value(), request, example, words)
    and not said.reports_flag
}

spec fn is_growth(
  said: Said,
  request: Request,
  example: Str,
  results: Results,
  words: WordList,
) -> Bool {
  current = truth.current(request, results) else return false
  earlier = truth.earlier(request, results) else return false
  if said.reports_flag { return false }
  if earlier > 0 {
    return is_figure(said.text, 100 * (current - earlier), earlier, request, example, words)
  }

  reasons = words.no_rate
  reason = if earlier < 0 {
    reasons.from_negative
  } else if current == 0 {
    reasons.still_zero
  } else {
    reasons.from_zero
  }

  said.text == reason and every byte in said.text.bytes { byte != '%' and not ('0' <= byte <= '9') }
}

spec fn is_direction(said: Said, change: Int?, example: Str, words: WordList) -> Bool {
  moved = change else return false
  row = words.directions.get(key(example)) else return false
  phrase = if moved > 0 { row.up } else if moved < 0 { row.down } else { row.flat }
  said.text == in_case_of(example, phrase) and not said.reports_flag
}

// An explanation keeps her own words, and has the flag exactly while its premise fails.
spec fn is_explanation(
  said: Said,
  request: Request,
  body: Str,
  results: Results,
  words: WordList,
) -> Bool {
  own_words(said.text, words.flag) == own_words(body, words.flag)
    and is_flagged(said.text, words.flag) == said.reports_flag
    and if request.get("assumes") is some(name) and Direction.from_name(name) is some(assumed) {
      said.reports_flag != truth.has_moved(assumed, request, results)
    }
}
