// Chooses the words for one tag: it looks up the facts that its kind needs, and has them worded.
import ./facts
import ./figure { Dimension }
import ./premise
import ./promises { Said, agrees }
import ./request { Request }
import ./results { Results }
import ./truth
import ./word_list { WordList }
import ./wording { Wording }

pub spec fn as_said(worded: Wording) -> Said {
  Said { text: worded.text, has_warning: worded.warning is not none }
}

// `body` is what the tag says now.
pub fn word_tag(request: Request, body: Str, results: Results, words: WordList) -> Wording {
  claim if succeeds { agrees(as_said(result), request, body, results, words) }

  example = request.example(body)
  is_unsigned = request.is_unsigned()
  match request.kind {
    :defaults => Wording { text: body }
    :total => {
      dimension: Dimension = if request.is_percent() { :percent } else { :pesos }
      wording.amount(facts.total(request, results), dimension, is_unsigned, example, words)
    }
    :change => {
      dimension: Dimension = if request.is_percent() { :points } else { :pesos }
      change = facts.movement_of(request, results)?.change()
      wording.amount(change, dimension, is_unsigned, example, words)
    }
    :growth => word_growth(request, example, results, words)
    :direction => wording.direction(facts.movement_of(request, results), example, words)
    :rank => word_rank(request, example, results, words)
    :cities => wording.cities(facts.holders(request, results), example, words)
    :tie => wording.tie(facts.holders(request, results), example, words)
    :why => wording.explanation(premise.objection(request, results), body, words)
  }
}

// This is a function of its own to carry its claim. Without that step, word_tag is slow to prove.
fn word_growth(request: Request, example: Str, results: Results, words: WordList) -> Wording {
  require request.kind is :growth
  claim if succeeds {
    promises.is_growth(as_said(result), request, example, results, words)
  }

  wording.growth(facts.movement_of(request, results), request.is_unsigned(), example, words)
}

fn word_rank(request: Request, example: Str, results: Results, words: WordList) -> Wording {
  claim if succeeds {
    promises.is_rank(as_said(result), request, example, results, words)
  }

  entries = facts.entries(request, results)
  index = facts.find_city(entries, request, results)
  choices = wording.rank_words(facts.basis(request), example, words)
  if index is not none
      and choices.sense.assumes is some(assumed)
      and premise.direction_objection(assumed, facts.movement_of(request, results))
        is some(reason) {
    return wording.unwritable("\"{example}\" assumes {assumed.name}, but {reason}", words)
  }

  proof if index is some(at) {
    truth.places_agree(entries, entries[at], choices.end)
    truth.ties_agree(entries, at)
  }

  wording.rank(entries, index, choices, example, words)
}
