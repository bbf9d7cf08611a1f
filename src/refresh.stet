// Brings every tag of a commentary up to date.
import ./document { Document, Tag, interleaved, is_cleanly_split }
import ./facts
import ./premise
import ./problem { Problem }
import ./request { Request }
import ./results { Results }
import ./word_list { WordList }
import ./wording

pub data Update { before: Tag, after: Tag, flag: Text? }
pub data Refreshed { text: Text, updates: List<Update> }

// All the tags that couldn't be refreshed, so that they can be mended in one go.
pub data Refused { problems: List<Problem> }

pub fn commentary(text: Str, results: Results, words: WordList) -> Refreshed {
  // The new text has the same prose as the old, in the same order.
  claim if succeeds {
    any prose: List<Text> {
      text == interleaved(prose, result.updates.map(update => update.before))
        and is_cleanly_split(prose, result.updates.map(update => update.before))
        and result.text == interleaved(prose, result.updates.map(update => update.after))
    }
  }

  parsed = Document.parse(text) catch e { fail Refused { problems: [e] } }
  updates = update_all(parsed.tags, results, words)
  Refreshed { text: parsed.with_tags(updates.map(update => update.after)), updates }
}

fn update_all(tags: [Tag], results: Results, words: WordList) -> List<Update> {
  claim if succeeds { result.map(update => update.before) == tags }

  var updates = List<Update>(), problems = List<Problem>(), defaults = Map<Text, Text>()
  for tag in tags {
    updates.push(update_tag(tag, edit defaults, results, words)) catch e {
      problems.push(e.at(tag.line))
    }
  }

  if not problems.is_empty() { fail Refused { problems } }
  updates
}

fn update_tag(
  tag: Tag,
  edit defaults: Map<Text, Text>,
  results: Results,
  words: WordList,
) -> Update {
  claim if succeeds { result.before == tag }

  var request = Request.parse(tag.attributes)
  request.inherit(defaults)
  example = request.get("like") else tag.body
  worded = word(request, example, results, words)
  if request.kind is :defaults { defaults = copy request.values }

  // The tag remembers the writer's style for as long as the visible text can't show it.
  like = if worded.loses_style { " like=\"{example}\"" } else { "" }
  after = Tag { line: tag.line, attributes: request.without_like + like, body: worded.text }
  Update { before: tag, after, flag: worded.flag }
}

fn word(request: Request, example: Str, results: Results, words: WordList) -> wording.Wording {
  is_unsigned = request.is_unsigned()
  match request.kind {
    :defaults => wording.Wording { text: example }
    :total => wording.amount(facts.total(request, results), is_unsigned, example, words)
    :change => wording.amount(facts.change(request, results), is_unsigned, example, words)
    :growth => wording.growth(facts.movement_of(request, results), is_unsigned, example, words)
    :direction => wording.direction(facts.movement_of(request, results), example, words)
    :rank => word_rank(request, example, results, words)
    :cities => wording.cities(facts.holders(request, results), example, words)
    :tie => wording.tie(facts.holders(request, results), example, words)
    :why => wording.explanation(premise.objection(request, results), example, words)
  }
}

fn word_rank(request: Request, example: Str, results: Results, words: WordList) -> wording.Wording {
  entries = facts.entries(request, results)
  index = facts.find_city(entries, request, results)
  choices = wording.rank_words(facts.basis(request), example, words)
  if index is not none
      and choices.sense.assumes is some(assumed)
      and premise.direction_objection(assumed, facts.movement_of(request, results))
        is some(reason) {
    return wording.unwritable("\"{example}\" assumes {assumed.name}, but {reason}", words)
  }

  wording.rank(entries, index, choices, example, words)
}
