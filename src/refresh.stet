// Brings every tag of a commentary up to date.
import ./choice
import ./document { Document, Tag, interleaved, is_cleanly_split }
import ./facts
import ./problem { Problem }
import ./promises { Said, agrees }
import ./request { Request }
import ./results { Results, name_key }
import ./spacing { in_spacing_of, reads_as }
import ./stray { Around }
import ./truth
import ./word_list { WordList }

pub data Update {
  before: Tag,
  after: Tag,
  warning: Text?,               // why she has to look at the tag, which the report gives as a FLAG
  request: ProofOnly<Request>,  // what the tag asks for, with its defaults filled in
  said: ProofOnly<Said>,        // its new text, before that's given her spacing
}

pub data Refreshed { text: Text, updates: List<Update> }

// All the tags that couldn't be refreshed, so that they can be mended in one go.
pub data Refused { problems: List<Problem> }

// The request has the tag's own attributes, and otherwise the defaults.
spec fn is_read_as(tag: Tag, request: Request, defaults: Map<Text, Text>) -> Bool {
  Request.parse(tag.attributes) returns own and request.kind == own.kind and every name: Text {
    request.values.get(name) == (own.values.get(name) else defaults.get(name))
  }
}

// The request has a ratio exactly when its measure is the name of one.
spec fn has_her_ratio(request: Request, words: WordList) -> Bool {
  name = request.values.get("measure") else return request.ratio is none
  request.ratio == words.ratios.get(name_key(name))
}

// A tag whose words call for a warning has one. Any other tag's is only about an article before it.
spec fn is_reported(update: Update) -> Bool {
  warning = update.warning else return not update.said.has_warning
  update.said.has_warning or any word: Text { warning == stray.wrong_article(word) }
}

spec fn is_true(
  update: Update,
  defaults: Map<Text, Text>,
  results: Results,
  words: WordList,
) -> Bool {
  said = update.said
  is_shown = if update.request.kind is :defaults | :why {
    update.after.body == said.text
  } else {
    reads_as(update.after.body, said.text)
  }

  is_shown
    and is_reported(update)
    and is_read_as(update.before, update.request, defaults)
    and has_her_ratio(update.request, words)
    and truth.compares_fairly(update.request)
    and agrees(said, update.request, update.before.body, results, words)
}

// The attributes of the latest defaults tag.
spec fn defaults_after(updates: [Update]) -> Map<Text, Text> {
  latest = updates.last() else return Map()
  if latest.request.kind is :defaults { return latest.request.values }
  defaults_after(updates[..updates.size - 1])
}

spec fn all_are_true(updates: [Update], results: Results, words: WordList) -> Bool {
  every at, update in updates {
    is_true(update, defaults_after(updates[..at]), results, words)
  }
}

pub fn commentary(text: Str, results: Results, words: WordList) -> Refreshed {
  // The new text has the same prose as the old, in the same order.
  claim if succeeds {
    any prose: List<Text> {
      text == interleaved(prose, result.updates.map(update => update.before))
        and is_cleanly_split(prose, result.updates.map(update => update.before))
        and result.text == interleaved(prose, result.updates.map(update => update.after))
    }
  }

  // Every tag agrees with the table, for its own city, measure and periods.
  claim if succeeds { all_are_true(result.updates, results, words) }

  // If she lists her cities, the table has exactly those.
  claim if succeeds and not words.cities.is_empty() { results.has_exactly(words.cities) }

  if not words.cities.is_empty() {
    problems = results.mismatches(words.cities)
    if not problems.is_empty() { fail Refused { problems } }
  }

  parsed = Document.parse(text) catch e { fail Refused { problems: [e] } }
  updates = update_all(parsed, results, words)
  Refreshed { text: parsed.with_tags(updates.map(update => update.after)), updates }
}

fn update_all(parsed: Document, results: Results, words: WordList) -> List<Update> {
  claim if succeeds { result.map(update => update.before) == parsed.tags }
  claim if succeeds { all_are_true(result, results, words) }

  commented = parsed.tags_in_comments()
  var updates = List<Update>(), problems = List<Problem>(), defaults = Map<Text, Text>()
  for at, tag in parsed.tags {
    invariant if problems.is_empty() {
      identical(defaults, defaults_after(updates)) and all_are_true(updates, results, words)
    }

    around = Around {
      before: parsed.prose[at],
      after: parsed.prose[at + 1],
      follows_tag: parsed.tags.get(at - 1)?.body.is_empty() == false,
    }

    is_in_comment = commented.has(at)
    updates.push(update_tag(tag, around, is_in_comment, edit defaults, results, words)) catch e {
      problems.push(e.at(tag.line))
    }
  }

  if not problems.is_empty() { fail Refused { problems } }
  updates
}

fn update_tag(
  tag: Tag,
  around: Around,
  is_in_comment: Bool,
  edit defaults: Map<Text, Text>,
  results: Results,
  words: WordList,
) -> Update {
  claim if succeeds {
    result.before == tag and is_true(result, old defaults, results, words)
  }

  claim if succeeds {
    identical(
      defaults,
      if result.request.kind is :defaults { result.request.values } else { old defaults },
    )
  }

  var request = Request.parse(tag.attributes)
  if request.kind is :defaults and is_in_comment {
    fail Problem("this defaults tag is in a comment; delete it, or move it outside")
  }

  request.inherit(defaults)
  request.look_up_ratio(words.ratios)
  stray.check_figure_is_whole(request, around, results, words.notation)
  facts.check_lengths(request)
  worded = choice.word_tag(request, tag.body, results, words)
  if request.kind is :defaults { defaults = copy request.values }

  // The tag remembers the writer's style for as long as the visible text can't show it.
  like = if worded.loses_style { " like=\"{request.example(tag.body)}\"" } else { "" }
  spec said = choice.as_said(worded)
  body = if request.kind.keeps_her_text {
    worded.text
  } else {
    in_spacing_of(tag.body, worded.text)
  }

  // A figure that has given way to the flag has no article to suit, even if the flag has a digit.
  warning = worded.warning
    else stray.article_warning(request.kind, worded.text, around.before, words.notation)
  Update {
    before: tag,
    after: Tag { line: tag.line, attributes: request.without_like + like, body },
    warning,
    request: proof_only(request),
    said: proof_only(said),
  }
}
