// Keeps the writer's spaces and line breaks when a tag's text is replaced.
import unicode

type Spaces = Text where it.char_list().all(c => c.is_space())

// A reader sees `text` and nothing else.
pub spec fn reads_as(shown: Text, text: Text) -> Bool {
  (text.size <= Size.max_items() and unicode.words(shown) == unicode.words(text))
    or any lead: Spaces, trail: Spaces { shown == lead + text + trail }
}

// Gives a text the spaces at the ends of the one that it replaces, which may be all that separates
// it from her prose. If they have the same words, it keeps hers, however her lines are wrapped.
pub fn in_spacing_of(replaced: Text, text: Text) -> Text {
  claim reads_as(result, text)

  if unicode.words(replaced) == unicode.words(text) { return replaced }
  (lead, rest) = unicode.split_prefix_where(replaced, c => c.is_space())
  (_, trail) = unicode.split_suffix_where(rest, c => c.is_space())
  between(lead, text, trail)
}

fn between(lead: Spaces, text: Text, trail: Spaces) -> Text {
  claim reads_as(result, text)

  lead + text + trail
}
