// Finds a scale that was left outside its tag, as in <fig total>$91.4</fig> million. A reader would
// take it with the figure, which would then be out by that much.
import unicode
import ./figure { Unit }
import ./phrases { key }

const emphasis_ends: List<Text> = ["*", "_", "</b>", "</strong>", "</i>", "</em>", "</span>"]

// Returns the scale that comes first in the prose after a figure, if one does.
pub fn starting(prose: Str, units: [Unit]) -> Text? {
  var rest = prose
  while emphasis_ends.first_where(mark => rest.starts_with(mark)) is some(mark) {
    rest = rest.trim_prefix(mark)
  }

  (gap, _) = unicode.split_prefix_where(rest, c => c.is_space())
  is_new_paragraph = gap.count("\n") > 1
  if is_new_paragraph { return none }

  words = key(rest.replace("&nbsp;", " "))
  for unit in units.filter(each => each.scale > 1) {
    for name in [unit.singular, unit.plural] {
      if starts_with_word(words, key(name)) { return name }
    }
  }

  none
}

// A scale of one letter may also begin an abbreviation, such as M.N., m/m or M&A.
fn starts_with_word(text: Str, word: Str) -> Bool {
  rest = text.strip_prefix(word) else return false
  match rest.char_list() {
    ['.' | '/' | '&' | '-', next, ..] if word.size == 1 => not unicode.is_letter(next)
    [next, ..] => not unicode.is_letter(next) and not next.is_digit()
    [] => true
  }
}
