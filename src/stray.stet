// Finds the parts of a figure that were left outside its tag, as in -<fig change>$5</fig> million.
// A reader would take them with the new figure, which would then be wrong.
import unicode
import ./figure { Unit }
import ./markup
import ./phrases { key }

// Returns the sign that ends the prose before a figure, with at most a label after it. A dash that
// doesn't start a word isn't one, since it may join a range.
pub fn sign_before(prose: Str, labels: [Text]) -> Char? {
  (earlier, last_word) =
    unicode.split_suffix_where(prose, c => not c.is_space() and c is not '(' | '|' | '>')
  if earlier.is_empty() { return none }

  var rest = unicode.trim_where(last_word, c => c is '*' | '_')
  sign = try rest.next_char()
  if sign is '+' | '-' | '−' and (rest.is_empty() or labels.has(rest)) { sign } else { none }
}

// Returns the scale that comes first in the prose after a figure, if one does.
pub fn scale_after(prose: Str, units: [Unit]) -> Text? {
  pieces = markup.pieces(prose)
  first = try pieces.find_where(piece => not piece.is_hidden())
  is_hyphenated = pieces[first..] is [:shown('-' | '‐' | '‑'), next, ..] and not next.is_space()

  // Markup ends a word, so that a footnote's number doesn't hide the scale before it.
  words = key(markup.as_text(pieces[first + Int(is_hyphenated)..], hidden: " "))
  for unit in units.filter(each => each.scale > 1) {
    for name in [unit.singular, unit.plural] {
      if starts_with_word(words, key(name)) { return name }
    }
  }

  none
}

// A scale of one letter may also begin an abbreviation, such as M.N., m/m or M&A, but not M/month.
fn starts_with_word(text: Str, word: Str) -> Bool {
  rest = text.strip_prefix(word) else return false
  match rest.char_list() {
    ['/', _, second, ..] if unicode.is_letter(second) => true
    ['.' | '/' | '&' | '-', next, ..] if word.size == 1 => not unicode.is_letter(next)
    [next, ..] => not unicode.is_letter(next) and not next.is_digit()
    [] => true
  }
}
