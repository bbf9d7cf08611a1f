// Makes the "a" or "an" before a figure agree with its number. It works on the figure once that's
// written, so it goes by what a reader sees, and has no say in the value or its format.
import unicode
import ./figure { Notation, is_sign }
import ./phrases { in_case_of, key }

// Both are in lower case. The second is for a number that's spoken with a vowel first.
pub data Articles { first: Text, second: Text }

// A figure's text, cut around its article.
pub data Found { before: Text, word: Text, after: Text }

spec fn has_digit(text: [u8]) -> Bool {
  any byte in text { '0' <= byte <= '9' }
}

fn cut_at_number(text: Str) -> (Str, Str) {
  claim text == result.0 + result.1 and not has_digit(result.0)
  claim result.1.is_empty() or '0' <= result.1[0] <= '9'

  at = text.bytes.find_where(byte => byte.is_digit()) else text.size
  (text[..at], text[at..])
}

// Finds the last article before the number. It has a space after it, and may follow a sign, as in
// (a 5%).
pub fn Articles.find(self, text: Str) -> Found? {
  claim if result is some(found) {
    text == found.before + found.word + found.after
      and (key(found.word) == key(@first) or key(found.word) == key(@second))
      and not has_digit(found.before + found.word)
  }

  (head, _) = cut_at_number(text)
  var unread = unicode.split_suffix_where(head, c => not c.is_space()).0
  while not unread.is_empty() {
    invariant head.starts_with(unread)

    (through_word, _) = unicode.split_suffix_where(unread, c => c.is_space())
    (earlier, signed) = unicode.split_suffix_where(through_word, c => not c.is_space())
    (sign, word) = unicode.split_prefix_where(signed, c => is_sign(c))
    if key(word) == key(@first) or key(word) == key(@second) {
      return Found { before: earlier + sign, word, after: text[through_word.size..] }
    }

    unread = earlier
  }

  none
}

// The figure has no sign, and its whole part starts with 8, or is 11 or 18 and then groups of
// three.
spec fn takes_second(text: Str, decimal: Ascii) -> Bool {
  (head, number) = cut_at_number(text)
  whole = number.bytes[..number.find_or_end(decimal)].filter(byte => '0' <= byte <= '9')
  is_eleven_or_eighteen = whole.starts_with("11") or whole.starts_with("18")
  (every c in head.char_list() { c is not '+' | '-' | '−' | '–' | '(' })
    and (whole.starts_with("8") or (is_eleven_or_eighteen and (whole.size - 2) % 3 == 0))
}

// Eight, eighty, eight hundred, eleven and eighteen do, unless "plus" or "minus" is spoken first.
fn starts_with_vowel(text: Str, decimal: Ascii) -> Bool {
  claim result == takes_second(text, decimal)

  (head, number) = cut_at_number(text)
  if head.char_list().any(c => is_sign(c)) { return false }

  whole = number.cut(decimal).0.bytes.filter(byte => byte.is_digit())
  whole is ['8', ..] or (whole is ['1', '1' | '8', ..] and whole.size % 3 == 2)
}

// `word` is one of the articles, and the other one suits the figure, which has none of its own.
pub fn Articles.is_wrong_before(self, word: Str, figure: Str, decimal: Ascii) -> Bool {
  spec unsuited = if takes_second(figure, decimal) { @first } else { @second }
  claim result == (key(word) == key(unsuited) and has_digit(figure) and @find(figure) is none)

  other = if starts_with_vowel(figure, decimal) { @first } else { @second }
  key(word) == key(other) and figure.bytes.any(byte => byte.is_digit()) and @find(figure) is none
}

// `shown` is `written`, byte for byte, except that its article is the one that suits it.
pub spec fn is_corrected(shown: Text, written: Str, notation: Notation) -> Bool {
  opaque

  articles = notation.articles else return shown == written
  found = articles.find(written) else return shown == written
  word = if takes_second(written, notation.marks.decimal) {
    articles.second
  } else {
    articles.first
  }

  written == found.before + found.word + found.after
    and shown == found.before + in_case_of(found.word, word) + found.after
}

pub fn corrected(text: Str, notation: Notation) -> Text {
  claim is_corrected(result, text, notation)

  // Whatever the articles are, nothing changes from the figure's first digit on.
  claim every at, byte in text.bytes {
    if byte.is_digit() { result.bytes.ends_with(text.bytes[at..]) }
  }

  articles = notation.articles else return text
  found = articles.find(text) else return text
  is_second = starts_with_vowel(text, notation.marks.decimal)
  wanted = if is_second { articles.second } else { articles.first }
  found.before + in_case_of(found.word, wanted) + found.after
}
