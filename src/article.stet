// Makes the "a" or "an" before a figure agree with its number. It works on the figure once that's
// written, so it goes by what a reader sees, and has no say in the value or its format.
import unicode
import ./figure { Notation, is_sign }
import ./phrases { in_case_of, key }

// Both are in lower case. The second is for a number that's spoken with a vowel first.
pub data Articles { first: Text, second: Text }

// A figure's text, cut around its article.
pub data Found { before: Text, word: Text, after: Text }

// Finds the last article before the number. It has a space after it, and may follow a sign, as in
// (a 5%).
pub fn Articles.find(self, text: Str) -> Found? {
  (head, _) = unicode.split_prefix_where(text, c => not c.is_digit())
  var unread = unicode.split_suffix_where(head, c => not c.is_space()).0
  while not unread.is_empty() {
    (through_word, _) = unicode.split_suffix_where(unread, c => c.is_space())
    (earlier, signed) = unicode.split_suffix_where(through_word, c => not c.is_space())
    (sign, word) = unicode.split_prefix_where(signed, c => is_sign(c))
    if key(word) == key(@first) or key(word) == key(@second) {
      return Found { before: earlier + sign, word, after: text[through_word.size..] }
    }

    unread = earlier
  }

  none
}

// Eight, eighty, eight hundred, eleven and eighteen do, unless "plus" or "minus" is spoken first.
fn starts_with_vowel(text: Str, decimal: Ascii) -> Bool {
  (head, number) = unicode.split_prefix_where(text, c => not c.is_digit())
  if head.char_list().any(c => is_sign(c)) { return false }

  whole = number.cut(decimal).0.bytes.filter(byte => byte.is_digit())
  whole is ['8', ..] or (whole is ['1', '1' | '8', ..] and whole.size % 3 == 2)
}

pub fn corrected(text: Str, notation: Notation) -> Text {
  articles = notation.articles else return text
  found = articles.find(text) else return text
  is_second = starts_with_vowel(text, notation.marks.decimal)
  wanted = if is_second { articles.second } else { articles.first }
  found.before + in_case_of(found.word, wanted) + found.after
}
