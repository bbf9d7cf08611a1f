// The rules for a sign, a scale or an article that was left outside its figure's tag, as in
// -<fig change>$5</fig> million. A reader would take it with the new figure, which it may not suit.
import unicode
import ./facts
import ./figure { Notation, Unit }
import ./markup { Piece }
import ./phrases { key }
import ./problem { Problem }
import ./request { Kind, Request }
import ./results { Results }

// The prose on each side of a tag, and whether the prose before it follows another tag's text.
pub data Around { before: Str, after: Str, follows_tag: Bool }

// Refuses a sign before a figure's tag, or a scale after it.
pub fn check_figure_is_whole(
  request: Request,
  around: Around,
  results: Results,
  notation: Notation,
) {
  if request.kind.is_figure
      and sign_before(around.before, around.follows_tag, notation) is some(sign)
      and (sign == '+' or not may_be_cost(request, results)) {
    fail Problem("the sign \"{sign}\" has to go inside the tag, with its figure")
  }

  if request.kind.has_scale and scale_after(around.after, notation.units) is some(scale) {
    fail Problem("the scale \"{scale}\" has to go inside the tag, with its figure")
  }
}

// A cost is often shown as a minus before an amount of pesos, unless that has a sign of its own.
fn may_be_cost(request: Request, results: Results) -> Bool {
  request.kind is :total
    and not request.is_percent()
    and facts.total(request, results)?.numerator.sign() != -1
}

// An article outside the tag is her prose, so it's only reported. `text` is the tag's new text.
pub fn article_warning(kind: Kind, text: Str, before: Str, notation: Notation) -> Text? {
  claim if result is some(warning) {
    any word: Text { warning == wrong_article(word) }
  }

  // A city's name or an explanation may have a digit too.
  if not kind.is_figure { return none }
  articles = try notation.articles
  hers = try word_before(before)
  if not articles.is_wrong_before(hers, text, notation.marks.decimal) { return none }
  wrong_article(hers)
}

pub fn wrong_article(word: Str) -> Text { "\"{word}\" before this tag doesn't suit its figure" }

// Returns the sign that ends the prose before a figure, with at most her labels after it.
fn sign_before(prose: Str, follows_tag: Bool, notation: Notation) -> Char? {
  pieces = markup.pieces(prose)
  at = try pieces.find_last_where(piece => piece is :shown(c) and (c == '+' or looks_like_minus(c)))
  :shown(sign) = pieces[at] else panic("it was found by its character")
  between = markup.as_text(pieces[at + 1..])
  if not between.is_empty() and not is_only_labels(between, notation.labels) { return none }
  if is_joined_to(pieces[..at], follows_tag, notation) { none } else { sign }
}

fn is_hyphen(c: Char) -> Bool { c is '-' | '‐' | '‑' }

// This takes in more dashes than a figure's own sign may be. Inside a tag, any other is refused as
// an unlisted label, but outside one it would be passed over, and a reader would still see a minus.
fn looks_like_minus(c: Char) -> Bool { figure.is_minus(c) or is_hyphen(c) or c == '‒' }

// The text is what follows a dash. That dash is prose if it has a space after it, or if it opens an
// aside with a word in lower case, as in "–un 5% más–".
fn is_only_labels(text: Str, labels: [Text]) -> Bool {
  if labels.has(text) { return true }
  words = unicode.words(text)
  words.first() is some(first)
    and text.starts_with(first)
    and not first.char_list().all(c => unicode.is_lower(c))
    and words.all(word => labels.has(word))
}

fn may_open_quote(c: Char) -> Bool { c is '"' | '\'' | '“' | '‘' | '«' }

// A dash after one of these starts something new, and so is a sign.
fn is_separator(c: Char) -> Bool {
  c.is_space() or c == markup.edge_mark or c is '(' | '>' | '—' | ':' | '=' | '~'
}

// A dash that's joined to what comes before it may be in a range, a word or a longer dash.
fn is_joined_to(earlier: [Piece], follows_tag: Bool, notation: Notation) -> Bool {
  seen = markup.as_text(earlier)
  (text, _) = unicode.split_suffix_where(without_symbol(seen), c => may_open_quote(c))

  // Another tag's text can start a range, as a number can.
  last = text.char_list().last() else return follows_tag
  if is_separator(last) { return false }

  // HTML may set a heading apart from its figure, so it only joins one figure to another.
  last_shown = earlier.find_last_where(piece => not piece.is_hidden()) else return false
  earlier[last_shown + 1..].all(piece => piece is :stars) or ends_with_figure(text, notation)
}

// A currency's symbol may come before the sign, as in MX$-5.
fn without_symbol(text: Str) -> Str {
  (rest, symbol) = unicode.split_suffix_where(text, c => unicode.category(c) is :currency_symbol)
  if symbol.is_empty() {
    text
  } else {
    unicode.split_suffix_where(rest, c => unicode.is_upper(c)).0
  }
}

fn ends_with_figure(text: Str, notation: Notation) -> Bool {
  (_, word) =
    unicode.split_suffix_where(text.trim_suffix(")"), c => not c.is_space() and not c.is_digit())
  names = notation.units.flat_map(unit => [unit.singular, unit.plural]) + notation.labels
  word.is_empty() or names.any(name => unicode.words(name).has(word))
}

// Returns the scale that comes first in the prose after a figure, if one does.
fn scale_after(prose: Str, units: [Unit]) -> Text? {
  pieces = markup.pieces(prose)
  first = try pieces.find_where(piece => not piece.is_hidden())
  is_hyphenated = pieces[first..] is [:shown(c), next, ..] and is_hyphen(c) and not next.is_space()

  // Markup ends a word, so that a footnote's number doesn't hide the scale before it.
  words = key(markup.as_text(pieces[first + Int(is_hyphenated)..], hidden: " "))
  for unit in units.filter(each => each.scale > 1) {
    for name in [unit.singular, unit.plural] {
      if starts_with_word(words, key(name)) { return name }
    }
  }

  none
}

// A scale of one letter may also begin an abbreviation, such as M.N., m/m or M&A, but not M/month.
fn starts_with_word(text: Str, word: Str) -> Bool {
  rest = text.strip_prefix(word) else return false
  match rest.char_list() {
    ['/', _, second, ..] if unicode.is_letter(second) => true
    ['.' | '/' | '&' | '-', next, ..] if word.size == 1 => not unicode.is_letter(next)
    [next, ..] => not unicode.is_letter(next) and not next.is_digit()
    [] => true
  }
}

// Returns the word that ends the prose, past only spaces, one line break and bold or italic marks.
fn word_before(prose: Str) -> Text? {
  pieces = markup.pieces(prose)
  start = pieces.find_last_where(piece => piece is :other_markup).map(at => at + 1) else 0
  seen = markup.as_text(pieces[start..])
  (text, gap) = unicode.split_suffix_where(seen, c => c.is_space())
  if gap.count("\n") > 1 { return none }

  // A mark between letters joins them, as in M&A and n/a, unless it's a dash written as --.
  (_, joined) = unicode.split_suffix_where(text, c => is_in_word(c) or is_joiner(c))
  (_, word) =
    unicode.split_prefix_where(joined.cut_last_text("--").1 else joined, c => is_joiner(c))
  if word.is_empty() { none } else { word }
}

fn is_in_word(c: Char) -> Bool {
  unicode.is_letter(c) or c.is_digit() or unicode.category(c) is :nonspacing_mark
}

fn is_joiner(c: Char) -> Bool { is_hyphen(c) or c is '&' | '/' | '.' | '\'' | '’' }
