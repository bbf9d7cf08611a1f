// Learns how a figure is written from one example, and writes other values in the same way.
import big { Integer }
import unicode
import ./article { Articles }
import ./fraction { Fraction }
import ./problem { Problem }

pub table Marks | decimal: Ascii | thousands: Char {
  point         | '.'            | ','
  comma         | ','            | '.'
}

pub type Scale = Int where it >= 1

// What a figure counts. Points are percentage points.
pub type Dimension = pesos | percent | points

// What comes straight after a number, such as millón or millones.
pub data Unit {
  singular: Text,
  plural: Text,
  dimension: Dimension = :pesos,
  scale: Scale = 1,      // how many pesos it is
  per_point: Scale = 1,  // how many of it make a percentage point
}

// All that the writer uses in figures. A label, such as $ or MXN, doesn't affect the value.
pub data Notation {
  marks: Marks,
  units: List<Unit>,
  labels: List<Text>,
  articles: Articles? = none,
}

// As in -$5 M, $(5) M and ($5 M).
type Negative = minus(Char) | brackets_to_number | brackets_to_end

// What comes before the number: `lead`, then any sign, then `symbol`.
type Head { lead: Text, symbol: Text, shows_plus: Bool = false, negative: Negative = :minus('-') }
type Digits { places: Size, decimal: Ascii, thousands: Char? }
type Tail { gap: Text, unit: Unit, rest: Text }

pub type Format { head: Head, digits: Digits, tail: Tail }

pub fn Format.parse(example: Str, notation: Notation) -> Format {
  (before, rest) = unicode.split_prefix_where(example, c => not c.is_digit())
  (number, after) = unicode.split_suffix_where(rest, c => not c.is_digit())
  if number.is_empty() {
    fail Problem("\"{example}\" has no number to take the format from")
  }

  (head, tail_text) = parse_head(before, after)
  tail = parse_tail(tail_text, notation.units)
  digits = parse_digits(number, notation.marks)
    else fail Problem("\"{example}\" isn't one number, written with the word list's decimal mark")

  // $1.250 or $1.250 millones may well mean that the marks are the other way around.
  if digits.places == 3 and tail.unit.dimension is :pesos {
    fail Problem(
      "\"{example}\" has three decimals, which could be read as thousands; "
        + "change the word list's decimal mark, or use more or fewer decimals"
    )
  }

  // The format keeps her article as it keeps a label, but that one word needn't be listed.
  around = "{head.lead} {head.symbol} {tail.rest}"
  var words = unicode.words(around)
  if notation.articles?.find(example) is some(found) and words.find(found.word) is some(at) {
    _ = words.remove(at)
  }

  // An unknown word may be a scale, and ignoring it would put the figure out by thousands.
  for word in words {
    if not notation.labels.has(word) {
      fail Problem("\"{word}\" in \"{example}\" isn't a unit or a label in the word list")
    }
  }

  Format { head, digits, tail }
}

pub fn is_minus(c: Char) -> Bool { c is '-' | '−' | '–' }
pub fn is_sign(c: Char) -> Bool { is_minus(c) or c is '+' | '(' }

// Also returns the text after the number, without a closing bracket that belongs to the sign.
fn parse_head(before: Str, after: Str) -> (Head, Text) {
  (lead, signed) = unicode.split_prefix_where(before, c => not is_sign(c))
  var symbol = signed
  sign = symbol.next_char() else return (head_without_sign(before), after)
  if sign == '+' { return (Head { lead, symbol, shows_plus: true }, after) }
  if sign != '(' {
    return (Head { lead, symbol, negative: :minus(sign) }, after)
  }

  if after.strip_suffix(")") is some(tail) {
    return (Head { lead, symbol, negative: :brackets_to_end }, tail)
  }

  tail = after.strip_prefix(")") else fail Problem("a figure's bracket isn't closed")
  (Head { lead, symbol, negative: :brackets_to_number }, tail)
}

// A sign goes before a currency symbol, but after a word: -$5, MXN -5 and by -$5.
fn head_without_sign(before: Str) -> Head {
  (trimmed, gap) = unicode.split_suffix_where(before, c => c.is_space())
  (lead, last_word) = unicode.split_suffix_where(trimmed, c => not c.is_space())
  if not gap.is_empty() and last_word.char_list().all(c => unicode.is_letter(c)) {
    Head { lead: before, symbol: "" }
  } else {
    Head { lead, symbol: last_word + gap }
  }
}

fn parse_digits(number: Str, marks: Marks) -> Digits? {
  (whole, fraction) = number.cut(marks.decimal)
  decimals = fraction else ""
  mark = whole.char_list().first_where(c => not c.is_digit()) else marks.thousands
  if mark != marks.thousands and mark is not ' ' | '\u{a0}' | '\u{2009}' | '\u{202f}' {
    return none
  }

  bare = whole.replace("{mark}", "")
  if not (bare + decimals).bytes.all(byte => byte.is_digit()) { return none }
  if bare.size > 1 and bare.starts_with("0") { return none }

  thousands: Char? = if bare == whole and bare.size > 3 { none } else { mark }
  if grouped(bare, thousands) != whole { return none }
  Digits { places: decimals.size, decimal: marks.decimal, thousands }
}

fn grouped(digits: Str, thousands: Char?) -> Text {
  mark = thousands else return digits
  digits.with_commas().replace(",", "{mark}")
}

// The longest unit wins, so that "mil millones" isn't read as "mil".
fn parse_tail(after: Str, units: [Unit]) -> Tail {
  (gap, words) = unicode.split_prefix_where(after, c => c.is_space())
  var best = Tail { gap: "", unit: Unit { singular: "", plural: "" }, rest: after }
  for unit in units {
    for name in [unit.singular, unit.plural] {
      if strip_words(words, name) is some(rest) and rest.size < best.rest.size {
        best = Tail { gap, unit, rest }
      }
    }
  }

  best
}

// Returns what follows `phrase`, if the text starts with its whole words, however they're spaced.
fn strip_words(text: Str, phrase: Str) -> Text? {
  var rest = text
  for wanted in unicode.words(phrase) {
    (_, unspaced) = unicode.split_prefix_where(rest, c => c.is_space())
    (word, after) = unicode.split_prefix_where(unspaced, c => not c.is_space())
    if word != wanted { return none }
    rest = after
  }

  rest
}

pub fn Format.shows_plus(self) -> Bool { @head.shows_plus }
pub fn Format.dimension(self) -> Dimension { @tail.unit.dimension }

// Returns the size of a value as a count of the last digit that's shown. Halves round away from
// zero, as they do in a spreadsheet.
fn rounded(value: Fraction, unit: Unit, places: Size) -> Integer {
  spec exact = value.numerator.value().abs() * unit.per_point * big.power(10, places)
  spec step = value.denominator.value() * unit.scale
  claim -step < 2 * (result.value() * step - exact) <= step

  shifted = value.numerator.abs().mul_int(unit.per_point).mul(Integer.from_int(10).pow(places))
  shifted.div_rounded(value.denominator.mul_int(unit.scale), :half_up)
    else panic("the divisor is positive")
}

fn Digits.write(self, count: Integer) -> Text {
  padded = count.decimal().pad_start(@places + 1, '0')
  whole = grouped(padded.first_bytes(padded.size - @places), @thousands)
  if @places == 0 { whole } else { "{whole}{Char(@decimal)}{padded.last_bytes(@places)}" }
}

// The sign follows the unrounded value, so a very small fall is -0.0%.
pub fn Format.write(self, value: Fraction) -> Text {
  number = @digits.write(rounded(value, @tail.unit, @digits.places))
  unit = if number == "1" { @tail.unit.singular } else { @tail.unit.plural }
  tail = "{@tail.gap}{unit}{@tail.rest}"
  if value.numerator.sign() >= 0 {
    plus = if @head.shows_plus and value.numerator.sign() > 0 { "+" } else { "" }

    // In a style such as "- 5%" or "( $5 )", a space at the end goes away with the sign.
    return unicode.trim("{@head.lead}{plus}{@head.symbol}{number}{tail}")
  }

  match @head.negative {
    :minus(sign) => "{@head.lead}{sign}{@head.symbol}{number}{tail}"
    :brackets_to_number => "{@head.lead}({@head.symbol}{number}){tail}"
    :brackets_to_end => "{@head.lead}({@head.symbol}{number}{tail})"
  }
}
