// The mark that goes before an explanation whose premise has failed, such as [CHECK].
import unicode

pub type Flag = Text where it.size > 0 and split_indent(it).0.is_empty()

// The bytes in the space, tab or line break that the text starts with, or 0 if it has none.
spec fn space_size(text: [u8]) -> Int {
  claim 0 <= result <= text.size

  if text.size == 0 or not utf8_whole(text, 0) { return 0 }
  first = Char.of(u32(utf8_point(text, 0))) else return 0
  if first.is_space() { utf8_width(text[0]) } else { 0 }
}

spec fn unindented(text: [u8]) -> [u8] {
  decreases text.size
  claim result.size <= text.size

  if space_size(text) == 0 { text } else { unindented(text[space_size(text)..]) }
}

// What follows the flag, if the text starts with one. An editor that wraps lines may have turned
// the space after it into a line break.
pub spec fn past_flag(text: [u8], flag: Flag) -> [u8]? {
  claim if result is some(rest) { rest.size < text.size }

  if not text.starts_with(flag) { return none }
  rest = text[flag.size..]
  if rest.size == 0 { return rest }
  if rest[0] == ' ' or rest[0] == '\n' { return rest[1..] }
  if rest.starts_with("\r\n") { rest[2..] } else { none }
}

pub spec fn is_flagged(text: [u8], flag: Flag) -> Bool {
  past_flag(unindented(text), flag) is not none
}

// An explanation without the flags at its start. Any indent before or between them is hers.
pub spec fn own_words(text: [u8], flag: Flag) -> [u8] {
  decreases text.size
  claim if not is_flagged(text, flag) { result == text }

  space = space_size(text)
  if space > 0 { return text[..space] + own_words(text[space..], flag) }
  rest = past_flag(text, flag) else return text
  own_words(rest, flag)
}

spec fn is_indent(text: [u8]) -> Bool { unindented(text).size == 0 }

proof fn indent_is_passed_over(indent: [u8], rest: [u8], flag: Flag) {
  require is_indent(indent)
  decreases indent.size
  claim unindented(indent + rest) == unindented(rest)
  claim own_words(indent + rest, flag) == indent + own_words(rest, flag)

  if indent.size > 0 {
    indent_is_passed_over(indent[space_size(indent)..], rest, flag)
  }
}

proof fn only_an_indent_is_dropped(text: [u8]) {
  decreases text.size

  spec dropped = text[..text.size - unindented(text).size]
  claim is_indent(dropped)

  if space_size(text) > 0 { only_an_indent_is_dropped(text[space_size(text)..]) }
}

fn split_indent(text: Str) -> (Str, Str) {
  claim text == result.0 + result.1 and result.1 == unindented(text)
  claim is_indent(result.0) and space_size(result.1) == 0

  proof only_an_indent_is_dropped(text)
  unicode.split_prefix_where(text, c => c.is_space())
}

fn strip(text: Str, flag: Flag) -> Str? {
  from text
  claim (result is not none) == (past_flag(text, flag) is not none)
  claim if result is some(rest) { past_flag(text, flag) == rest.bytes }

  rest = try text.strip_prefix(flag)
  if rest.is_empty() { return rest }
  rest.strip_prefix(" ") else rest.strip_prefix("\n") else rest.strip_prefix("\r\n")
}

pub fn added(text: Str, flag: Flag) -> Text {
  claim is_flagged(result, flag) and own_words(result, flag) == own_words(text, flag)

  (indent, words) = split_indent(text)
  proof indent_is_passed_over(indent, words, flag)
  proof indent_is_passed_over(indent, flag + " " + words, flag)
  if strip(words, flag) is none { "{indent}{flag} {words}" } else { text }
}

pub fn removed(text: Str, flag: Flag) -> Text {
  claim not is_flagged(result, flag) and result == own_words(text, flag)

  var kept = "", rest = text
  loop {
    invariant is_indent(kept) and own_words(text, flag) == kept + own_words(rest, flag)

    (indent, words) = split_indent(rest)
    proof indent_is_passed_over(indent, words, flag)
    proof indent_is_passed_over(kept, indent, flag)
    kept.add(indent)
    proof indent_is_passed_over(kept, words, flag)
    rest = strip(words, flag) else return kept + words
  }
}

pub proof fn clearing_undoes_flagging(text: Str, flag: Flag) {
  require not is_flagged(text, flag)
  claim removed(added(text, flag), flag) == text
}

expect added("so", "OJO") == "OJO so"
expect added("OJO\nso", "OJO") == "OJO\nso"
expect added("OJOS", "OJO") == "OJO OJOS"
expect removed(each("so", "OJO so", "OJO\nso", "OJO\r\nso", "OJO OJO so"), "OJO") == "so"
expect removed("OJO", "OJO") == ""
expect removed("OJOS, OJO", "OJO") == "OJOS, OJO"
expect removed(added(" so\n", "OJO"), "OJO") == " so\n"
expect added(" so", "OJO") == " OJO so"
expect removed(each(" OJO so", "OJO  so", "OJO  OJO so"), "OJO") == " so"
expect removed("\tOJO \n  OJO so", "OJO") == "\t\n  so"
