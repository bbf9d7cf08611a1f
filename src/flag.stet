// The mark that goes before an explanation whose premise has failed, such as [CHECK].
pub type Flag = Text where it.size > 0

// The bytes in the space, tab or line break that the text starts with, or 0 if it has none.
spec fn space_size(text: [u8]) -> Int {
  claim 0 <= result <= text.size

  if text.size == 0 or not utf8_whole(text, 0) { return 0 }
  first = Char.of(u32(utf8_point(text, 0))) else return 0
  if first.is_space() { utf8_width(text[0]) } else { 0 }
}

spec fn unindented(text: [u8]) -> [u8] {
  decreases text.size

  if space_size(text) == 0 { text } else { unindented(text[space_size(text)..]) }
}

// What follows the flag, if the text starts with one. An editor that wraps lines may have turned
// the space after it into a line break.
pub spec fn past_flag(text: [u8], flag: Flag) -> [u8]? {
  claim if result is some(rest) { rest.size < text.size }

  if not text.starts_with(flag) { return none }
  rest = text[flag.size..]
  if rest.size == 0 { return rest }
  if rest[0] == ' ' or rest[0] == '\n' { return rest[1..] }
  if rest.starts_with("\r\n") { rest[2..] } else { none }
}

pub spec fn is_flagged(text: [u8], flag: Flag) -> Bool {
  past_flag(unindented(text), flag) is not none
}

// An explanation without the flags at its start. Any indent before or between them is hers.
pub spec fn own_words(text: [u8], flag: Flag) -> [u8] {
  decreases text.size

  space = space_size(text)
  if space > 0 { return text[..space] + own_words(text[space..], flag) }
  rest = past_flag(text, flag) else return text
  own_words(rest, flag)
}

fn strip(text: Str, flag: Flag) -> Str? {
  from text
  claim (result is not none) == (past_flag(text, flag) is not none)
  claim if result is some(rest) { past_flag(text, flag) == rest.bytes }

  rest = try text.strip_prefix(flag)
  if rest.is_empty() { return rest }
  rest.strip_prefix(" ") else rest.strip_prefix("\n") else rest.strip_prefix("\r\n")
}

pub fn added(text: Str, flag: Flag) -> Text {
  claim is_flagged(result, flag) and own_words(result, flag) == own_words(text, flag)

  if strip(text, flag) is none { "{flag} {text}" } else { text }
}

pub fn removed(text: Str, flag: Flag) -> Text {
  claim not is_flagged(result, flag) and result == own_words(text, flag)

  var rest = text
  while strip(rest, flag) is some(after) { rest = after }

  rest
}

pub proof fn clearing_undoes_flagging(text: Str, flag: Flag) {
  require not is_flagged(text, flag)
  claim removed(added(text, flag), flag) == text
}

expect added("so", "OJO") == "OJO so"
expect added("OJO\nso", "OJO") == "OJO\nso"
expect added("OJOS", "OJO") == "OJO OJOS"
expect removed(each("so", "OJO so", "OJO\nso", "OJO\r\nso", "OJO OJO so"), "OJO") == "so"
expect removed("OJO", "OJO") == ""
expect removed("OJOS, OJO", "OJO") == "OJOS, OJO"
expect removed(added(" so\n", "OJO"), "OJO") == " so\n"
