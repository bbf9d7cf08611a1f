// Tells what a reader sees of some prose from the Markdown and HTML around it. It only has one run
// of prose to go by, so it takes a mark for what it looks like, and doesn't pair it with another.
import html
import unicode
import html/appearance

pub type Piece =
  | shown(Char)
  | stars  // Markdown's bold and italic marks
  | html_emphasis
  | other_markup  // a link's brackets and address, a comment, or other HTML within a line
  | edge          // the end of a cell or a paragraph, or a <br>

pub fn Piece.is_hidden(self) -> Bool { self is :stars | :html_emphasis | :other_markup }
pub fn Piece.is_space(self) -> Bool { self is :shown(c) and c.is_space() }

pub fn pieces(prose: Str) -> List<Piece> {
  var found = List<Piece>(), rest = prose
  while rest.next_char() is some(c) {
    if c is '*' | '_' {
      // With a space on each side, these are a bullet, a rule or a multiplication.
      rest = rest.trim_start_chars(star_marks)
      is_alone = found.last()?.is_space() == true and rest.get(0)?.is_space() == true
      found.push(if is_alone { :shown(c) } else { :stars })
    } else if c == '&' and html.parse_reference(rest, in_attribute: false) is some((text, size)) {
      for each in text.chars { add_shown(edit found, each) }
      rest = rest[size..]
    } else if starts_piece(c, rest) is some((piece, after)) {
      found.push(piece)
      rest = after
    } else {
      add_shown(edit found, c)
    }
  }

  found
}

const star_marks = ascii_set("*_")

fn add_shown(edit found: List<Piece>, c: Char) {
  if not unicode.is_default_ignorable(c) { found.push(:shown(c)) }
}

// If `first` starts some markup, returns that and what's left of the text that follows `first`.
fn starts_piece(first: Char, rest: Str) -> (Piece, Str)? {
  match first {
    '|' => (:edge, rest)
    '[' => (:other_markup, rest)
    ']' => (:other_markup, past_address(rest) else rest)
    '<' => html_piece(rest)
    '\\' => {
      var after = rest
      escaped = try after.next_char()
      if unicode.is_punctuation_or_symbol(escaped) { (:shown(escaped), after) } else { none }
    }
    '\n' => {
      // A quotation's marks are part of its line break.
      (margin, after) = unicode.split_prefix_where(rest, c => c.is_space() or c == '>')
      (if margin.has('\n') { :edge } else { :shown('\n') }, after)
    }
    else => none
  }
}

// Skips the (address) or the [label] that follows a link's text.
fn past_address(text: Str) -> Str? {
  if text.starts_with("[") { return text.cut(']').1 }
  if not text.starts_with("(") { return none }

  var depth = 0, rest = text
  while rest.next_char() is some(c) and c != ']' {
    if c == '(' { depth += 1 }
    if c == ')' { depth -= 1 }
    if depth == 0 { return rest }
  }

  none
}

// The text is what follows a <.
fn html_piece(text: Str) -> (Piece, Str)? {
  if text.starts_with("!--") {
    return (:other_markup, try past_closing(text, "<!--", "-->"))
  }

  (name, rest) =
    unicode.split_prefix_where(text.trim_prefix("/"), c => unicode.is_letter(c) or c.is_digit())
  if name.get(0)?.is_letter() != true { return none }

  after = try past_closing(rest, "<", ">")
  match name.lower_ascii() {
    "b" | "strong" | "i" | "em" => (:html_emphasis, after)
    other if appearance.separates_words(other) => (:edge, after)
    else => (:other_markup, after)
  }
}

// The search stops at the next opening, so that many unclosed marks don't each read to the end.
fn past_closing(text: Str, opening: Str, closing: Str) -> Str? {
  from text

  (inside, some(_)) = text.cut_text(opening).0.cut_text(closing) else return none
  text[inside.size + closing.size..]
}

// This stands for an edge in text, since no word in her list can have it.
pub const edge_mark: Char = '|'

// Writes `hidden` for each piece of markup.
pub fn as_text(some_pieces: [Piece], hidden: Str = "") -> Text {
  var text = ""
  for piece in some_pieces {
    match piece {
      :shown(c) => text.push_char(c)
      :edge => text.push_char(edge_mark)
      :stars | :html_emphasis | :other_markup => text.add(hidden)
    }
  }

  text
}
