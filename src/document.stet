// Splits a commentary into its prose and its tags, and puts it back together.
import ./problem { Problem }

// This is written as <fig attributes>body</fig>. The attributes keep the space before them.
pub data Tag { line: Int, attributes: Text, body: Text }

// There's a run of prose, which may be empty, before each tag and after the last.
pub type Document { pub readonly prose: List<Text>, pub readonly tags: List<Tag> }
  claim @prose.size == @tags.size + 1

spec fn written(tag: Tag) -> [u8] { "<fig" + tag.attributes + ">" + tag.body + "</fig>" }

// The text up to the end of the last tag.
spec fn through_tags(prose: [Text], tags: [Tag]) -> [u8] {
  tag = tags.last() else return []
  before = prose.last() else return []
  through_tags(prose[..prose.size - 1], tags[..tags.size - 1]) + before + written(tag)
}

// The text that has these tags between these runs of prose.
pub spec fn interleaved(prose: [Text], tags: [Tag]) -> [u8] {
  ending = prose.last() else return []
  through_tags(prose[..prose.size - 1], tags) + ending
}

// Splits the text around its first <fig. The space after that tells it from HTML's <figure>.
fn cut_opening(text: Str) -> (Str, Str)? {
  claim if result is some((before, after)) { text == before + "<fig" + after }

  for at in 0..text.size - 4 {
    if text.bytes[at..].starts_with("<fig") and text[at + 4].is_space() {
      return (text[..at], text[at + 4..])
    }
  }

  none
}

// A closing tag in the prose means that an opening one was mistyped, and its figure would go stale.
fn check_prose(prose: Str, line: Int) {
  if prose.lower_ascii().cut_text("</fig>") is (before, some(_)) {
    fail Problem("this </fig> closes no <fig …>").at(line + before.count("\n"))
  }
}

// Takes the text just after <fig, and returns that tag and the text that follows it.
fn read_tag(text: Str, line: Int) -> (Tag, Str) {
  claim if succeeds { "<fig" + text == written(result.0) + result.1 }

  (inside, some(rest)) =
    text.cut_text("</fig>") else fail Problem("this tag has no </fig>").at(line)
  if cut_opening(inside) is not none {
    fail Problem("this tag needs its </fig> before the next tag starts").at(line)
  }

  (attributes, some(body)) = inside.cut_text(">") else fail Problem("this tag has no >").at(line)
  (Tag { line, attributes, body }, rest)
}

pub fn Document.parse(text: Str) -> Document {
  claim if succeeds { text == interleaved(result.prose, result.tags) }

  var prose = List<Text>(), tags = List<Tag>(), rest = text, line = 1
  while cut_opening(rest) is some((before, opened)) {
    // What has been split off, followed by what remains, is always the whole text.
    invariant prose.size == tags.size and text == through_tags(prose, tags) + rest

    check_prose(before, line)
    (tag, after) = read_tag(opened, line + before.count("\n"))
    line = tag.line + tag.attributes.count("\n") + tag.body.count("\n")
    prose.push(before)
    tags.push(tag)
    rest = after
  }

  check_prose(rest, line)
  prose.push(rest)
  Document { prose, tags }
}

// Returns the commentary with these tags in place of its own.
pub fn Document.with_tags(self, tags: [Tag]) -> Text {
  require tags.size == @tags.size
  claim result == interleaved(@prose, tags)

  var text = ""
  for at, tag in tags {
    invariant text == through_tags(@prose[..at], tags[..at])

    text.add(@prose[at])
    text.add("<fig{tag.attributes}>{tag.body}</fig>")
  }

  text + @prose[tags.size]
}
