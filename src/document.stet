// Splits a commentary into its prose and its tags, and puts it back together.
import unicode
import ./problem { Problem }

// This is written as <fig attributes>body</fig>. The attributes keep the space before them.
pub data Tag { line: Int, attributes: Text, body: Text }

// There's a run of prose, which may be empty, before each tag and after the last.
pub type Document { pub readonly prose: List<Text>, pub readonly tags: List<Tag> }
  claim @prose.size == @tags.size + 1
  claim is_cleanly_split(@prose, @tags)

spec fn written(tag: Tag) -> [u8] { "<fig" + tag.attributes + ">" + tag.body + "</fig>" }

// The text up to the end of the last tag.
spec fn through_tags(prose: [Text], tags: [Tag]) -> [u8] {
  tag = tags.last() else return []
  before = prose.last() else return []
  through_tags(prose[..prose.size - 1], tags[..tags.size - 1]) + before + written(tag)
}

// The text that has these tags between these runs of prose.
pub spec fn interleaved(prose: [Text], tags: [Tag]) -> [u8] {
  ending = prose.last() else return []
  through_tags(prose[..prose.size - 1], tags) + ending
}

// A browser hides a tag from readers whatever its case.
spec fn opens_at(text: [u8], at: Int) -> Bool {
  0 <= at < text.size - 4
    and text[at] == '<'
    and text[at + 1] is 'f' | 'F'
    and text[at + 2] is 'i' | 'I'
    and text[at + 3] is 'g' | 'G'
    and text[at + 4].is_space()
}

spec fn has_opening(text: [u8]) -> Bool {
  any at in 0..text.size { opens_at(text, at) }
}

// What comes next is first on its line, after any indent.
spec fn ends_with_new_line(text: [u8]) -> Bool {
  any at in 0..text.size {
    text[at] == '\n' and every later in at + 1..text.size { text[later] is ' ' | '\t' }
  }
}

// Its attributes end at the first >, and its body at the first </fig>, so it holds no prose. That >
// can't be a quotation's, so its body holds no attributes.
spec fn ends_at_once(tag: Tag) -> Bool {
  not tag.attributes.bytes.has('>')
    and not tag.body.contains("</fig>")
    and not ends_with_new_line(tag.attributes)
}

// No tag is taken for prose and left stale, and no prose is taken for part of a tag.
pub spec fn is_cleanly_split(prose: [Text], tags: [Tag]) -> Bool {
  (every run in prose { not has_opening(run) }) and (every tag in tags { ends_at_once(tag) })
}

// Splits the text before its first <fig. The space after that tells it from HTML's <figure>.
fn cut_opening(text: Str) -> (Str, Str)? {
  claim if result is some((before, after)) { text == before + after }
  claim if result is some((before, _)) { not has_opening(before) } else { not has_opening(text) }

  for at in 0..text.size - 4 {
    if text.bytes[at..].starts_with_no_case_ascii("<fig") and text[at + 4].is_space() {
      return (text[..at], text[at..])
    }
  }

  none
}

// A closing tag in the prose means that an opening one was mistyped, and its figure would go stale.
fn check_prose(prose: Str, line: Int) {
  if prose.lower_ascii().cut_text("</fig>") is (before, some(_)) {
    fail Problem("this </fig> closes no <fig …>").at(line + before.count("\n"))
  }
}

// Returns the tag that the text starts with, and the text that follows it.
fn read_tag(text: Str, line: Int) -> (Tag, Str) {
  claim if succeeds { text == written(result.0) + result.1 }
  claim if succeeds { ends_at_once(result.0) }

  opened =
    text.strip_prefix("<fig") else fail Problem("write this tag as <fig …>, in lower case").at(line)
  (inside, some(rest)) =
    opened.cut_text("</fig>") else fail Problem("this tag has no </fig>").at(line)

  // Even a mistyped tag counts, or the prose up to some later </fig> would be written over.
  lowered = inside.lower_ascii()
  if lowered.contains("<fig") or lowered.contains("</fig") {
    fail Problem("this tag needs its </fig> before the next tag starts").at(line)
  }

  (attributes, some(body)) = inside.cut_text(">") else fail Problem("this tag has no >").at(line)
  (_, gap) = unicode.split_suffix_where(attributes, c => c.is_space())
  if gap.has('\n') {
    fail Problem(
      "this tag ends at a > that starts a line, as in a quotation; "
        + "put all of its <fig …> on one line"
    ).at(line)
  }

  (Tag { line, attributes, body }, rest)
}

pub fn Document.parse(text: Str) -> Document {
  claim if succeeds { text == interleaved(result.prose, result.tags) }

  var prose = List<Text>(), tags = List<Tag>(), rest = text, line = 1
  while cut_opening(rest) is some((before, from_tag)) {
    // What has been split off, followed by what remains, is always the whole text.
    invariant prose.size == tags.size and text == through_tags(prose, tags) + rest
    invariant is_cleanly_split(prose, tags)

    check_prose(before, line)
    (tag, after) = read_tag(from_tag, line + before.count("\n"))
    line = tag.line + tag.attributes.count("\n") + tag.body.count("\n")
    prose.push(before)
    tags.push(tag)
    rest = after
  }

  check_prose(rest, line)
  prose.push(rest)
  Document { prose, tags }
}

// Returns the indexes of the tags that start between a <!-- and the next -->.
pub fn Document.tags_in_comments(self) -> Set<Int> {
  var found = Set<Int>(), first_since_opening: Int? = none
  for at, prose in @prose {
    // Either mark may be inside the tag before.
    run = if @tags.get(at - 1) is some(tag) {
      "{tag.attributes}>{tag.body}</fig>{prose}"
    } else {
      prose
    }

    (_, after_closing) = run.cut_last_text("-->")
    if after_closing is not none and first_since_opening.take() is some(first) {
      for index in first..at { found.add(index) }
    }

    if first_since_opening is none and (after_closing else run).contains("<!--") {
      first_since_opening = at
    }
  }

  found
}

// Returns the commentary with these tags in place of its own.
pub fn Document.with_tags(self, tags: [Tag]) -> Text {
  require tags.size == @tags.size
  claim result == interleaved(@prose, tags)

  var text = ""
  for at, tag in tags {
    invariant text == through_tags(@prose[..at], tags[..at])

    text.add(@prose[at])
    text.add("<fig{tag.attributes}>{tag.body}</fig>")
  }

  text + @prose[tags.size]
}
