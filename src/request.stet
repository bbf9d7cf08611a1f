// What a tag asks for, as in <fig total city="San Luis Potosí" month=2026-11>.
import scan
import unicode
import ./problem { Problem }
import ./ratio { Ratio }
import ./results { name_key }

// A figure may have a sign and an article, and one that `has_scale` may be in millions, say.
// The program writes a tag's words, unless it `keeps_her_text`.
pub table Kind | is_figure: Bool | has_scale: Bool | keeps_her_text: Bool {
  defaults     | false           | false           | true
  total        | true            | true            | false
  change       | true            | true            | false
  growth       | true            | false           | false
  direction    | false           | false           | false
  rank         | false           | false           | false
  cities       | false           | false           | false
  tie          | false           | false           | false
  why          | false           | false           | true
}

// The attributes that a kind of tag may have.
table accepted(kind: Kind) -> Str {
  :defaults  => "measure month"
  :total     => "measure share month city like"
  :change    => "measure share month city vs uneven unsigned like"
  :growth    => "measure share month city vs uneven unsigned like"
  :direction => "measure share month city vs uneven like"
  :rank      => "measure share month city vs uneven by among like"
  :cities    => "measure share month vs uneven by among place from"
  :tie       => "measure share month vs uneven by among place from like"
  :why       => "measure share month city vs uneven by among assumes"
}

// `without_like` is the tag's attributes as they were written, apart from any like=.
pub data Request { kind: Kind, values: Map<Text, Text>, without_like: Text, ratio: Ratio? = none }

const spaces = ascii_set_where(c => c.is_space())
const name_ends = ascii_set_where(c => c.is_space() or c == '=')

pub fn Request.parse(attributes: Str) -> Request {
  var scanner = scan.new(attributes)
  scanner.skip_while(spaces)
  word = scanner.eat_until_one_of(spaces)
  kind = Kind.from_name(word) else {
    kinds = Kind.all.map(known => known.name).join(" ")
    fail Problem("there's no tag called \"{word}\", only: {kinds}")
  }

  var request = Request { kind, values: Map(), without_like: scanner.text_since(0) }
  while not scanner.is_at_end() {
    start = scanner.offset()
    scanner.skip_while(spaces)
    if not scanner.is_at_end() {
      name = scanner.eat_until_one_of(name_ends)
      request.set(name, read_value(edit scanner))
      if name == "like" {
        // Its closing quote may be all that separates the attributes around it.
        if scanner.peek() is some(next) and not next.is_space() { request.without_like.add(" ") }
        continue
      }
    }

    request.without_like.add(scanner.text_since(start))
  }

  if request.is_uneven() and request.get("vs") is none { fail Problem("uneven needs vs=") }
  if request.is_share() and kind is not :cities | :tie and request.get("city") is none {
    fail Problem("a share needs city=")
  }

  request
}

fn read_value(edit scanner: scan.Scanner) -> Text? {
  if not scanner.eat("=") { return none }
  for quote in ["\"", "'"] {
    if not scanner.eat(quote) { continue }
    value = scanner.eat_until_text(quote)
    if not scanner.eat(quote) { fail Problem("a quote isn't closed") }
    return value
  }

  scanner.eat_until_one_of(spaces)
}

fn Request.set(edit self, name: Str, take value: Text?) {
  if not accepted(@kind).words().has(name) {
    fail Problem("a {@kind.name} tag can't have \"{name}\", only: {accepted(@kind)}")
  }

  if @values.has(name) { fail Problem("this tag has {name} twice") }
  if name is "unsigned" | "uneven" | "share" {
    if value is not none { fail Problem("{name} takes no value") }
    @values[name] = ""
  } else {
    @values[name] = value else fail Problem("{name} needs = and a value")
  }
}

pub fn Request.get(self, name: Str) -> Str? {
  from self

  @values.get(name)
}

// Returns the text that shows the writer's style.
pub fn Request.example(self, body: Str) -> Text { unicode.trim(@get("like") else body) }

pub fn Request.is_unsigned(self) -> Bool { @values.has("unsigned") }
pub fn Request.is_uneven(self) -> Bool { @values.has("uneven") }
pub fn Request.is_share(self) -> Bool { @values.has("share") }
pub fn Request.is_percent(self) -> Bool { @ratio?.is_percent else @is_share() }

// Fills in whatever the tag doesn't say for itself.
pub fn Request.inherit(edit self, defaults: Map<Text, Text>) {
  claim @kind == old @kind
  claim every name: Text {
    @values.get(name) == ((old @values).get(name) else defaults.get(name))
  }

  for name, value in defaults {
    if not @values.has(name) { @values[name] = value }
  }
}

// A ratio beats a column of the same name.
pub fn Request.look_up_ratio(edit self, ratios: Map<Text, Ratio>) {
  @ratio = if @get("measure") is some(name) { ratios.get(name_key(name)) } else { none }
}
