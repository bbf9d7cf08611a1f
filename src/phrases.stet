// Sets of phrases, of which the data picks one.
import unicode
import ./movement { Direction, Movement, NoRate }
import ./ranking { Basis, End, Entry, ties, true_place }

// Phrases match whatever their case and spacing. Accents count, since bajo isn't bajó.
pub fn key(phrase: Str) -> Text { unicode.name_key(unicode.words(phrase).join(" ")) }

pub data DirectionWords { up: Text, down: Text, flat: Text }

pub fn DirectionWords.pick(self, movement: Movement) -> Text {
  claim if movement.current.value() > movement.earlier.value() { result == @up }
  claim if movement.current.value() < movement.earlier.value() { result == @down }
  claim if movement.current.value() == movement.earlier.value() { result == @flat }

  match movement.direction() {
    :up => @up
    :down => @down
    :flat => @flat
  }
}

pub data TieWords { sole: Text, tied: Text } where sole != tied

pub fn TieWords.pick(self, is_tied: Bool) -> Text {
  if is_tied { @tied } else { @sole }
}

// What a ranking's words say besides a place. "First" suits any ranking, but "fastest-growing"
// needs one by growth, and assumes that the city grew.
pub data Sense { needs: List<Basis> = ranking.bases, assumes: Direction? = none }

// The words for each place in turn, such as largest, second largest and third largest.
pub data RankWords { end: End, places: List<TieWords>, sense: Sense = Sense {} }

// Returns none if there are no words for a place so far along.
pub fn RankWords.pick(self, entries: [Entry], index: Size) -> Text? {
  require index < entries.size
  spec place = true_place(entries, entries[index], @end)
  spec is_tied = any at, other in entries { at != index and ties(other, entries[index]) }
  claim (result is none) == (place > @places.size)
  claim if result is some(word) {
    (word == @places[place - 1].tied) == is_tied and (word == @places[place - 1].sole) != is_tied
  }

  standing = ranking.standing(entries, index, @end)
  (try @places.get(standing.place - 1)).pick(standing.is_tied)
}

pub type NoPercentage = Text where it.bytes.all(byte => byte != '%' and not byte.is_digit())

pub data NoRateWords {
  from_zero: NoPercentage,
  still_zero: NoPercentage,
  from_negative: NoPercentage,
}

pub fn NoRateWords.has(self, phrase: Str) -> Bool {
  NoRate.all.any(reason => key(@pick(reason)) == key(phrase))
}

pub fn NoRateWords.pick(self, reason: NoRate) -> NoPercentage {
  match reason {
    :from_zero => @from_zero
    :still_zero => @still_zero
    :from_negative => @from_negative
  }
}

// Gives a phrase the capitals of the one that it replaces, or keeps that one if it's the same.
pub fn in_case_of(example: Str, phrase: Str) -> Text {
  if key(example) == key(phrase) { return example }
  letters = example.char_list().filter(c => unicode.is_letter(c))
  if letters.size > 1 and letters.all(c => unicode.is_upper(c)) { return unicode.upper(phrase) }

  (opening, words) =
    unicode.split_prefix_where(phrase, c => not unicode.is_letter(c) and not c.is_digit())
  var rest = words
  if letters.first() is some(initial)
      and unicode.is_upper(initial)
      and rest.next_char() is some(c) {
    return "{opening}{unicode.title_char(c)}{rest}"
  }

  phrase
}

expect in_case_of("rose", "was flat") == "was flat"
expect in_case_of("Primero", "último") == "Último"
expect in_case_of("El mayor", "(en empate) el mayor") == "(En empate) el mayor"
expect in_case_of("Largest", "2nd largest") == "2nd largest"
expect in_case_of("A", "de menos") == "De menos"
expect in_case_of("SUBIÓ", "bajó") == "BAJÓ"
expect in_case_of("Second\nLargest", "second largest") == "Second\nLargest"
expect key("bajo") != key("bajó")
