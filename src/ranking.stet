// Ranks cities by exact scores. Tied cities share a place, and use up the next ones: 1, 1, 3.
import ./fraction { Fraction, exceeds }
import ./movement { Direction }

// What cities are ranked by. With a direction, only those that moved that way take part.
pub type Basis = total | change(Direction?) | growth(Direction?)

pub const bases: List<Basis> = [
  :total,
  :change(:up),
  :change(:down),
  :change(none),
  :growth(:up),
  :growth(:down),
  :growth(none),
]

// Returns the attributes that ask for this ranking.
pub fn Basis.attributes(self) -> Text {
  match self {
    :total => "by=total"
    :change(among) => "by=change among={among?.name else "all"}"
    :growth(among) => "by=growth among={among?.name else "all"}"
  }
}

pub data Entry { city: Text, score: Fraction }

// The end of the ranking that places are counted from.
pub type End = top | bottom

pub type Place = Int where it >= 1
pub data Standing { place: Place, is_tied: Bool }

pub spec fn beats(a: Entry, b: Entry, end: End) -> Bool {
  if end is :top { exceeds(a.score, b.score) } else { exceeds(b.score, a.score) }
}

pub spec fn ties(a: Entry, b: Entry) -> Bool {
  not exceeds(a.score, b.score) and not exceeds(b.score, a.score)
}

pub spec fn true_place(entries: [Entry], entry: Entry, end: End) -> Int {
  1 + entries.count(other => beats(other, entry, end))
}

fn place_of(entries: [Entry], entry: Entry, end: End) -> Place {
  claim result == true_place(entries, entry, end)

  ahead = if end is :top { 1 } else { -1 }
  1 + entries.count(other => other.score.compare(entry.score) == ahead)
}

// Returns where the entry at `index` stands among all of them.
pub fn standing(entries: [Entry], index: Size, end: End) -> Standing {
  require index < entries.size
  claim result.place == true_place(entries, entries[index], end)
  claim result.is_tied == any at, other in entries { at != index and ties(other, entries[index]) }

  // A sole leader is strictly ahead of every other city.
  claim if result.place == 1 and not result.is_tied {
    every at, other in entries { at == index or beats(entries[index], other, end) }
  }

  entry = entries[index]
  var is_tied = false
  for at, other in entries {
    if at != index and other.score.compare(entry.score) == 0 { is_tied = true }
  }

  Standing { place: place_of(entries, entry, end), is_tied }
}

// Returns the entries that hold a place, which are none if a tie above has used it up.
pub fn holders(entries: [Entry], place: Place, end: End) -> List<Entry> {
  claim result == entries.filter(entry => true_place(entries, entry, end) == place)

  entries.filter(entry => place_of(entries, entry, end) == place)
}

// So `holders` never names a city and leaves out one that's level with it.
pub proof fn tied_cities_share_a_place(entries: [Entry], a: Entry, b: Entry, end: End) {
  require ties(a, b)
  claim true_place(entries, a, end) == true_place(entries, b, end)
}
