import big { Integer }

fn entry(city: Str, numerator: Int, denominator: Int = 1) -> Entry {
  score = Fraction {
    numerator: Integer.from_int(numerator),
    denominator: Integer.from_int(denominator),
  }

  Entry { city, score }
}

test "equal fractions tie, however they're written" {
  entries = [entry("a", 1, 3), entry("b", 333_333, 1_000_000), entry("c", 2, 6)]
  expect standing(entries, 0, :top) == Standing { place: 1, is_tied: true }
  expect standing(entries, 1, :top) == Standing { place: 3, is_tied: false }
  expect standing(entries, 1, :bottom) == Standing { place: 1, is_tied: false }
  expect holders(entries, 1, :top) == [entries[0], entries[2]]
  expect holders(entries, 2, :top).is_empty()
}

test "nobody leads an empty ranking" { expect holders([], 1, :top).is_empty() }

type Score = Int where -2 <= it <= 2

test "a place is where the score first appears in sorted order" (scores: List<Score>, end: End) {
  entries = scores.map(score => entry("{score}", score))
  in_order = if end is :top { scores.sorted().reversed() } else { scores.sorted() }
  for index, score in scores {
    place = 1 + (in_order.find(score) else panic("it's in the list"))
    sharing = scores.count(other => other == score)
    expect standing(entries, index, end) == Standing { place, is_tied: sharing > 1 }
    expect holders(entries, place, end) == List.filled(sharing, entries[index])
  }
}
