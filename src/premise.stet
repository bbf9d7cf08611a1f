// Tests what an explanation takes for granted. Each test returns why that's no longer true, or none
// if it still is.
import ./facts
import ./movement { Direction, Movement }
import ./problem { Problem }
import ./ranking { End, Entry, beats }
import ./ratio { no_ratio }
import ./request { Request }
import ./results { Results }
import ./truth

pub fn direction_objection(assumed: Direction, movement: Movement?) -> Text? {
  claim (result is none)
    == (movement is some(moved) and match assumed {
      :up => moved.current.value() > moved.earlier.value()
      :down => moved.current.value() < moved.earlier.value()
      :flat => moved.current.value() == moved.earlier.value()
    })

  actual = movement?.direction() else return no_ratio
  if actual == assumed { none } else { "the result is {actual.name}" }
}

// `index` is the city's entry, or none if it takes no part in the ranking.
fn lead_objection(entries: [Entry], index: Size?, end: End) -> Text? {
  // An explanation of a lead goes unflagged exactly if its city is strictly ahead of the others.
  claim (result is none)
    == (index is some(leader)
      and every at, other in entries { at == leader or beats(entries[leader], other, end) })

  city = index else return "the city takes no part in that ranking"
  standing = ranking.standing(entries, city, end)
  if standing.place > 1 {
    return "the city is in place {standing.place} from the {end.name}"
  }

  if standing.is_tied { "the city is tied" } else { none }
}

pub fn objection(request: Request, results: Results) -> Text? {
  claim if succeeds { (result is none) == truth.premise_holds(request, results) }

  assumed = request.get("assumes") else fail unknown_premise()
  reason = if Direction.from_name(assumed) is some(direction) {
    if request.get("by") is not none or request.get("among") is not none {
      fail Problem("by= and among= need assumes=top or assumes=bottom")
    }

    direction_objection(direction, facts.movement_of(request, results))
  } else {
    end = End.from_name(assumed) else fail unknown_premise()
    entries = facts.entries(request, results)
    lead_objection(entries, facts.find_city(entries, request, results), end)
  }

  "this explanation assumes {assumed}, but {try reason}"
}

fn unknown_premise() -> Problem {
  Problem("this needs assumes=, with up, down, flat, top or bottom")
}
