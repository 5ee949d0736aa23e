// Strikes out the crossings that have been walked back. A pull does this first, and the old fisher
// goes by what's left.
//
// Each function is proved to compute the spec function of the same name, in loop_law or slack.
// Those are written apart from these on purpose, so that one slip can't change both.
import ./loop_law
import ./rope_law { at_ends }
import ./slack
import ./tangle { Crossing, are_apart }

// Returns the crossings that haven't been walked back, each as it was drawn.
pub fn left_to_undo(crossings: [Crossing]) -> List<Crossing> {
  claim result == loop_law.left_to_undo(crossings)
  claim at_ends(result) == at_ends(crossings)

  // Trips go first. One that undid a crossing and made it again would otherwise move that crossing
  // down the list, and the rest of a pull goes by the list's order.
  after_loops(after_trips(crossings))
}

// Strikes out each crossing that was followed straight away by its opposite, and so on outward.
fn after_trips(crossings: [Crossing]) -> List<Crossing> {
  claim result == loop_law.after_trips(crossings)
  claim at_ends(result) == at_ends(crossings)

  var left = List<Crossing>()
  for at, crossing in crossings {
    invariant left == loop_law.after_trips(crossings[..at])

    if left.last() is some(last) and are_opposite(last, crossing) {
      proof rope_law.loop_slides_off(at_ends(left[..left.size - 1]), last, crossing)
      _ = left.pop()
    } else {
      left.push(crossing)
    }
  }

  left
}

// Strikes out loose loops, though other lines may have been crossed while they were made.
fn after_loops(crossings: [Crossing]) -> List<Crossing> {
  claim result == loop_law.after_loops(crossings)
  claim at_ends(result) == at_ends(crossings)

  var left = List<Crossing>()
  for at, crossing in crossings {
    invariant left == loop_law.after_loops(crossings[..at])

    // What's left so far is the same rope as the crossings that it came from.
    invariant at_ends(left) == at_ends(crossings[..at])

    if undone_at(left, crossing) is some(inner) {
      proof loop_law.undoing_slides_off(left, crossing)
      left.remove(inner)
    } else {
      left.push(crossing)
    }
  }

  left
}

// Finds the crossing that `added` walks back, which has to be the outermost on both of its rows.
pub fn undone_at(to_undo: [Crossing], added: Crossing) -> Int? {
  claim result == loop_law.undone_at(to_undo, added)

  at = try to_undo.find_last_where(crossing => not are_apart(crossing.gap, added.gap))
  if are_opposite(to_undo[at], added) { at } else { none }
}

// Either one walks the other back.
fn are_opposite(a: Crossing, b: Crossing) -> Bool {
  claim result == slack.are_opposite(a, b)

  a.gap == b.gap and a.top != b.top
}
