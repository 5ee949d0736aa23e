// Which crossings a pull removes. It strikes out what was walked back, and then slides the rest.
import ./loop_law
import ./loops
import ./rope_law { at_ends, past }
import ./slack { cancels, has_loose_line, has_loose_loop, is_tight, is_walked_back, slid_out }
import ./stretch
import ./tangle { Crossing, Gap, are_apart, uses_gap }

// This says that what a pull leaves depends only on the crossings that are left to undo. It says
// nothing about which of those go.
pub spec fn after_pull(crossings: [Crossing]) -> [Crossing] {
  after_tugs(loop_law.left_to_undo(crossings))
}

// What `tugged_tight` leaves, under a name that a proof can use for any list. It says only that the
// same crossings always tug to the same tangle, which is all that the search's proof needs.
//
// A proof's list may be longer than code can hold, and a spec has to have a value even if the code
// wouldn't return. No real pull meets either case, so the value given for them doesn't matter.
pub spec fn after_tugs(to_undo: [Crossing]) -> [Crossing] {
  opaque

  if to_undo.size <= Size.max_items() and tugged_tight(to_undo) returns _ {
    tugged_tight(to_undo)
  } else {
    to_undo
  }
}

// Returns what's left after the lines are pulled tight, with all of their ends held in place.
pub fn tightened(crossings: [Crossing]) -> List<Crossing> {
  // Real rope could slide from the one tangle to the other.
  claim at_ends(result) == at_ends(crossings)
  claim result == after_pull(crossings)

  // A pull only ever helps, and leaves no loose loop or loose line behind.
  claim if is_tight(crossings) { result == crossings } else { result.size <= crossings.size - 2 }
  claim every gap: Gap {
    if uses_gap(result, gap) { uses_gap(crossings, gap) }
  }

  claim is_tight(result) and not has_loose_loop(result) by { slack.tight_has_no_loop(result) }
  claim not has_loose_line(result) by { slack.tight_has_no_loose_line(result) }

  // Crossings that were walked back all go, and the rest stay just as they were.
  claim every count: Size {
    if is_walked_back(crossings, count) { result == crossings[..crossings.size - 2 * count] }
  } by {
    loop_law.rest_is_left_to_undo(crossings, count)
  }

  claim terminates

  // What was walked back has to go before anything slides. A tug could redraw the way out of a
  // trip, and the way back would then no longer undo it.
  proof if is_tight(crossings) { loop_law.rest_is_left_to_undo(crossings, 0) }
  tugged_tight(loops.left_to_undo(crossings))
}

// Tugs until nothing more slides.
pub fn tugged_tight(crossings: [Crossing]) -> List<Crossing> {
  claim at_ends(result) == at_ends(crossings) and is_tight(result)
  claim if is_tight(crossings) { result == crossings } else { result.size <= crossings.size - 2 }
  claim every gap: Gap {
    if uses_gap(result, gap) { uses_gap(crossings, gap) }
  }

  var tight = copy crossings
  loop {
    decreases tight.size

    // Crossings that slide free can loosen others that were already passed, so go over them again.
    tighter = tugged(tight)
    if tighter.size == tight.size { return tight }
    tight = tighter
  }
}

// Tries once to cancel each crossing against those that are nearer the boats.
fn tugged(crossings: [Crossing]) -> List<Crossing> {
  claim at_ends(result) == at_ends(crossings)
  claim if is_tight(crossings) { result == crossings } else { result.size <= crossings.size - 2 }
  claim every gap: Gap {
    if uses_gap(result, gap) { uses_gap(crossings, gap) }
  }

  var tight = List<Crossing>()
  for at, crossing in crossings {
    // What's been tugged so far is the same rope as the crossings that it came from.
    invariant at_ends(tight) == at_ends(crossings[..at])

    shorter = canceled_by(tight, crossing) else stretch.shortened(tight, crossing)
    tight = shorter else tight + [crossing]
  }

  tight
}

// Slides `added` from the free ends toward the boats, in search of a crossing that it cancels.
// Returns the tangle without those two, or none if `added` snags on the way.
pub fn canceled_by(crossings: [Crossing], added: Crossing) -> List<Crossing>? {
  claim if result is some(rest) {
    at_ends(rest) == past(at_ends(crossings), added) and rest.size == crossings.size - 1
  }

  claim if result is some(rest) {
    every gap: Gap {
      if uses_gap(rest, gap) { uses_gap(crossings, gap) }
    }
  }

  claim (result is not none) == cancels(crossings, added)
  decreases crossings.size

  last = crossings.last() else return none
  earlier = crossings[..crossings.size - 1]
  if are_apart(last.gap, added.gap) {
    proof rope_law.distant_crossings_swap(at_ends(earlier), last, added)
    return (try canceled_by(earlier, added)) + [last]
  }

  // Two lines that cross twice come apart if the same one is on top both times. That line heads one
  // way and then the other.
  if last.gap == added.gap {
    if last.top == added.top { return none }
    proof rope_law.loop_slides_off(at_ends(earlier), last, added)
    return copy earlier
  }

  // A third line is in the way. If it crosses both of ours, the three make a triangle, which can be
  // slid inside out unless each of them lies on top of the next.
  (before, first) = try slide_out(earlier, added.gap)
  if first.top == added.top and last.top != added.top { return none }
  proof rope_law.triangle_turns(at_ends(before), first, last, added)
  rest = try canceled_by(before, Crossing { gap: last.gap, top: added.top })
  rest + [Crossing { gap: added.gap, top: last.top }, Crossing { gap: last.gap, top: first.top }]
}

// Slides the last crossing of this gap out to the free ends, and returns the others and it. Returns
// none if there's no such crossing, or one of its lines is crossed again further out.
fn slide_out(crossings: [Crossing], gap: Gap) -> (List<Crossing>, Crossing)? {
  claim if result is some((others, found)) {
    at_ends(crossings) == past(at_ends(others), found) and others.size == crossings.size - 1
  }

  claim result == slid_out(crossings, gap)
  claim if result is some((_, found)) { found.gap == gap and uses_gap(crossings, gap) }
  claim if result is some((others, _)) {
    every other: Gap {
      if uses_gap(others, other) { uses_gap(crossings, other) }
    }
  }

  last = crossings.last() else return none
  earlier = crossings[..crossings.size - 1]
  if last.gap == gap { return (copy earlier, last) }
  if not are_apart(last.gap, gap) { return none }
  (others, found) = try slide_out(earlier, gap)
  proof rope_law.distant_crossings_swap(at_ends(others), found, last)
  (others + [last], found)
}
