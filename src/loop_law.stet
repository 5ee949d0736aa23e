// Why crossings that were walked back all go in a pull. Only claims use this. The game runs
// the functions of the same names in loops.
part loop_order

import ./pull { tightened }
import ./rope_law { at_ends, past }
import ./slack { are_opposite, is_loose_loop, is_tight, is_walked_back, share_a_row }
import ./tangle { Crossing, max_lines }

// The crossings that haven't been walked back, with the player's mistakes among them.
pub spec fn left_to_undo(crossings: [Crossing]) -> [Crossing] {
  after_loops(after_trips(crossings))
}

pub spec fn after_trips(crossings: [Crossing]) -> [Crossing] {
  claim result == crossings or result.size <= crossings.size - 2
  claim every crossing in result { crossings.has(crossing) }
  claim every at in 1..result.size { not are_opposite(result[at - 1], result[at]) }

  last = crossings.last() else return []
  left = after_trips(crossings[..crossings.size - 1])
  if left.last() is some(end) and are_opposite(end, last) {
    left[..left.size - 1]
  } else {
    left + [last]
  }
}

pub spec fn after_loops(crossings: [Crossing]) -> [Crossing] {
  claim result == crossings or result.size <= crossings.size - 2
  claim every crossing in result { crossings.has(crossing) }

  last = crossings.last() else return []
  with_added(after_loops(crossings[..crossings.size - 1]), last)
}

spec fn with_added(to_undo: [Crossing], added: Crossing) -> [Crossing] {
  if undone_at(to_undo, added) is some(at) { to_undo.without(at) } else { to_undo + [added] }
}

// Where the crossing is that `added` walks back, if it has none further out on either of its rows.
pub spec fn undone_at(to_undo: [Crossing], added: Crossing) -> Int? {
  claim if result is some(at) { 0 <= at < to_undo.size and are_opposite(to_undo[at], added) }

  last = to_undo.last() else return none
  if not share_a_row(last, added) { return undone_at(to_undo[..to_undo.size - 1], added) }
  if are_opposite(last, added) { to_undo.size - 1 } else { none }
}

// From `start`, the list has `count` crossings, and then the same ones walked back, latest first.
spec fn has_trip(crossings: [Crossing], start: Int, count: Int) -> Bool {
  turn = start + count
  0 <= start <= turn <= crossings.size - count
    and every at in turn..turn + count { are_opposite(crossings[2 * turn - 1 - at], crossings[at]) }
}

// A trip out and straight back never changes what a pull leaves, whatever came before or after it.
pub proof fn trip_counts_for_nothing(
  with_trip: [Crossing],
  direct: [Crossing],
  start: Size,
  count: Size,
) {
  require has_trip(with_trip, start, count)
  require direct == with_trip[..start] + with_trip[start + 2 * count..]
  claim tightened(with_trip) == tightened(direct)

  trip_goes(with_trip, start, count)
}

// Takes out the loose loops at these places, one after another. It's none if one isn't there.
spec fn with_loops_taken(crossings: [Crossing], loops: [(Int, Int)]) -> [Crossing]? {
  (inner, outer) = loops.last() else return crossings
  left = with_loops_taken(crossings, loops[..loops.size - 1]) else return none
  if is_loose_loop(left, inner, outer) { left.without(outer).without(inner) } else { none }
}

// Whichever loose loops are taken out, and in whatever order, a pull does at least as well.
pub proof fn loose_loops_all_go(crossings: [Crossing], loops: [(Int, Int)]) {
  claim if with_loops_taken(crossings, loops) is some(left) {
    tightened(crossings).size <= left.size
  }

  trips_are_loops(crossings)
  any_loops_may_go_first(crossings, loops)
}

// Striking out a crossing along with the one that undoes it is a slide that real rope can make.
pub proof fn undoing_slides_off(to_undo: [Crossing], added: Crossing) {
  claim if undone_at(to_undo, added) is some(at) {
    at_ends(to_undo.without(at)) == past(at_ends(to_undo), added)
  }

  if to_undo.last() is some(last) and undone_at(to_undo, added) is some(at) {
    spec earlier = to_undo[..to_undo.size - 1]
    if share_a_row(last, added) {
      rope_law.loop_slides_off(at_ends(earlier), last, added)
    } else {
      undoing_slides_off(earlier, added)
      rope_law.distant_crossings_swap(at_ends(earlier), last, added)
    }
  }
}

pub proof fn rest_is_left_to_undo(crossings: [Crossing], count: Int) {
  require is_walked_back(crossings, count)

  spec rest = crossings[..crossings.size - 2 * count]
  claim left_to_undo(crossings) == rest and is_tight(rest)

  trip_goes(crossings, rest.size, count)
  tight_is_all_left(rest)
}

// This lets the search keep what's left to undo up to date, a crossing at a time.
pub proof fn undoing_leaves_the_rest(crossings: [Crossing], added: Crossing) {
  claim if undone_at(left_to_undo(crossings), added) is some(at) {
    left_to_undo(crossings + [added]) == left_to_undo(crossings).without(at)
      and not is_tight(crossings + [added])
  }

  spec left = after_trips(crossings)
  if left.last() is some(end) and are_opposite(end, added) {
    spec earlier = left[..left.size - 1]
    no_loop_is_left(earlier)
    stays_unlooped(after_loops(earlier), end, added)
  }

  if is_tight(crossings + [added]) { tight_is_all_left(crossings) }
}

proof fn trip_goes(crossings: [Crossing], start: Int, count: Int) {
  require has_trip(crossings, start, count)
  claim after_trips(crossings) == after_trips(crossings[..start] + crossings[start + 2 * count..])
  decreases crossings.size

  if crossings.last() is some(last) {
    spec earlier = crossings[..crossings.size - 1]
    if start + 2 * count < crossings.size {
      trip_goes(earlier, start, count)
    } else if count > 0 {
      trip_goes(earlier, start + 1, count - 1)
    }
  }
}

proof fn tight_is_all_left(crossings: [Crossing]) {
  require is_tight(crossings)
  claim after_trips(crossings) == crossings and after_loops(crossings) == crossings

  if crossings.last() is some(last) {
    tight_is_all_left(crossings[..crossings.size - 1])
    undoing_cancels(crossings[..crossings.size - 1], last)
  }
}

proof fn undoing_cancels(to_undo: [Crossing], added: Crossing) {
  claim if undone_at(to_undo, added) is not none { slack.cancels(to_undo, added) }

  if to_undo.size > 0 { undoing_cancels(to_undo[..to_undo.size - 1], added) }
}
