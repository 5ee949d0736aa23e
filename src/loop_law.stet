// Why crossings that were walked back all go in a pull. Only claims use this.
import ./slack { are_opposite, share_a_row }
import ./tangle { Crossing, tightened }

// From `start`, the list has `count` crossings, and then the same ones walked back, latest first.
spec fn has_trip(crossings: [Crossing], start: Int, count: Int) -> Bool {
  turn = start + count
  0 <= start <= turn <= crossings.size - count and every at in turn..turn + count {
    are_opposite(crossings[2 * turn - 1 - at], crossings[at])
  }
}

// A trip out and straight back never changes what a pull leaves, whatever came before or after it.
pub proof fn trip_counts_for_nothing(
  with_trip: [Crossing],
  direct: [Crossing],
  start: Size,
  count: Size,
) {
  require has_trip(with_trip, start, count)
  require direct == with_trip[..start] + with_trip[start + 2 * count..]
  claim tightened(with_trip) == tightened(direct)
}

// Two lines cross twice with the same one on top, and nothing crosses either of them in between.
spec fn is_loop(crossings: [Crossing], inner: Int, outer: Int) -> Bool {
  0 <= inner < outer < crossings.size
    and are_opposite(crossings[inner], crossings[outer])
    and every between in inner + 1..outer { not share_a_row(crossings[between], crossings[outer]) }
}

// Takes out the loose loops at these places, one after another. It's none if one isn't there.
spec fn with_loops_taken(crossings: [Crossing], loops: [(Int, Int)]) -> [Crossing]? {
  (inner, outer) = loops.last() else return crossings
  left = with_loops_taken(crossings, loops[..loops.size - 1]) else return none
  if is_loop(left, inner, outer) { left.without(outer).without(inner) } else { none }
}

// Whichever loose loops are taken out, and in whatever order, a pull does at least as well.
pub proof fn loose_loops_all_go(crossings: [Crossing], loops: [(Int, Int)]) {
  claim if with_loops_taken(crossings, loops) is some(left) {
    tightened(crossings).size <= left.size
  }
}
