// How much a pull has to find. Only claims use this. What a pull may do at all is in rope_law.
import ./tangle { Crossing, Gap, Heading, Pass, Row, uses_gap }

pub spec fn share_a_row(a: Crossing, b: Crossing) -> Bool { a.gap - 1 <= b.gap <= a.gap + 1 }

// If the same two lines make both crossings, the same one is on top each time.
pub spec fn are_opposite(a: Crossing, b: Crossing) -> Bool { a.gap == b.gap and a.top != b.top }

// `added` takes the two lines of an earlier crossing back on the same sides, and neither has been
// crossed since. Other lines may have crossed each other any number of times in between.
pub spec fn closes_loop(crossings: [Crossing], added: Crossing) -> Bool {
  any first in 0..crossings.size {
    are_opposite(crossings[first], added)
      and every between in first + 1..crossings.size { not share_a_row(crossings[between], added) }
  }
}

// Somewhere, a line crosses another and comes straight back on the same side of it.
pub spec fn has_loose_loop(crossings: [Crossing]) -> Bool {
  any at in 0..crossings.size { closes_loop(crossings[..at], crossings[at]) }
}

// The line that ends in `row` lies on the `pass` side of all that it crosses, right back to its
// boat in row `home`. No line from above that row crosses one from below it, so real rope could be
// lifted off and laid straight along it.
spec fn lies_loose(crossings: [Crossing], row: Int, home: Int, pass: Pass) -> Bool {
  last = crossings.last() else return row == home
  earlier = crossings[..crossings.size - 1]
  is_down_on_this_side = (last.top is :down) == (pass is :over)
  if row == last.gap + 1 {
    return is_down_on_this_side and lies_loose(earlier, row - 1, home, pass)
  }

  if row == last.gap {
    return not is_down_on_this_side and lies_loose(earlier, row + 1, home, pass)
  }

  lines_above = if last.gap < row { last.gap } else { last.gap - 1 }
  lines_above + 1 != home and lies_loose(earlier, row, home, pass)
}

// Some line only lies on top of the others, or only beneath, and ends in its boat's row. Nothing
// holds it, and yet it has crossings, so it can't be coiled.
pub spec fn has_loose_line(crossings: [Crossing]) -> Bool {
  any row: Row, pass: Pass {
    lies_loose(crossings, row, row, pass)
      and (uses_gap(crossings, row - 1) or uses_gap(crossings, row))
  }
}

// The last crossing of this gap and all the others, unless one of its lines is crossed further out.
pub spec fn slid_out(crossings: [Crossing], gap: Gap) -> ([Crossing], Crossing)? {
  claim if result is some((others, _)) { others.size == crossings.size - 1 }
  claim every top: Heading {
    if result is some((others, _)) and twists_one_way(crossings, top) {
      twists_one_way(others, top)
    }
  }

  last = crossings.last() else return none
  earlier = crossings[..crossings.size - 1]
  if last.gap == gap { return (earlier, last) }
  if gap - 1 <= last.gap <= gap + 1 { return none }
  (others, found) = slid_out(earlier, gap) else return none
  (others + [last], found)
}

// `added` can be slid toward the boats until it closes a loop, past distant crossings and past any
// line that isn't threaded between its two. This follows the search that a pull makes.
pub spec fn cancels(crossings: [Crossing], added: Crossing) -> Bool {
  decreases crossings.size

  last = crossings.last() else return false
  earlier = crossings[..crossings.size - 1]
  if not share_a_row(last, added) { return cancels(earlier, added) }
  if last.gap == added.gap { return last.top != added.top }
  (before, first) = slid_out(earlier, added.gap) else return false
  is_threaded = first.top == added.top and last.top != added.top
  not is_threaded and cancels(before, Crossing { gap: last.gap, top: added.top })
}

// A pull would remove nothing.
pub spec fn is_tight(crossings: [Crossing]) -> Bool {
  last = crossings.last() else return true
  earlier = crossings[..crossings.size - 1]
  is_tight(earlier) and not cancels(earlier, last)
}

// The tangle was tight, and since then its last `count` crossings have been walked back, outermost
// first, with no pull yet.
pub spec fn is_walked_back(crossings: [Crossing], count: Int) -> Bool {
  turn = crossings.size - count
  0 <= count <= turn and is_tight(crossings[..turn]) and every at in turn..crossings.size {
    are_opposite(crossings[2 * turn - 1 - at], crossings[at])
  }
}

pub proof fn tight_all_along(crossings: [Crossing], at: Int) {
  require is_tight(crossings), 0 <= at <= crossings.size
  claim is_tight(crossings[..at])

  if at < crossings.size { tight_all_along(crossings[..crossings.size - 1], at) }
}

proof fn loop_cancels(crossings: [Crossing], added: Crossing) {
  claim if closes_loop(crossings, added) { cancels(crossings, added) }

  if crossings.size > 0 { loop_cancels(crossings[..crossings.size - 1], added) }
}

pub proof fn tight_has_no_loop(crossings: [Crossing]) {
  require is_tight(crossings)
  claim not has_loose_loop(crossings)

  prove every at in 0..crossings.size { not closes_loop(crossings[..at], crossings[at]) } by {
    // No crossing of a tight tangle cancels, and one that closed a loop would.
    tight_all_along(crossings, at + 1)
    loop_cancels(crossings[..at], crossings[at])
  }
}

pub spec fn twists_one_way(crossings: [Crossing], top: Heading) -> Bool {
  every crossing in crossings { crossing.top == top }
}

// A crossing can only go along with one that twists the other way.
pub proof fn one_way_holds(crossings: [Crossing], added: Crossing) {
  require twists_one_way(crossings, added.top)
  claim not cancels(crossings, added)
  decreases crossings.size

  if crossings.last() is some(last) {
    earlier = crossings[..crossings.size - 1]
    one_way_holds(earlier, added)
    if slid_out(earlier, added.gap) is some((before, _)) {
      one_way_holds(before, Crossing { gap: last.gap, top: added.top })
    }
  }
}
