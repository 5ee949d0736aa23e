// How much a pull has to find. Only claims use this. What a pull may do at all is in rope_law.
import ./tangle { Crossing, Gap, Heading, Pass, Row, uses_gap }

pub spec fn share_a_row(a: Crossing, b: Crossing) -> Bool { a.gap - 1 <= b.gap <= a.gap + 1 }

// If the same two lines make both crossings, the same one is on top each time.
pub spec fn are_opposite(a: Crossing, b: Crossing) -> Bool { a.gap == b.gap and a.top != b.top }

// Two lines cross twice with the same one on top, and nothing crosses either of them in between.
// Other lines may have crossed each other any number of times there.
pub spec fn is_loose_loop(crossings: [Crossing], inner: Int, outer: Int) -> Bool {
  0 <= inner < outer < crossings.size
    and are_opposite(crossings[inner], crossings[outer])
    and every between in inner + 1..outer { not share_a_row(crossings[between], crossings[outer]) }
}

// Somewhere, a line crosses another and comes straight back on the same side of it.
pub spec fn has_loose_loop(crossings: [Crossing]) -> Bool {
  any inner: Int, outer: Int { is_loose_loop(crossings, inner, outer) }
}

// The line that ends in `row` lies on the `pass` side of all that it crosses, right back to its
// boat in row `home`. No line from above that row crosses one from below it, so real rope could be
// lifted off and laid straight along it.
spec fn lies_loose(crossings: [Crossing], row: Int, home: Int, pass: Pass) -> Bool {
  last = crossings.last() else return row == home
  earlier = crossings[..crossings.size - 1]
  is_down_on_this_side = (last.top is :down) == (pass is :over)
  if row == last.gap + 1 {
    return is_down_on_this_side and lies_loose(earlier, row - 1, home, pass)
  }

  if row == last.gap {
    return not is_down_on_this_side and lies_loose(earlier, row + 1, home, pass)
  }

  lines_above = if last.gap < row { last.gap } else { last.gap - 1 }
  lines_above + 1 != home and lies_loose(earlier, row, home, pass)
}

// Some line only lies on top of the others, or only beneath, and ends in its boat's row. Nothing
// holds it, and yet it has crossings, so it can't be coiled.
pub spec fn has_loose_line(crossings: [Crossing]) -> Bool {
  any row: Row, pass: Pass {
    lies_loose(crossings, row, row, pass)
      and (uses_gap(crossings, row - 1) or uses_gap(crossings, row))
  }
}

// The last crossing of this gap and all the others, unless one of its lines is crossed further out.
pub spec fn slid_out(crossings: [Crossing], gap: Gap) -> ([Crossing], Crossing)? {
  claim if result is some((others, _)) { others.size == crossings.size - 1 }
  claim every top: Heading {
    if result is some((others, _)) and twists_one_way(crossings, top) {
      twists_one_way(others, top)
    }
  }

  last = crossings.last() else return none
  earlier = crossings[..crossings.size - 1]
  if last.gap == gap { return (earlier, last) }
  if gap - 1 <= last.gap <= gap + 1 { return none }
  (others, found) = slid_out(earlier, gap) else return none
  (others + [last], found)
}

// `added` can be slid toward the boats until it closes a loop, past distant crossings and past any
// line that isn't threaded between its two. This follows the search that a pull makes.
pub spec fn cancels(crossings: [Crossing], added: Crossing) -> Bool {
  decreases crossings.size

  last = crossings.last() else return false
  earlier = crossings[..crossings.size - 1]
  if not share_a_row(last, added) { return cancels(earlier, added) }
  if last.gap == added.gap { return last.top != added.top }
  (before, first) = slid_out(earlier, added.gap) else return false
  is_threaded = first.top == added.top and last.top != added.top
  not is_threaded and cancels(before, Crossing { gap: last.gap, top: added.top })
}

// The line that leaves this crossing in `row` passed on this side.
spec fn is_on_side(crossing: Crossing, row: Int, pass: Pass) -> Bool {
  (row > crossing.gap) == ((crossing.top is :down) == (pass is :over))
}

// Where the line in `row` can be while two others cross, if it would rather be in row `wanted`.
spec fn row_beside(crossing: Crossing, row: Int, wanted: Int) -> Int {
  if crossing.gap < row and wanted == crossing.gap + 1 { return wanted + 1 }
  if crossing.gap > row and wanted == crossing.gap { wanted - 1 } else { wanted }
}

// Where the line in `row` would still be, if it had put off each crossing for as long as it could,
// ever since it was last on the other side of a line.
pub spec fn row_held_back(crossings: [Crossing], row: Int, pass: Pass) -> Int {
  last = crossings.last() else return row
  earlier = crossings[..crossings.size - 1]
  if row != last.gap and row != last.gap + 1 {
    return row_beside(last, row, row_held_back(earlier, row, pass))
  }

  if is_on_side(last, row, pass) {
    row_held_back(earlier, 2 * last.gap + 1 - row, pass)
  } else {
    row
  }
}

// The line in `row` is going on to row `to`. If it put off its earlier crossings and brought these
// forward, then at some point it would be crossing a line only to come straight back.
pub spec fn has_slack(crossings: [Crossing], row: Int, to: Int, pass: Pass) -> Bool {
  decreases crossings.size

  if to == row { return false }
  from = row_held_back(crossings, row, pass)
  if max(from, to) < row or row < min(from, to) { return true }

  last = crossings.last() else return false
  earlier = crossings[..crossings.size - 1]
  if row != last.gap and row != last.gap + 1 {
    return has_slack(earlier, row, row_beside(last, row, to), pass)
  }

  is_on_side(last, row, pass) and has_slack(earlier, 2 * last.gap + 1 - row, to, pass)
}

// One of the two lines that make `added` has slack on the side that it passes.
pub spec fn takes_up_slack(crossings: [Crossing], added: Crossing) -> Bool {
  is_down_on_top = added.top is :down
  has_slack(crossings, added.gap, added.gap + 1, if is_down_on_top { :over } else { :under })
    or has_slack(crossings, added.gap + 1, added.gap, if is_down_on_top { :under } else { :over })
}

// A pull would remove something on account of `added`.
pub spec fn gives_way(crossings: [Crossing], added: Crossing) -> Bool {
  cancels(crossings, added) or takes_up_slack(crossings, added)
}

// A pull would remove nothing.
pub spec fn is_tight(crossings: [Crossing]) -> Bool {
  last = crossings.last() else return true
  earlier = crossings[..crossings.size - 1]
  is_tight(earlier) and not gives_way(earlier, last)
}

// The tangle was tight, and since then its last `count` crossings have been walked back, outermost
// first, with no pull yet.
pub spec fn is_walked_back(crossings: [Crossing], count: Int) -> Bool {
  turn = crossings.size - count
  0 <= count <= turn and is_tight(crossings[..turn]) and every at in turn..crossings.size {
    are_opposite(crossings[2 * turn - 1 - at], crossings[at])
  }
}

pub proof fn tight_all_along(crossings: [Crossing], at: Int) {
  require is_tight(crossings), 0 <= at <= crossings.size
  claim is_tight(crossings[..at])

  if at < crossings.size { tight_all_along(crossings[..crossings.size - 1], at) }
}

// A loop's outer crossing cancels from anywhere between the two, which `at` counts down through.
proof fn loop_cancels(crossings: [Crossing], inner: Int, outer: Int, at: Int) {
  require is_loose_loop(crossings, inner, outer), inner < at <= outer
  claim cancels(crossings[..at], crossings[outer])
  decreases at

  if inner + 1 < at { loop_cancels(crossings, inner, outer, at - 1) }
}

pub proof fn tight_has_no_loop(crossings: [Crossing]) {
  require is_tight(crossings)
  claim not has_loose_loop(crossings)

  prove every inner: Int, outer: Int { not is_loose_loop(crossings, inner, outer) } by {
    // No crossing of a tight tangle cancels, and one that closed a loop would.
    if is_loose_loop(crossings, inner, outer) {
      tight_all_along(crossings, outer + 1)
      loop_cancels(crossings, inner, outer, outer)
    }
  }
}

proof fn loose_line_stays_home(crossings: [Crossing], row: Int, home: Int, pass: Pass) {
  claim if lies_loose(crossings, row, home, pass) { row_held_back(crossings, row, pass) == home }

  if crossings.last() is some(last) {
    from = if row == last.gap or row == last.gap + 1 { 2 * last.gap + 1 - row } else { row }
    loose_line_stays_home(crossings[..crossings.size - 1], from, home, pass)
  }
}

// A loose line's last crossing takes it home, where it could have been all along.
proof fn loose_line_is_clear(crossings: [Crossing], home: Int, pass: Pass) {
  claim if is_tight(crossings) and lies_loose(crossings, home, home, pass) {
    not uses_gap(crossings, home - 1) and not uses_gap(crossings, home)
  }

  if crossings.last() is some(last) {
    earlier = crossings[..crossings.size - 1]
    loose_line_is_clear(earlier, home, pass)
    loose_line_stays_home(earlier, 2 * last.gap + 1 - home, home, pass)
  }
}

pub proof fn tight_has_no_loose_line(crossings: [Crossing]) {
  claim if is_tight(crossings) { not has_loose_line(crossings) }

  prove every row: Row, pass: Pass {
    if is_tight(crossings) and lies_loose(crossings, row, row, pass) {
      not uses_gap(crossings, row - 1) and not uses_gap(crossings, row)
    }
  } by {
    loose_line_is_clear(crossings, row, pass)
  }
}

pub spec fn twists_one_way(crossings: [Crossing], top: Heading) -> Bool {
  every crossing in crossings { crossing.top == top }
}

// A crossing can only go along with one that twists the other way.
pub proof fn one_way_holds(crossings: [Crossing], added: Crossing) {
  require twists_one_way(crossings, added.top)
  claim not gives_way(crossings, added)

  spec falling: Pass = if added.top is :down { :over } else { :under }
  spec rising: Pass = if added.top is :down { :under } else { :over }

  // The falling line has no slack.
  one_way_has_no_slack(crossings, added.top, added.gap, added.gap + 1, falling)

  // Nor has the rising one.
  one_way_has_no_slack(crossings, added.top, added.gap + 1, added.gap, rising)
}

// While a line keeps to one side it can only head one way, so it never comes back.
proof fn one_way_has_no_slack(crossings: [Crossing], top: Heading, row: Int, to: Int, pass: Pass) {
  require twists_one_way(crossings, top)

  spec from = row_held_back(crossings, row, pass)
  claim if (top is :down) == (pass is :over) {
    from <= row and if row <= to { not has_slack(crossings, row, to, pass) }
  } else {
    from >= row and if row >= to { not has_slack(crossings, row, to, pass) }
  }

  if crossings.last() is some(last) {
    earlier = crossings[..crossings.size - 1]
    one_way_has_no_slack(earlier, top, row, row_beside(last, row, to), pass)
    one_way_has_no_slack(earlier, top, 2 * last.gap + 1 - row, to, pass)
  }
}
