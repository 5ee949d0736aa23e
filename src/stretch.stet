// Pulls the slack out of a stretch of one line that lies on top of all that it crosses, or beneath.
//
// Such a stretch slides freely across the others, however they're tangled, and only has to keep out
// from between two that are crossing. If it strays across a line and comes back, it can stay put.
//
// In all of these functions, `row` is where the line lies at the end of `crossings`, and `pass` is
// the side that it's on.
import ./rope_law { at_ends, carried }
import ./slack
import ./tangle { Crossing, Gap, Pass, Row, uses_gap }

// Returns the tangle with `added` at its end and two crossings fewer at least, if either of the
// lines that make it has slack.
pub fn shortened(crossings: [Crossing], added: Crossing) -> List<Crossing>? {
  claim (result is not none) == slack.takes_up_slack(crossings, added)
  claim if result is some(rest) {
    at_ends(rest) == rope_law.past(at_ends(crossings), added)
      and rest.size <= crossings.size - 1
      and keeps_to_gaps(rest, crossings, added.gap, added.gap + 1)
  }

  (upper, lower) = (added.gap, added.gap + 1)
  without_slack(crossings, upper, lower, side_of(added, lower))
    else without_slack(crossings, lower, upper, side_of(added, upper))
}

// Carries the line on to row `to`, and slides the new crossings toward the boats, until they meet
// earlier ones that took it the other way. Returns none if they never do.
fn without_slack(crossings: [Crossing], row: Row, to: Row, pass: Pass) -> List<Crossing>? {
  claim (result is not none) == slack.has_slack(crossings, row, to, pass)
  claim if result is some(rest) {
    at_ends(rest) == carried(at_ends(crossings), row, to, pass)
      and rest.size <= crossings.size + (to - row).abs() - 2
      and keeps_to_gaps(rest, crossings, row, to)
  }

  decreases crossings.size

  if to == row { return none }
  (held, from) = held_back(crossings, row, pass)
  if from != row and (from < row) == (to < row) {
    proof rope_law.carries_join(at_ends(held), from, row, to, pass)
    return carry(held, from, to, pass)
  }

  last = crossings.last() else return none
  earlier = crossings[..crossings.size - 1]
  if last.touches(row) {
    if side_of(last, row) != pass { return none }
    proof rope_law.carries_join(at_ends(earlier), across(last, row), row, to, pass)
    return without_slack(earlier, across(last, row), to, pass)
  }

  (clear, shifted) = make_way(last, row, to)
  rest = try without_slack(earlier, row, clear, pass)
  proof rope_law.carry_slides_across(at_ends(earlier), row, last, clear, shifted, pass)
  proof rope_law.carries_join(at_ends(crossings), row, clear, to, pass)
  carry(rest + [shifted], clear, to, pass)
}

// Slides the stretch's crossings as far toward the free ends as they go. Returns the tangle without
// those that get all the way, and the row that the line is in before it makes them.
fn held_back(crossings: [Crossing], row: Row, pass: Pass) -> (List<Crossing>, Row) {
  spec held = result.0
  spec from = result.1
  claim from == slack.row_held_back(crossings, row, pass)
  claim carried(at_ends(held), from, row, pass) == at_ends(crossings)
  claim held.size + (row - from).abs() <= crossings.size
  claim every gap: Gap {
    if uses_gap(held, gap) or is_between(gap, from, row) { uses_gap(crossings, gap) }
  }

  last = crossings.last() else return ([], row)
  earlier = crossings[..crossings.size - 1]
  if last.touches(row) {
    if side_of(last, row) != pass { return (copy crossings, row) }
    (before, start) = held_back(earlier, across(last, row), pass)
    proof rope_law.carries_join(at_ends(before), start, across(last, row), row, pass)
    return (before, start)
  }

  (before, start) = held_back(earlier, row, pass)
  (clear, shifted) = make_way(last, row, start)
  proof rope_law.carry_slides_across(
    carried(at_ends(before), start, clear, pass),
    clear,
    shifted,
    row,
    last,
    pass,
  )
  (carry(before, start, clear, pass) + [shifted], clear)
}

// Two other lines make `crossing`, and ours is to pass it in row `wanted`. Returns the row that it
// can have, which is one nearer its own if `wanted` lies between them, and where they then cross.
fn make_way(crossing: Crossing, row: Row, wanted: Row) -> (Row, Crossing) {
  is_below = row > crossing.gap
  between = if is_below { crossing.gap + 1 } else { crossing.gap }
  clear = if wanted != between { wanted } else if is_below { wanted + 1 } else { wanted - 1 }
  gap = if clear < between { between } else { between - 1 }
  (Row(clear), Crossing { ..crossing, gap: Gap(gap) })
}

// Adds the crossings that take a line straight from one row to another.
fn carry(take crossings: List<Crossing>, from: Row, to: Row, pass: Pass) -> List<Crossing> {
  claim at_ends(result) == carried(at_ends(old crossings), from, to, pass)
  claim result.size == (old crossings).size + (to - from).abs()
  claim keeps_to_gaps(result, old crossings, from, to)
  decreases (to - from).abs()

  if from == to { return crossings }
  next: Row = if from < to { from + 1 } else { from - 1 }
  top: tangle.Heading = if (from < to) == (pass is :over) { :down } else { :up }
  crossings.push(Crossing { gap: min(from, next), top })
  carry(crossings, next, to, pass)
}

// The side that was taken by the line that leaves this crossing in `row`.
fn side_of(crossing: Crossing, row: Row) -> Pass {
  if (row > crossing.gap) == (crossing.top is :down) { :over } else { :under }
}

// The other of a crossing's two rows.
fn across(crossing: Crossing, row: Row) -> Row {
  if row == crossing.gap { crossing.gap + 1 } else { crossing.gap }
}

spec fn is_between(gap: Int, a: Int, b: Int) -> Bool { min(a, b) <= gap < max(a, b) }

// Lines only cross where they did before, or between these two rows.
spec fn keeps_to_gaps(after: [Crossing], before: [Crossing], from: Int, to: Int) -> Bool {
  every gap: Gap {
    if uses_gap(after, gap) { uses_gap(before, gap) or is_between(gap, from, to) }
  }
}
