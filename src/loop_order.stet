// Why the order in which loose loops are taken out makes no difference to the picture.
part of loop_law

// The crossings that are drawn on a row, from the boat outward.
spec fn along(crossings: [Crossing], row: Int) -> [Crossing] {
  last = crossings.last() else return []
  earlier = along(crossings[..crossings.size - 1], row)
  if last.gap <= row <= last.gap + 1 { earlier + [last] } else { earlier }
}

// Each row has the same crossings in the same order, however the lists interleave the rows.
spec fn look_alike(a: [Crossing], b: [Crossing]) -> Bool {
  a.size == b.size and every row in 0..max_lines { along(a, row) == along(b, row) }
}

spec fn is_undone_along(to_undo: [Crossing], row: Int, added: Crossing) -> Bool {
  along(to_undo, row).last() is some(end) and are_opposite(end, added)
}

// What a new crossing does depends only on its own two rows, and changes only those.
proof fn adds_by_rows(to_undo: [Crossing], added: Crossing) {
  spec is_undoing = undone_at(to_undo, added) is not none
  claim is_undoing
    == (is_undone_along(to_undo, added.gap, added)
      and is_undone_along(to_undo, added.gap + 1, added))
  claim every row in 0..max_lines {
    before = along(to_undo, row)
    after = along(with_added(to_undo, added), row)
    if not (added.gap <= row <= added.gap + 1) {
      after == before
    } else if is_undoing {
      before.size > 0 and after == before[..before.size - 1]
    } else {
      after == before + [added]
    }
  }

  if to_undo.last() is some(last) and not share_a_row(last, added) {
    spec earlier = to_undo[..to_undo.size - 1]
    adds_by_rows(earlier, added)
  }
}

proof fn stay_alike(a: [Crossing], b: [Crossing], added: Crossing) {
  require look_alike(a, b)
  claim look_alike(with_added(a, added), with_added(b, added))

  adds_by_rows(a, added)
  adds_by_rows(b, added)
}

proof fn distant_ones_swap(to_undo: [Crossing], a: Crossing, b: Crossing) {
  require not share_a_row(a, b)
  claim look_alike(with_added(with_added(to_undo, a), b), with_added(with_added(to_undo, b), a))

  adds_by_rows(to_undo, a)
  adds_by_rows(to_undo, b)
  adds_by_rows(with_added(to_undo, a), b)
  adds_by_rows(with_added(to_undo, b), a)
}

spec fn is_unlooped(crossings: [Crossing]) -> Bool {
  last = crossings.last() else return true
  earlier = crossings[..crossings.size - 1]
  is_unlooped(earlier) and undone_at(earlier, last) is none
}

// Once `out` has undone a crossing, there's none behind it for `back` to undo.
proof fn stays_unlooped(to_undo: [Crossing], out: Crossing, back: Crossing) {
  require is_unlooped(to_undo), are_opposite(out, back)
  claim is_unlooped(with_added(to_undo, out))
  claim if undone_at(to_undo, out) is not none { undone_at(with_added(to_undo, out), back) is none }

  if to_undo.last() is some(last)
      and not share_a_row(last, out)
      and undone_at(to_undo, out) is not none {
    spec earlier = to_undo[..to_undo.size - 1]
    stays_unlooped(earlier, out, back)
    adds_by_rows(earlier, out)
    adds_by_rows(earlier, last)
    adds_by_rows(with_added(earlier, out), last)
  }
}

proof fn no_loop_is_left(crossings: [Crossing]) {
  claim is_unlooped(after_loops(crossings))

  if crossings.last() is some(last) {
    spec earlier = crossings[..crossings.size - 1]
    no_loop_is_left(earlier)
    stays_unlooped(after_loops(earlier), last, Crossing { ..last, top: last.top.opposite() })
  }
}

proof fn opposites_cancel(crossings: [Crossing], out: Crossing, back: Crossing) {
  require are_opposite(out, back)

  spec to_undo = after_loops(crossings)
  claim look_alike(with_added(with_added(to_undo, out), back), to_undo)

  no_loop_is_left(crossings)
  stays_unlooped(to_undo, out, back)
  adds_by_rows(to_undo, out)
}

proof fn loop_may_go_first(crossings: [Crossing], inner: Int, outer: Int) {
  require is_loose_loop(crossings, inner, outer)
  claim look_alike(after_loops(crossings), after_loops(crossings.without(outer).without(inner)))
  decreases crossings.size

  spec rest = crossings.without(outer).without(inner)
  spec end = crossings.size - 1
  if outer < end {
    loop_may_go_first(crossings[..end], inner, outer)
    prove rest == crossings[..end].without(outer).without(inner) + [crossings[end]]
  } else if inner < end - 1 {
    // The loop's outer crossing changes places with the distant one before it.
    spec nearer = crossings[..end - 1] + [crossings[end]]
    distant_ones_swap(after_loops(crossings[..end - 1]), crossings[end - 1], crossings[end])
    loop_may_go_first(nearer, inner, end - 1)
    prove rest == nearer.without(end - 1).without(inner) + [crossings[end - 1]]
    stay_alike(after_loops(nearer), after_loops(rest[..rest.size - 1]), crossings[end - 1])
  } else {
    opposites_cancel(rest, crossings[inner], crossings[outer])
  }
}

proof fn any_loops_may_go_first(crossings: [Crossing], loops: [(Int, Int)]) {
  claim if with_loops_taken(crossings, loops) is some(left) {
    after_loops(left).size == after_loops(crossings).size
  }

  if loops.last() is some((inner, outer)) {
    any_loops_may_go_first(crossings, loops[..loops.size - 1])
    if with_loops_taken(crossings, loops[..loops.size - 1]) is some(left)
        and is_loose_loop(left, inner, outer) {
      loop_may_go_first(left, inner, outer)
    }
  }
}

proof fn trips_are_loops(crossings: [Crossing]) {
  claim look_alike(left_to_undo(crossings), after_loops(crossings))

  if crossings.last() is some(last) {
    spec earlier = crossings[..crossings.size - 1]
    spec left = after_trips(earlier)
    trips_are_loops(earlier)
    stay_alike(after_loops(left), after_loops(earlier), last)
    if left.last() is some(end) and are_opposite(end, last) {
      opposites_cancel(left[..left.size - 1], end, last)
    }
  }
}
