// What it means for real rope to slide from one tangle into another. Only claims use this.
//
// It doesn't list the slides that are allowed, since the code could share a mistake in that list.
// Think instead of rubber bands that are stretched around the lines at the boats, and pushed along
// to the free ends. Sliding the lines about can't change how the bands come out, but passing one
// line through another does. The bands are described by Dynnikov's coordinates, which are known to
// tell any two different braids apart (Dehornoy, "Efficient solutions to the braid isotopy
// problem", 2008).
import ./tangle { Crossing, Pass, Row, max_lines }

// The line that's in one row, and how the bands pass it.
pub spec data Bands { line: Int, x: Int, y: Int }

spec fn above_zero(n: Int) -> Int { max(n, 0) }
spec fn below_zero(n: Int) -> Int { min(n, 0) }

// Pushes the bands of two neighboring rows past a crossing between them.
pub spec fn pair_past(a: Bands, b: Bands, is_down_on_top: Bool) -> (Bands, Bands) {
  if is_down_on_top {
    z = a.x - below_zero(a.y) - b.x + above_zero(b.y)
    (
      Bands {
        line: b.line,
        x: a.x + above_zero(a.y) + above_zero(above_zero(b.y) - z),
        y: b.y - above_zero(z),
      },
      Bands {
        line: a.line,
        x: b.x + below_zero(b.y) + below_zero(below_zero(a.y) + z),
        y: a.y + above_zero(z),
      },
    )
  } else {
    z = a.x + below_zero(a.y) - b.x - above_zero(b.y)
    (
      Bands {
        line: b.line,
        x: a.x - above_zero(a.y) - above_zero(above_zero(b.y) + z),
        y: b.y + below_zero(z),
      },
      Bands {
        line: a.line,
        x: b.x - below_zero(b.y) - below_zero(below_zero(a.y) - z),
        y: a.y - below_zero(z),
      },
    )
  }
}

pub spec fn past(rows: [Bands], crossing: Crossing) -> [Bands] {
  claim result.size == rows.size

  if rows.size != max_lines { return rows }
  (a, b) = pair_past(rows[crossing.gap], rows[crossing.gap + 1], crossing.top is :down)
  rows[..crossing.gap] + [a, b] + rows[crossing.gap + 2..]
}

pub spec fn past_all(rows: [Bands], crossings: [Crossing]) -> [Bands] {
  claim result.size == rows.size

  last = crossings.last() else return rows
  past(past_all(rows, crossings[..crossings.size - 1]), last)
}

// Dynnikov's starting bands, and the lines in their own rows.
pub spec fn at_boats() -> [Bands] {
  claim result.size == max_lines

  range_list(0, max_lines).map(line => Bands { line, x: 0, y: 1 })
}

pub spec fn at_ends(crossings: [Crossing]) -> [Bands] { past_all(at_boats(), crossings) }

// The crossing that a line makes when it's carried from this row to the next one toward `to`.
spec fn first_crossing(from: Row, to: Row, pass: Pass) -> Crossing {
  Crossing {
    gap: if from < to { from } else { max(from - 1, 0) },
    top: if (from < to) == (pass is :over) { :down } else { :up },
  }
}

// Pushes the bands past a line that's carried between two rows, on one side of all the others.
pub spec fn carried(rows: [Bands], from: Row, to: Row, pass: Pass) -> [Bands] {
  decreases (to - from).abs()

  if from == to { return rows }
  next: Row = if from < to { from + 1 } else { from - 1 }
  carried(past(rows, first_crossing(from, to, pass)), next, to, pass)
}

// The law isn't an empty one. It tells over from under, and knows that a hook and a plait hold.
pub proof fn real_tangles_hold() {
  spec over = Crossing { gap: 0, top: :down }
  spec under = Crossing { gap: 0, top: :up }
  spec next = Crossing { gap: 1, top: :up }
  claim at_ends([over]) != at_ends([under])
  claim at_ends([over, over]) != at_ends([])
  claim at_ends([over, next, over, next, over, next]) != at_ends([])
}

// The three slides that a pull is made of all keep the law.
pub proof fn loop_slides_off(rows: [Bands], first: Crossing, second: Crossing) {
  require first.gap == second.gap, first.top != second.top
  claim past(past(rows, first), second) == rows

  if rows.size == max_lines {
    pair_cancels(rows[first.gap], rows[first.gap + 1], first.top is :down)
  }
}

pub proof fn distant_crossings_swap(rows: [Bands], a: Crossing, b: Crossing) {
  require (a.gap - b.gap).abs() >= 2
  claim past(past(rows, a), b) == past(past(rows, b), a)
}

pub proof fn triangle_turns(rows: [Bands], a: Crossing, b: Crossing, c: Crossing) {
  require a.gap == c.gap, (a.gap - b.gap).abs() == 1, not (a.top == c.top and a.top != b.top)

  spec first = Crossing { gap: b.gap, top: c.top }
  spec second = Crossing { gap: a.gap, top: b.top }
  spec third = Crossing { gap: b.gap, top: a.top }
  claim past(past(past(rows, a), b), c) == past(past(past(rows, first), second), third)
  if rows.size == max_lines {
    g = min(a.gap, b.gap)
    triple_turns(rows[g], rows[g + 1], rows[g + 2], a.top is :down, b.top is :down, c.top is :down)
    triple_turns(rows[g], rows[g + 1], rows[g + 2], c.top is :down, b.top is :down, a.top is :down)
  }
}

// A line that keeps to one side may as well go straight to where it ends up.
pub proof fn carries_join(rows: [Bands], from: Row, via: Row, to: Row, pass: Pass) {
  claim carried(carried(rows, from, via, pass), via, to, pass) == carried(rows, from, to, pass)
  decreases (via - from).abs()

  if from != via {
    next: Row = if from < via { from + 1 } else { from - 1 }
    step = first_crossing(from, via, pass)
    carries_join(past(rows, step), next, via, to, pass)
    if to == from or (from < to) != (from < via) {
      loop_slides_off(rows, step, first_crossing(next, to, pass))
    }
  }
}

// How many of the other lines lie above a crossing that the line in `row` has no part in.
spec fn lines_above(crossing: Crossing, row: Row) -> Int {
  if crossing.gap < row { crossing.gap } else { crossing.gap - 1 }
}

// Two other lines may cross before a line is carried past them, or after.
pub proof fn carry_slides_across(
  rows: [Bands],
  from: Row,
  before: Crossing,
  to: Row,
  after: Crossing,
  pass: Pass,
) {
  require not before.touches(from), not after.touches(to)
  require lines_above(before, from) == lines_above(after, to), before.top == after.top
  claim carried(past(rows, before), from, to, pass) == past(carried(rows, from, to, pass), after)
  decreases (to - from).abs()

  if from != to {
    next: Row = if from < to { from + 1 } else { from - 1 }
    step = first_crossing(from, to, pass)
    if before.touches(next) {
      beyond: Row = if from < to { from + 2 } else { from - 2 }
      second = first_crossing(next, to, pass)
      triangle_turns(rows, before, step, second)
      carry_slides_across(past(past(rows, step), second), beyond, after, to, after, pass)
    } else {
      distant_crossings_swap(rows, before, step)
      carry_slides_across(past(rows, step), next, before, to, after, pass)
    }
  }
}

proof fn pair_cancels(a: Bands, b: Bands, top: Bool) {
  spec crossed = pair_past(a, b, top)
  claim pair_past(crossed.0, crossed.1, not top) == (a, b)
}

// Three rows are crossed upper pair first, and then again lower pair first.
proof fn triple_turns(a: Bands, b: Bands, c: Bands, p: Bool, q: Bool, r: Bool) {
  require not (p == r and p != q)

  spec upper_1 = pair_past(a, b, p)
  spec upper_2 = pair_past(upper_1.1, c, q)
  spec upper_3 = pair_past(upper_1.0, upper_2.0, r)
  spec lower_1 = pair_past(b, c, r)
  spec lower_2 = pair_past(a, lower_1.0, q)
  spec lower_3 = pair_past(lower_2.1, lower_1.1, p)
  claim upper_3.0 == lower_2.0 and upper_3.1 == lower_3.0 and upper_2.1 == lower_3.1
}
