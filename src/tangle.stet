// How lines cross, and which crossings a pull removes.
//
// Lines lie along the rows of the beach, with row 0 at the top. Each is tied to a boat on the left,
// and has a free end on the right. A tangle is the list of their crossings, from the boats outward.
import ./loop_law
import ./loops
import ./rope_law { at_ends, past }
import ./slack {
  are_opposite, cancels, gives_way, has_loose_line, has_loose_loop, is_tight, is_walked_back,
  share_a_row, slid_out,
}
import ./stretch

pub const max_lines = 7

pub type Row = Int where 0 <= it < max_lines

// Gap g is the strip of sand between rows g and g + 1.
pub type Gap = Int where 0 <= it < max_lines - 1

// The way that a line runs through a gap, as it's followed from its boat toward its free end.
pub type Heading = up | down

// The side on which one line passes another.
pub type Pass = over | under

// The lines on either side of a gap change rows there. The one that's heading `top` lies on top.
pub data Crossing { gap: Gap, top: Heading }

pub fn Heading.opposite(self) -> Heading {
  match self {
    :up => :down
    :down => :up
  }
}

pub fn Crossing.touches(self, row: Row) -> Bool { row == @gap or row == @gap + 1 }

// Returns the line whose free end is in this row. A line is known by the row of its boat.
pub fn line_ending_in(crossings: [Crossing], row: Row) -> Row {
  claim result == at_ends(crossings)[row].line

  last = crossings.last() else return row
  from: Row = if row == last.gap { row + 1 } else if row == last.gap + 1 { row - 1 } else { row }
  line_ending_in(crossings[..crossings.size - 1], from)
}

pub spec fn uses_gap(crossings: [Crossing], gap: Int) -> Bool {
  any crossing in crossings { crossing.gap == gap }
}

// This says that what a pull leaves depends only on the crossings that are left to undo. It says
// nothing about which of those go.
pub spec fn after_pull(crossings: [Crossing]) -> [Crossing] {
  after_tugs(loop_law.left_to_undo(crossings))
}

pub spec fn after_tugs(to_undo: [Crossing]) -> [Crossing] {
  opaque

  if to_undo.size <= 1 << 48 and tugged_tight(to_undo) returns _ {
    tugged_tight(to_undo)
  } else {
    to_undo
  }
}

// Returns what's left after the lines are pulled tight, with all of their ends held in place.
pub fn tightened(crossings: [Crossing]) -> List<Crossing> {
  // Real rope could slide from the one tangle to the other.
  claim at_ends(result) == at_ends(crossings)
  claim result == after_pull(crossings)

  // A pull only ever helps, and leaves no loose loop or loose line behind.
  claim if is_tight(crossings) { result == crossings } else { result.size <= crossings.size - 2 }
  claim every gap: Gap {
    if uses_gap(result, gap) { uses_gap(crossings, gap) }
  }

  claim is_tight(result) and not has_loose_loop(result) by { slack.tight_has_no_loop(result) }
  claim not has_loose_line(result) by { slack.tight_has_no_loose_line(result) }

  // Crossings that were walked back all go, and the rest stay just as they were.
  claim every count: Size {
    if is_walked_back(crossings, count) { result == crossings[..crossings.size - 2 * count] }
  } by {
    loop_law.rest_is_left_to_undo(crossings, count)
  }

  claim terminates

  // What was walked back has to go before anything slides. A tug could redraw the way out of a
  // trip, and the way back would then no longer undo it.
  proof if is_tight(crossings) { loop_law.rest_is_left_to_undo(crossings, 0) }
  tugged_tight(loops.left_to_undo(crossings))
}

// Tugs until nothing more slides.
pub fn tugged_tight(crossings: [Crossing]) -> List<Crossing> {
  claim at_ends(result) == at_ends(crossings) and is_tight(result)
  claim if is_tight(crossings) { result == crossings } else { result.size <= crossings.size - 2 }
  claim every gap: Gap {
    if uses_gap(result, gap) { uses_gap(crossings, gap) }
  }

  var tight = copy crossings
  loop {
    decreases tight.size

    // Crossings that slide free can loosen others that were already passed, so go over them again.
    tighter = tugged(tight)
    if tighter.size == tight.size { return tight }
    tight = tighter
  }
}

// Tries once to cancel each crossing against those that are nearer the boats.
fn tugged(crossings: [Crossing]) -> List<Crossing> {
  claim at_ends(result) == at_ends(crossings)
  claim if is_tight(crossings) { result == crossings } else { result.size <= crossings.size - 2 }
  claim every gap: Gap {
    if uses_gap(result, gap) { uses_gap(crossings, gap) }
  }

  var tight = List<Crossing>()
  for at, crossing in crossings {
    // What's been tugged so far is the same rope as the crossings that it came from.
    invariant at_ends(tight) == at_ends(crossings[..at])

    shorter = canceled_by(tight, crossing) else stretch.shortened(tight, crossing)
    tight = shorter else tight + [crossing]
  }

  tight
}

// Slides `added` from the free ends toward the boats, in search of a crossing that it cancels.
// Returns the tangle without those two, or none if `added` snags on the way.
pub fn canceled_by(crossings: [Crossing], added: Crossing) -> List<Crossing>? {
  claim if result is some(rest) {
    at_ends(rest) == past(at_ends(crossings), added) and rest.size == crossings.size - 1
  }

  claim if result is some(rest) {
    every gap: Gap {
      if uses_gap(rest, gap) { uses_gap(crossings, gap) }
    }
  }

  claim (result is not none) == cancels(crossings, added)
  decreases crossings.size

  last = crossings.last() else return none
  earlier = crossings[..crossings.size - 1]
  if are_apart(last.gap, added.gap) {
    proof rope_law.distant_crossings_swap(at_ends(earlier), last, added)
    return (try canceled_by(earlier, added)) + [last]
  }

  // Two lines that cross twice come apart if the same one is on top both times. That line heads one
  // way and then the other.
  if last.gap == added.gap {
    if last.top == added.top { return none }
    proof rope_law.loop_slides_off(at_ends(earlier), last, added)
    return copy earlier
  }

  // A third line is in the way. If it crosses both of ours, the three make a triangle, which can be
  // slid inside out unless each of them lies on top of the next.
  (before, first) = try slide_out(earlier, added.gap)
  if first.top == added.top and last.top != added.top { return none }
  proof rope_law.triangle_turns(at_ends(before), first, last, added)
  rest = try canceled_by(before, Crossing { gap: last.gap, top: added.top })
  rest + [Crossing { gap: added.gap, top: last.top }, Crossing { gap: last.gap, top: first.top }]
}

// Slides the last crossing of this gap out to the free ends, and returns the others and it. Returns
// none if there's no such crossing, or one of its lines is crossed again further out.
fn slide_out(crossings: [Crossing], gap: Gap) -> (List<Crossing>, Crossing)? {
  claim if result is some((others, found)) {
    at_ends(crossings) == past(at_ends(others), found) and others.size == crossings.size - 1
  }

  claim result == slid_out(crossings, gap)
  claim if result is some((_, found)) { found.gap == gap and uses_gap(crossings, gap) }
  claim if result is some((others, _)) {
    every other: Gap {
      if uses_gap(others, other) { uses_gap(crossings, other) }
    }
  }

  last = crossings.last() else return none
  earlier = crossings[..crossings.size - 1]
  if last.gap == gap { return (copy earlier, last) }
  if not are_apart(last.gap, gap) { return none }
  (others, found) = try slide_out(earlier, gap)
  proof rope_law.distant_crossings_swap(at_ends(others), found, last)
  (others + [last], found)
}

// Crossings in gaps that share no row can slide past each other.
pub fn are_apart(a: Gap, b: Gap) -> Bool { (a - b).abs() >= 2 }

// Returns the column that each crossing lies in, when all are pushed as near the boats as they go.
pub fn columns(crossings: [Crossing]) -> List<Size> {
  claim is_laid_out(crossings, result)
  claim every column in result { column < crossings.size }

  var first_free: [Size; max_lines] = [0; max_lines], found = List<Size>()
  for at, crossing in crossings {
    invariant every done in 0..at {
      found[done] < first_free[crossings[done].gap]
        and found[done] < first_free[crossings[done].gap + 1]
    }

    column = max(first_free[crossing.gap], first_free[crossing.gap + 1])
    found.push(column)
    first_free[crossing.gap] = column + 1
    first_free[crossing.gap + 1] = column + 1
  }

  found
}

pub fn column_count(crossings: [Crossing]) -> Size {
  claim every column in columns(crossings) { column < result }
  claim result <= crossings.size

  if columns(crossings).max() is some(last) { last + 1 } else { 0 }
}

// Along each row, the picture has the crossings in the order that the lines meet them.
spec fn is_laid_out(crossings: [Crossing], column_of: [Size]) -> Bool {
  column_of.size == crossings.size and every later in 0..crossings.size {
    every earlier in 0..later {
      if share_a_row(crossings[earlier], crossings[later]) { column_of[earlier] < column_of[later] }
    }
  }
}

// A loop that the player can see is one that a pull finds. That's two opposite crossings with
// nothing drawn between them in either of their rows, wherever they are in the list.
pub proof fn visible_loop_is_loose(crossings: [Crossing], left: Size, right: Size) {
  require left < crossings.size, right < crossings.size
  require are_opposite(crossings[left], crossings[right])

  spec column_of = columns(crossings)
  spec is_side_by_side = column_of[left] < column_of[right] and every other in 0..crossings.size {
    if column_of[left] < column_of[other] < column_of[right] {
      not share_a_row(crossings[other], crossings[right])
    }
  }

  claim if is_side_by_side { has_loose_loop(crossings) }
}
