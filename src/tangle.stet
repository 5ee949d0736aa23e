// How lines cross, and which crossings a pull removes.
//
// Lines lie along the rows of the beach, with row 0 at the top. Each is tied to a boat on the left,
// and has a free end on the right. A tangle is the list of their crossings, from the boats outward.

pub const max_lines = 7

pub type Row = Int where 0 <= it < max_lines

// Gap g is the strip of sand between rows g and g + 1.
pub type Gap = Int where 0 <= it < max_lines - 1

// The way that a line runs through a gap, as it's followed from its boat toward its free end.
pub type Heading = up | down

// The lines on either side of a gap change rows there. The one that's heading `top` lies on top.
pub data Crossing { gap: Gap, top: Heading }

pub fn Heading.opposite(self) -> Heading {
  match self {
    :up => :down
    :down => :up
  }
}

pub fn Crossing.touches(self, row: Row) -> Bool { row == @gap or row == @gap + 1 }

// Returns the line whose free end is in this row. A line is known by the row of its boat.
pub fn line_ending_in(crossings: [Crossing], row: Row) -> Row {
  last = crossings.last() else return row
  from: Row = if row == last.gap { row + 1 } else if row == last.gap + 1 { row - 1 } else { row }
  line_ending_in(crossings[..crossings.size - 1], from)
}

// Returns what's left after the lines are pulled tight, with all of their ends held in place.
pub fn tightened(crossings: [Crossing]) -> List<Crossing> {
  var tight = copy crossings
  loop {
    // Crossings that slide free can loosen others that were already passed, so go over them again.
    tighter = tugged(tight)
    if tighter.size == tight.size { return tight }
    tight = tighter
  }
}

// Tries once to cancel each crossing against those that are nearer the boats.
fn tugged(crossings: [Crossing]) -> List<Crossing> {
  var tight = List<Crossing>()
  for crossing in crossings {
    if canceled_by(tight, crossing) is some(rest) { tight = rest } else { tight.push(crossing) }
  }

  tight
}

// Slides `added` from the free ends toward the boats, in search of a crossing that it cancels.
// Returns the tangle without those two, or none if `added` snags on the way.
pub fn canceled_by(crossings: [Crossing], added: Crossing) -> List<Crossing>? {
  last = crossings.last() else return none
  earlier = crossings[..crossings.size - 1]
  if are_apart(last.gap, added.gap) { return (try canceled_by(earlier, added)) + [last] }

  // Two lines that cross twice come apart if the same one is on top both times. That line heads one
  // way and then the other.
  if last.gap == added.gap {
    return if last.top == added.top { none } else { copy earlier }
  }

  // A third line is in the way. If it crosses both of ours, the three make a triangle, which can be
  // slid inside out unless each of them lies on top of the next.
  (before, first) = try slide_out(earlier, added.gap)
  if first.top == added.top and last.top != added.top { return none }
  rest = try canceled_by(before, Crossing { gap: last.gap, top: added.top })
  rest + [Crossing { gap: added.gap, top: last.top }, Crossing { gap: last.gap, top: first.top }]
}

// Slides the last crossing of this gap out to the free ends, and returns the others and it. Returns
// none if there's no such crossing, or one of its lines is crossed again further out.
fn slide_out(crossings: [Crossing], gap: Gap) -> (List<Crossing>, Crossing)? {
  last = crossings.last() else return none
  earlier = crossings[..crossings.size - 1]
  if last.gap == gap { return (copy earlier, last) }
  if not are_apart(last.gap, gap) { return none }
  (others, found) = try slide_out(earlier, gap)
  (others + [last], found)
}

// Crossings in gaps that share no row can slide past each other.
fn are_apart(a: Gap, b: Gap) -> Bool { (a - b).abs() >= 2 }
