// How lines cross.
//
// Lines lie along the rows of the beach, with row 0 at the top. Each is tied to a boat on the left,
// and has a free end on the right. A tangle is the list of their crossings, from the boats outward.
import ./rope_law { at_ends }

pub const max_lines = 7

pub type Row = Int where 0 <= it < max_lines

// Gap g is the strip of sand between rows g and g + 1.
pub type Gap = Int where 0 <= it < max_lines - 1

// The way that a line runs through a gap, as it's followed from its boat toward its free end.
pub type Heading = up | down

// The side on which one line passes another.
pub type Pass = over | under

// The lines on either side of a gap change rows there. The one that's heading `top` lies on top.
pub data Crossing { gap: Gap, top: Heading }

pub fn Heading.opposite(self) -> Heading {
  match self {
    :up => :down
    :down => :up
  }
}

pub fn Crossing.touches(self, row: Row) -> Bool { row == @gap or row == @gap + 1 }

// Returns the line whose free end is in this row. A line is known by the row of its boat.
pub fn line_ending_in(crossings: [Crossing], row: Row) -> Row {
  claim result == at_ends(crossings)[row].line

  last = crossings.last() else return row
  from: Row = if row == last.gap { row + 1 } else if row == last.gap + 1 { row - 1 } else { row }
  line_ending_in(crossings[..crossings.size - 1], from)
}

pub spec fn uses_gap(crossings: [Crossing], gap: Int) -> Bool {
  any crossing in crossings { crossing.gap == gap }
}

// Crossings in gaps that share no row can slide past each other.
pub fn are_apart(a: Gap, b: Gap) -> Bool { (a - b).abs() >= 2 }
