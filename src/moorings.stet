// The lines on the sand, the fisher at their free ends, and the moves that the fisher can make.
// There's no tide here, so a storm can make the same moves.
import ./rope_law { at_ends }
import ./slack
import ./tangle { Crossing, Gap, Heading, Row, max_lines, uses_gap }

pub type LineCount = Int where 2 <= it <= max_lines
pub type Pass = over | under

pub type Move =
  | walk(Heading)  // to the next row, with empty hands
  | pick_up        // the end in the fisher's row
  | put_down
  | cross(Heading, Pass)  // carry the end across the line in the next row
  | pull
  | coil  // the line in the fisher's row

pub type Refusal =
  | off_the_beach
  | hands_full
  | hands_empty
  | no_line_here
  | no_line_to_cross
  | nothing_slides
  | still_crossed
  | in_the_water
  | beach_is_over

pub type Moorings {
  pub readonly crossings: List<Crossing> = [],
  // For each row, whether its boat's line has been coiled, which leaves the row empty.
  pub readonly is_coiled: List<Bool>,
  pub readonly fisher: Row = 0,
  pub readonly is_carrying: Bool = false,
}
  claim 2 <= @is_coiled.size <= max_lines and @fisher < @is_coiled.size
  // A line that's coiled is never part of a crossing.
  claim every gap: Gap {
    if uses_gap(@crossings, gap) {
      gap + 1 < @is_coiled.size and not @is_coiled[gap] and not @is_coiled[gap + 1]
    }
  }
  claim if @is_carrying { not @is_coiled[@fisher] }

// The lines lie straight, and the fisher stands at the top of the beach.
pub fn Moorings.new(lines: LineCount) -> Moorings {
  Moorings { is_coiled: List.filled(lines, false) }
}

pub fn Moorings.rows(self) -> Size { @is_coiled.size }

// Returns the row next to the fisher's, if the beach has one that way.
pub fn Moorings.next_row(self, heading: Heading) -> Row? {
  row = match heading {
    :up => @fisher - 1
    :down => @fisher + 1
  }

  if 0 <= row < @rows() { Row(row) } else { none }
}

pub fn Moorings.is_clear(self, row: Row) -> Bool {
  not @crossings.any(crossing => crossing.touches(row))
}

// Makes the move, or fails with a Refusal.
pub fn Moorings.play(edit self, move: Move) {
  claim if fails { self == old self }
  claim @is_coiled.size == old @is_coiled.size

  // Carrying a line adds one crossing, with that line on top just if the fisher stepped over.
  claim if succeeds and move is :cross(_, pass) {
    @crossings.last() is some(added)
      and @crossings == old @crossings + [added]
      and added.gap == min(@fisher, old @fisher)
      and (row_on_top(added) == old @fisher) == (pass is :over)
  }

  claim if succeeds and move is :cross(heading, _) | :walk(heading) {
    @fisher == old @fisher + if heading is :down { 1 } else { -1 }
  }

  // No other move changes the tangle in a way that real rope couldn't.
  claim if move is not :cross(_, _) { at_ends(@crossings) == at_ends(old @crossings) }
  claim if move is :pull and slack.has_loose_loop(old @crossings) {
    succeeds and @crossings.size <= old @crossings.size - 2
  }

  // A line can be coiled just when it has no crossings, and no other move coils one.
  claim if move is :coil {
    succeeds
      == (not (old @is_coiled)[old @fisher]
        and not uses_gap(old @crossings, old @fisher - 1)
        and not uses_gap(old @crossings, old @fisher))
  }

  claim @is_coiled
    == if succeeds and move is :coil {
      (old @is_coiled).with_item_at(old @fisher, true)
    } else {
      old @is_coiled
    }

  match move {
    :walk(heading) => {
      if @is_carrying { fail Refusal.hands_full }
      @fisher = @next_row(heading) else fail Refusal.off_the_beach
    }
    :pick_up => {
      if @is_carrying { fail Refusal.hands_full }
      if @is_coiled[@fisher] { fail Refusal.no_line_here }
      @is_carrying = true
    }
    :put_down => {
      if not @is_carrying { fail Refusal.hands_empty }
      @is_carrying = false
    }
    :cross(heading, pass) => {
      if not @is_carrying { fail Refusal.hands_empty }
      row = @next_row(heading) else fail Refusal.no_line_to_cross
      if @is_coiled[row] { fail Refusal.no_line_to_cross }
      top = if pass is :over { heading } else { heading.opposite() }
      @crossings.push(Crossing { gap: min(row, @fisher), top })
      @fisher = row
    }
    :pull => {
      tight = tangle.tightened(@crossings)
      if tight.size == @crossings.size { fail Refusal.nothing_slides }
      @crossings = tight
    }
    :coil => {
      if @is_coiled[@fisher] { fail Refusal.no_line_here }
      if not @is_clear(@fisher) { fail Refusal.still_crossed }
      @is_carrying = false
      @is_coiled[@fisher] = true
    }
  }
}

// The row from which the line on top enters a crossing.
spec fn row_on_top(crossing: Crossing) -> Int {
  if crossing.top is :down { crossing.gap } else { crossing.gap + 1 }
}

// Whatever the tangle, an end that has just crossed a line can be walked back the way it came, and
// a pull then removes two crossings at least.
pub fn crossing_can_be_undone(take moorings: Moorings, heading: Heading, pass: Pass) -> Bool {
  claim succeeds and result

  var ropes = moorings
  count = ropes.crossings.size
  ropes.play(:cross(heading, pass)) catch _ { return true }
  ropes.play(:cross(heading.opposite(), pass))
  ropes.play(:pull)
  ropes.crossings.size <= count
}
