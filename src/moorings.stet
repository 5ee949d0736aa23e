// The lines on the sand, the fisher at their free ends, and the moves that the fisher can make.
// There's no tide here, so a storm can make the same moves.
import ./pull
import ./rope_law { at_ends }
import ./slack { has_loose_line, has_loose_loop, is_tight, is_walked_back }
import ./tangle { Crossing, Gap, Heading, Pass, Row, max_lines, uses_gap }

pub type LineCount = Int where 2 <= it <= max_lines

pub type Move =
  | walk(Heading)  // to the next row, with empty hands
  | pick_up        // the end in the fisher's row
  | put_down
  | cross(Heading, Pass)  // carry the end across the line in the next row
  | pull
  | coil  // the line in the fisher's row

pub type Refusal =
  | off_the_beach
  | hands_full
  | hands_empty
  | no_line_here
  | no_line_to_cross
  | nothing_slides
  | still_crossed
  | in_the_water
  | beach_is_over

pub type Moorings {
  pub readonly crossings: List<Crossing> = [],
  // For each row, whether its boat's line has been coiled, which leaves the row empty.
  pub readonly is_coiled: List<Bool>,
  pub readonly fisher: Row = 0,
  pub readonly is_carrying: Bool = false,
}
  claim 2 <= @is_coiled.size <= max_lines and @fisher < @is_coiled.size
  // A line that's coiled is never part of a crossing.
  claim every gap: Gap {
    if uses_gap(@crossings, gap) {
      gap + 1 < @is_coiled.size and not @is_coiled[gap] and not @is_coiled[gap + 1]
    }
  }
  claim if @is_carrying { not @is_coiled[@fisher] }

// The lines lie straight, and the fisher stands at the top of the beach.
pub fn Moorings.new(lines: LineCount) -> Moorings {
  Moorings { is_coiled: List.filled(lines, false) }
}

pub fn Moorings.rows(self) -> Size { @is_coiled.size }

// Returns the row next to the fisher's, if the beach has one that way.
pub fn Moorings.next_row(self, heading: Heading) -> Row? {
  row = match heading {
    :up => @fisher - 1
    :down => @fisher + 1
  }

  if 0 <= row < @rows() { Row(row) } else { none }
}

pub fn Moorings.is_clear(self, row: Row) -> Bool {
  not @crossings.any(crossing => crossing.touches(row))
}

spec fn Moorings.has_line_in(self, row: Int) -> Bool {
  0 <= row < @is_coiled.size and not @is_coiled[row]
}

// The row that a move takes the fisher to.
pub spec fn Moorings.row_after(self, move: Move) -> Int {
  match move {
    :walk(heading) | :cross(heading, _) => @fisher + if heading is :down { 1 } else { -1 }
    :pick_up | :put_down | :pull | :coil => @fisher
  }
}

// The move is a legal one, leaving the tide aside.
pub spec fn Moorings.allows(self, move: Move) -> Bool {
  match move {
    :walk(_) => not @is_carrying and 0 <= @row_after(move) < @is_coiled.size
    :pick_up => not @is_carrying and @has_line_in(@fisher)
    :put_down => @is_carrying
    :cross(_, _) => @is_carrying and @has_line_in(@row_after(move))
    :pull => not is_tight(@crossings)
    :coil => @has_line_in(@fisher)
      and not uses_gap(@crossings, @fisher - 1)
      and not uses_gap(@crossings, @fisher)
  }
}

// All that a move does to the lines. The beach and the game claim this of their moves too.
pub spec fn lines_follow(before: Moorings, move: Move, after: Moorings) -> Bool {
  is_carrying = match move {
    :pick_up | :cross(_, _) => true
    :walk(_) | :put_down | :coil => false
    :pull => before.is_carrying
  }

  is_coiled = if move is :coil {
    before.is_coiled.with_item_at(before.fisher, true)
  } else {
    before.is_coiled
  }

  after.is_carrying == is_carrying
    and after.is_coiled == is_coiled
    and crossings_follow(before, move, after.crossings)
}

spec fn crossings_follow(before: Moorings, move: Move, after: [Crossing]) -> Bool {
  match move {
    // Carrying a line adds one crossing, with that line on top just if the fisher stepped over.
    :cross(_, pass) => after.last() is some(added)
      and after == before.crossings + [added]
      and added.gap == min(before.fisher, before.row_after(move))
      and (row_on_top(added) == before.fisher) == (pass is :over)
    :pull => is_pulled_tight(before.crossings, after) and after == pull.after_pull(before.crossings)
    :walk(_) | :pick_up | :put_down | :coil => after == before.crossings
  }
}

// The row from which the line on top enters a crossing.
spec fn row_on_top(crossing: Crossing) -> Int {
  if crossing.top is :down { crossing.gap } else { crossing.gap + 1 }
}

// Real rope could slide from the one to the other, and every loose loop, loose line and
// walked-back crossing has gone.
spec fn is_pulled_tight(before: [Crossing], after: [Crossing]) -> Bool {
  at_ends(after) == at_ends(before)
    and after.size <= before.size - 2
    and is_tight(after)
    and not has_loose_loop(after)
    and not has_loose_line(after)
    and every count: Size {
      if is_walked_back(before, count) { after == before[..before.size - 2 * count] }
    }
}

// Makes the move, or fails with a Refusal.
pub fn Moorings.play(edit self, move: Move) {
  claim succeeds == (old self).allows(move)
  claim if fails { self == old self }
  claim if succeeds {
    lines_follow(old self, move, self) and @fisher == (old self).row_after(move)
  }

  // Only crossing changes the tangle in a way that real rope couldn't, and a loose loop or line
  // can always be pulled out.
  claim if move is not :cross(_, _) { at_ends(@crossings) == at_ends(old @crossings) }
  claim if move is :pull and has_loose_loop(old @crossings) { succeeds }
  claim if move is :pull and has_loose_line(old @crossings) { succeeds }

  claim never panics except ["deep recursion"]

  match move {
    :walk(heading) => {
      if @is_carrying { fail Refusal.hands_full }
      @fisher = @next_row(heading) else fail Refusal.off_the_beach
    }
    :pick_up => {
      if @is_carrying { fail Refusal.hands_full }
      if @is_coiled[@fisher] { fail Refusal.no_line_here }
      @is_carrying = true
    }
    :put_down => {
      if not @is_carrying { fail Refusal.hands_empty }
      @is_carrying = false
    }
    :cross(heading, pass) => {
      if not @is_carrying { fail Refusal.hands_empty }
      row = @next_row(heading) else fail Refusal.no_line_to_cross
      if @is_coiled[row] { fail Refusal.no_line_to_cross }
      top = if pass is :over { heading } else { heading.opposite() }
      @crossings.push(Crossing { gap: min(row, @fisher), top })
      @fisher = row
    }
    :pull => {
      tight = pull.tightened(@crossings)
      if tight.size == @crossings.size { fail Refusal.nothing_slides }
      @crossings = tight
    }
    :coil => {
      if @is_coiled[@fisher] { fail Refusal.no_line_here }
      if not @is_clear(@fisher) { fail Refusal.still_crossed }
      @is_carrying = false
      @is_coiled[@fisher] = true
    }
  }
}
