// One beach being played: the moorings, and the tide that climbs toward them. Time is counted in
// minutes, and passes only when the fisher moves.
import ./moorings { Moorings, Move, Refusal, lines_follow }
import ./rope_law { at_ends }
import ./tangle { Row }

pub type Outcome = unfinished | saved | adrift(Row)

// For each row, the minute at which the water covers it. It climbs one row at a time.
pub type Tide { pub readonly floods_at: List<Size> }
  where floods_at.all(minute => minute > 0) and every low in 0..floods_at.size {
    every high in 0..low { floods_at[low] < floods_at[high] }
  }

pub fn Tide.new(take floods_at: List<Size>) -> Tide { Tide { floods_at } }

pub spec fn Tide.is_no_later_than(self, other: Tide) -> Bool {
  @floods_at.size == other.floods_at.size
    and every row, minute in @floods_at { minute <= other.floods_at[row] }
}

pub type Beach {
  pub readonly moorings: Moorings,
  pub readonly tide: Tide,
  pub readonly minute: Size = 0,
}
  claim @tide.floods_at.size == @moorings.rows()

pub fn Beach.new(take moorings: Moorings, take tide: Tide) -> Beach {
  require tide.floods_at.size == moorings.rows()

  Beach { moorings, tide }
}

pub table minutes_for(move: Move) -> Size {
  :pick_up or :put_down                      => 0
  :walk(_) or :cross(_, _) or :pull or :coil => 1
}

// This many more moves can be made in the row, and the last of them may be the one that coils it.
pub fn Beach.minutes_left(self, row: Row) -> Int {
  claim @minute + result == @tide.floods_at[row]

  @tide.floods_at[row] - @minute
}

pub fn Beach.is_flooded(self, row: Row) -> Bool { @minutes_left(row) <= 0 }

// Brings a row's flood forward to this minute. Returns false, and changes nothing, if the row
// floods sooner already, or the water won't have climbed to it by then.
pub fn Beach.hasten_flood(edit self, row: Row, minute: Int) -> Bool {
  require row < @moorings.rows(), minute > 0
  claim @moorings == old @moorings and @minute == old @minute
  claim @tide.is_no_later_than(old @tide)

  if minute > @tide.floods_at[row] { return false }
  if @tide.floods_at.get(row + 1) is some(below) and minute <= below { return false }
  var floods_at = @tide.floods_at
  floods_at[row] = minute
  @tide = Tide.new(floods_at)
  true
}

pub fn Beach.outcome(self) -> Outcome {
  claim (result is :saved) == @moorings.is_coiled.all(is_coiled => is_coiled)
  claim (result is :adrift(_)) == any row in 0..@moorings.rows() {
    not @moorings.is_coiled[row] and @minute >= @tide.floods_at[row]
  }

  claim if result is :adrift(row) {
    row < @moorings.rows() and not @moorings.is_coiled[row] and @minute >= @tide.floods_at[row]
  }

  // The water reaches the lowest line first.
  lowest = @moorings.is_coiled.find_last_where(is_coiled => not is_coiled) else return :saved
  if @is_flooded(Row(lowest)) { :adrift(Row(lowest)) } else { :unfinished }
}

// The tide forbids only walking into the water, and playing on when the beach is saved or lost.
pub spec fn Beach.allows(self, move: Move) -> Bool {
  @outcome() is :unfinished
    and @moorings.allows(move)
    and if move is :walk(_) { @minute < @tide.floods_at[@moorings.row_after(move)] }
}

// A move does just what it would with no tide, and takes its time. If that leaves the fisher in the
// water with work still to do, they step up a row.
pub spec fn follows(before: Beach, move: Move, after: Beach) -> Bool {
  row = before.moorings.row_after(move)
  is_chased = after.outcome() is :unfinished
    and after.tide.floods_at.get(row) is some(flood)
    and after.minute >= flood
  lines_follow(before.moorings, move, after.moorings)
    and after.moorings.fisher == (if is_chased { row - 1 } else { row })
    and after.tide == before.tide
    and after.minute == before.minute + if move is :pick_up | :put_down { 0 } else { 1 }
}

// The beach accepts these moves one after another, and then every line is coiled.
pub spec fn saves(start: Beach, moves: [Move]) -> Bool {
  move = moves.first() else return start.outcome() is :saved
  start.allows(move) and every next: Beach {
    if follows(start, move, next) { saves(next, moves[1..]) }
  }
}

// Makes the move and lets its time pass, or fails with a Refusal.
pub fn Beach.play(edit self, move: Move) {
  claim succeeds == (old self).allows(move)
  claim if fails { self == old self } else { follows(old self, move, self) }
  claim never panics except ["deep recursion"]

  // The tide itself leaves the tangle alone.
  claim if move is not :cross(_, _) {
    at_ends(@moorings.crossings) == at_ends((old @moorings).crossings)
  }

  // Nothing is rescued from under the water, and the fisher never has to work in it.
  claim every row in 0..(old @moorings).rows() {
    if @moorings.is_coiled[row] != (old @moorings).is_coiled[row] {
      old @minute < @tide.floods_at[row]
    }
  }

  claim if (old self).outcome() is not :unfinished { fails }
  claim if succeeds
      and @outcome() is :unfinished
      and old @minute < @tide.floods_at[(old @moorings).fisher] {
    @minute < @tide.floods_at[@moorings.fisher]
  }

  if @outcome() is not :unfinished { fail Refusal.beach_is_over }
  if move is :walk(heading) and @moorings.next_row(heading) is some(row) and @is_flooded(row) {
    fail Refusal.in_the_water
  }

  @moorings.play(move)
  @minute += minutes_for(move)

  // The water chases the fisher out of an empty row, at no cost.
  if @outcome() is :unfinished and @is_flooded(@moorings.fisher) {
    @moorings.play(:walk(:up)) catch _ { panic("a line that's still dry lies above the water") }
  }
}
