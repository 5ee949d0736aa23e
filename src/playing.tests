// Helpers for tests that set up a beach and play moves on it.
import ./beach { Beach, Tide }
import ./moorings { LineCount, Moorings, Move, Refusal }
import ./tangle { Heading, Pass }

// Moves can be played with a tide or without one.
pub trait Playable { make(edit self, move: Move) fails Refusal }

pub Beach is Playable {
  fn make(edit self, move: Move) { @play(move) }
}

pub Moorings is Playable {
  fn make(edit self, move: Move) { @play(move) }
}

// Fails at the first move that's refused.
pub fn played<T: Playable>(take start: T, moves: [Move]) -> T {
  for move in moves { start.make(move) }
  start
}

// A beach with no crossings, whose rows flood at these minutes.
pub fn straight_beach(floods_at: [Size]) -> Beach {
  Beach.new(Moorings.new(LineCount(floods_at.size)), Tide.new(floods_at))
}

// A test draws these, and carries one end across a line for each.
pub type Crossings = List<(Heading, Pass)> where it.size <= 7

// A tide for four rows, each of which floods a few minutes after the one below.
pub fn tide_from(soonest: Size, spare: [u8; 4]) -> Tide {
  var floods_at: List<Size> = [soonest + spare[3] % 8]
  for row in 0..3 { floods_at.insert(0, floods_at[0] + 1 + spare[row] % 4) }
  Tide.new(floods_at)
}
