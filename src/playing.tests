// Helpers for tests that set up a beach and play moves on it.
import ./beach { Beach, Tide }
import ./moorings { LineCount, Moorings, Move, Refusal }

// Moves can be played with a tide or without one.
pub trait Playable { make(edit self, move: Move) fails Refusal }

pub Beach is Playable {
  fn make(edit self, move: Move) { @play(move) }
}

pub Moorings is Playable {
  fn make(edit self, move: Move) { @play(move) }
}

// Fails at the first move that's refused.
pub fn played<T: Playable>(take start: T, moves: [Move]) -> T {
  for move in moves { start.make(move) }
  start
}

// A beach with no crossings, whose rows flood at these minutes.
pub fn straight_beach(floods_at: [Size]) -> Beach {
  Beach.new(Moorings.new(LineCount(floods_at.size)), Tide.new(floods_at))
}
