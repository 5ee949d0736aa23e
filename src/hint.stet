// What the old fisher says when he's asked about the player's own position.
import ./beach { Beach, minutes_for }
import ./moorings { Move }
import ./way_back { best_way }

// The move is one that takes time, and `take_back` counts minutes.
pub type Hint = next(Move) | take_back(Size) | nothing_left

// `past` has the beach that taking back would give at each earlier minute.
pub fn hint_for(now: Beach, past: [Beach]) -> Hint {
  if best_way(now) is some(way) {
    move = way.first_where(move => minutes_for(move) > 0) else return :nothing_left
    return :next(move)
  }

  // A way back can come and go, since the player has moves that he doesn't. So try each minute.
  minute = past.find_last_where(earlier => best_way(earlier) is not none)
    else panic("every tangle has a way back from minute 0")
  :take_back(past.size - minute)
}
