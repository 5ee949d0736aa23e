// What the old fisher says when he's asked about the player's own position.
import ./beach { Beach, minutes_for }
import ./moorings { Move }
import ./outlook { can_finish, can_finish_after }
import ./way_back { best_way }
import ./way_law { has_way_back, is_best_way }

// The move is one that takes time, and `take_back` counts minutes.
pub type Hint = next(Move) | take_back(Size) | nothing_left

// `past` has the beach that taking back would give at each earlier minute.
pub spec fn Hint.is_right_for(self, now: Beach, past: [Beach]) -> Bool {
  // He never says to take back while a way back is left, nor further than it takes to have one.
  (self is :take_back(_)) == not has_way_back(now)
    and (self is :nothing_left) == (now.outcome() is :saved)
    and match self {
      :take_back(minutes) => 1 <= minutes <= past.size
        and has_way_back(past[past.size - minutes])
        and every later in past.size - minutes + 1..past.size { not has_way_back(past[later]) }
      :next(named) => any way: [Move] {
        is_best_way(now, way) and way.first_where(move => minutes_for(move) > 0) == named
      }
      :nothing_left => true
    }
}

pub fn hint_for(now: Beach, past: [Beach]) -> Hint {
  claim result.is_right_for(now, past)

  // These two carry the proof that following the hints saves the beach.
  claim if result is :next(named) { can_finish_after(now, named) }
  claim if can_finish(now) { result is not :take_back(_) }

  proof if now.outcome() is :saved { prove way_law.is_way_back(now, [], now.minute) }
  if best_way(now) is some(way) {
    proof outlook.first_move_finishes(now, way, now.minute + way.sum(move => minutes_for(move)))
    move = way.first_where(move => minutes_for(move) > 0) else return :nothing_left
    return :next(move)
  }

  // A way back can come and go, since the player has moves that he doesn't. So try each minute.
  minute = past.find_last_where(earlier => best_way(earlier) is not none)
    else panic("every tangle has a way back from minute 0")
  :take_back(past.size - minute)
}
