// What the old fisher says when he's asked about the player's own position.
import ./beach { Beach, minutes_for }
import ./moorings { Move }
import ./outlook { can_finish, can_finish_after }
import ./way_back { best_way }
import ./way_law { Way, has_way_back, is_best_way, is_step_back }

// The move is one that takes time, and `take_back` counts minutes.
pub type Hint = next(Move) | take_back(Size) | nothing_left

// `past` has the beach that taking back would give at each earlier minute.
pub spec fn Hint.is_right_for(self, now: Beach, past: [Beach]) -> Bool {
  // He never says to take back while a way back is left, nor further than it takes to have one.
  (self is :take_back(_)) == not has_way_back(now)
    and (self is :nothing_left) == (now.outcome() is :saved)
    and match self {
      :take_back(minutes) => 1 <= minutes <= past.size
        and has_way_back(past[past.size - minutes])
        and every later in past.size - minutes + 1..past.size { not has_way_back(past[later]) }
      :next(named) => any way: Way { starts_best(now, way, named) }
      :nothing_left => true
    }
}

spec fn starts_best(now: Beach, way: Way, named: Move) -> Bool {
  is_best_way(now, way.moves) and way.moves.first_where(move => minutes_for(move) > 0) == named
}

pub fn hint_for(now: Beach, past: [Beach]) -> Hint {
  claim result.is_right_for(now, past)

  // These two carry the proof that following the hints saves the beach.
  claim if result is :next(named) { can_finish_after(now, named) }
  claim if can_finish(now) { result is not :take_back(_) }

  proof if now.outcome() is :saved { way_law.is_a_way(now, Way { moves: [] }, now.minute) }
  if best_way(now) is some(way) {
    proof outlook.first_move_finishes(now, way, now.minute + way.sum(move => minutes_for(move)))
    move = way.first_where(move => minutes_for(move) > 0) else return :nothing_left
    return :next(move)
  }

  // A way back can come and go, since the player has moves that he doesn't. So try each minute.
  minute = past.find_last_where(earlier => best_way(earlier) is not none)
    else panic("every tangle has a way back from minute 0")
  :take_back(past.size - minute)
}

// Picking up and putting down undo each other in no time, so the best ways stay the same.
pub proof fn stays_right(hint: Hint, before: Beach, move: Move, after: Beach, past: [Beach]) {
  require move is :pick_up | :put_down, is_step_back(before, move, after)
  require hint.is_right_for(before, past)
  claim hint.is_right_for(after, past)

  spec back: Move = if move is :pick_up { :put_down } else { :pick_up }
  prove is_step_back(after, back, before)

  // Every way back from after the move gives one from before it.
  way_law.step_keeps_ways(before, move, after)

  // The same goes the other way, so the two beaches have the same best ways.
  way_law.step_keeps_ways(after, back, before)
  if hint is :next(named) {
    prove every way: Way {
      if starts_best(before, way, named) { hint.is_right_for(after, past) }
    } by {
      spec longer = Way { moves: [back] + way.moves }
      prove starts_best(after, longer, named)
    }
  }
}
