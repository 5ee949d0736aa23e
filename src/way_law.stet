// What a way back is. Only claims use this.
import ./beach { Beach, follows, saves }
import ./loop_law { left_to_undo, undone_at }
import ./moorings { Move }

// The game accepts the move, and a way back may make it. That coils the lines from the lowest up,
// and crosses only to undo a crossing.
pub spec fn is_step_back(before: Beach, move: Move, after: Beach) -> Bool {
  ropes = before.moorings
  before.allows(move) and follows(before, move, after) and match move {
    :coil => every row in ropes.fisher + 1..ropes.is_coiled.size { ropes.is_coiled[row] }
    :cross(_, _) => after.moorings.crossings.last() is some(added)
      and undone_at(left_to_undo(ropes.crossings), added) is not none
    :walk(_) | :pick_up | :put_down | :pull => true
  }
}

// The moves are a way back from `start`, which saves the beach at minute `finish`.
pub spec fn is_way_back(start: Beach, moves: [Move], finish: Int) -> Bool {
  claim if result {
    finish == start.minute + moves.sum(move => beach.minutes_for(move))
  }

  move = moves.first() else return start.outcome() is :saved and start.minute == finish
  any next: Beach {
    is_step_back(start, move, next) and is_way_back(next, moves[1..], finish)
  }
}

// An `any` or `every` over a bare list stops at the longest that code can hold. Ways are kept in
// this record so that there's always room for one more move.
pub spec data Way { moves: List<Move> }

pub spec fn has_way_back(start: Beach) -> Bool {
  any way: Way, finish: Int { is_way_back(start, way.moves, finish) }
}

pub spec fn is_best_way(start: Beach, moves: [Move]) -> Bool {
  soonest = start.minute + moves.sum(move => beach.minutes_for(move))
  is_way_back(start, moves, soonest) and every other: Way, finish: Int {
    if is_way_back(start, other.moves, finish) { soonest <= finish }
  }
}

// A way back may begin with these moves, and they leave the beach as `end`.
pub spec fn leads_to(start: Beach, moves: [Move], end: Beach) -> Bool {
  move = moves.last() else return start == end
  any before: Beach {
    leads_to(start, moves[..moves.size - 1], before) and is_step_back(before, move, end)
  }
}

pub proof fn ways_join(start: Beach, moves: [Move], end: Beach, rest: [Move], finish: Int) {
  require leads_to(start, moves, end), is_way_back(end, rest, finish)
  claim is_way_back(start, moves + rest, finish)
  decreases moves.size

  if moves.last() is some(move) {
    spec earlier = moves[..moves.size - 1]
    prove every before: Beach {
      if leads_to(start, earlier, before) and is_step_back(before, move, end) {
        is_way_back(start, moves + rest, finish)
      }
    } by {
      ways_join(start, earlier, before, [move] + rest, finish)
    }
  }
}

pub proof fn way_back_saves(start: Beach, moves: [Move], finish: Int) {
  require is_way_back(start, moves, finish)
  claim saves(start, moves)
  decreases moves.size

  if moves.size > 0 {
    prove every next: Beach {
      if is_step_back(start, moves[0], next) and is_way_back(next, moves[1..], finish) {
        saves(start, moves)
      }
    } by {
      way_back_saves(next, moves[1..], finish)
    }
  }
}

pub proof fn is_a_way(start: Beach, way: Way, finish: Int) {
  require is_way_back(start, way.moves, finish)
  claim has_way_back(start)
}

// Every way back from after a step gives one from before it, which finishes at the same minute.
pub proof fn step_keeps_ways(before: Beach, move: Move, after: Beach) {
  require is_step_back(before, move, after)
  claim every way: Way, finish: Int {
    if is_way_back(after, way.moves, finish) {
      has_way_back(before) and every best: Way {
        if is_best_way(before, best.moves) {
          before.minute + best.moves.sum(next => beach.minutes_for(next)) <= finish
        }
      }
    }
  } by {
    spec longer = Way { moves: [move] + way.moves }
    prove is_way_back(before, longer.moves, finish)
  }
}
