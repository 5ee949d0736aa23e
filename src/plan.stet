// Why a storm's reversal wins. Only claims use this.
//
// A plan is a list of moves that walks crossings back, pulls, and coils the lines from the lowest
// up. Read from its end, it says how the lines have to lie before each move. The storm shows that
// it leaves them so, and the lemmas here show that the real beach then goes along with the plan.
import ./beach { Beach, follows, minutes_for, saves }
import ./loop_law
import ./moorings { Moorings, Move, lines_follow }
import ./slack { gives_way, is_tight, is_walked_back }
import ./tangle { Crossing, max_lines }
import ./way_law { is_step_back }

// Whether there have to be crossings that were walked back and not yet pulled out. A pull needs
// some, and a coil needs there to be none.
pub type Tension = loose | taut | either

// What the rest of a plan starts from. `crossings` are those still to be walked back, and the top
// `lines` rows are still to be coiled.
pub spec data Stage {
  crossings: List<Crossing>,
  lines: Int,
  fisher: Int,
  is_carrying: Bool,
  tension: Tension,
}

spec fn Stage.is_sound(self) -> Bool {
  0 <= @fisher <= @lines <= max_lines
    and is_tight(@crossings)
    and every crossing in @crossings { crossing.gap + 1 < @lines }
}

pub spec fn cleared() -> Stage {
  Stage { crossings: [], lines: 0, fisher: 0, is_carrying: false, tension: :either }
}

// The stage that these moves clear, or none if they aren't a plan.
pub spec fn stage_for(moves: [Move]) -> Stage? {
  claim if result is some(stage) {
    stage.is_sound()
      and stage.lines == moves.count_of(:coil)
      and (stage.lines == 0) == moves.is_empty()
  }

  move = moves.first() else return cleared()
  after = stage_for(moves[1..]) else return none
  stage_before(move, after)
}

pub spec fn stage_before(move: Move, after: Stage) -> Stage? {
  // Only a coil leaves the fisher in an empty row, so they're never there when it floods.
  if not after.is_sound() or (after.fisher == after.lines) != (move is :coil) { return none }

  match move {
    :walk(heading) => {
      from = after.fisher + if heading is :down { -1 } else { 1 }
      if after.is_carrying or from < 0 { return none }
      Stage { ..after, fisher: from }
    }
    :pick_up | :put_down => {
      if after.is_carrying != (move is :pick_up) { return none }
      Stage { ..after, is_carrying: not after.is_carrying }
    }
    :cross(heading, pass) => {
      from = after.fisher + if heading is :down { -1 } else { 1 }
      if not after.is_carrying or from < 0 or from >= after.lines { return none }
      undone = Crossing {
        gap: min(from, after.fisher),
        top: if pass is :over { heading.opposite() } else { heading },
      }

      if after.tension is :taut or gives_way(after.crossings, undone) { return none }
      Stage { ..after, crossings: after.crossings + [undone], fisher: from, tension: :either }
    }
    :pull => if after.tension is :loose { none } else { Stage { ..after, tension: :loose } }
    :coil => {
      if after.is_carrying or after.tension is :loose or after.lines == max_lines { return none }
      Stage { ..after, lines: after.lines + 1, tension: :taut }
    }
  }
}

// For each row, the minute at which a plan that starts at `minute` has coiled its line.
pub spec fn coiled_at(moves: [Move], minute: Int) -> [Int] {
  claim result.size == moves.count_of(:coil)
  claim every coiled in result { coiled > minute }
  decreases moves.size

  move = moves.first() else return []
  later = coiled_at(moves[1..], minute + minutes_for(move))
  if move is :coil { later + [minute + 1] } else { later }
}

pub spec fn beats_tide(moves: [Move], minute: Int, floods_at: [Size]) -> Bool {
  every row, coiled in coiled_at(moves, minute) { row < floods_at.size and coiled < floods_at[row] }
}

// Each crossing that was walked back lies on the sand with its opposite until the next pull.
spec fn walked_back(ropes: Moorings, stage: Stage) -> Int {
  (ropes.crossings.size - stage.crossings.size) / 2
}

spec fn is_at(ropes: Moorings, stage: Stage) -> Bool {
  count = walked_back(ropes, stage)
  is_walked_back(ropes.crossings, count)
    and stage.crossings == ropes.crossings[..ropes.crossings.size - 2 * count]
    and stage.tension != (if count == 0 { Tension.loose } else { Tension.taut })
    and ropes.fisher == stage.fisher
    and ropes.is_carrying == stage.is_carrying
    and stage.lines <= ropes.is_coiled.size
    and every row, is_coiled in ropes.is_coiled { is_coiled == (row >= stage.lines) }
}

// The moves are a plan for this beach, and have each line coiled before its row floods.
pub spec fn is_winning(beach: Beach, moves: [Move]) -> Bool {
  stage_for(moves) is some(stage)
    and is_at(beach.moorings, stage)
    and beats_tide(moves, beach.minute, beach.tide.floods_at)
}

pub proof fn winning_plan_saves(start: Beach, moves: [Move]) {
  require is_winning(start, moves)
  claim saves(start, moves)
  decreases moves.size

  if moves.size > 0 {
    keeps_winning(start, moves)
    prove every next: Beach {
      if follows(start, moves[0], next) { saves(next, moves[1..]) }
    } by {
      winning_plan_saves(next, moves[1..])
    }
  }
}

// Each move of a winning plan is one that a way back may make.
pub proof fn steps_back(before: Beach, moves: [Move], after: Beach) {
  require is_winning(before, moves), moves.size > 0, follows(before, moves[0], after)
  claim is_step_back(before, moves[0], after)

  keeps_winning(before, moves)
  if stage_for(moves) is some(stage) {
    loop_law.rest_is_left_to_undo(before.moorings.crossings, walked_back(before.moorings, stage))
  }
}

// The beach accepts a winning plan's first move, and the rest of the plan wins from there.
pub proof fn keeps_winning(before: Beach, moves: [Move]) {
  require is_winning(before, moves), moves.size > 0
  claim before.allows(moves[0])
  claim every after: Beach {
    if follows(before, moves[0], after) { is_winning(after, moves[1..]) }
  }

  if stage_for(moves[1..]) is some(next) {
    is_legal(before.moorings, moves[0], next)
    prove every after: Beach {
      if follows(before, moves[0], after) { is_winning(after, moves[1..]) }
    } by {
      rest_wins(before, moves, after)
    }
  }
}

proof fn rest_wins(before: Beach, moves: [Move], after: Beach) {
  require is_winning(before, moves), moves.size > 0, follows(before, moves[0], after)
  claim is_winning(after, moves[1..])

  if stage_for(moves[1..]) is some(next) {
    is_legal(before.moorings, moves[0], next)

    // The water doesn't chase the fisher off the plan.
    prove after.minute
      <= coiled_at(moves, before.minute)[next.fisher]
      < after.tide.floods_at[next.fisher]
    reaches(before.moorings, moves[0], after.moorings, next)
  }
}

proof fn is_legal(before: Moorings, move: Move, next: Stage) {
  require stage_before(move, next) is some(stage) and is_at(before, stage)
  claim before.allows(move) and before.row_after(move) == next.fisher
}

proof fn reaches(before: Moorings, move: Move, after: Moorings, next: Stage) {
  require stage_before(move, next) is some(stage) and is_at(before, stage)
  require lines_follow(before, move, after), after.fisher == next.fisher
  claim is_at(after, next)
}
