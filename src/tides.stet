// The three tides that a tangle can be played on, and how each is made.
//
// - The ordinary tide follows the storm's reversal, with time to spare.
// - The spring tide is the soonest that leaves a way back.
// - The middling tide is halfway between them, or a little later where that leaves no way back.
part of storm

pub type TideKind = ordinary | middling | spring

// Returns the same tangle on this kind of tide, with the old fisher's best way as its solution.
pub fn Puzzle.on_tide(self, kind: TideKind) -> Puzzle {
  claim result.start.moorings == @start.moorings and result.start.tide.is_no_later_than(@start.tide)
  claim if kind is :ordinary { result.start == @start }
  claim if kind is :middling {
    spring = @on_spring_tide().start.tide
    spring.is_no_later_than(result.start.tide) and is_middling(result.start.tide, @start, spring)
  }

  claim if kind is :spring { result == @on_spring_tide() }
  claim if has_way_back(@start) { is_best_way(result.start, result.solution) }
  claim terminates
  claim never panics except ["deep recursion"]

  match kind {
    :ordinary => @on_ordinary_tide()
    :middling => @solved_under(middling_tide(@start, @on_spring_tide().start.tide))
    :spring => @on_spring_tide()
  }
}

// On the middling tide, no row floods sooner than on the spring tide, or later than on the
// ordinary.
pub proof fn middling_lies_between(made: Puzzle) {
  claim made.on_tide(:spring).start.tide.is_no_later_than(made.on_tide(:middling).start.tide)
  claim made.on_tide(:middling).start.tide.is_no_later_than(made.on_tide(:ordinary).start.tide)
}

// The storm's reversal is a way back, so no search here should come up empty. Falling back on the
// ordinary tide, and then on the reversal, means that the tangle can be saved even if one did.
fn Puzzle.on_ordinary_tide(self) -> Puzzle {
  Puzzle { start: @start, solution: best_way(@start) else @solution }
}

fn Puzzle.solved_under(self, take tide: Tide) -> Puzzle {
  start = Beach.new(@start.moorings, tide)
  solution = best_way(start) else return @on_ordinary_tide()
  Puzzle { start, solution }
}

// Floods each row a little after the solution, which works upward, has coiled its line.
fn ordinary_tide(solution: [Move], level: Level) -> Tide {
  claim result.floods_at.size == solution.count_of(:coil)
  claim plan.beats_tide(solution, 0, result.floods_at)

  Tide.new(
    coiling_minutes(solution)
      .map(minute => minute + level.spare_minutes + minute * level.spare_percent / 100)
  )
}

// For each row, the minute at which the solution has coiled its line.
fn coiling_minutes(solution: [Move]) -> List<Size> {
  claim result.map(minute => Int(minute)) == plan.coiled_at(solution, 0)
  claim every minute in result { minute <= solution.size }
  claim every low in 0..result.size {
    every high in 0..low { result[low] < result[high] }
  }

  var minute = 0, found = List<Size>()
  for at, move in solution {
    invariant plan.coiled_at(solution, 0)
      == plan.coiled_at(solution[at..], minute) + found.map(coiled => Int(coiled))
    invariant 0 <= minute <= at and every coiled in found { coiled <= minute }

    minute += beach.minutes_for(move)
    if move is :coil { found.insert(0, minute) }
  }

  found
}

// A row can't flood before its line is coiled. Flooding it later never helps, since it only takes
// away the free step up. So the spring tide is one that follows at the fisher's heels.
fn Puzzle.on_spring_tide(self) -> Puzzle {
  if tide_at_his_heels(@start) is some(tide) { @solved_under(tide) } else { @on_ordinary_tide() }
}

// Returns the middling tide for a beach at minute 0 of its ordinary one.
//
// Halfway doesn't always leave a way back. The spring tide counts on the free step out of each row
// as it floods, and a row that floods a little later takes that step away. Then the water waits.
fn middling_tide(start: Beach, spring: Tide) -> Tide {
  proved require spring.is_no_later_than(start.tide)
  claim result.is_no_later_than(start.tide) and spring.is_no_later_than(result)
  claim is_middling(result, start, spring)
  claim result == start.tide or has_way_back(Beach.new(start.moorings, result))

  halfway = halfway_between(spring, start.tide)
  if leaves_a_way(start, halfway) { return halfway }

  // A row is only brought forward if that leaves a way back, so there's one at every step.
  var tide = start.tide
  for row in reverse 0..start.moorings.rows() {
    invariant halfway.is_no_later_than(tide) and tide.is_no_later_than(start.tide)
    invariant tide == start.tide or has_way_back(Beach.new(start.moorings, tide))

    for minute in halfway.floods_at[row]..tide.floods_at[row] {
      var trial = Beach.new(start.moorings, tide)
      if trial.hasten_flood(Row(row), minute) and best_way(trial) is not none {
        tide = trial.tide
        break
      }
    }
  }

  tide
}

// No row floods sooner than halfway, and each floods just then if that leaves a way back.
pub spec fn is_middling(tide: Tide, ordinary: Beach, spring: Tide) -> Bool {
  every halfway: Tide {
    if is_halfway_between(halfway, spring, ordinary.tide) {
      halfway.is_no_later_than(tide)
        and if has_way_back(Beach.new(ordinary.moorings, halfway)) { tide == halfway }
    }
  }
}

fn leaves_a_way(start: Beach, tide: Tide) -> Bool {
  best_way(Beach.new(start.moorings, tide)) is not none
}

// Each row floods halfway between its minutes on the two tides, rounded down.
fn halfway_between(one: Tide, other: Tide) -> Tide {
  require other.floods_at.size == one.floods_at.size
  claim is_halfway_between(result, one, other)

  rows = one.floods_at.size
  Tide.new(List.filled_by(rows, row => (one.floods_at[row] + other.floods_at[row]) / 2))
}

spec fn is_halfway_between(tide: Tide, one: Tide, other: Tide) -> Bool {
  tide.floods_at.size == one.floods_at.size == other.floods_at.size
    and every row, minute in tide.floods_at {
      one.floods_at[row] + other.floods_at[row] - 2 * minute is 0 | 1
    }
}
