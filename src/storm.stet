// Makes a puzzle by playing it backward. The storm takes up the lines one by one, from the top of
// the beach down, and tangles each into those above it by the fisher's own moves. Reversing those
// moves frees the lowest line first, and the tide is timed to follow just behind.
import random { Rng }
import ./beach { Beach, Tide }
import ./moorings { LineCount, Moorings, Move, Pass }
import ./plan { is_winning }
import ./tangle { Crossing, Heading, Row }

// Each line adds `crossings_per_line`, or fewer near the top, where it has little to cross. The
// tide leaves `spare_minutes` more than the reversal takes, and `spare_percent` of that time on
// top.
pub table Level | title: Str | lines: LineCount | crossings_per_line: Size | spare_minutes: Size
    | spare_percent: Size {
  breeze    | "Fresh Breeze"  | 2 | 2 | 12 | 100
  squall    | "Squall"        | 3 | 2 | 6  | 60
  near_gale | "Near Gale"     | 4 | 2 | 3  | 30
  gale      | "Gale"          | 5 | 2 | 2  | 25
  severe    | "Severe Gale"   | 5 | 3 | 2  | 10
  storm     | "Whole Storm"   | 6 | 3 | 1  | 5
  violent   | "Violent Storm" | 7 | 3 | 1  | 5
  hurricane | "Hurricane"     | 7 | 4 | 2  | 2
}

pub type Seed = u32

// No tangle starts wider than this, so that all of it shows on a screen of 80 columns.
pub const max_columns = 14

// About nine hurricanes in ten are too wide, so no seed is expected to come near this many draws.
const max_draws = 1000

// With this few crossings for each line, a tangle fits even if no two of them share a column.
const gentle_crossings = 2

pub type Puzzle { pub readonly start: Beach, pub readonly solution: List<Move> }

// The same level and seed always give the same puzzle.
pub fn puzzle(level: Level, seed: Seed) -> Puzzle {
  claim saves_every_boat(result.start, result.solution)
  claim tangle.column_count(result.start.moorings.crossings) <= max_columns
  claim terminates

  var rng = random.new(seed * Level.all.size + Int(level))
  storm = narrow_storm(level, max_draws, edit rng)
  solution = storm.undoing.reversed()
  start = Beach.new(storm.moorings, tide_behind(solution, level))
  if not saves_every_boat(start, solution) { panic("reversing a storm should beat its tide") }
  Puzzle { start, solution }
}

pub fn saves_every_boat(start: Beach, moves: [Move]) -> Bool {
  claim if is_winning(start, moves) { result }

  var played = copy start
  for at, move in moves {
    invariant if is_winning(start, moves) { is_winning(played, moves[at..]) }

    proof if is_winning(start, moves) { plan.keeps_winning(played, moves[at..]) }
    played.play(move) catch _ { return false }
  }

  played.outcome() is :saved
}

// `undoing` has the fisher's answer to each of the storm's moves, so it's played from its end.
type Storm { moorings: Moorings, undoing: List<Move> }

// Draws storms until one fits the screen, and settles for a gentle one if none of them does.
fn narrow_storm(level: Level, draws: Size, edit rng: Rng) -> Storm {
  claim tangle.column_count(result.moorings.crossings) <= max_columns

  for _ in 0..draws {
    storm = blow(level.lines, level.crossings_per_line, edit rng)
    if tangle.column_count(storm.moorings.crossings) <= max_columns { return storm }
  }

  blow(level.lines, gentle_crossings, edit rng)
}

fn blow(lines: LineCount, crossings_per_line: Size, edit rng: Rng) -> Storm {
  claim result.moorings.crossings.size <= (lines - 1) * crossings_per_line

  var storm = Storm { moorings: Moorings.new(lines), undoing: [:coil] }
  for lowest in 1..lines {
    invariant storm.moorings.crossings.size <= (lowest - 1) * crossings_per_line

    storm.walk_to(lowest)
    storm.undoing.extend([:coil, :pull])
    storm.tangle_in(lowest, min(crossings_per_line, lowest + 1), edit rng)
  }

  // The fisher comes down from the dunes, past the crossings that can wait.
  storm.walk_to(0)
  storm
}

// Adds crossings that the line in row `lowest` is caught behind. Each is made with an end that has
// been in one of them, so none of this work could wait until that line is coiled.
fn Storm.tangle_in(edit self, lowest: Row, count: Size, edit rng: Rng) {
  claim @moorings.crossings.size == (old @moorings).crossings.size + count

  var highest = lowest
  for made in 0..count {
    invariant @moorings.crossings.size == (old @moorings).crossings.size + made

    var choices = List<(Row, Heading)>()
    for row in highest..=lowest {
      if row > 0 { choices.push((row, :up)) }
      if row < lowest { choices.push((row, :down)) }
    }

    weights = choices.map(((row, heading)) => @appeal(row, heading))
    (row, heading) = choices[rng.weighted(weights) else panic("the lowest end can always go up")]
    if row != @moorings.fisher { @walk_to(row) }
    if not @moorings.is_carrying { @play(:pick_up) }
    @cross_tightly(heading, if rng.chance(0.5) { :over } else { :under })
    highest = min(highest, @moorings.fisher)
  }
}

// A long walk with one end is a pleasure to undo, and twisting the same two lines again is dull.
fn Storm.appeal(self, row: Row, heading: Heading) -> F64 {
  gap = if heading is :down { row } else { row - 1 }
  if @moorings.crossings.last()?.gap == gap { return 1.0 }
  8.0 / F64(1 + (row - @moorings.fisher).abs())
}

// Passes on the other side if `wanted` would make a crossing that a pull removes.
fn Storm.cross_tightly(edit self, heading: Heading, wanted: Pass) {
  var trial = copy self
  trial.play(:cross(heading, wanted))
  is_tight = tangle.tightened(trial.moorings.crossings) == trial.moorings.crossings
  if is_tight {
    self = trial
  } else {
    @play(:cross(heading, if wanted is :over { :under } else { :over }))
  }
}

fn Storm.walk_to(edit self, row: Row) {
  claim @moorings.crossings == (old @moorings).crossings

  if @moorings.is_carrying { @play(:put_down) }
  while @moorings.fisher != row {
    decreases (row - @moorings.fisher).abs()

    @play(:walk(if @moorings.fisher < row { :down } else { :up }))
  }
}

fn Storm.play(edit self, move: Move) {
  @moorings.play(move) catch refusal { panic("the storm's move was refused: {refusal}") }
  @undoing.push(match move {
    :walk(heading) => :walk(heading.opposite())
    :cross(heading, pass) => :cross(heading.opposite(), pass)
    :pick_up => :put_down
    :put_down => :pick_up
    :pull | :coil => panic("a storm neither pulls nor coils")
  })
}

// Floods each row a little after the solution, which works upward, has coiled its line.
fn tide_behind(solution: [Move], level: Level) -> Tide {
  var minute = 0, floods_at = List<Size>()
  for move in solution {
    minute += beach.minutes_for(move)
    if move is :coil {
      floods_at.insert(0, minute + level.spare_minutes + minute * level.spare_percent / 100)
    }
  }

  Tide.new(floods_at)
}
