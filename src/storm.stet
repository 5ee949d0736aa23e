// Makes a puzzle by playing it backward. The storm takes up the lines one by one, from the top of
// the beach down, and tangles each into those above it by the fisher's own moves. Reversing those
// moves frees the lowest line first, and the tide is timed to follow just behind.
import random { Rng }
import ./beach { Beach, Tide }
import ./moorings { LineCount, Moorings, Move, Pass }
import ./tangle { Crossing, Heading, Row }

// Each line but the first adds `crossings_per_line`. The tide leaves `spare_minutes` more than the
// reversal takes, and `spare_percent` of that time on top.
pub table Level | title: Str | lines: LineCount | crossings_per_line: Size | spare_minutes: Size
    | spare_percent: Size {
  breeze    | "Fresh Breeze"  | 2 | 2 | 12 | 100
  squall    | "Squall"        | 3 | 2 | 6  | 60
  near      | "Near Gale"     | 4 | 2 | 4  | 40
  gale      | "Gale"          | 5 | 2 | 3  | 30
  severe    | "Severe Gale"   | 5 | 3 | 3  | 20
  storm     | "Whole Storm"   | 6 | 3 | 2  | 12
  violent   | "Violent Storm" | 7 | 3 | 2  | 6
  hurricane | "Hurricane"     | 7 | 4 | 1  | 0
}

pub type Seed = u32

// No tangle starts wider than this, so that all of it shows on a screen of 80 columns.
pub const max_columns = 14

pub type Puzzle { pub readonly start: Beach, pub readonly solution: List<Move> }

// The same level and seed always give the same puzzle.
pub fn puzzle(level: Level, seed: Seed) -> Puzzle {
  claim saves_every_boat(result.start, result.solution)

  var rng = random.new(seed * Level.all.size + Int(level))
  var storm = blow(level, edit rng)
  while tangle.column_count(storm.moorings.crossings) > max_columns {
    storm = blow(level, edit rng)
  }

  solution = storm.undoing.reversed()
  start = Beach.new(storm.moorings, tide_behind(solution, level))
  if not saves_every_boat(start, solution) { panic("reversing a storm should beat its tide") }
  Puzzle { start, solution }
}

pub fn saves_every_boat(start: Beach, moves: [Move]) -> Bool {
  var played = copy start
  for move in moves {
    played.play(move) catch _ { return false }
  }

  played.outcome() is :saved
}

// `undoing` has the fisher's answer to each of the storm's moves, so it's played from its end.
type Storm { moorings: Moorings, undoing: List<Move> }

fn blow(level: Level, edit rng: Rng) -> Storm {
  var storm = Storm { moorings: Moorings.new(level.lines), undoing: [:coil] }
  for lowest in 1..level.lines {
    storm.walk_to(lowest)
    storm.undoing.extend([:coil, :pull])
    storm.tangle_in(lowest, level.crossings_per_line, edit rng)
  }

  // The fisher comes down from the dunes, past the crossings that can wait.
  storm.walk_to(0)
  storm
}

// Adds crossings that all have to be undone before the line in row `lowest` is free.
fn Storm.tangle_in(edit self, lowest: Row, count: Size, edit rng: Rng) {
  var highest = lowest, heading = Heading.up
  for _ in 0..count {
    // A long walk with one end is quick to undo, so the storm mostly keeps hold and keeps going.
    if rng.chance(0.35) { @walk_to(Row(rng.between(highest, lowest))) }
    if rng.chance(0.25) { heading = heading.opposite() }
    if @moorings.fisher == lowest { heading = :up }
    if @moorings.fisher == 0 { heading = :down }

    if not @moorings.is_carrying { @play(:pick_up) }
    @cross_tightly(heading, if rng.chance(0.5) { :over } else { :under })
    highest = min(highest, @moorings.fisher)
  }
}

// Passes on the other side if `wanted` would make a crossing that a pull removes.
fn Storm.cross_tightly(edit self, heading: Heading, wanted: Pass) {
  var trial = copy self
  trial.play(:cross(heading, wanted))
  is_tight = tangle.tightened(trial.moorings.crossings) == trial.moorings.crossings
  if is_tight {
    self = trial
  } else {
    @play(:cross(heading, if wanted is :over { :under } else { :over }))
  }
}

fn Storm.walk_to(edit self, row: Row) {
  if @moorings.is_carrying { @play(:put_down) }
  while @moorings.fisher != row {
    @play(:walk(if @moorings.fisher < row { :down } else { :up }))
  }
}

fn Storm.play(edit self, move: Move) {
  @moorings.play(move) catch refusal { panic("the storm's move was refused: {refusal}") }
  @undoing.push(match move {
    :walk(heading) => :walk(heading.opposite())
    :cross(heading, pass) => :cross(heading.opposite(), pass)
    :pick_up => :put_down
    :put_down => :pick_up
    :pull | :coil => panic("a storm neither pulls nor coils")
  })
}

// Floods each row a little after the solution, which works upward, has coiled its line.
fn tide_behind(solution: [Move], level: Level) -> Tide {
  var minute = 0, floods_at = List<Size>()
  for move in solution {
    minute += beach.minutes_for(move)
    if move is :coil {
      floods_at.insert(0, minute + level.spare_minutes + minute * level.spare_percent / 100)
    }
  }

  Tide.new(floods_at)
}
