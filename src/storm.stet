// Makes a puzzle by playing it backward. The storm takes up the lines one by one, from the top of
// the beach down, and tangles each into those above it by the fisher's own moves. Reversing those
// moves frees the lowest line first. tides.stet times the water to follow behind.
part storm_proofs, tides

import random { Rng }
import ./beach { Beach, Tide, saves }
import ./moorings { LineCount, Moorings, Move }
import ./picture_columns { column_count }
import ./plan { Stage, is_winning, stage_before, stage_for }
import ./pull
import ./slack { is_tight }
import ./tangle { Crossing, Heading, Pass, Row, uses_gap }
import ./way_back { best_way, tide_at_his_heels }
import ./way_law { has_way_back, is_best_way, leads_to }

// Each line adds `crossings_per_line`, or fewer near the top, where it has little to cross. The
// tide leaves `spare_minutes` more than the reversal takes, and `spare_percent` of that time on
// top.
pub table Level | title: Str | lines: LineCount | crossings_per_line: Size | spare_minutes: Size
    | spare_percent: Size {
  breeze    | "Fresh Breeze"  | 2 | 2 | 12 | 100
  squall    | "Squall"        | 3 | 2 | 6  | 60
  near_gale | "Near Gale"     | 4 | 2 | 3  | 30
  gale      | "Gale"          | 5 | 2 | 2  | 25
  severe    | "Severe Gale"   | 5 | 3 | 2  | 10
  storm     | "Whole Storm"   | 6 | 3 | 1  | 5
  violent   | "Violent Storm" | 7 | 3 | 1  | 5
  hurricane | "Hurricane"     | 7 | 4 | 2  | 2
}

pub type Seed = u32

// No tangle starts wider than this, so that all of it shows on a screen of 80 columns.
pub const max_columns = 14

// About nine hurricanes in ten are too wide, so no seed is expected to come near this many draws.
const max_draws = 1000

pub type Puzzle { pub readonly start: Beach, pub readonly solution: List<Move> }
  claim @start.minute == 0 and saves(@start, @solution)

// The same level and seed always give the same puzzle. It's on the ordinary tide, and its solution
// is the storm's reversal.
pub fn puzzle(level: Level, seed: Seed) -> Puzzle {
  // Every seed gives a puzzle.
  claim terminates
  claim never panics except ["deep recursion"]

  claim result.start.moorings.is_coiled == List.filled(level.lines, false)
  claim is_winning(result.start, result.solution)
  claim is_tight(result.start.moorings.crossings)
  claim is_each_line_caught(result.start.moorings.crossings, level.lines)
  claim column_count(result.start.moorings.crossings) <= max_columns

  var rng = random.new(seed * Level.all.size + Int(level))
  Storm { moorings: ropes, solution } = narrow_storm(level, max_draws, edit rng)
  start = Beach.new(ropes, ordinary_tide(solution, level))
  proof plan.winning_plan_saves(start, solution)
  Puzzle { start, solution }
}

// There's a crossing between each of the top `lines` rows and the next, so none can be coiled.
spec fn is_each_line_caught(crossings: [Crossing], lines: Int) -> Bool {
  every gap in 0..lines - 1 { uses_gap(crossings, gap) }
}

// `solution` has the fisher's answer to each of the storm's moves, the latest first.
type Storm { moorings: Moorings, solution: List<Move> }
  // At every step, the solution is a plan for the lines as they lie.
  claim stage_for(@solution) is some(stage)
    and stage.crossings == @moorings.crossings
    and stage.fisher == @moorings.fisher
    and stage.is_carrying == @moorings.is_carrying
    and 1 <= stage.lines <= @moorings.rows()
  claim every is_coiled in @moorings.is_coiled { not is_coiled }

spec fn Storm.stage(self) -> Stage { stage_for(@solution) else plan.cleared() }

// Every line has been taken up, and the solution can start from here.
spec fn Storm.is_over(self, lines: Int) -> Bool {
  @moorings.rows() == lines
    and @stage().lines == lines
    and @stage().tension is not :loose
    and is_each_line_caught(@moorings.crossings, lines)
}

// The storm came to a crossing that a pull would remove, whichever side it passed on.
type NoSideHolds {}

// Draws storms until one is tight and fits the screen, or else settles for a gentle one.
fn narrow_storm(level: Level, draws: Size, edit rng: Rng) -> Storm {
  claim result.is_over(level.lines)
  claim column_count(result.moorings.crossings) <= max_columns

  for _ in 0..draws {
    storm = blow(level.lines, level.crossings_per_line, edit rng) catch _ { continue }
    if column_count(storm.moorings.crossings) <= max_columns { return storm }
  }

  gentle_storm(level.lines)
}

fn blow(lines: LineCount, crossings_per_line: Size, edit rng: Rng) -> Storm {
  proved require crossings_per_line > 0
  claim if succeeds { result.is_over(lines) }

  var storm = Storm { moorings: Moorings.new(lines), solution: [:coil] }
  for lowest in 1..lines {
    invariant storm.stage().lines == lowest and storm.stage().tension is not :loose

    storm.walk_to(lowest)
    storm.take_up_line()
    storm.tangle_in(lowest, min(crossings_per_line, lowest + 1), edit rng)
  }

  // The fisher comes down from the dunes, past the crossings that can wait.
  storm.walk_to(0)
  storm
}

// Hooks each line once around the one above it. Every hook twists the same way, so they all hold.
fn gentle_storm(lines: LineCount) -> Storm {
  claim result.is_over(lines)
  claim result.moorings.crossings.size == 2 * (lines - 1)

  var storm = Storm { moorings: Moorings.new(lines), solution: [:coil] }
  for lowest in 1..lines {
    invariant storm.stage().lines == lowest and storm.stage().tension is not :loose
    invariant is_each_line_caught(storm.moorings.crossings, lowest)
    invariant storm.moorings.crossings.size == 2 * (lowest - 1)
    invariant slack.twists_one_way(storm.moorings.crossings, :up)

    storm.walk_to(lowest)
    storm.take_up_line()
    storm.play(:pick_up)
    proof slack.one_way_holds(storm.moorings.crossings, Crossing { gap: lowest - 1, top: :up })
    storm.play(:cross(:up, :over))
    proof slack.one_way_holds(storm.moorings.crossings, Crossing { gap: lowest - 1, top: :up })
    storm.play(:cross(:down, :under))
  }

  storm.walk_to(0)
  storm
}

// The line at the storm's feet is still straight, so this is where the fisher will coil it.
fn Storm.take_up_line(edit self) {
  proved require @moorings.fisher == @stage().lines,
    not @moorings.is_carrying,
    @stage().tension is not :loose
  claim @moorings == old @moorings
  claim @stage() == Stage { ..(old self).stage(), lines: @moorings.fisher + 1, tension: :loose }

  @solution.insert(0, :coil)
  @solution.insert(0, :pull)
}

// Adds crossings that the line in row `lowest` is caught behind. Each is made with an end that has
// been in one of them, so none of this work could wait until that line is coiled.
fn Storm.tangle_in(edit self, lowest: Row, count: Size, edit rng: Rng) {
  proved require lowest > 0, count > 0, @stage().lines == lowest + 1, @moorings.fisher == lowest
  proved require @stage().tension is :loose, is_each_line_caught(@moorings.crossings, lowest)
  claim if succeeds {
    @moorings.rows() == (old @moorings).rows()
      and @moorings.fisher <= lowest
      and @stage().lines == lowest + 1
      and @stage().tension is :either
      and @moorings.crossings.size == (old @moorings).crossings.size + count
      and is_each_line_caught(@moorings.crossings, lowest + 1)
  }

  var highest = lowest
  for made in 0..count {
    invariant @moorings.rows() == (old @moorings).rows()
      and @moorings.fisher <= lowest
      and highest <= lowest
    invariant @stage().lines == lowest + 1
      and @stage().tension == if made == 0 { :loose } else { :either }
    invariant @moorings.crossings.size == (old @moorings).crossings.size + made

    // The first crossing is always the lowest line's.
    invariant is_each_line_caught(@moorings.crossings, if made == 0 { lowest } else { lowest + 1 })
    invariant if made == 0 { highest == lowest }

    (row, heading) = @choose_end(highest, lowest, edit rng)
    if row != @moorings.fisher { @walk_to(row) }
    if not @moorings.is_carrying { @play(:pick_up) }
    @cross_tightly(heading, if rng.chance(0.5) { :over } else { :under })
    highest = min(highest, @moorings.fisher)
  }
}

// Chooses one of the ends in these rows, and a way to carry it that doesn't go below them.
fn Storm.choose_end(self, highest: Row, lowest: Row, edit rng: Rng) -> (Row, Heading) {
  proved require highest <= lowest, lowest > 0
  claim result.0 >= highest and can_carry(result, lowest)

  var choices = List<(Row, Heading)>()
  for row in highest..=lowest {
    if row > 0 { choices.push((row, :up)) }
    if row < lowest { choices.push((row, :down)) }
  }

  weights = choices.map(((row, heading)) => @appeal(row, heading))

  // `weighted` only gives none if no weight is positive or the total overflows, which `appeal`'s
  // claim rules out. The library says so without claiming it, and since any choice makes a fair
  // puzzle, the game needn't depend on that.
  choices[rng.weighted(weights) else 0]
}

spec fn can_carry(choice: (Row, Heading), lowest: Row) -> Bool {
  (row, heading) = choice
  if heading is :up { 0 < row <= lowest } else { row < lowest }
}

// A long walk with one end is a pleasure to undo, and twisting the same two lines again is dull.
fn Storm.appeal(self, row: Row, heading: Heading) -> F64 {
  claim 1.0 <= result <= 9.0

  gap = if heading is :down { row } else { row - 1 }
  if @moorings.crossings.last()?.gap == gap { return 1.0 }
  8.0 / F64(1 + (row - @moorings.fisher).abs())
}

// Passes on the other side if `wanted` would make a crossing that a pull removes.
fn Storm.cross_tightly(edit self, heading: Heading, wanted: Pass) {
  proved require @moorings.is_carrying, @stage().tension is not :taut
  proved require @moorings.fisher < @stage().lines,
    0 <= @moorings.row_after(:cross(heading, wanted)) < @stage().lines
  claim if succeeds {
    @moorings.rows() == (old @moorings).rows()
      and @moorings.fisher == (old @moorings).row_after(:cross(heading, wanted))
      and @moorings.crossings.last() is some(added)
      and added.gap == min(@moorings.fisher, (old @moorings).fisher)
      and @moorings.crossings == (old @moorings).crossings + [added]
      and @stage().lines == (old self).stage().lines
      and @stage().tension is :either
  }

  if @stays_tight(:cross(heading, wanted)) { return @play(:cross(heading, wanted)) }
  other: Move = :cross(heading, if wanted is :over { :under } else { :over })
  if not @stays_tight(other) { fail NoSideHolds {} }
  @play(other)
}

fn Storm.stays_tight(self, move: Move) -> Bool {
  var trial = copy @moorings
  trial.play(move) catch refusal { panic("the storm's move was refused: {refusal}") }
  pull.tightened(trial.crossings) == trial.crossings
}

fn Storm.walk_to(edit self, row: Row) {
  proved require @moorings.fisher < @stage().lines, row <= @stage().lines, row < @moorings.rows()
  claim @moorings.rows() == (old @moorings).rows()
  claim @stage() == Stage { ..(old self).stage(), fisher: row, is_carrying: false }

  if @moorings.is_carrying { @play(:put_down) }
  while @moorings.fisher != row {
    invariant @stage()
      == Stage { ..(old self).stage(), fisher: @moorings.fisher, is_carrying: false }
    invariant @moorings.fisher == row or @moorings.fisher < @stage().lines
    decreases (row - @moorings.fisher).abs()

    @play(:walk(if @moorings.fisher < row { :down } else { :up }))
  }
}

fn Storm.play(edit self, move: Move) {
  proved require @moorings.allows(move)
  proved require undoing(move) is some(answer) and stage_before(answer, @stage()) is not none
  claim @moorings.rows() == (old @moorings).rows()
  claim undoing(move) is some(answer) and stage_before(answer, (old self).stage()) == @stage()

  @moorings.play(move) catch refusal { panic("the storm's move was refused: {refusal}") }
  @solution.insert(0, undoing(move) else panic("a storm neither pulls nor coils"))
}

fn undoing(move: Move) -> Move? {
  match move {
    :walk(heading) => :walk(heading.opposite())
    :cross(heading, pass) => :cross(heading.opposite(), pass)
    :pick_up => :put_down
    :put_down => :pick_up
    :pull | :coil => none
  }
}
