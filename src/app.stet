// The state of the game, and what the player can do to it. This knows nothing about keys or cells.
import ./beach { Beach }
import ./moorings { Move, Pass, Refusal }
import ./storm { Level, Puzzle, Seed }
import ./tangle { Heading, Row }

// What the last thing that the player did came to, if that isn't plain from the picture.
pub type News = refused(Refusal) | slid_free(Size) | coiled(Row) | nothing_to_take_back

// The puzzle's own solution, being shown on a beach apart from the player's.
pub data Replay { beach: Beach, moves_made: Size }

pub type App {
  pub readonly level: Level,
  pub readonly seed: Seed,
  pub readonly puzzle: Puzzle,
  pub readonly beach: Beach,
  pub readonly news: News? = none,
  pub readonly replay: Replay? = none,
  pub is_help_open: Bool = false,
  heading: Heading = :down,
  // The beach before each move that took time, so the tide limits how many there are.
  past: List<Beach> = [],
}

pub fn App.new(level: Level, seed: Seed) -> App {
  puzzle = storm.puzzle(level, seed)
  App { level, seed, puzzle, beach: puzzle.start }
}

// Returns the way that the fisher would carry the line that's in hand. That's the way last chosen,
// unless there's only a line to cross on the other side.
pub fn App.facing(self) -> Heading? {
  if not @beach.moorings.is_carrying or @beach.outcome() is not :unfinished { return none }
  [@heading, @heading.opposite()].first_where(heading => @has_line_toward(heading))
}

fn App.has_line_toward(self, heading: Heading) -> Bool {
  @beach.moorings.next_row(heading) is some(row) and not @beach.moorings.is_coiled[row]
}

// Walks with empty hands. With a line in hand it only turns, since over or under is still to
// choose.
pub fn App.head(edit self, heading: Heading) {
  @heading = heading
  if not @beach.moorings.is_carrying { return @play(:walk(heading)) }
  @news = if @has_line_toward(heading) { none } else { :refused(:no_line_to_cross) }
}

pub fn App.cross(edit self, pass: Pass) {
  @heading = @facing() else @heading
  @play(:cross(@heading, pass))
}

pub fn App.pick_up_or_put_down(edit self) {
  @play(if @beach.moorings.is_carrying { :put_down } else { :pick_up })
}

pub fn App.play(edit self, move: Move) {
  before = copy @beach
  @beach.play(move) catch refusal {
    @news = :refused(refusal)
    return
  }

  @news = match move {
    :pull => :slid_free(before.moorings.crossings.size - @beach.moorings.crossings.size)
    :coil => :coiled(before.moorings.fisher)
    :walk(_) | :cross(_, _) | :pick_up | :put_down => none
  }

  if @beach.minute > before.minute { @past.push(before) }
}

// Turns the clock back by one minute.
pub fn App.take_back(edit self) {
  @news = none
  if @past.pop() is some(earlier) { @beach = earlier } else { @news = :nothing_to_take_back }
}

pub fn App.restart(edit self) { self = App.new(@level, @seed) }

pub fn App.new_storm(edit self) { self = App.new(@level, @seed +% 1) }

pub fn App.next_level(self) -> Level? { Level.all.get(Int(@level) + 1) }

// Goes on from a beach that has been saved. After the last, there's always another hurricane.
pub fn App.go_on(edit self) {
  if @beach.outcome() is not :saved { return }
  if @next_level() is some(level) { self = App.new(level, @seed) } else { @new_storm() }
}

pub fn App.start_replay(edit self) { @replay = Replay { beach: @puzzle.start, moves_made: 0 } }

pub fn App.stop_replay(edit self) { @replay = none }

// Returns the move that the replay will make next, or none if it's over or there isn't one.
pub fn App.next_in_replay(self) -> Move? { @puzzle.solution.get(try @replay?.moves_made) }

pub fn App.advance_replay(edit self) {
  move = @next_in_replay() else return
  edit replay = @replay else return
  replay.beach.play(move) catch _ { panic("a puzzle's solution is proved to win") }
  replay.moves_made += 1
}
