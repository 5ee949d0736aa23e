// The state of the game, and what the player can do to it. This knows nothing about keys or cells.
part app_proofs

import ./beach { Beach, follows, saves }
import ./hint { Hint, hint_for }
import ./moorings { Move, Refusal }
import ./outlook
import ./storm { Level, Puzzle, Seed, TideKind }
import ./tangle { Heading, Pass, Row }

// What the last thing that the player did came to, if that isn't plain from the picture.
pub type News =
  | refused(Refusal)
  | slid_free(Size)
  | coiled(Row)
  | nothing_to_take_back
  | brought_back

// The old fisher's best way, being shown on a beach apart from the player's.
pub data Replay { beach: Beach, moves_made: Size }

// The player's work on one puzzle. This is all that's kept of a beach that they leave.
pub type Work {
  pub readonly level: Level,
  pub readonly seed: Seed,
  pub readonly tide_kind: TideKind,
  pub readonly puzzle: Puzzle,
  pub readonly beach: Beach,
  heading: Heading = :down,
  // The beach before each move that took time, so the tide limits how many there are.
  past: List<Beach> = [],
}
  claim @puzzle == storm.puzzle(@level, @seed).on_tide(@tide_kind)
  // There's a beach to go back to for every minute that has passed, and the tide never changes.
  claim @past.size == @beach.minute and @beach.tide == @puzzle.start.tide
  claim every minute, earlier in @past {
    earlier.minute == minute and earlier.tide == @beach.tide and earlier.outcome() is :unfinished
  }

pub type App {
  pub readonly work: Work,
  pub readonly news: News? = none,
  pub readonly hint: Hint? = none,
  pub readonly replay: Replay? = none,
  pub readonly is_help_open: Bool = false,
  // The work as it stood when the player last started afresh from past minute 0.
  kept: Work? = none,
}
  // A hint that's showing is right for the position as it is now.
  claim if @hint is some(shown) { shown.is_right_for(@work.beach, @work.past) }
  // What's left of the solution wins the replay's beach.
  claim if @replay is some(replay) {
    replay.moves_made <= @work.puzzle.solution.size
      and saves(replay.beach, @work.puzzle.solution[replay.moves_made..])
  }
  // Whatever the player does, their beach changes only by a legal move, by taking back, by bringing
  // back the kept one or by starting afresh. Only a beach that's saved can be left and not kept.
  claim every method {
    is_untouched(old self, self)
      or is_taken_back(old self, self)
      or is_brought_back(old self, self)
      or is_started_afresh(old self, self)
      or is_gone_on(old self, self)
      or any move: Move { is_played(old self, move, self) }
  }

spec fn has_same_puzzle(before: Work, after: Work) -> Bool {
  after.level == before.level
    and after.seed == before.seed
    and after.tide_kind == before.tide_kind
    and after.puzzle == before.puzzle
}

// The beach, the moves to take back and the kept beach are as they were. The fisher may have
// turned.
pub spec fn is_untouched(before: App, after: App) -> Bool {
  after.work == Work { ..before.work, heading: after.work.heading } and after.kept == before.kept
}

// The move was made if it's legal, and otherwise it cost nothing.
spec fn is_played(before: App, move: Move, after: App) -> Bool {
  (was, now) = (before.work, after.work)
  if not was.beach.allows(move) { return is_untouched(before, after) }
  has_same_puzzle(was, now)
    and after.kept == before.kept
    and follows(was.beach, move, now.beach)
    and now.past == if move is :pick_up | :put_down { was.past } else { was.past + [was.beach] }
}

spec fn is_taken_back(before: App, after: App) -> Bool {
  has_same_puzzle(before.work, after.work)
    and before.work.past == after.work.past + [after.work.beach]
    and after.kept == before.kept
}

spec fn is_brought_back(before: App, after: App) -> Bool {
  before.work.beach.minute == 0
    and before.kept == after.work
    and after.kept is none
    and after.news == :brought_back
}

// The beach that the player left is kept, if it was past minute 0.
spec fn is_started_afresh(before: App, after: App) -> Bool {
  is_fresh(after)
    and if before.work.beach.minute > 0 {
      after.kept == before.work
    } else {
      after.kept == before.kept
    }
}

spec fn is_gone_on(before: App, after: App) -> Bool {
  before.work.beach.outcome() is :saved and is_fresh(after) and after.kept is none
}

spec fn is_fresh(app: App) -> Bool {
  app.work.beach == app.work.puzzle.start
    and app.work.past.is_empty()
    and app.replay is none
    and app.hint is none
}

pub fn App.new(level: Level, seed: Seed, tide_kind: TideKind = :ordinary) -> App {
  claim result.work.level == level
    and result.work.seed == seed
    and result.work.tide_kind == tide_kind
  claim is_fresh(result) and result.kept is none

  // A seed has the same tangle on every tide.
  claim result.work.beach.moorings == storm.puzzle(level, seed).start.moorings

  puzzle = storm.puzzle(level, seed).on_tide(tide_kind)
  App { work: Work { level, seed, tide_kind, puzzle, beach: puzzle.start } }
}

// Returns the way that the fisher would carry the line that's in hand. That's the way last chosen,
// unless there's only a line to cross on the other side.
pub fn App.facing(self) -> Heading? {
  claim if result is some(heading) { @work.beach.allows(:cross(heading, :over)) }
  claim if @work.beach.allows(:cross(@work.heading, :over)) { result == @work.heading }
  claim if @work.beach.allows(:cross(@work.heading.opposite(), :over)) { result is not none }

  if not @work.beach.moorings.is_carrying or @work.beach.outcome() is not :unfinished {
    return none
  }

  [@work.heading, @work.heading.opposite()].first_where(heading => @has_line_toward(heading))
}

fn App.has_line_toward(self, heading: Heading) -> Bool {
  ropes = @work.beach.moorings
  ropes.next_row(heading) is some(row) and not ropes.is_coiled[row]
}

// Walks with empty hands. With a line in hand it only turns, since over or under is still to
// choose.
pub fn App.head(edit self, heading: Heading) {
  claim @work.heading == heading
  claim if (old @work.beach).moorings.is_carrying {
    is_untouched(old self, self)
  } else {
    is_played(old self, :walk(heading), self)
  }

  @work.heading = heading
  if not @work.beach.moorings.is_carrying { return @play(:walk(heading)) }
  @news = if @has_line_toward(heading) { none } else { :refused(:no_line_to_cross) }
}

pub fn App.cross(edit self, pass: Pass) {
  // The fisher goes the way that the screen's arrow points, on the side that was asked for.
  claim if (old self).facing() is some(heading) {
    is_played(old self, :cross(heading, pass), self)
  } else {
    is_untouched(old self, self)
  }

  @work.heading = @facing() else @work.heading
  @play(:cross(@work.heading, pass))
}

pub fn App.pick_up_or_put_down(edit self) {
  claim is_played(
    old self,
    if (old @work.beach).moorings.is_carrying { :put_down } else { :pick_up },
    self,
  )

  @play(if @work.beach.moorings.is_carrying { :put_down } else { :pick_up })
}

pub fn App.play(edit self, move: Move) {
  claim is_played(old self, move, self)
  claim (@news is some(:refused(_))) == not (old @work.beach).allows(move)
  claim @hint == if @work.beach.minute > (old @work.beach).minute { none } else { old @hint }
  claim never panics except ["deep recursion"]

  before = copy @work.beach
  @work.beach.play(move) catch refusal {
    @news = :refused(refusal)
    return
  }

  @news = match move {
    :pull => :slid_free(before.moorings.crossings.size - @work.beach.moorings.crossings.size)
    :coil => :coiled(before.moorings.fisher)
    :walk(_) | :cross(_, _) | :pick_up | :put_down => none
  }

  proof if @hint is some(shown) and move is :pick_up | :put_down {
    hint.stays_right(shown, before, move, @work.beach, @work.past)
  }

  if @work.beach.minute > before.minute {
    @work.past.push(before)
    @hint = none
  }
}

// Turns the clock back by one minute. At minute 0, it brings back the kept beach.
pub fn App.take_back(edit self) {
  claim if (old @work.beach).minute > 0 {
    is_taken_back(old self, self)
  } else if old @kept is not none {
    is_brought_back(old self, self)
  } else {
    is_untouched(old self, self)
  }

  @news = none
  if @work.past.pop() is some(earlier) {
    (@work.beach, @hint) = (earlier, none)
  } else if @kept.take() is some(kept) {
    self = App { work: kept, news: :brought_back }
  } else {
    @news = :nothing_to_take_back
  }
}

pub fn App.ask_for_hint(edit self) {
  claim self == App { ..old self, hint: hint_for(@work.beach, @work.past) }

  @hint = hint_for(@work.beach, @work.past)
}

// Leaves this beach for a fresh one of the same size, and keeps it if it's past minute 0.
fn App.start_afresh(edit self, seed: Seed, tide_kind: TideKind) {
  claim @work.level == old @work.level and @work.seed == seed and @work.tide_kind == tide_kind
  claim is_started_afresh(old self, self)

  var kept = @kept.take()
  if @work.beach.minute > 0 { kept = @work }
  self = App { ..App.new(@work.level, seed, tide_kind), kept }
}

pub fn App.restart(edit self) {
  claim has_same_puzzle(old @work, @work) and is_started_afresh(old self, self)

  @start_afresh(@work.seed, @work.tide_kind)
}

// Starts the same tangle afresh on the next tide.
pub fn App.switch_tide(edit self) {
  claim @work.level == old @work.level and @work.seed == old @work.seed
  claim (old @work.tide_kind, @work.tide_kind) is (:ordinary, :middling)
    | (:middling, :spring)
    | (:spring, :ordinary)
  claim is_started_afresh(old self, self)

  @start_afresh(@work.seed, TideKind.all.get(Int(@work.tide_kind) + 1) else :ordinary)
}

pub fn App.new_storm(edit self) {
  claim @work.level == old @work.level
    and @work.seed != old @work.seed
    and @work.tide_kind == old @work.tide_kind
  claim is_started_afresh(old self, self)

  @start_afresh(@next_seed(), @work.tide_kind)
}

fn App.next_seed(self) -> Seed { @work.seed +% 1 }

pub fn App.next_level(self) -> Level? { Level.all.get(Int(@work.level) + 1) }

// Goes on from a beach that has been saved. After the last, there's always another hurricane.
pub fn App.go_on(edit self) {
  claim @work.tide_kind == old @work.tide_kind
  claim if (old @work.beach).outcome() is :saved {
    Int(@work.level) == min(Int(old @work.level) + 1, Level.all.size - 1)
      and is_gone_on(old self, self)
  } else {
    self == old self
  }

  if @work.beach.outcome() is not :saved { return }
  self = if @next_level() is some(level) {
    App.new(level, @work.seed, @work.tide_kind)
  } else {
    App.new(@work.level, @next_seed(), @work.tide_kind)
  }
}

pub fn App.start_replay(edit self) {
  claim self == App { ..old self, replay: @replay }
  claim @replay is some(replay) and replay.beach == @work.puzzle.start and replay.moves_made == 0

  @replay = Replay { beach: @work.puzzle.start, moves_made: 0 }
}

pub fn App.stop_replay(edit self) {
  claim self == App { ..old self, replay: none }

  @replay = none
}

// Returns the move that the replay will make next, or none if it's over or there isn't one.
pub fn App.next_in_replay(self) -> Move? {
  claim if @replay is some(replay) and result is none { replay.beach.outcome() is :saved }

  @work.puzzle.solution.get(try @replay?.moves_made)
}

pub fn App.advance_replay(edit self) {
  claim self == App { ..old self, replay: @replay }
  claim if old @replay is some(before) and (old self).next_in_replay() is some(next) {
    @replay is some(after)
      and follows(before.beach, next, after.beach)
      and after.moves_made == before.moves_made + 1
  } else {
    @replay == old @replay
  }

  claim never panics except ["deep recursion"]

  move = @next_in_replay() else return
  edit replay = @replay else return
  replay.beach.play(move) catch _ { panic("a puzzle's solution is proved to win") }
  replay.moves_made += 1
}

pub fn App.open_help(edit self) {
  claim self == App { ..old self, is_help_open: true }

  @is_help_open = true
}

pub fn App.close_help(edit self) {
  claim self == App { ..old self, is_help_open: false }

  @is_help_open = false
}
