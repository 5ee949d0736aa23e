// Reads the finished screen as a player would, and compares it with the beach. The proofs stop at
// the game's state, and these tests cover the way from there to the cells.
import random
import extra/tui { Color }
import ./app { App }
import ./beach { Beach }
import ./boats { Boat }
import ./keyboard { frame_after, usual_size }
import ./picture_columns { column_count }
import ./storm { Level, Seed }
import ./tangle { Crossing }

data Cell { glyph: Char, color: Color }

type Screen { cells: List<List<Cell>> }

// Where a line meets another, and whether it's the unbroken one.
data Meeting { x: Int, y: Int, is_on_top: Bool }

// A line as it's seen, from its free end back to its boat or to where the picture is cut.
data SeenLine { meetings: List<Meeting>, color: Color, left_y: Int, is_cut: Bool }

fn screen_after(edit app: App, keys: Str, size: (Int, Int) = usual_size) -> Screen {
  var cells = List<List<Cell>>()
  for runs in frame_after(edit app, keys, size).runs() {
    cells.push(runs.flat_map(run => run.text.char_list()
      .map(glyph => Cell { glyph, color: run.style.color })))
  }

  Screen { cells }
}

// Blanks at the end of a line of text aren't listed, but the sand is painted right across.
fn Screen.width(self) -> Size { @cells[@y_of(0)].size }

fn Screen.text_at(self, y: Int) -> Text { @cells[y].map(cell => "{cell.glyph}").join("") }

fn Screen.find(self, text: Str) -> Int? {
  for y in 0..@cells.size {
    if @text_at(y).contains(text) { return y }
  }

  none
}

fn Screen.y_of(self, row: Int) -> Int {
  @find("◥ {Boat.all[row].title}") else panic("the boat in row {row} isn't shown")
}

fn Screen.follow(self, row: Int) -> SeenLine {
  var y = @y_of(row), step = (-1, 0), meetings = List<Meeting>()
  var x: Int = @cells[y].find_where(cell => cell.glyph == '●') else panic("row {row} has no end")
  color = @cells[y][x].color
  loop {
    (x, y) = (x + step.0, y + step.1)
    cell = @cells[y][x]
    if cell.glyph is '◤' | '┄' {
      return SeenLine { meetings, color, left_y: y, is_cut: cell.glyph == '┄' }
    }

    is_beneath = cell.glyph == '│' and step == (-1, 0)
    expect (cell.color == color) != is_beneath
    if cell.glyph == '│' { meetings.push(Meeting { x, y, is_on_top: not is_beneath }) }
    step = match (cell.glyph, step) {
      ('─', (-1, 0)) | ('│', _) => step
      ('╭', (-1, 0)) => (0, 1)
      ('╰', (-1, 0)) => (0, -1)
      ('╯', (0, 1)) | ('╮', (0, -1)) => (-1, 0)
      else => panic("the line doesn't join up at {x}, {y}")
    }
  }
}

// Returns the boat whose line ends in this row and, from that end inward, where it lies on top.
fn recorded(crossings: [Crossing], end: Int) -> (Int, List<Bool>) {
  var row = end, on_top = List<Bool>()
  for crossing in reverse crossings {
    if row != crossing.gap and row != crossing.gap + 1 { continue }
    came_down = row > crossing.gap
    on_top.push(came_down == (crossing.top is :down))
    row += if came_down { -1 } else { 1 }
  }

  (row, on_top)
}

// A crossing can be drawn in 4 cells, and the boats, the fisher and the countdown need 23.
fn Screen.has_room_for(self, crossings: [Crossing]) -> Bool {
  4 * column_count(crossings) + 23 <= @width()
}

fn check_screen(screen: Screen, beach: Beach) {
  expect (screen.find("┄") is none) == screen.has_room_for(beach.moorings.crossings)
  expect screen.find("☺") == screen.y_of(beach.moorings.fisher)
  for row, is_coiled in beach.moorings.is_coiled {
    text = screen.text_at(screen.y_of(row))
    expect text.contains("(@)") == is_coiled and text.contains("●") != is_coiled
    if is_coiled { continue }
    expect text.trim_end().ends_with(" {beach.tide.floods_at[row] - beach.minute}m")

    seen = screen.follow(row)
    (boat, on_top) = recorded(beach.moorings.crossings, row)
    shown = if seen.is_cut { seen.meetings.size } else { on_top.size }
    expect seen.meetings.map(meeting => meeting.is_on_top) == on_top[..shown]
    expect seen.color == :numbered(Boat.all[boat].paint)
    expect seen.is_cut or seen.left_y == screen.y_of(boat)
  }
}

// Mostly crossings, since keys that are drawn evenly seldom make a tangle.
fn drawn_keys(edit rng: random.Rng) -> Str {
  choices = ["o", "u", "jo", "ju", "ko", "ku", " j ", " k ", " ", "p", "c", "z"]
  choices[rng.below(choices.size)]
}

test "a new tangle can be followed whole, from each end to its boat" (
  level: Level,
  seed: Seed,
  is_wide: Bool,
) {
  var app = App.new(level, seed)
  screen = screen_after(edit app, "", if is_wide { (140, 40) } else { (80, 24) })
  expect screen.find("┄") is none
  check_screen(screen, app.work.beach)
}

test "the screen shows the beach before each move of a solution" {
  var app = App.new(each(:squall, :hurricane), 2)
  for move in copy app.work.puzzle.solution {
    check_screen(screen_after(edit app, ""), app.work.beach)
    app.play(move)
  }
}

test "the screen shows the beach whatever is typed" {
  var app = App.new(each(Level.all), 4), rng = random.new(Int(app.work.level))
  for _ in 0..25 {
    screen = screen_after(edit app, drawn_keys(edit rng))
    if app.work.beach.outcome() is :unfinished {
      check_screen(screen, app.work.beach)
    } else {
      app.take_back()
    }
  }
}

test "however a tangle grows, it's shown whole for as long as the screen has room" {
  var app = App.new(each(Level.all), 5), rng = random.new(Int(app.work.level))
  columns = each(80, 83, 101, 200)
  var screen = screen_after(edit app, " ", (columns, 24))
  while app.work.beach.outcome() is :unfinished {
    check_screen(screen, app.work.beach)
    screen = screen_after(edit app, if rng.chance(0.5) { "o" } else { "u" }, (columns, 24))
  }
}

test "after o the line in hand is drawn on top, and after u beneath" {
  var app = App.new(:gale, 1)
  (turn, arrow, step) = each(("k", "▲", -1), ("j", "▼", 1))
  before = screen_after(edit app, "jj {turn}")
  expect before.find(arrow) == before.y_of(2) + step

  key = each("o", "u")
  carried = screen_after(edit app, key).follow(2 + step)
  expect carried.color == before.follow(2).color
  expect carried.meetings[0].is_on_top == (key == "o")
}

test "a tangle that outgrows the screen keeps its outer crossings in view" {
  var app = App.new(:breeze, 1)
  screen = screen_after(edit app, " " + "oou".repeat(5))
  check_screen(screen, app.work.beach)

  expect app.work.beach.moorings.crossings.size == 17
  expect screen.follow(0).is_cut and screen.follow(0).meetings.size == 14
}

// Two lines meet twice running, with the same one on top both times.
fn shows_loose_loop(screen: Screen, rows: Int) -> Bool {
  var spans = Set<(Int, Int, Int, Int)>()
  for row in 0..rows {
    meetings = screen.follow(row).meetings
    for at in 1..meetings.size {
      (a, b) = (meetings[at - 1], meetings[at])
      if a.is_on_top != b.is_on_top { continue }
      if spans.has((a.x, a.y, b.x, b.y)) { return true }
      spans.add((a.x, a.y, b.x, b.y))
    }
  }

  false
}

test "a loop that's on the screen goes, though other lines were crossed while it was made" {
  var app = App.new(:gale, 1)
  expect shows_loose_loop(screen_after(edit app, " jo j ju kk ko"), 5)
  expect not shows_loose_loop(screen_after(edit app, "p"), 5)
}

test "a tangle isn't cut while there's screen to spare" {
  var app = App.new(:breeze, 1)
  screen = screen_after(edit app, " oouo")
  expect screen.find("┄") is none and screen.follow(0).meetings.size == 6
}
