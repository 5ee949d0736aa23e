// Helpers for tests that type keys and read the screen. A Session runs the view with no terminal.
import extra/term_ui as ui
import extra/tui { Frame }
import ./app { App }
import ./boats { Boat }
import ./moorings { Move }
import ./tangle
import ./view

pub const usual_size = (80, 24)

// The lines of text below the beach, on a screen of the usual size.
const report_line = 20
const prompt_line = 21
pub const first_key_line = 22

pub fn render(edit session: ui.Session, edit app: App) -> Frame {
  session.render((edit provider) => with ui.View = edit provider { view.show(edit app) })
}

pub fn frame_after(edit app: App, keys: Str, size: (Int, Int)) -> Frame {
  var session = ui.Session.new(size)
  session.send_keys(keys)
  render(edit session, edit app)
}

// Types the keys, and returns the text on the screen.
pub fn type_into(edit app: App, keys: Str, size: (Int, Int) = usual_size) -> Text {
  frame_after(edit app, keys, size).text()
}

pub fn report_on(screen: Str) -> Text { screen.lines()[report_line].trim() }

pub fn prompt_on(screen: Str) -> Text { screen.lines()[prompt_line].trim() }

pub fn prompt_after(edit app: App, keys: Str) -> Text { prompt_on(type_into(edit app, keys)) }

// The fisher is drawn on the same line of the screen as this boat.
pub fn is_fisher_beside(boat: Boat, screen: Str) -> Bool {
  screen.lines().any(line => line.contains("◥ {boat.title}") and line.contains("☺"))
}

// The countdowns on the screen, from the top row down.
pub fn minutes_shown(screen: Str) -> List<Int> {
  screen.lines().filter(line => line.contains("●")).map(line => {
    countdown = line.words().last() else ""
    countdown.trim_suffix("m").to_int() else panic("there's no countdown in {line}")
  })
}

pub table keys_for(move: Move) -> Str {
  :walk(:up)            => "\x1b[A"
  :walk(:down)          => "\x1b[B"
  :pick_up or :put_down => " "
  :cross(:up, :over)    => "ko"
  :cross(:up, :under)   => "ku"
  :cross(:down, :over)  => "jo"
  :cross(:down, :under) => "ju"
  :pull                 => "p"
  :coil                 => "c"
}

pub fn winning_keys(app: App) -> Text {
  app.work.puzzle.solution.map(move => keys_for(move)).join("")
}

// Runs the replay to its end, and returns the screen.
pub fn watch_replay(edit app: App) -> Text {
  _ = type_into(edit app, "s")
  while app.next_in_replay() is not none { app.advance_replay() }
  type_into(edit app, "")
}

// The boat whose line ends in this row.
fn boat_ending_in(app: App, row: Int) -> Str {
  Boat.all[tangle.line_ending_in(app.work.beach.moorings.crossings, tangle.Row(row))].title
}

// Reads a hint that names a move, and returns the keys that a player would press for it.
pub fn keys_for_hint(app: App, hint: Str) -> Text {
  (row, is_carrying) = (app.work.beach.moorings.fisher, app.work.beach.moorings.is_carrying)
  words = hint.strip_prefix("The old fisher says: ") else panic("he named no move: {hint}")
  match words.trim_suffix(".").words().list() {
    ["walk", way] => (if is_carrying { " " } else { "" }) + if way == "up" { "k" } else { "j" }
    ["pull", "tight"] => "p"
    ["coil", boat, "line"] if boat == "{Boat.all[row].title}'s" => "c"
    ["carry", carried, "line", way, side, crossed] => {
      (turn, next) = if way == "up," { ("k", row - 1) } else { ("j", row + 1) }
      expect carried == "{boat_ending_in(app, row)}'s"
        and crossed == "{boat_ending_in(app, next)}'s"
      (if is_carrying { "" } else { " " }) + turn + side[..1]
    }
    else => panic("he said {hint}")
  }
}

// Does what each hint on the screen says until the beach is saved, and returns the last screen.
pub fn follow_hints(edit app: App) -> Text {
  while app.work.beach.outcome() is not :saved {
    hint = prompt_after(edit app, "h")
    _ = type_into(edit app, keys_for_hint(app, hint))
  }

  type_into(edit app, "")
}
