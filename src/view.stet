// What the screen shows, and what each key does.
import extra/term_ui as ui
import extra/tui { Style }
import ./app { App, is_untouched }
import ./help
import ./picture_columns { column_count }
import ./scene { Scene }
import ./storm { Level }
import ./tangle
import ./wording

const min_columns = 80
const wave_period = 400ms
const replay_period = 700ms

// The title, the report, the prompt and two lines of keys.
const text_rows = 5

// Undoing a crossing adds another until the next pull, so the picture leaves room for a few.
const working_columns = 3

// This runs again after every key or timer, so it changes the state only inside a handler.
pub fn show(edit app: App) {
  // During a replay, no key and no tick of a timer touches the player's own work.
  claim if (old app).replay is not none { is_untouched(old app, app) }

  if ui.is_pressed(:char('q')) { ui.quit() }
  ui.with_size((columns, rows) => {
    min_rows = scene.height_for(app.work.level.lines) + text_rows
    if columns < min_columns or rows < min_rows {
      return ui.text(
        "This beach needs a terminal of {min_columns} by {min_rows}. Enlarge it, or press q to quit."
      )
    }

    if app.replay is none { handle_keys(edit app) } else { run_replay(edit app) }
    show_beach(app)
    if app.is_help_open and help.show() { app.close_help() }
  })
}

fn is_typed(letter: Char) -> Bool { ui.is_pressed(:char(letter)) }

fn handle_keys(edit app: App) {
  if ui.is_pressed(:up) or is_typed('k') { app.head(:up) }
  if ui.is_pressed(:down) or is_typed('j') { app.head(:down) }
  if is_typed(' ') { app.pick_up_or_put_down() }
  if is_typed('o') { app.cross(:over) }
  if is_typed('u') { app.cross(:under) }
  if is_typed('p') { app.play(:pull) }
  if is_typed('c') { app.play(:coil) }
  if is_typed('z') or ui.is_pressed(:backspace) { app.take_back() }
  if is_typed('r') { app.restart() }
  if is_typed('n') { app.new_storm() }
  if is_typed('t') { app.switch_tide() }
  if ui.is_pressed(:enter) { app.go_on() }
  if is_typed('h') { app.ask_for_hint() }
  if is_typed('s') { app.start_replay() }
  if is_typed('?') { app.open_help() }
}

fn run_replay(edit app: App) {
  if ui.every("replay", replay_period) { app.advance_replay() }
  if is_typed('s') or ui.is_pressed(:escape) { app.stop_replay() }
}

fn show_beach(app: App) {
  beach = if app.replay is some(replay) { replay.beach } else { app.work.beach }
  ui.row(() => {
    ui.label(" {wording.title(app.work.tide_kind)} ", style: Style { bold: true })
    ui.label(" Beach {Int(app.work.level) + 1} of {Level.all.size}: {app.work.level.title}")
    ui.spacer()
    ui.label("seed {app.work.seed}  minute {beach.minute} ")
  })

  // The timer's only job is to make the view run again, so that the waves roll.
  _ = ui.every("waves", wave_period)
  picture = Scene {
    beach,
    facing: facing_shown(app),
    min_columns: column_count(app.work.puzzle.start.moorings.crossings) + working_columns,
    swell: ui.elapsed().ms() / wave_period.ms(),
  }

  ui.canvas((edit frame) => scene.paint(edit frame, picture))

  ui.label(" {wording.report(app)}", style: Style { bold: true })
  ui.label(" {wording.prompt(app)}")
  show_keys([
    ("↑↓", "walk"),
    ("space", "pick up/put down"),
    ("o", "over"),
    ("u", "under"),
    ("p", "pull tight"),
    ("c", "coil"),
    ("h", "hint"),
  ])
  show_keys([
    ("z", "take back"),
    ("r", "restart"),
    ("n", "new tangle"),
    ("t", "switch tide"),
    ("s", "show me"),
    ("?", "help"),
    ("q", "quit"),
  ])
}

fn facing_shown(app: App) -> tangle.Heading? {
  if app.replay is none { return app.facing() }
  if app.next_in_replay() is some(:cross(heading, _)) { heading } else { none }
}

fn show_keys(keys: [(Str, Str)]) {
  ui.row(
    () => for (key, meaning) in keys {
      ui.label(" {key} ", style: Style { color: :cyan, bold: true })
      ui.label("{meaning} ", style: Style { dim: true })
    }
  )
}
