// The page that explains the game.
import extra/term_ui as ui
import extra/tui { Style }
import ./wording { game_name }

const aim = "The storm has braided the boats' lines together. Coil every line before the tide reaches its boat's row. Each row shows the minutes it has left."

const crossings = """
  ───╮ ╭─ a      The unbroken line is on top, and here it ends at b.
   ╭─│─╯         To undo the crossing, carry b back up OVER a,
  ─╯ ╰─── b      or carry a back down UNDER b. Then pull tight.
  """

const method = "Work from the right, where the free ends are. A line with no crossings left can be coiled. Going the wrong side only hooks two lines tighter."

const time = "A step, a crossing, a pull and a coil each take a minute, and thinking takes none. One pull can clear many crossings, so save them up when time is short, and free the lowest boat first."

const extras = "Press h for a hint: the old fisher names your best move from here, or the minutes to take back. Press t to start afresh on the next tide: ordinary, middling, then spring, which leaves no time to waste."

// Draws the page over the rest of the screen, and returns true when the player closes it.
pub fn show() -> Bool {
  var is_closed = false
  ui.dialog("help", game_name, width: :fixed(74), gap: 1, () => {
    ui.text(aim)
    ui.column(() => for line in crossings.lines() { ui.label(line, style: Style { bold: true }) })
    ui.text(method)
    ui.text(time)
    ui.text(extras)
    ui.label("Press Enter to go to the beach.", style: Style { color: :cyan })
    for key in [tui.Key.enter, :escape, :char(' '), :char('?')] {
      if ui.is_pressed(key) { is_closed = true }
    }

    // A dialog takes every key, including this one.
    if ui.is_pressed(:char('q')) { ui.quit() }
  })

  is_closed
}
