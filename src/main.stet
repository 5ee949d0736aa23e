// over-and-under [--beach N] [--seed N] [--tide ordinary|middling|spring]
//
// Runs the game on the terminal until the player quits.
import cli
import io
import screen_io { ScreenIo }
import terminal
import extra/term_ui as ui
import ./app { App }
import ./storm { Level, Seed, TideKind }
import ./view

type BeachNumber = Int where 1 <= it <= Level.all.size, "has to be from 1 to 8"

// Untangle the boats' lines before the tide comes in.
data Options {
  beach: BeachNumber = 1,      // the beach to start on, from 1 to 8
  seed: Seed?,                 // play the same tangles as another game with this seed
  tide: TideKind = :ordinary,  // the tide
}

Options is cli.Cli { beach as "--beach N", seed as "--seed N", tide as "--tide T" }

// A seed that's drawn at random is short enough to copy from the screen.
const random_seeds = 100_000

// How long the program has to finish after a signal such as SIGTERM.
const time_to_stop = 5s

// Takes over the terminal, runs the view until it ends, and then puts the terminal back.
fn run_on_screen(edit app: App) -> ui.Ending {
  (ending, received) = terminal.full_screen(time_to_stop, screen => with ScreenIo = screen.io() {
    ui.run(edit app, (edit draft, edit provider) => with ui.View = edit provider {
      view.show(edit draft)
    })
  })

  // If a signal stopped the program, it exits by that signal once main has returned.
  if received is some(signal) { Signals.exit_with_signal(signal) }
  ending
}

fn main() -> u8 {
  options = cli.read<Options>("over-and-under") catch e { return cli.report(e) }
  seed = options.seed else Seed(Random.below(random_seeds))
  var app = App.new(Level.all[options.beach - 1], seed, options.tide)
  if options.beach == 1 { app.open_help() }
  ending = run_on_screen(edit app) catch e {
    return io.report(1, "over-and-under: can't use the terminal: {e}")
  }

  match ending {
    :quit => 0
    :interrupted => 130  // as a shell reports Ctrl-C
  }
}
