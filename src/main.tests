// These tests run the real main on a fake terminal. Time is simulated, so waiting takes no time.
import sockets { FakeSignals }
import system { FakeEnv, FakeLog, FakeStdin, FakeStdout }
import unix { FakeTerminal }
import extra/tui

with Env = FakeEnv.new(),
  Log = FakeLog.new(),
  Signals = FakeSignals.new(),
  Stdin = FakeStdin { input: [], stays_open: true },
  Stdout, Console = FakeStdout.new(),
  Terminal = FakeTerminal.new()

test "q quits, and the terminal is put back" {
  // If the q were lost, the program would rightly keep running.
  run_as_written()
  Stdin.after(1s, "\r")
  Stdin.after(2s, "q")
  expect main() == 0 and Terminal.mode is :normal
  expect Stdout.out.contains("unbroken") and Stdout.out.contains("Puffin")
}

test "Ctrl-C isn't a success" {
  run_as_written()
  Stdin.after(1s, "\x03")
  expect main() == 130
}

test "the terminal is put back after SIGTERM" {
  run_as_written()  // If the signal were lost, the program would rightly keep running.
  Signals.after(1s, :term)
  _ = main()
  expect Terminal.mode is :normal and Signals.exit_signal == :term
}

test "it says so if there's no terminal" {
  Terminal.attached = false
  expect main() == 1 and Log.lines.any(line => line.contains("can't use the terminal"))
}

test "the options choose the beach and its tangle" {
  run_as_written()
  Env.arguments = ["--beach", "8", "--seed", "42"]
  Stdin.after(1s, "q")
  expect main() == 0 and Stdout.out.contains("Hurricane") and Stdout.out.contains("42")
}

// The program writes this as it quits, to put back what the terminal showed before.
const leaves_screen = "\x1b[?1049l"

test "the first beach in README.md is won by the keys that it gives" {
  run_as_written()
  Env.arguments = ["--beach", "1", "--seed", "1"]
  Stdin.after(1s, "\r uopcjc")
  Stdin.after(2s, "q")
  expect main() == 0

  var screen = tui.Pane.new(80, 24, 0)
  _ = screen.push(Stdout.out[..Stdout.out.find_bytes(leaves_screen) else panic("it's still up")])
  expect screen.frame(0).text().contains("in 6 minutes! That beats the old fisher's 7.")
}

test "a beach that doesn't exist is refused" {
  Env.arguments = ["--beach", each("0", "9")]
  expect main() == 2
}

test "--tide chooses the tide to start on" {
  run_as_written()
  (tide, countdown) = each(("ordinary", "64m"), ("middling", "54m"), ("spring", "44m"))
  Env.arguments = ["--beach", "8", "--seed", "2", "--tide", tide]
  Stdin.after(1s, "q")
  expect main() == 0 and Stdout.out.contains(countdown)
}

test "a tide that doesn't exist is refused" {
  Env.arguments = ["--tide", "neap"]
  expect main() == 2 and Log.lines.any(line => line.contains("--tide"))
}

test "--help names all three tides, within 80 columns" {
  Env.arguments = ["--help"]
  var lines = List<Text>()
  _ = cli.read<Options>("over-and-under", prints_help: false) catch e {
    lines = e.help.map(line => "{line}")
  }

  expect lines.any(line => line.contains("ordinary, middling, spring"))
  expect lines.all(line => line.size <= 80)
}
