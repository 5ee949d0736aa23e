// A Session runs the view with no terminal.
import ./moorings { Move }
import ./storm { Seed }

// Types the keys, and returns the text on the screen.
fn type_into(edit app: App, keys: Str, size: (Int, Int) = (80, 24)) -> Text {
  var session = ui.Session.new(size)
  session.send_keys(keys)
  frame = session.render((edit provider) => with ui.View = edit provider { show(edit app) })
  frame.text()
}

table keys_for(move: Move) -> Str {
  :walk(:up)            => "\x1b[A"
  :walk(:down)          => "\x1b[B"
  :pick_up or :put_down => " "
  :cross(:up, :over)    => "ko"
  :cross(:up, :under)   => "ku"
  :cross(:down, :over)  => "jo"
  :cross(:down, :under) => "ju"
  :pull                 => "p"
  :coil                 => "c"
}

fn winning_keys(app: App) -> Text { app.puzzle.solution.map(move => keys_for(move)).join("") }

test "every beach can be won from the keyboard" {
  var app = App.new(each(Level.all), each(0, 1))
  expect type_into(edit app, winning_keys(app)).contains("Every line is coiled")
}

test "dawdling loses the lowest boat" {
  var app = App.new(:gale, 1)
  expect type_into(edit app, "jk".repeat(20)).contains("The tide has reached Skua's line")
}

test "with a line in hand, an arrow only turns the fisher, and the prompt names both lines" {
  var app = App.new(:breeze, 1)
  screen = type_into(edit app, " j")
  expect screen.contains("Carry Puffin's line down across Petrel's") and screen.contains("▼")
  expect type_into(edit app, "k").contains("no line to cross that way")
  expect app.beach.minute == 0
}

test "the fisher keeps going the same way, and turns at the last line" {
  var app = App.new(:squall, 1)
  _ = type_into(edit app, " ou")
  expect app.beach.moorings.fisher == 2 and app.facing() == :up
  expect type_into(edit app, "uop").contains("4 crossings slide free")
}

test "a refusal is explained" {
  var app = App.new(:breeze, 1)
  expect type_into(edit app, "o").contains("Pick up an end first")
  expect type_into(edit app, "p").contains("every crossing holds")
  expect type_into(edit app, "c").contains("still crossed")
}

test "a terminal that's too small is told so, and the game waits" {
  var app = App.new(:hurricane, 1)
  expect type_into(edit app, "j", each((79, 24), (80, 21))).contains("80 by 22")
  expect app.beach.minute == 0
}
