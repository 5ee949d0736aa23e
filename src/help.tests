// The help, as it's opened and read from the keyboard.
import ./app { App }
import ./keyboard { type_into }
import ./storm { Level, TideKind }

// On a screen of 80 by 24, the box covers all but the outer lines, and three columns on each side.
fn help_box(screen: Str) -> List<List<Char>> {
  screen.lines()[1..23].map(line => copy line.char_list()[3..77])
}

test "the help fits the screen, and the game waits behind it" {
  var app = App.new(:breeze, 1)
  screen = type_into(edit app, "?j")
  expect screen.contains("The storm has") and screen.contains("Press Enter")
  expect app.work.beach.minute == 0
  expect not type_into(edit app, each("\r", "?", " ") + "j").contains("The storm has")
  expect app.work.beach.minute == 1
}

test "the help explains h and t, and doesn't hide which tide it is" {
  (tide, title) = each((TideKind.middling, " Middling tide "), (TideKind.spring, " Spring tide "))
  var app = App.new(each(:breeze, :hurricane), 1, tide)
  screen = type_into(edit app, "?", each((80, 24), (80, 22)))
  expect screen.contains("The storm has") and screen.contains("Press Enter to go")
  expect screen.contains("Press h for a hint") and screen.contains("Press t to start afresh")
  expect ["ordinary,", "middling,", "spring,", "waste."].all(word => screen.contains(word))
  expect type_into(edit app, "").lines()[0].contains(title)
}

test "the help on the middling tide is titled with the game's name, under the usual top line" {
  var app = App.new(:squall, 1, :middling)
  screen = type_into(edit app, "?")
  expect screen.contains("╭ Over and Under ─") and screen.starts_with(" Middling tide  Beach 2")
}

test "the help's box is the same on every beach and tide, and the top line stays as it was" {
  var first = App.new(:breeze, 1), app = App.new(each(Level.all), 1, each(TideKind.all))
  before = type_into(edit app, "")
  screen = type_into(edit app, "?")
  expect help_box(screen) == help_box(type_into(edit first, "?"))
  expect screen.lines()[0] == before.lines()[0]
}
