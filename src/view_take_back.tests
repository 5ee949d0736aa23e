// Taking moves back, starting afresh and bringing back the kept beach, from the keyboard.
import ./app { App }
import ./keyboard { minutes_shown, report_on, type_into, winning_keys }
import ./storm { Level, Seed }

const beach_is_back = "Your beach is back"

test "z takes back a minute at a time, even the one that lost a boat" {
  var app = App.new(:gale, 1)
  _ = type_into(edit app, " o " + "jk".repeat(20))
  minutes = app.work.beach.minute
  _ = type_into(edit app, each("z", "\x7f"))
  expect app.work.beach.outcome() is :unfinished and app.work.beach.minute == minutes - 1
  expect type_into(edit app, "z".repeat(minutes)).contains("no move to take back")
  expect app.work.beach.moorings.crossings == app.work.puzzle.start.moorings.crossings
}

test "r brings back the same tangle, and n another" {
  var app = App.new(:hurricane, each(1, Seed.max_value()))
  start = copy app.work.beach
  _ = type_into(edit app, " oopr")
  expect app.work.beach == start
  _ = type_into(edit app, "n")
  expect app.work.beach != start and app.work.level is :hurricane
}

test "whatever is typed, r starts a beach that can be won" (level: Level, choices: List<u8>) {
  keys = "jjk  oouupczrnth\r"
  var app = App.new(level, 3)
  typed = choices.first_items(60).map(choice => keys[choice % keys.size..][..1]).join("")
  expect not type_into(edit app, typed).contains("…")
  _ = type_into(edit app, "r")
  _ = type_into(edit app, winning_keys(app))
  expect app.work.beach.outcome() is :saved
}

test "z brings back the beach that r, n or t left, and then takes back its moves" {
  (key, seed, minutes) = each(("n", 2, [30, 26, 15]), ("r", 1, [23, 20, 12]), ("t", 1, [16, 14, 8]))
  var app = App.new(:squall, 1)
  _ = type_into(edit app, "j ju")
  left = copy app.work.beach
  expect minutes_shown(type_into(edit app, key)) == minutes and app.work.seed == Seed(seed)

  screen = type_into(edit app, "z")
  expect screen.contains("seed 1  minute 2") and minutes_shown(screen) == [21, 18, 10]
  expect screen.contains(beach_is_back) and screen.contains("Carry Puffin's line up")
  expect app.work.beach == left and app.work.tide_kind is :ordinary
  expect left.moorings.crossings.size == 5 and left.moorings.fisher == 2

  expect type_into(edit app, "z").contains("seed 1  minute 1")
  expect type_into(edit app, "z").contains("seed 1  minute 0")
  expect type_into(edit app, "z").contains("no move to take back")
}

test "n goes from the last seed to seed 0, and z comes back" {
  var app = App.new(:squall, Seed.max_value())
  var screen = type_into(edit app, "jn")
  expect screen.contains("seed 0  minute 0") and minutes_shown(screen) == [26, 23, 12]

  screen = type_into(edit app, "z")
  expect screen.contains("seed 4294967295  minute 1") and minutes_shown(screen) == [25, 22, 11]
}

test "the kept beach outlasts the help and the replay, where z does nothing" {
  var app = App.new(:squall, 1)
  expect type_into(edit app, "j jun").contains("seed 2")
  var screen = type_into(edit app, "?\rsz")
  expect report_on(screen).starts_with("The old fisher") and screen.contains("seed 2")

  screen = type_into(edit app, "sz")
  expect screen.contains("seed 1  minute 2") and minutes_shown(screen) == [21, 18, 10]
}

test "the kept beach outlasts a fresh start at minute 0, and moves that are taken back" {
  var app = App.new(:squall, 1)
  expect type_into(edit app, "j junnj").contains("seed 3  minute 1")
  expect type_into(edit app, "z").contains("seed 3  minute 0")
  expect type_into(edit app, "z").contains("seed 1  minute 2")
}

test "only the latest beach that was left is kept" {
  var app = App.new(:squall, 1)
  expect type_into(edit app, "j jurjrz").contains("minute 1")
  expect app.work.beach.moorings.crossings.size == 4
  expect type_into(edit app, "z").contains("minute 0")
  expect type_into(edit app, "z").contains("no move to take back")
}

test "nothing is kept after going on by Enter, or after n at minute 0" {
  (level, keys, title) = each(
    (Level.breeze, "jrj oupckc\r", "Beach 2 of 8"),
    (Level.hurricane, "jr{winning_keys(App.new(:hurricane, 1))}\r", "seed 2"),
    (Level.squall, "n", "seed 2"),
  )

  var app = App.new(level, 1)
  screen = type_into(edit app, keys + "z")
  expect screen.contains("no move to take back")
  expect screen.contains(title) and screen.contains("minute 0")
}

test "the game says that a beach is back even if it was saved or lost" {
  (keys, outcome) = each(
    (winning_keys(App.new(:hurricane, 2)), "Every line is coiled, in 49 minutes!"),
    ("jk".repeat(7), "line, and she's adrift."),
  )

  var app = App.new(:hurricane, 2)
  screen = type_into(edit app, keys + each("r", "n", "t") + "z")
  expect report_on(screen).contains(beach_is_back) and report_on(screen).ends_with(outcome)
}

test "a beach comes back with the fisher facing the same way, and with no hint" {
  var app = App.new(:gale, 1)
  screen = type_into(edit app, "jj khnh z")
  expect screen.contains("seed 1  minute 2") and screen.contains("▲")
  expect not screen.contains("old fisher")
}
