import ./beach { TideKind }
import ./keyboard {
  first_key_line, follow_hints, keys_for, keys_for_hint, minutes_shown, prompt_after, prompt_on,
  report_on, type_into, watch_replay, winning_keys,
}
import ./storm { Seed }

test "every beach can be won from the keyboard" {
  var app = App.new(each(Level.all), each(0, 1), each(TideKind.all))
  expect type_into(edit app, winning_keys(app)).contains("Every line is coiled")
}

test "dawdling loses the lowest boat" {
  var app = App.new(:gale, 1)
  expect type_into(edit app, "jk".repeat(20)).contains("The tide has reached Skua's line")
}

test "with a line in hand, an arrow only turns the fisher, and the prompt names both lines" {
  var app = App.new(:breeze, 1)
  screen = type_into(edit app, " j")
  expect screen.contains("Carry Puffin's line down across Petrel's") and screen.contains("▼")
  expect type_into(edit app, "k").contains("no line to cross that way")
  expect app.beach.minute == 0
}

test "the fisher keeps going the same way, and turns at the last line" {
  var app = App.new(:squall, 1)
  _ = type_into(edit app, " ou")
  expect app.beach.moorings.fisher == 2 and app.facing() == :up
  expect type_into(edit app, "uop").contains("4 crossings slide free")
}

test "the prompt names an end by its own boat, and not by its row's" {
  var app = App.new(:squall, 1)
  expect type_into(edit app, "").contains("The end of Eider's line")
  expect type_into(edit app, " ").contains("Carry Eider's line down across Puffin's")
}

test "a refusal is explained" {
  var app = App.new(:breeze, 1)
  expect type_into(edit app, "o").contains("Pick up an end first")
  expect type_into(edit app, "p").contains("every crossing holds")
  expect type_into(edit app, "c").contains("still crossed")
}

test "a terminal that's too small is told so, and the game waits" {
  var app = App.new(:hurricane, 1)
  expect type_into(edit app, "j", each((79, 24), (80, 21))).contains("80 by 22")
  expect app.beach.minute == 0
}

test "Enter leads through all eight beaches, but only from one that's saved" {
  var app = App.new(:breeze, 5)
  for level in Level.all {
    _ = type_into(edit app, "\r")
    expect app.level == level and app.seed == 5
    expect type_into(edit app, winning_keys(app)).contains("matches the old fisher")
    _ = type_into(edit app, "\r")
  }

  expect app.level is :hurricane and app.seed == 6 and app.beach.minute == 0
}

test "z takes back a minute at a time, even the one that lost a boat" {
  var app = App.new(:gale, 1)
  _ = type_into(edit app, " o " + "jk".repeat(20))
  minutes = app.beach.minute
  _ = type_into(edit app, each("z", "\x7f"))
  expect app.beach.outcome() is :unfinished and app.beach.minute == minutes - 1
  expect type_into(edit app, "z".repeat(minutes)).contains("no move to take back")
  expect app.beach.moorings.crossings == app.puzzle.start.moorings.crossings
}

test "r brings back the same tangle, and n another" {
  var app = App.new(:hurricane, each(1, Seed.max_value()))
  start = copy app.beach
  _ = type_into(edit app, " oopr")
  expect app.beach == start
  _ = type_into(edit app, "n")
  expect app.beach != start and app.level is :hurricane
}

test "whatever is typed, r starts a beach that can be won" (level: Level, choices: List<u8>) {
  keys = "jjk  oouupczrnth\r"
  var app = App.new(level, 3)
  typed = choices.first_items(60).map(choice => keys[choice % keys.size..][..1]).join("")
  expect not type_into(edit app, typed).contains("…")
  _ = type_into(edit app, "r")
  _ = type_into(edit app, winning_keys(app))
  expect app.beach.outcome() is :saved
}

test "s shows the solution, and leaves the player's own work as it was" {
  var app = App.new(:gale, 1), session = ui.Session.new(keyboard.usual_size), screen = ""
  _ = type_into(edit app, " o")
  own = copy app.beach
  session.send_keys("sou")
  for _ in 0..=app.puzzle.solution.size + 1 {
    screen = keyboard.render(edit session, edit app).text()
    session.advance(replay_period)
  }

  expect screen.contains("has saved every boat") and screen.count("(@)") == 5
  expect type_into(edit app, "s").contains("minute 1") and app.beach == own
}

test "the replay says on which side the old fisher passes" {
  var app = App.new(:gale, 1)
  app.start_replay()
  for move in copy app.puzzle.solution {
    screen = type_into(edit app, "")
    expect screen.contains("fisher steps over") == (move is :cross(_, :over))
    expect screen.contains("fisher ducks under") == (move is :cross(_, :under))
    app.advance_replay()
  }
}

test "Escape leaves the replay too" {
  var app = App.new(:breeze, 1)
  expect type_into(edit app, "s").contains("The old fisher")
  expect not type_into(edit app, "\x1b").contains("The old fisher")
}

test "the help fits the screen, and the game waits behind it" {
  var app = App.new(:breeze, 1)
  screen = type_into(edit app, "?j")
  expect screen.contains("The storm has") and screen.contains("Press Enter")
  expect app.beach.minute == 0
  expect not type_into(edit app, each("\r", "?", " ") + "j").contains("The storm has")
  expect app.beach.minute == 1
}

test "the longest seed doesn't run into the beach's name" {
  var app = App.new(:violent, Seed.max_value())
  expect type_into(edit app, "").contains("Violent Storm ")
}

test "the title gives the beach, the seed and the minute apart, all through any beach" {
  level = each(Level.all)
  var app = App.new(level, each(0, Seed.max_value()), each(TideKind.all))
  for move in copy app.puzzle.solution {
    app.play(move)
    screen = type_into(edit app, "")
    title = screen.lines()[0]
    expect title.contains(" Beach {Int(level) + 1} of 8: ") and title.contains(" {level.title}  ")
    expect title.contains("Middling tide") == (app.tide_kind is :middling)
    expect title.contains("Spring tide") == (app.tide_kind is :spring)
    expect title.ends_with("  seed {app.seed}  minute {app.beach.minute}")
  }
}

test "the replay plays the best way, and the verdict compares the player's time with that" {
  var app = App.new(:hurricane, 2)
  screen = watch_replay(edit app)
  expect screen.contains("has saved every boat") and screen.contains("minute 49")

  reversal = storm.puzzle(:hurricane, 2).solution.map(move => keys_for(move)).join("")
  expect type_into(edit app, "s" + reversal).contains("in 61 minutes! The old fisher needs 49.")
}

test "t goes from ordinary to middling to spring and back, on the same tangle" {
  var app = App.new(:breeze, 1)
  ropes = copy app.beach.moorings
  expect minutes_shown(type_into(edit app, "")) == [26, 22]

  screen = type_into(edit app, "jt")
  expect minutes_shown(screen) == [16, 13] and app.beach.moorings == ropes
  expect screen.contains("Middling tide") and screen.contains("minute 0")
  expect minutes_shown(type_into(edit app, "t")) == [6, 5]
  expect minutes_shown(type_into(edit app, "t")) == [26, 22]
  expect minutes_shown(type_into(edit app, "z")) == [25, 21]
}

test "t twice starts the same tangle on the spring tide, and Enter keeps to it" {
  var app = App.new(:breeze, 1)
  ropes = copy app.beach.moorings
  expect minutes_shown(type_into(edit app, "")) == [26, 22]

  var screen = type_into(edit app, "jtjt")
  expect minutes_shown(screen) == [6, 5] and app.beach.moorings == ropes
  expect screen.contains("Spring tide") and screen.contains("minute 0")

  screen = type_into(edit app, " uop jc")
  expect screen.contains("Petrel's line is coiled") and screen.contains("minute 5")
  expect app.beach.moorings.fisher == 0
  expect type_into(edit app, "c").contains("in 6 minutes! That matches the old fisher.")

  screen = type_into(edit app, "\r")
  expect screen.contains("Spring tide  Beach 2") and minutes_shown(screen) == [9, 8, 4]
  screen = type_into(edit app, "t")
  expect not screen.contains("Spring") and minutes_shown(screen) == [23, 20, 12]
}

test "r and n keep the tide, and so does Enter after the last beach" {
  kind = each(TideKind.all)
  var app = App.new(:hurricane, 1, kind)
  _ = type_into(edit app, each("jr", "jn", winning_keys(app) + "\r"))
  expect app.beach == App.new(:hurricane, app.seed, kind).beach and app.tide_kind == kind
}

test "a beach that's saved offers t for the next harder tide, as well as Enter" {
  (tide, ending) = each(
    (TideKind.ordinary, " middling tide."),
    (TideKind.middling, " spring tide."),
    (TideKind.spring, "."),
  )

  var app = App.new(each(:breeze, :hurricane), 1, tide)
  screen = type_into(edit app, winning_keys(app))
  expect prompt_on(screen).contains("Enter") and prompt_on(screen).ends_with(ending)
  expect prompt_on(screen).contains(", or t ") == (tide is not :spring)
}

test "the replay saves every boat on the spring tide, and t does nothing while it runs" {
  var app = App.new(:hurricane, 2)
  expect minutes_shown(type_into(edit app, "")) == [64, 62, 57, 49, 36, 25, 14]
  expect minutes_shown(type_into(edit app, "tt")) == [44, 43, 42, 36, 28, 18, 12]
  _ = watch_replay(edit app)
  screen = type_into(edit app, "t")
  expect screen.contains("has saved every boat") and screen.count("(@)") == 7
  expect screen.contains("Spring tide") and screen.contains("minute 44")
}

test "following the hints from minute 0 matches the old fisher" {
  var app = App.new(:hurricane, 2)
  expect follow_hints(edit app).contains("in 49 minutes! That matches the old fisher.")
}

test "a walk that the ordinary tide forgives has to be taken back on the spring tide" {
  var app = App.new(:hurricane, 2, :spring)
  expect prompt_after(edit app, "jjjjh").contains("no way from here. Take back 4 minutes,")
  _ = type_into(edit app, "tjjjj")
  expect follow_hints(edit app).contains("in 57 minutes")
}

test "he sees that a boat will be lost before it is" {
  var app = App.new(:gale, 1, :spring)
  expect minutes_shown(type_into(edit app, "")) == [22, 21, 20, 14, 6]
  expect prompt_after(edit app, "jj jujopch").starts_with("The old fisher says: ")
  expect app.beach.minute == 6
  expect prompt_after(edit app, "k ku j jopch").contains("Take back 4 minutes")
  expect app.beach.minute == 12 and app.beach.outcome() is :unfinished
  _ = type_into(edit app, "zzzz")
  expect follow_hints(edit app).contains("in 22 minutes")
}

test "a crossing on the wrong side is undone by hand, if there's time" {
  var app = App.new(:breeze, 1)
  expect type_into(edit app, " oh").contains("minute 1")
  expect follow_hints(edit app).contains("in 9 minutes")
  expect prompt_after(edit app, "tt oh").contains("Take back 1 minute,")
}

test "he says to pull, to coil, and that there's nothing left to do" {
  var app = App.new(:breeze, 1)
  expect prompt_after(edit app, "j ouh") == "The old fisher says: pull tight."
  expect prompt_after(edit app, "ph") == "The old fisher says: coil Petrel's line."
  screen = type_into(edit app, "ckch")
  expect screen.contains("there's nothing left to do") and screen.contains("Every line is coiled")
}

test "with a boat adrift, he gives the fewest minutes to take back" {
  var app = App.new(:near_gale, 1)
  screen = type_into(edit app, "jkjkjkjkjh")
  expect screen.contains("reached Fulmar's line") and screen.contains("minute 9")
  expect screen.contains("no way from here. Take back 4 minutes,")

  _ = type_into(edit app, "zzzz")
  while not app.beach.moorings.is_coiled[3] {
    hint = prompt_after(edit app, "h")
    _ = type_into(edit app, keys_for_hint(app, hint))
  }

  expect app.beach.minute == 9 and follow_hints(edit app).contains("in 20 minutes")
}

test "a hint to carry a line is still there once its end is in hand" {
  var app = App.new(:breeze, 1)
  for key in ["h", " ", " ", " "] {
    expect prompt_after(edit app, key)
      == "The old fisher says: carry Puffin's line down, under Petrel's."
  }

  screen = type_into(edit app, "u")
  expect screen.contains("minute 1") and not screen.contains("old fisher")
}

test "a hint stays until the next move that takes time, taking back or fresh start" {
  var app = App.new(:squall, 1)
  hint = prompt_after(edit app, " oh")
  expect hint.starts_with("The old fisher")

  // These ask again, put down, pick up, turn, are refused, and visit the help and the replay.
  expect prompt_after(edit app, each("h", "  ", "k", "c", "\r", "??", "ss")) == hint
  expect not prompt_after(edit app, each(" k", "o", "z", "r", "n", "t")).contains("old fisher")
}

test "h does nothing during the replay" {
  var app = App.new(:squall, 1)
  expect prompt_after(edit app, "sh") == "Press s to go back to your own work."
  expect not prompt_after(edit app, "s").contains("old fisher")
}

test "the longest title and every key can be read whole on the harder tides" {
  (tide, title, minutes) = each(
    (TideKind.middling, "Middling tide", [42, 41, 38, 32, 24, 15, 8]),
    (TideKind.spring, "Spring tide", [35, 34, 33, 32, 24, 14, 8]),
  )

  var app = App.new(:violent, Seed.max_value(), tide)
  screen = type_into(edit app, "h")
  expect minutes_shown(screen) == minutes
  lines = screen.lines().map(line => line.words().list().join(" "))
  expect lines[0] == "{title} Beach 7 of 8: Violent Storm seed 4294967295 minute 0"
  expect lines[first_key_line..] == [
    "↑↓ walk space pick up/put down o over u under p pull tight c coil h hint",
    "z take back r restart n new tangle t switch tide s show me ? help q quit",
  ]
}

test "the help explains h and t, and doesn't hide which tide it is" {
  (tide, title) = each((TideKind.middling, " Middling tide "), (TideKind.spring, " Spring tide "))
  var app = App.new(each(:breeze, :hurricane), 1, tide)
  screen = type_into(edit app, "?", each((80, 24), (80, 22)))
  expect screen.contains("The storm has") and screen.contains("Press Enter to go")
  expect screen.contains("Press h for a hint") and screen.contains("Press t to start afresh")
  expect ["ordinary,", "middling,", "spring,", "waste."].all(word => screen.contains(word))
  expect type_into(edit app, "").lines()[0].contains(title)
}

test "a beach that's saved on the middling tide offers the spring tide, and Enter keeps to middling" {
  var app = App.new(:breeze, 1, :middling)
  var screen = type_into(edit app, "j oupckc")
  expect screen.contains("in 7 minutes! That matches the old fisher.")
  expect screen.contains("or t to try this one on the spring tide.")

  screen = type_into(edit app, "\r")
  expect screen.contains("Middling tide  Beach 2") and minutes_shown(screen) == [16, 14, 8]

  app = App.new(:breeze, 1)
  expect type_into(edit app, "j oupckc").contains("or t to try this one on the middling tide.")
}

test "the replay, the hints and the verdict go by the middling tide" {
  var app = App.new(:hurricane, 2, :middling)
  expect minutes_shown(type_into(edit app, "")) == [54, 52, 49, 42, 32, 21, 13]
  screen = watch_replay(edit app)
  expect screen.contains("has saved every boat") and screen.contains("minute 50")

  expect prompt_after(edit app, "sjjjjh").contains("Take back 2 minutes,")
  _ = type_into(edit app, "zz")
  expect follow_hints(edit app).contains("in 53 minutes! The old fisher needs 50.")
}

test "the middling tide takes a boat when its time is up, and r keeps to that tide" {
  var app = App.new(:near_gale, 1, :middling)
  expect minutes_shown(type_into(edit app, "")) == [19, 17, 12, 7]
  screen = type_into(edit app, "jkjkjkjh")
  expect screen.contains("reached Fulmar's line") and screen.contains("minute 7")
  expect screen.contains("Take back 4 minutes,")
  expect minutes_shown(type_into(edit app, "r")) == [19, 17, 12, 7]
}

test "a tangle that has no way back at halfway can still be saved on the middling tide" {
  var app = App.new(:hurricane, 4, :middling)
  expect minutes_shown(type_into(edit app, "")) == [54, 52, 48, 41, 33, 22, 11]
  expect follow_hints(edit app).contains("That matches the old fisher.")
}

test "a pull after a trip over two lines and straight back leaves the tangle of minute 0" {
  (level, seed, keys, minute, count) =
    each((Level.severe, 30, "jj ookoop", 7, 11), (Level.near_gale, 0, "jjj koojoop", 8, 6))

  var app = App.new(level, Seed(seed))
  expect type_into(edit app, keys).contains("4 crossings slide free") and app.beach.minute == minute
  expect app.beach.moorings.crossings == app.puzzle.start.moorings.crossings
  expect app.beach.moorings.crossings.size == count
}

test "a trip that's part of a longer walk counts for nothing in the pull" {
  (level, seed, keys, without_trip, minute, count) = each(
    (Level.near_gale, 1, " oookoop", " o", 6, 7),
    (Level.hurricane, 688, "jjjjj uuup", "jjjjj kup", 9, 20),
  )

  var app = App.new(level, Seed(seed)), direct = copy app
  expect type_into(edit app, keys).contains("4 crossings slide free") and app.beach.minute == minute
  _ = type_into(edit direct, without_trip)
  expect app.beach.moorings.crossings == direct.beach.moorings.crossings
  expect app.beach.moorings.crossings.size == count
}

const beach_is_back = "Your beach is back"

test "z brings back the beach that r, n or t left, and then takes back its moves" {
  (key, seed, minutes) = each(("n", 2, [30, 26, 15]), ("r", 1, [23, 20, 12]), ("t", 1, [16, 14, 8]))
  var app = App.new(:squall, 1)
  _ = type_into(edit app, "j ju")
  left = copy app.beach
  expect minutes_shown(type_into(edit app, key)) == minutes and app.seed == Seed(seed)

  screen = type_into(edit app, "z")
  expect screen.contains("seed 1  minute 2") and minutes_shown(screen) == [21, 18, 10]
  expect screen.contains(beach_is_back) and screen.contains("Carry Puffin's line up")
  expect app.beach == left and app.tide_kind is :ordinary
  expect left.moorings.crossings.size == 5 and left.moorings.fisher == 2

  expect type_into(edit app, "z").contains("seed 1  minute 1")
  expect type_into(edit app, "z").contains("seed 1  minute 0")
  expect type_into(edit app, "z").contains("no move to take back")
}

test "the kept beach outlasts a fresh start at minute 0, and moves that are taken back" {
  var app = App.new(:squall, 1)
  expect type_into(edit app, "j junnj").contains("seed 3  minute 1")
  expect type_into(edit app, "z").contains("seed 3  minute 0")
  expect type_into(edit app, "z").contains("seed 1  minute 2")
}

test "only the latest beach that was left is kept" {
  var app = App.new(:squall, 1)
  expect type_into(edit app, "j jurjrz").contains("minute 1")
  expect app.beach.moorings.crossings.size == 4
  expect type_into(edit app, "z").contains("minute 0")
  expect type_into(edit app, "z").contains("no move to take back")
}

test "nothing is kept after going on by Enter, or after n at minute 0" {
  (level, keys, title) = each(
    (Level.breeze, "jrj oupckc\r", "Beach 2 of 8"),
    (Level.hurricane, "jr{winning_keys(App.new(:hurricane, 1))}\r", "seed 2"),
    (Level.squall, "n", "seed 2"),
  )

  var app = App.new(level, 1)
  screen = type_into(edit app, keys + "z")
  expect screen.contains("no move to take back")
  expect screen.contains(title) and screen.contains("minute 0")
}

test "the game says that a beach is back even if it was saved or lost" {
  (keys, outcome) = each(
    (winning_keys(App.new(:hurricane, 2)), "Every line is coiled, in 49 minutes!"),
    ("jk".repeat(7), "line, and she's adrift."),
  )

  var app = App.new(:hurricane, 2)
  screen = type_into(edit app, keys + each("r", "n", "t") + "z")
  expect report_on(screen).contains(beach_is_back) and report_on(screen).ends_with(outcome)
}

test "a beach comes back with the fisher facing the same way, and with no hint" {
  var app = App.new(:gale, 1)
  screen = type_into(edit app, "jj khnh z")
  expect screen.contains("seed 1  minute 2") and screen.contains("▲")
  expect not screen.contains("old fisher")
}

test "a hint doesn't count on the kept beach" {
  var app = App.new(:breeze, 1, :spring)
  expect prompt_after(edit app, " ur oh").contains("Take back 1 minute,")
  expect prompt_after(edit app, "zh").starts_with("The old fisher says: ")
}

test "winning on a spring tide leaves the fisher just above the water, and so does the replay" {
  var app = App.new(:breeze, 1, :spring)
  won = type_into(edit app, "j kojupcc")
  expect won.contains("Every line is coiled, in 6 minutes!")
  for screen in [won, watch_replay(edit app)] {
    lines = screen.lines()
    expect screen.count("(@)") == 2
    expect lines.find_where(line => line.contains("☺")) is some(y)
      and lines.find_where(line => line.contains("~")) == y + 1
  }
}

test "the help on the middling tide is titled with the game's name, under the usual top line" {
  var app = App.new(:squall, 1, :middling)
  screen = type_into(edit app, "?")
  expect screen.contains("╭ Over and Under ─") and screen.starts_with(" Middling tide  Beach 2")
}

test "the help's box is the same on every beach and tide, and the top line stays as it was" {
  var first = App.new(:breeze, 1), app = App.new(each(Level.all), 1, each(TideKind.all))
  before = type_into(edit app, "")
  screen = type_into(edit app, "?")
  expect help_box(screen) == help_box(type_into(edit first, "?"))
  expect screen.lines()[0] == before.lines()[0]
}

// On a screen of 80 by 24, the box covers all but the outer lines, and three columns on each side.
fn help_box(screen: Str) -> List<List<Char>> {
  screen.lines()[1..23].map(line => copy line.char_list()[3..77])
}
