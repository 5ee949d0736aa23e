// The moves, the end of a beach, the replay and the layout, from the keyboard. The other keys are
// in help.tests, view_hints.tests, view_take_back.tests and view_tides.tests.
import ./keyboard {
  first_key_line, is_fisher_beside, keys_for, minutes_shown, prompt_after, prompt_on, report_on,
  type_into, watch_replay, winning_keys,
}
import ./storm { Seed, TideKind }

// Walking, carrying and pulling

test "with a line in hand, an arrow only turns the fisher, and the prompt names both lines" {
  var app = App.new(:breeze, 1)
  screen = type_into(edit app, " j")
  expect screen.contains("Carry Puffin's line down across Petrel's") and screen.contains("▼")
  expect type_into(edit app, "k").contains("no line to cross that way")
  expect app.work.beach.minute == 0
}

test "the fisher keeps going the same way, and turns at the last line" {
  var app = App.new(:squall, 1)
  _ = type_into(edit app, " ou")
  expect app.work.beach.moorings.fisher == 2 and app.facing() == :up
  expect type_into(edit app, "uop").contains("4 crossings slide free")
}

test "the prompt names an end by its own boat, and not by its row's" {
  var app = App.new(:squall, 1)
  expect type_into(edit app, "").contains("The end of Eider's line")
  expect type_into(edit app, " ").contains("Carry Eider's line down across Puffin's")
}

test "a refusal is explained" {
  var app = App.new(:breeze, 1)
  expect type_into(edit app, "o").contains("Pick up an end first")
  expect type_into(edit app, "p").contains("every crossing holds")
  expect type_into(edit app, "c").contains("still crossed")
}

test "the report and the prompt follow a line from the edge of the beach to its coil" {
  var app = App.new(:breeze, 1)
  var screen = type_into(edit app, "k")
  expect report_on(screen) == "There's no line beyond this one." and screen.contains("minute 0")
  expect prompt_after(edit app, " uop") == "Puffin's line is clear. Press c to coil it."
  expect prompt_after(edit app, "c") == "Walk on to another line."

  screen = type_into(edit app, "c")
  expect report_on(screen) == "This row's line is already coiled." and screen.contains("minute 4")
}

test "the fisher can't walk into a flooded row" {
  var app = App.new(:breeze, 1, :spring)
  var screen = type_into(edit app, " uop jc")
  expect screen.contains("minute 5") and is_fisher_beside(:puffin, screen)

  screen = type_into(edit app, "j")
  expect report_on(screen) == "That row is under water."
  expect screen.contains("minute 5") and is_fisher_beside(:puffin, screen)
}

test "a pull after a trip over two lines and straight back leaves the tangle of minute 0" {
  (level, seed, keys, minute, count) =
    each((Level.severe, 30, "jj ookoop", 7, 11), (Level.near_gale, 0, "jjj koojoop", 8, 6))

  var app = App.new(level, Seed(seed))
  expect type_into(edit app, keys).contains("4 crossings slide free")
    and app.work.beach.minute == minute
  expect app.work.beach.moorings.crossings == app.work.puzzle.start.moorings.crossings
  expect app.work.beach.moorings.crossings.size == count
}

test "a trip that's part of a longer walk counts for nothing in the pull" {
  (level, seed, keys, without_trip, minute, count) = each(
    (Level.near_gale, 1, " oookoop", " o", 6, 7),
    (Level.hurricane, 688, "jjjjj uuup", "jjjjj kup", 9, 20),
  )

  var app = App.new(level, Seed(seed)), direct = copy app
  expect type_into(edit app, keys).contains("4 crossings slide free")
    and app.work.beach.minute == minute
  _ = type_into(edit direct, without_trip)
  expect app.work.beach.moorings.crossings == direct.work.beach.moorings.crossings
  expect app.work.beach.moorings.crossings.size == count
}

// Saving and losing a beach

test "every beach can be won from the keyboard" {
  var app = App.new(each(Level.all), each(0, 1), each(TideKind.all))
  expect type_into(edit app, winning_keys(app)).contains("Every line is coiled")
}

test "Enter leads through all eight beaches, but only from one that's saved" {
  var app = App.new(:breeze, 5)
  for level in Level.all {
    _ = type_into(edit app, "\r")
    expect app.work.level == level and app.work.seed == 5
    expect type_into(edit app, winning_keys(app)).contains("matches the old fisher")
    _ = type_into(edit app, "\r")
  }

  expect app.work.level is :hurricane and app.work.seed == 6 and app.work.beach.minute == 0
}

test "coiling the top line first can beat the old fisher" {
  var app = App.new(:breeze, 1)
  expect report_on(type_into(edit app, " uopc")) == "Puffin's line is coiled and aboard."
  expect report_on(type_into(edit app, "jc"))
    == "Every line is coiled, in 6 minutes! That beats the old fisher's 7."
}

test "a beach can be saved just as its lower row floods, and the fisher steps clear" {
  var app = App.new(:breeze, 1)
  screen = type_into(edit app, " uopcj" + "kj".repeat(8) + "c")
  expect report_on(screen) == "Every line is coiled, in 22 minutes! The old fisher needs 7."
  expect app.work.beach.minutes_left(1) == 0 and is_fisher_beside(:puffin, screen)
}

test "winning on a spring tide leaves the fisher just above the water, and so does the replay" {
  var app = App.new(:breeze, 1, :spring)
  won = type_into(edit app, "j kojupcc")
  expect won.contains("Every line is coiled, in 6 minutes!")
  for screen in [won, watch_replay(edit app)] {
    lines = screen.lines()
    expect screen.count("(@)") == 2
    expect lines.find_where(line => line.contains("☺")) is some(y)
      and lines.find_where(line => line.contains("~")) == y + 1
  }
}

test "dawdling loses the lowest boat" {
  var app = App.new(:gale, 1)
  expect type_into(edit app, "jk".repeat(20)).contains("The tide has reached Skua's line")
}

test "a lost beach leaves the fisher where they stood, and waits for a move to be taken back" {
  var app = App.new(:breeze, 1, :spring)
  lost = type_into(edit app, "jkjkj")
  expect report_on(lost) == "The tide has reached Petrel's line, and she's adrift."
  expect prompt_on(lost) == "Press z to take a move back, or r to start this beach again."
  expect lost.contains("minute 5") and is_fisher_beside(:petrel, lost)
  expect type_into(edit app, "p") == lost

  screen = type_into(edit app, "z")
  expect screen.contains("minute 4") and minutes_shown(screen) == [2, 1]
}

// The replay

test "s shows the solution, and leaves the player's own work as it was" {
  var app = App.new(:gale, 1), session = ui.Session.new(keyboard.usual_size), screen = ""
  _ = type_into(edit app, " o")
  own = copy app.work.beach
  session.send_keys("sou")
  for _ in 0..=app.work.puzzle.solution.size + 1 {
    screen = keyboard.render(edit session, edit app).text()
    session.advance(replay_period)
  }

  expect screen.contains("has saved every boat") and screen.count("(@)") == 5
  expect type_into(edit app, "s").contains("minute 1") and app.work.beach == own
}

test "Escape leaves the replay too" {
  var app = App.new(:breeze, 1)
  expect type_into(edit app, "s").contains("The old fisher")
  expect not type_into(edit app, "\x1b").contains("The old fisher")
}

test "the replay tells each of the old fisher's moves in turn" {
  var app = App.new(:breeze, 1)
  var screen = type_into(edit app, "s")
  for told in [
    "picks up an end",
    "ducks under",
    "steps over",
    "pulls tight",
    "puts it down",
    "walks down the beach",
    "coils a line",
    "walks up the beach",
    "coils a line",
  ] {
    expect report_on(screen) == "The old fisher {told}."
    app.advance_replay()
    screen = type_into(edit app, "")
  }

  expect report_on(screen) == "The old fisher has saved every boat." and screen.contains("minute 7")
}

test "the replay says on which side the old fisher passes" {
  var app = App.new(:gale, 1)
  app.start_replay()
  for move in copy app.work.puzzle.solution {
    screen = type_into(edit app, "")
    expect screen.contains("fisher steps over") == (move is :cross(_, :over))
    expect screen.contains("fisher ducks under") == (move is :cross(_, :under))
    app.advance_replay()
  }
}

test "the replay plays the best way, and the verdict compares the player's time with that" {
  var app = App.new(:hurricane, 2)
  screen = watch_replay(edit app)
  expect screen.contains("has saved every boat") and screen.contains("minute 49")

  reversal = storm.puzzle(:hurricane, 2).solution.map(move => keys_for(move)).join("")
  expect type_into(edit app, "s" + reversal).contains("in 61 minutes! The old fisher needs 49.")
}

test "the replay saves every boat on the spring tide, and t does nothing while it runs" {
  var app = App.new(:hurricane, 2)
  expect minutes_shown(type_into(edit app, "")) == [64, 62, 57, 49, 36, 25, 14]
  expect minutes_shown(type_into(edit app, "tt")) == [44, 43, 42, 36, 28, 18, 12]
  _ = watch_replay(edit app)
  screen = type_into(edit app, "t")
  expect screen.contains("has saved every boat") and screen.count("(@)") == 7
  expect screen.contains("Spring tide") and screen.contains("minute 44")
}

test "h does nothing during the replay" {
  var app = App.new(:squall, 1)
  expect prompt_after(edit app, "sh") == "Press s to go back to your own work."
  expect not prompt_after(edit app, "s").contains("old fisher")
}

// The layout

test "a terminal that's too small is told so, and the game waits" {
  var app = App.new(:hurricane, 1)
  expect type_into(edit app, "j", each((79, 24), (80, 21))).contains("80 by 22")
  expect app.work.beach.minute == 0
}

test "the longest seed doesn't run into the beach's name" {
  var app = App.new(:violent, Seed.max_value())
  expect type_into(edit app, "").contains("Violent Storm ")
}

test "the title gives the beach, the seed and the minute apart, all through any beach" {
  level = each(Level.all)
  var app = App.new(level, each(0, Seed.max_value()), each(TideKind.all))
  for move in copy app.work.puzzle.solution {
    app.play(move)
    screen = type_into(edit app, "")
    title = screen.lines()[0]
    expect title.contains(" Beach {Int(level) + 1} of 8: ") and title.contains(" {level.title}  ")
    expect title.contains("Middling tide") == (app.work.tide_kind is :middling)
    expect title.contains("Spring tide") == (app.work.tide_kind is :spring)
    expect title.ends_with("  seed {app.work.seed}  minute {app.work.beach.minute}")
  }
}

test "the longest title and every key can be read whole on the harder tides" {
  (tide, title, minutes) = each(
    (TideKind.middling, "Middling tide", [42, 41, 38, 32, 24, 15, 8]),
    (TideKind.spring, "Spring tide", [35, 34, 33, 32, 24, 14, 8]),
  )

  var app = App.new(:violent, Seed.max_value(), tide)
  screen = type_into(edit app, "h")
  expect minutes_shown(screen) == minutes
  lines = screen.lines().map(line => line.words().list().join(" "))
  expect lines[0] == "{title} Beach 7 of 8: Violent Storm seed 4294967295 minute 0"
  expect lines[first_key_line..] == [
    "↑↓ walk space pick up/put down o over u under p pull tight c coil h hint",
    "z take back r restart n new tangle t switch tide s show me ? help q quit",
  ]
}
