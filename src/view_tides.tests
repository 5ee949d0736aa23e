// Switching tides from the keyboard, and playing on the harder ones.
import ./app { App }
import ./keyboard {
  follow_hints, minutes_shown, prompt_after, prompt_on, type_into, watch_replay, winning_keys,
}
import ./storm { TideKind }

test "t goes from ordinary to middling to spring and back, on the same tangle" {
  var app = App.new(:breeze, 1)
  ropes = copy app.work.beach.moorings
  expect minutes_shown(type_into(edit app, "")) == [26, 22]

  var screen = type_into(edit app, "jt")
  expect minutes_shown(screen) == [16, 13] and app.work.beach.moorings == ropes
  expect screen.contains("Middling tide") and screen.contains("minute 0")

  // z brings back whichever tide was last left past minute 0.
  (keys, kept) = each(("t", [25, 21]), ("jt", [15, 12]))
  screen = type_into(edit app, keys)
  expect minutes_shown(screen) == [6, 5] and app.work.beach.moorings == ropes
  expect screen.contains("Spring tide") and screen.contains("minute 0")

  expect minutes_shown(type_into(edit app, "t")) == [26, 22]
  expect minutes_shown(type_into(edit app, "z")) == kept
}

test "a beach can be saved on the spring tide that t led to, and Enter keeps to that tide" {
  var app = App.new(:breeze, 1)
  var screen = type_into(edit app, "jtjt uop jc")
  expect screen.contains("Petrel's line is coiled") and screen.contains("minute 5")
  expect app.work.beach.moorings.fisher == 0
  expect type_into(edit app, "c").contains("in 6 minutes! That matches the old fisher.")

  screen = type_into(edit app, "\r")
  expect screen.contains("Spring tide  Beach 2") and minutes_shown(screen) == [9, 8, 4]
  screen = type_into(edit app, "t")
  expect not screen.contains("Spring") and minutes_shown(screen) == [23, 20, 12]
}

test "r and n keep the tide, and so does Enter after the last beach" {
  kind = each(TideKind.all)
  var app = App.new(:hurricane, 1, kind)
  _ = type_into(edit app, each("jr", "jn", winning_keys(app) + "\r"))
  expect app.work.beach == App.new(:hurricane, app.work.seed, kind).work.beach
    and app.work.tide_kind == kind
}

test "a beach that's saved offers t for the next harder tide, as well as Enter" {
  (tide, ending) = each(
    (TideKind.ordinary, " middling tide."),
    (TideKind.middling, " spring tide."),
    (TideKind.spring, "."),
  )

  var app = App.new(each(:breeze, :hurricane), 1, tide)
  screen = type_into(edit app, winning_keys(app))
  expect prompt_on(screen).contains("Enter") and prompt_on(screen).ends_with(ending)
  expect prompt_on(screen).contains(", or t ") == (tide is not :spring)
}

test "a beach that's saved on the middling tide offers the spring tide, and Enter keeps to middling" {
  var app = App.new(:breeze, 1, :middling)
  var screen = type_into(edit app, "j oupckc")
  expect screen.contains("in 7 minutes! That matches the old fisher.")
  expect screen.contains("or t to try this one on the spring tide.")

  screen = type_into(edit app, "\r")
  expect screen.contains("Middling tide  Beach 2") and minutes_shown(screen) == [16, 14, 8]

  app = App.new(:breeze, 1)
  expect type_into(edit app, "j oupckc").contains("or t to try this one on the middling tide.")
}

test "the middling tide takes a boat when its time is up, and r keeps to that tide" {
  var app = App.new(:near_gale, 1, :middling)
  expect minutes_shown(type_into(edit app, "")) == [19, 17, 12, 7]
  screen = type_into(edit app, "jkjkjkjh")
  expect screen.contains("reached Fulmar's line") and screen.contains("minute 7")
  expect screen.contains("Take back 4 minutes,")
  expect minutes_shown(type_into(edit app, "r")) == [19, 17, 12, 7]
}

test "the replay, the hints and the verdict go by the middling tide" {
  var app = App.new(:hurricane, 2, :middling)
  expect minutes_shown(type_into(edit app, "")) == [54, 52, 49, 42, 32, 21, 13]
  screen = watch_replay(edit app)
  expect screen.contains("has saved every boat") and screen.contains("minute 50")

  expect prompt_after(edit app, "sjjjjh").contains("Take back 2 minutes,")
  _ = type_into(edit app, "zz")
  expect follow_hints(edit app).contains("in 53 minutes! The old fisher needs 50.")
}

test "a tangle that has no way back at halfway can still be saved on the middling tide" {
  var app = App.new(:hurricane, 4, :middling)
  expect minutes_shown(type_into(edit app, "")) == [54, 52, 48, 41, 33, 22, 11]
  expect follow_hints(edit app).contains("That matches the old fisher.")
}
