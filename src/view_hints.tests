// Asking for hints from the keyboard, and doing what they say.
import ./app { App }
import ./keyboard { follow_hints, keys_for_hint, minutes_shown, prompt_after, type_into }

test "he says to pull, to coil, and that there's nothing left to do" {
  var app = App.new(:breeze, 1)
  expect prompt_after(edit app, "j ouh") == "The old fisher says: pull tight."
  expect prompt_after(edit app, "ph") == "The old fisher says: coil Petrel's line."
  screen = type_into(edit app, "ckch")
  expect screen.contains("there's nothing left to do") and screen.contains("Every line is coiled")
}

test "following the hints from minute 0 matches the old fisher" {
  var app = App.new(:hurricane, 2)
  expect follow_hints(edit app).contains("in 49 minutes! That matches the old fisher.")
}

test "a crossing on the wrong side is undone by hand, if there's time" {
  var app = App.new(:breeze, 1)
  expect type_into(edit app, " oh").contains("minute 1")
  expect follow_hints(edit app).contains("in 9 minutes")
  expect prompt_after(edit app, "tt oh").contains("Take back 1 minute,")
}

test "a walk that the ordinary tide forgives has to be taken back on the spring tide" {
  var app = App.new(:hurricane, 2, :spring)
  expect prompt_after(edit app, "jjjjh").contains("no way from here. Take back 4 minutes,")
  _ = type_into(edit app, "tjjjj")
  expect follow_hints(edit app).contains("in 57 minutes")
}

test "he sees that a boat will be lost before it is" {
  var app = App.new(:gale, 1, :spring)
  expect minutes_shown(type_into(edit app, "")) == [22, 21, 20, 14, 6]
  expect prompt_after(edit app, "jj jujopch").starts_with("The old fisher says: ")
  expect app.work.beach.minute == 6
  expect prompt_after(edit app, "k ku j jopch").contains("Take back 4 minutes")
  expect app.work.beach.minute == 12 and app.work.beach.outcome() is :unfinished
  _ = type_into(edit app, "zzzz")
  expect follow_hints(edit app).contains("in 22 minutes")
}

test "with a boat adrift, he gives the fewest minutes to take back" {
  var app = App.new(:near_gale, 1)
  screen = type_into(edit app, "jkjkjkjkjh")
  expect screen.contains("reached Fulmar's line") and screen.contains("minute 9")
  expect screen.contains("no way from here. Take back 4 minutes,")

  _ = type_into(edit app, "zzzz")
  while not app.work.beach.moorings.is_coiled[3] {
    hint = prompt_after(edit app, "h")
    _ = type_into(edit app, keys_for_hint(app, hint))
  }

  expect app.work.beach.minute == 9 and follow_hints(edit app).contains("in 20 minutes")
}

test "a hint doesn't count on the kept beach" {
  var app = App.new(:breeze, 1, :spring)
  expect prompt_after(edit app, " ur oh").contains("Take back 1 minute,")
  expect prompt_after(edit app, "zh").starts_with("The old fisher says: ")
}

test "a hint to carry a line is still there once its end is in hand" {
  var app = App.new(:breeze, 1)
  for key in ["h", " ", " ", " "] {
    expect prompt_after(edit app, key)
      == "The old fisher says: carry Puffin's line down, under Petrel's."
  }

  screen = type_into(edit app, "u")
  expect screen.contains("minute 1") and not screen.contains("old fisher")
}

test "a hint stays until the next move that takes time, taking back or fresh start" {
  var app = App.new(:squall, 1)
  hint = prompt_after(edit app, " oh")
  expect hint.starts_with("The old fisher")

  // These ask again, put down, pick up, turn, are refused, and visit the help and the replay.
  expect prompt_after(edit app, each("h", "  ", "k", "c", "\r", "??", "ss")) == hint
  expect not prompt_after(edit app, each(" k", "o", "z", "r", "n", "t")).contains("old fisher")
}
