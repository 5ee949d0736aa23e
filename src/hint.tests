// The rules that hints must keep, tried on the game's own state.
import random
import ./app { App }
import ./storm { Level, Seed, TideKind }
import ./way_model { soonest_finish }

fn ask(edit app: App) -> Hint {
  app.ask_for_hint()
  app.hint else panic("he said nothing")
}

// Picks up or puts down an end first, if the move needs it.
fn make(edit app: App, move: Move) {
  if move is :cross(_, _) and not app.work.beach.moorings.is_carrying { app.play(:pick_up) }
  if move is :walk(_) and app.work.beach.moorings.is_carrying { app.play(:put_down) }
  app.play(move)
}

// Does what each hint says, and expects that to save the beach, with taking back only at first.
fn follow_hints(edit app: App) {
  if ask(edit app) is :take_back(minutes) {
    for _ in 0..minutes { app.take_back() }
  }

  while ask(edit app) is :next(move) {
    minute = app.work.beach.minute
    make(edit app, move)
    expect app.work.beach.minute == minute + 1
  }

  expect app.hint is :nothing_left and app.work.beach.outcome() is :saved
}

// Mostly crossings, which are seldom pulled, so that a pull has more to free than was undone.
const blunders: [Move] = [
  :cross(:down, :over),
  :cross(:down, :under),
  :cross(:up, :over),
  :cross(:up, :under),
  :cross(:down, :over),
  :cross(:down, :under),
  :cross(:up, :over),
  :cross(:up, :under),
  :walk(:down),
  :walk(:up),
  :pull,
  :coil,
]

// A player who follows some hints and makes some moves of their own, even to the loss of a boat.
fn wandered(level: Level, seed: Seed, tide: TideKind) -> App {
  var app = App.new(level, seed, tide), rng = random.new(Int(seed))
  for _ in 0..rng.below(4) {
    way = best_way(app.work.beach) else []
    for move in way.first_items(rng.below(12)) { app.play(move) }
    for _ in 0..rng.below(6) { make(edit app, blunders[rng.below(blunders.size)]) }
  }

  app
}

test "wherever the player is, following the hints saves every boat" (
  level: Level,
  seed: Seed,
  tide: TideKind,
) {
  var app = wandered(level, seed, tide)
  follow_hints(edit app)
}

test "he takes back to the latest minute that has a way, and finishes soonest from there" {
  (level, tide) = (each(Level.all[..4]), each(TideKind.all))
  for seed in 0..15 {
    var app = wandered(level, Seed(seed), tide), model = copy app
    while soonest_finish(model.work.beach) is none { model.take_back() }
    minutes = app.work.beach.minute - model.work.beach.minute
    expect (ask(edit app) == :take_back(minutes)) == (minutes > 0)

    follow_hints(edit app)
    expect app.work.beach.minute == soonest_finish(model.work.beach)
  }
}

test "following the hints from minute 0 takes as long as the replay" {
  var app = App.new(each(Level.all), 2, each(TideKind.all))
  follow_hints(edit app)
  expect app.work.beach.minute == app.work.puzzle.solution.sum(move => minutes_for(move))
}

test "a hint that outlasts picking up or putting down is the one that he'd give afresh" (
  level: Level,
  seed: Seed,
  tide: TideKind,
) {
  var app = wandered(level, seed, tide)
  given = ask(edit app)
  app.pick_up_or_put_down()
  expect app.hint == given
  expect ask(edit app) == given
}
