import random

type Step =
  | play(Move)
  | take_back
  | take_back_all
  | restart
  | new_storm
  | switch_tide
  | win_and_go_on
  | ask_for_hint
  | start_replay
  | advance_replay
  | stop_replay

// A beach as the player knows it, with the ones that taking back would give.
data ModelWork { level: Level, seed: Seed, tide: TideKind, now: Beach, earlier: List<Beach> }

fn ModelWork.new(level: Level, seed: Seed, tide: TideKind) -> ModelWork {
  ModelWork { level, seed, tide, now: storm.puzzle(level, seed).on_tide(tide).start, earlier: [] }
}

type Model { work: ModelWork, kept: ModelWork? = none }

fn Model.play(edit self, move: Move) {
  before = copy @work.now
  @work.now.play(move) catch _ { return }
  if move is not :pick_up | :put_down { @work.earlier.push(before) }
}

fn Model.take_back(edit self) {
  if @work.earlier.pop() is some(before) {
    @work.now = before
  } else if @kept.take() is some(kept) {
    @work = kept
  }
}

fn Model.start_afresh(edit self, seed: Seed, tide: TideKind) {
  if @work.now.minute > 0 { @kept = @work }
  @work = ModelWork.new(@work.level, seed, tide)
}

fn check_against_model(level: Level, steps: [Step]) {
  var app = App.new(level, 1), model = Model { work: ModelWork.new(level, 1, :ordinary) }
  for step in steps {
    (seed, tide) = (model.work.seed, model.work.tide)
    match step {
      :play(move) => {
        app.play(move)
        model.play(move)
      }
      :take_back => {
        app.take_back()
        model.take_back()
      }
      :take_back_all => for _ in 0..=app.work.beach.minute {
        app.take_back()
        model.take_back()
      }
      :restart => {
        app.restart()
        model.start_afresh(seed, tide)
      }
      :new_storm => {
        app.new_storm()
        model.start_afresh(seed + 1, tide)
      }
      :switch_tide => {
        app.switch_tide()
        model.start_afresh(seed, TideKind.all[(Int(tide) + 1) % 3])
      }
      :win_and_go_on => {
        app.restart()
        for move in copy app.work.puzzle.solution { app.play(move) }
        app.go_on()
        next = Level.all.get(Int(model.work.level) + 1)
        model = Model {
          work: ModelWork.new(
            next else :hurricane,
            if next is none { seed + 1 } else { seed },
            tide,
          ),
        }
      }
      :ask_for_hint => app.ask_for_hint()
      :start_replay => app.start_replay()
      :advance_replay => app.advance_replay()
      :stop_replay => app.stop_replay()
    }

    expect model.work == ModelWork {
      level: app.work.level,
      seed: app.work.seed,
      tide: app.work.tide_kind,
      now: app.work.beach,
      earlier: app.work.past,
    }
  }
}

// Each fresh start on a late beach takes a search for its tide, so these games are short.
type Steps = List<Step> where it.size <= 32

test "the game agrees with a plain list of beaches, and one that's kept" (
  level: Level,
  steps: Steps,
) {
  set_time_limit(120s)
  check_against_model(level, steps)
}

// Leaves out the fresh starts, except at every sixteenth step.
fn seldom_afresh(steps: [Step]) -> List<Step> {
  var left = List<Step>()
  for at, step in steps {
    if at % 16 == 0 or step is not :restart | :new_storm | :switch_tide | :win_and_go_on {
      left.push(step)
    }
  }

  left
}

test "and so in a game of any length that seldom starts afresh" (level: Level, steps: List<Step>) {
  set_time_limit(120s)
  check_against_model(level, seldom_afresh(steps))
}

// Steps that are drawn evenly seldom leave a beach past minute 0 and then take back as far as it.
const likely_steps: [Step] = [
  :play(:walk(:down)),
  :play(:walk(:down)),
  :play(:pick_up),
  :play(:cross(:down, :under)),
  :play(:cross(:up, :over)),
  :play(:pull),
  :take_back,
  :take_back,
  :take_back_all,
  :restart,
  :new_storm,
  :switch_tide,
  :win_and_go_on,
  :ask_for_hint,
]

fn drawn_steps(choices: [Step], count: Size, edit rng: random.Rng) -> List<Step> {
  List.filled_by(count, _ => choices[rng.below(choices.size)])
}

test "and so when the player often starts afresh and takes back" {
  var rng = random.new(1)
  for _ in 0..100 {
    check_against_model(:breeze, drawn_steps(likely_steps, 25, edit rng))
  }
}

// Nor do they get far into a beach, since they take back more often than they move.
test "and so for 512 steps that are mostly moves, on every beach" {
  set_time_limit(120s)
  level = each(Level.all)
  var moves: List<Step> = [
    :play(:pick_up),
    :play(:put_down),
    :play(:pull),
    :play(:coil),
    :take_back,
  ]
  for heading in Heading.all {
    moves += [:play(:walk(heading)), :play(:cross(heading, :over)), :play(:cross(heading, :under))]
  }

  var rng = random.new(Int(level)), steps = List<Step>()
  for _ in 0..16 {
    steps += drawn_steps(moves, 30, edit rng) + drawn_steps(likely_steps, 2, edit rng)
  }

  check_against_model(level, steps)
}

test "taking back a crossing puts the end back in hand, even if it was put down since" {
  var app = App.new(:squall, 1)
  app.pick_up_or_put_down()
  holding = copy app.work.beach
  app.cross(:over)
  app.pick_up_or_put_down()
  app.take_back()
  expect app.work.beach == holding
}
