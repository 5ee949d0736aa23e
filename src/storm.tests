import ./notation { crossings_of }
import ./pull

test "reversing any storm saves every boat" (level: Level, seed: Seed) {
  made = puzzle(level, seed)
  var played = copy made.start
  for move in made.solution { played.play(move) }
  expect played.moorings.is_coiled == List.filled(level.lines, true)
}

test "every line starts out caught, in a tangle that's already tight" (level: Level, seed: Seed) {
  ropes = puzzle(level, seed).start.moorings
  expect ropes.crossings.size == [2, 4, 6, 8, 11, 14, 17, 21][Int(level)]
  expect pull.tightened(ropes.crossings) == ropes.crossings
  for row in 0..level.lines { expect not ropes.is_clear(row) }
}

test "a seed repeats its puzzle, and another gives another" {
  expect puzzle(:hurricane, 7).start == puzzle(:hurricane, 7).start
  expect puzzle(:hurricane, 7).start != puzzle(:hurricane, 8).start
}

test "a seed that a player has noted still gives the same beach" {
  start = puzzle(:hurricane, 1).start
  expect start.moorings.crossings
    == crossings_of("0^ 0^ 1^ 1^ 0v 2^ 1^ 2^ 1^ 3^ 2^ 1v 0v 4^ 3^ 2^ 1v 5^ 5^ 5^ 4^")
  expect start.tide.floods_at == [64, 62, 57, 47, 36, 25, 14]
}

test "when every draw is too wide, a gentle storm blows instead" {
  var rng = random.new(7)  // Its first hurricane takes 17 columns.
  gentle = narrow_storm(:hurricane, 1, edit rng)
  expect gentle.moorings.rows() == 7
  expect gentle.moorings.crossings == crossings_of("0^ 0^ 1^ 1^ 2^ 2^ 3^ 3^ 4^ 4^ 5^ 5^")

  start = Beach.new(gentle.moorings, ordinary_tide(gentle.solution, :hurricane))
  expect saves_every_boat(start, gentle.solution)
}

test "moves that are unfinished, illegal or late don't count as saving every boat" {
  made = puzzle(:hurricane, 1)
  dawdling: List<Move> = [:walk(:down), :walk(:up)]
  expect not saves_every_boat(made.start, made.solution[..made.solution.size - 1])
  expect not saves_every_boat(made.start, [Move.walk(:up)] + made.solution)
  expect not saves_every_boat(made.start, dawdling + made.solution)
}

// A player who reads every crossing rightly, and differs only in what they do first.
data Habit { works_from: Heading, pulls_each_time: Bool }

fn go_to(edit played: Beach, row: Int) {
  if played.moorings.is_carrying and played.moorings.fisher != row { played.play(:put_down) }
  while played.moorings.fisher != row {
    played.play(:walk(if played.moorings.fisher < row { :down } else { :up }))
  }
}

fn work(edit played: Beach, habit: Habit) {
  while played.outcome() is :unfinished {
    tight = pull.tightened(played.moorings.crossings)
    lowest = Row(played.moorings.is_coiled.find_last_where(is_coiled => not is_coiled) else return)
    if not tight.any(crossing => crossing.touches(lowest)) {
      if not played.moorings.is_clear(lowest) { played.play(:pull) }
      go_to(edit played, lowest)
      played.play(:coil)
      continue
    }

    var outermost = List<Crossing>()
    for at, crossing in tight {
      if tight[at + 1..].all(later => (later.gap - crossing.gap).abs() >= 2) {
        outermost.push(crossing)
      }
    }

    outermost.sort_by(crossing => if habit.works_from is :up {
      crossing.gap
    } else {
      -crossing.gap
    })

    target = outermost[0]
    heading: Heading = if played.moorings.fisher <= target.gap { :down } else { :up }
    go_to(edit played, if heading is :down { target.gap } else { target.gap + 1 })
    if not played.moorings.is_carrying { played.play(:pick_up) }
    played.play(:cross(heading, if target.top == heading { :under } else { :over }))
    if habit.pulls_each_time { played.play(:pull) }
  }
}

// Returns how many of a hundred beaches the habit saves.
fn wins(level: Level, habit: Habit) -> Int {
  var count = 0
  for seed in 0..100 {
    var played = puzzle(level, Seed(seed)).start
    work(edit played, habit) catch :beach_is_over {}
    if played.outcome() is :saved { count += 1 }
  }

  count
}

test "a player who starts at the waterline wins without knowing the storm's moves" {
  expect wins(each(Level.all), Habit { works_from: :down, pulls_each_time: false }) >= 95
}

test "the order of work matters: starting at the top loses the later beaches" {
  expect wins(:gale, Habit { works_from: :up, pulls_each_time: true }) <= 50
  expect wins(each(:storm, :violent, :hurricane), Habit { works_from: :up, pulls_each_time: false })
    <= 30
}

test "the first beaches leave time to work in any order, and to pull after every crossing" {
  expect wins(each(:breeze, :squall), Habit {
    works_from: each(Heading.all),
    pulls_each_time: true,
  }) == 100
}
