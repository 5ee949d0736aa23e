import ./playing { Crossings, played, tide_from }
import ./way_model { finish_by, first_tide_with_a_way, middling_floods_for }

fn spring_floods(level: Level, seed: Seed) -> List<Size> {
  puzzle(level, seed).on_tide(:spring).start.tide.floods_at
}

fn middling_floods(level: Level, seed: Seed) -> List<Size> {
  made = puzzle(level, seed)
  middling_tide(made.start, made.on_tide(:spring).start.tide).floods_at
}

// Four lines with a few crossings, under an ordinary tide that leaves little choice, or none.
fn hurried_beach(crossings: Crossings, spare: [u8; 4]) -> Beach {
  var ropes = played(Moorings.new(4), [:pick_up])
  for (heading, pass) in crossings.first_items(5) {
    ropes.play(:cross(heading, pass)) catch _ {}
  }

  Beach.new(ropes, tide_from(2, spare))
}

// Folds the tangles and tides of a beach's first ten seeds into one number.
fn fingerprint(level: Level) -> Int {
  var numbers = List<Int>()
  for seed in 0..10 {
    made = puzzle(level, Seed(seed))
    numbers += made.start.moorings.crossings.map(crossing => 2 * crossing.gap + Int(crossing.top))
    for kind in TideKind.all {
      numbers += made.on_tide(kind).start.tide.floods_at.map(minute => Int(minute))
    }
  }

  var folded = 0
  for number in numbers { folded = (folded * 131 + number) % 1_000_000_007 }
  folded
}

test "seeds keep the tangles and the three tides that they've always had" {
  set_time_limit(120s)
  expect Level.all.map(level => fingerprint(level))
    == [851482376, 181173375, 453114121, 182137463, 415432586, 403037902, 266395453, 230896920]
}

test spring_floods {
  :breeze, 1           => [6, 5]
  :squall, 1           => [9, 8, 4]
  :gale, 1             => [22, 21, 20, 14, 6]
  :violent, 4294967295 => [35, 34, 33, 32, 24, 14, 8]
  :hurricane, 2        => [44, 43, 42, 36, 28, 18, 12]
}

test "the spring tide is the first of all tides to leave a way back" {
  start = puzzle(each(:breeze, :squall), each(0, 1, 2, 3, 4, 5)).start
  expect tide_at_his_heels(start)?.floods_at == first_tide_with_a_way(start)
}

test "and so under an ordinary tide that leaves little choice, or none" (
  crossings: Crossings,
  spare: [u8; 4],
) {
  start = hurried_beach(crossings, spare)
  expect tide_at_his_heels(start)?.floods_at == first_tide_with_a_way(start)
}

test "on a spring tide, the best way coils each line in its row's last minute" (
  level: Level,
  seed: Seed,
) {
  made = puzzle(level, seed).on_tide(:spring)
  var later = copy made.start
  for move in made.solution {
    if move is :coil { expect later.minutes_left(later.moorings.fisher) == 1 }
    later.play(move)
  }

  expect finish_by(made.start, made.solution) == made.start.tide.floods_at[0]
}

test middling_floods {
  :breeze, 1           => [16, 13]
  :squall, 1           => [16, 14, 8]
  :near_gale, 1        => [19, 17, 12, 7]
  :violent, 4294967295 => [42, 41, 38, 32, 24, 15, 8]
  :hurricane, 2        => [54, 52, 49, 42, 32, 21, 13]
}

test "the middling tide lies between the other two, on the same tangle, and can be beaten" (
  level: Level,
  seed: Seed,
) {
  made = puzzle(level, seed)
  (middling, spring) = (made.on_tide(:middling), made.on_tide(:spring))
  expect middling.start.moorings == made.start.moorings
  expect saves_every_boat(middling.start, middling.solution)
  for row, minute in middling.start.tide.floods_at {
    expect spring.start.tide.floods_at[row] <= minute <= made.start.tide.floods_at[row]
  }
}

test "the water waits where halfway would leave no way back" {
  made = puzzle(:hurricane, 4)
  halfway = halfway_between(made.start.tide, made.on_tide(:spring).start.tide)
  expect halfway.floods_at == [54, 52, 48, 40, 33, 22, 11] and not leaves_a_way(made.start, halfway)
  expect middling_floods(:hurricane, 4) == [54, 52, 48, 41, 33, 22, 11]
}

test "a row that waits can hold up the rows above it" {
  // Halfway is 54, 52, 48, 42, 31, 20, 9.
  expect middling_floods(:hurricane, 109) == [55, 54, 50, 42, 31, 20, 9]
}

test "the model waits for the same minutes" {
  made = puzzle(:storm, 35)
  spring = made.on_tide(:spring).start.tide
  floods_at = middling_floods(:storm, 35)
  expect floods_at != halfway_between(spring, made.start.tide).floods_at
  expect floods_at == middling_floods_for(made.start, spring.floods_at)
}

test "the middling tide agrees with the model, under an ordinary tide that leaves little choice" (
  crossings: Crossings,
  spare: [u8; 4],
) {
  start = hurried_beach(crossings, spare)
  spring = tide_at_his_heels(start) else return
  expect middling_tide(start, spring).floods_at == middling_floods_for(start, spring.floods_at)
}
