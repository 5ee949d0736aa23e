import random
import ./moorings { Moorings }
import ./playing { played, straight_beach }
import ./storm { Level, Seed }
import ./tangle { Heading, Pass }
import ./way_model { finish_by, first_tide_with_a_way, middling_floods_for, soonest_finish }

// Expects a way back just if the model has one, and one that's as quick.
fn check_against_model(start: Beach) {
  if best_way(start) is some(way) {
    expect finish_by(start, way) is some(minute) and soonest_finish(start) == minute
  } else {
    expect soonest_finish(start) is none
  }
}

test "the best way is a way back, and no slower than the storm's reversal" (
  level: Level,
  seed: Seed,
) {
  made = storm.puzzle(level, seed)
  way = best_way(made.start) else panic("there's no way back")
  expect finish_by(made.start, way) is some(best)
    and finish_by(made.start, made.solution) is some(reversed)
    and best <= reversed
}

test "no way back is quicker from minute 0" {
  check_against_model(storm.puzzle(each(Level.all[..5]), each(0, 1, 2)).start)
}

test "the hurricane of seed 2 takes 49 minutes" {
  start = storm.puzzle(:hurricane, 2).start
  expect best_way(start) is some(way) and finish_by(start, way) == 49
}

// Plays some of the best way, with crossings and other moves thrown in at random.
fn blundered(start: Beach, edit rng: random.Rng) -> Beach {
  var later = copy start
  for _ in 0..rng.below(6) {
    if best_way(later) is some(way) { later = played(later, way.first_items(rng.below(5))) }
    later.play(if rng.chance(0.8) { :pick_up } else { :put_down }) catch _ {}
    later.play(timed_moves[rng.below(timed_moves.size)]) catch _ {}
  }

  later
}

test "after mistakes, there's a way back just when the model has one, and it's as quick" {
  level = each(Level.all[..4])
  var rng = random.new(Int(level))
  for seed in 0..40 {
    check_against_model(blundered(storm.puzzle(level, Seed(seed)).start, edit rng))
  }
}

type Crossings = List<(Heading, Pass)> where it.size <= 7

fn tide_from(soonest: Size, spare: [u8; 4]) -> Tide {
  var floods_at: List<Size> = [soonest + spare[3] % 8]
  for row in 0..3 { floods_at.insert(0, floods_at[0] + 1 + spare[row] % 4) }
  Tide.new(floods_at)
}

test "and so with any tangle that's left unpulled, under any tide" (
  crossings: Crossings,
  spare: [u8; 4],
) {
  var start = played(Beach.new(Moorings.new(4), tide_from(crossings.size + 1, spare)), [:pick_up])
  for (heading, pass) in crossings {
    start.play(:cross(heading, pass)) catch _ {}
  }

  check_against_model(start)
}

test "the free step out of a flooded row can be what saves the beach" {
  expect best_way(straight_beach([3, 2])) == [:walk(:down), :coil, :coil]
  expect best_way(straight_beach([5, 4, 3]))?.size == 5
  expect best_way(straight_beach([6, 5, 4]))?.size == 6
}

test "lines that were coiled out of turn are walked past" {
  start = played(straight_beach([30, 20, 10]), [:walk(:down), :coil])
  expect best_way(start) == [:walk(:down), :coil, :walk(:up), :walk(:up), :coil]
}

test "a saved beach needs no moves, and a lost one has no way back" {
  start = straight_beach([9, 2])
  expect best_way(played(start, [:walk(:down), :coil, :coil])) == []
  expect best_way(played(start, [:coil, :walk(:down)])) is none
}

fn spring_floods(level: Level, seed: Seed) -> List<Size> {
  storm.puzzle(level, seed).on_tide(:spring).start.tide.floods_at
}

test spring_floods {
  :breeze, 1           => [6, 5]
  :squall, 1           => [9, 8, 4]
  :gale, 1             => [22, 21, 20, 14, 6]
  :violent, 4294967295 => [35, 34, 33, 32, 24, 14, 8]
  :hurricane, 2        => [44, 43, 42, 36, 28, 18, 12]
}

test "the spring tide is the first of all tides to leave a way back" {
  start = storm.puzzle(each(:breeze, :squall), each(0, 1, 2, 3, 4, 5)).start
  expect spring_tide(start)?.floods_at == first_tide_with_a_way(start)
}

// Four lines with a few crossings, under an ordinary tide that leaves little choice, or none.
fn hurried_beach(crossings: Crossings, spare: [u8; 4]) -> Beach {
  var ropes = played(Moorings.new(4), [:pick_up])
  for (heading, pass) in crossings.first_items(5) {
    ropes.play(:cross(heading, pass)) catch _ {}
  }

  Beach.new(ropes, tide_from(2, spare))
}

test "and so under an ordinary tide that leaves little choice, or none" (
  crossings: Crossings,
  spare: [u8; 4],
) {
  start = hurried_beach(crossings, spare)
  expect spring_tide(start)?.floods_at == first_tide_with_a_way(start)
}

test "on a spring tide, the best way coils each line in its row's last minute" (
  level: Level,
  seed: Seed,
) {
  made = storm.puzzle(level, seed).on_tide(:spring)
  var later = copy made.start
  for move in made.solution {
    if move is :coil { expect later.minutes_left(later.moorings.fisher) == 1 }
    later.play(move)
  }

  expect finish_by(made.start, made.solution) == made.start.tide.floods_at[0]
}

fn middling_floods(level: Level, seed: Seed) -> List<Size> {
  made = storm.puzzle(level, seed)
  middling_tide(made.start, made.on_tide(:spring).start.tide).floods_at
}

test middling_floods {
  :breeze, 1           => [16, 13]
  :squall, 1           => [16, 14, 8]
  :near_gale, 1        => [19, 17, 12, 7]
  :violent, 4294967295 => [42, 41, 38, 32, 24, 15, 8]
  :hurricane, 2        => [54, 52, 49, 42, 32, 21, 13]
}

test "the water waits where halfway would leave no way back" {
  made = storm.puzzle(:hurricane, 4)
  halfway = made.start.tide.halfway_to(made.on_tide(:spring).start.tide)
  expect halfway.floods_at == [54, 52, 48, 40, 33, 22, 11] and not leaves_a_way(made.start, halfway)
  expect middling_floods(:hurricane, 4) == [54, 52, 48, 41, 33, 22, 11]
}

test "a row that waits can hold up the rows above it" {
  // Halfway is 54, 52, 48, 42, 31, 20, 9.
  expect middling_floods(:hurricane, 109) == [55, 54, 50, 42, 31, 20, 9]
}

test "the model waits for the same minutes" {
  made = storm.puzzle(:storm, 35)
  spring = made.on_tide(:spring).start.tide
  floods_at = middling_floods(:storm, 35)
  expect floods_at != spring.halfway_to(made.start.tide).floods_at
  expect floods_at == middling_floods_for(made.start, spring.floods_at)
}

test "the middling tide agrees with the model, under an ordinary tide that leaves little choice" (
  crossings: Crossings,
  spare: [u8; 4],
) {
  start = hurried_beach(crossings, spare)
  spring = spring_tide(start) else return
  expect middling_tide(start, spring).floods_at == middling_floods_for(start, spring.floods_at)
}
