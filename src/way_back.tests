import random
import ./moorings { Moorings }
import ./playing { Crossings, played, straight_beach, tide_from }
import ./storm { Level, Seed }
import ./way_model { finish_by, soonest_finish }

// Expects a way back just if the model has one, and one that's as quick.
fn check_against_model(start: Beach) {
  if best_way(start) is some(way) {
    expect finish_by(start, way) is some(minute) and soonest_finish(start) == minute
  } else {
    expect soonest_finish(start) is none
  }
}

test "the best way is a way back, and no slower than the storm's reversal" (
  level: Level,
  seed: Seed,
) {
  made = storm.puzzle(level, seed)
  way = best_way(made.start) else panic("there's no way back")
  expect finish_by(made.start, way) is some(best)
    and finish_by(made.start, made.solution) is some(reversed)
    and best <= reversed
}

test "no way back is quicker from minute 0" {
  check_against_model(storm.puzzle(each(Level.all[..5]), each(0, 1, 2)).start)
}

test "the hurricane of seed 2 takes 49 minutes" {
  start = storm.puzzle(:hurricane, 2).start
  expect best_way(start) is some(way) and finish_by(start, way) == 49
}

// Plays some of the best way, with crossings and other moves thrown in at random.
fn blundered(start: Beach, edit rng: random.Rng) -> Beach {
  var later = copy start
  for _ in 0..rng.below(6) {
    if best_way(later) is some(way) { later = played(later, way.first_items(rng.below(5))) }
    later.play(if rng.chance(0.8) { :pick_up } else { :put_down }) catch _ {}
    later.play(timed_moves[rng.below(timed_moves.size)]) catch _ {}
  }

  later
}

test "after mistakes, there's a way back just when the model has one, and it's as quick" {
  level = each(Level.all[..4])
  var rng = random.new(Int(level))
  for seed in 0..40 {
    check_against_model(blundered(storm.puzzle(level, Seed(seed)).start, edit rng))
  }
}

test "and so with any tangle that's left unpulled, under any tide" (
  crossings: Crossings,
  spare: [u8; 4],
) {
  var start = played(Beach.new(Moorings.new(4), tide_from(crossings.size + 1, spare)), [:pick_up])
  for (heading, pass) in crossings {
    start.play(:cross(heading, pass)) catch _ {}
  }

  check_against_model(start)
}

test "the free step out of a flooded row can be what saves the beach" {
  expect best_way(straight_beach([3, 2])) == [:walk(:down), :coil, :coil]
  expect best_way(straight_beach([5, 4, 3]))?.size == 5
  expect best_way(straight_beach([6, 5, 4]))?.size == 6
}

test "lines that were coiled out of turn are walked past" {
  start = played(straight_beach([30, 20, 10]), [:walk(:down), :coil])
  expect best_way(start) == [:walk(:down), :coil, :walk(:up), :walk(:up), :coil]
}

test "a saved beach needs no moves, and a lost one has no way back" {
  start = straight_beach([9, 2])
  expect best_way(played(start, [:walk(:down), :coil, :coil])) == []
  expect best_way(played(start, [:coil, :walk(:down)])) is none
}
