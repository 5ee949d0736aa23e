import ./playing { played, straight_beach }

test "a line that's coiled in its row's last minute is saved" {
  expect played(straight_beach([4, 2]), [:walk(:down), :coil, :coil]).outcome() is :saved
}

test "a minute later, its boat is adrift and nothing more can be done" {
  var beach = played(straight_beach([9, 2]), [:coil, :walk(:down)])
  expect beach.outcome() == :adrift(1)
  expect beach.play(:coil) fails :beach_is_over
}

test "picking up and putting down are free, and so is a move that's refused" {
  var beach = played(straight_beach([2, 1]), [:pick_up, :put_down, :pick_up])
  expect beach.play(:pull) fails :nothing_slides
  expect beach.minute == 0 and beach.minutes_left(1) == 1
}

test "the water chases the fisher up the beach, and can't be walked into" {
  var beach = played(straight_beach([9, 2]), [:walk(:down), :coil])
  expect beach.is_flooded(1) and not beach.is_flooded(0)
  expect beach.moorings.fisher == 0 and beach.minute == 2
  expect beach.play(:walk(:down)) fails :in_the_water
}

test "whatever is played, the fisher works on dry sand" (moves: List<Move>) {
  var beach =
    played(straight_beach([14, 13, 5, 4]), [:walk(:down), :walk(:down), :walk(:down), :coil])
  for move in moves {
    beach.play(move) catch _ {}
    if beach.outcome() is :unfinished { expect not beach.is_flooded(beach.moorings.fisher) }
  }
}

test "far from the water, moves do what they would with no tide, until the beach is saved" (
  moves: List<Move>,
) {
  var beach = straight_beach([moves.size + 3, moves.size + 2, moves.size + 1])
  var ropes = Moorings.new(3)
  for move in moves {
    beach.play(move) catch _ {}
    if ropes.is_coiled.has(false) {
      ropes.play(move) catch _ {}
    }

    expect beach.moorings == ropes
  }
}

test "a flood is only ever brought forward, and never as far as the row below's" {
  var beach = straight_beach([9, 4])
  expect not beach.hasten_flood(0, each(4, 10)) and beach.tide.floods_at == [9, 4]
  expect beach.hasten_flood(0, 5) and beach.tide.floods_at == [5, 4]
  expect beach.hasten_flood(1, 1) and beach.tide.floods_at == [5, 1]
}
