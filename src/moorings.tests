import ./notation { crossings_of }
import ./playing { played }

test "the carried line lies on top after over, and beneath after under" {
  expect played(Moorings.new(3), [:pick_up, :cross(:down, :over), :cross(:down, :under)]).crossings
    == crossings_of("0v 1^")
  expect played(Moorings.new(3), [:walk(:down), :pick_up, :cross(:up, :over)]).crossings
    == crossings_of("0^")
  expect played(Moorings.new(3), [:walk(:down), :pick_up, :cross(:up, :under)]).crossings
    == crossings_of("0v")
}

test "a crossing is undone by carrying the top line back over, or the other back under" {
  var moorings = played(Moorings.new(2), [:pick_up, :cross(:down, :over)])
  undoing: List<List<Move>> = [
    [:cross(:up, :over)],
    [:put_down, :walk(:up), :pick_up, :cross(:down, :under)],
  ]
  for move in undoing[each(0, 1)] { moorings.play(move) }
  expect moorings.play(:coil) fails :still_crossed
  moorings.play(:pull)
  moorings.play(:coil)
  expect moorings.is_coiled[moorings.fisher] and not moorings.is_carrying
}

test "coming back on the wrong side hooks the lines together" {
  expect played(Moorings.new(2), [
    :pick_up,
    :cross(:down, :over),
    :cross(:up, :under),
    :pull,
  ]) fails :nothing_slides
}

test "a clear line can be coiled while others are tangled" {
  moorings =
    played(Moorings.new(3), [:pick_up, :cross(:down, :over), :put_down, :walk(:down), :coil])
  expect moorings.is_coiled == [false, false, true]
}

test "each refusal says what's wrong" {
  expect played(Moorings.new(2), [:walk(:up)]) fails :off_the_beach
  expect played(Moorings.new(2), [:walk(:down), :walk(:down)]) fails :off_the_beach
  expect played(Moorings.new(2), [:pick_up, :walk(:down)]) fails :hands_full
  expect played(Moorings.new(2), [:cross(:down, :over)]) fails :hands_empty
  expect played(Moorings.new(2), [:put_down]) fails :hands_empty
  expect played(Moorings.new(2), [:coil, :pick_up]) fails :no_line_here
  expect played(Moorings.new(2), [:coil, :coil]) fails :no_line_here
  expect played(Moorings.new(2), [:pick_up, :cross(:up, :over)]) fails :no_line_to_cross
  expect played(Moorings.new(2), [
    :coil,
    :walk(:down),
    :pick_up,
    :cross(:up, :over),
  ]) fails :no_line_to_cross
}

test "the fisher keeps hold of the same line through every crossing and pull" (
  lines: LineCount,
  moves: List<Move>,
) {
  var moorings = Moorings.new(lines)
  for move in moves {
    before = copy moorings
    moorings.play(move) catch _ { continue }
    if before.is_carrying and moorings.is_carrying {
      expect tangle.line_ending_in(moorings.crossings, moorings.fisher)
        == tangle.line_ending_in(before.crossings, before.fisher)
    }
  }
}

test "a line that's carried out over two others, and back over them once they're twisted, coils" {
  out: List<Move> = [:pick_up, :cross(:down, :over), :cross(:down, :over), :put_down, :walk(:up)]
  twist: List<Move> = [:pick_up, :cross(:up, :under), :cross(:down, :over), :cross(:up, :under)]
  to_end: List<Move> = [:put_down, :walk(:down), :walk(:down)]
  back: List<Move> = [:pick_up, :cross(:up, :over), :cross(:up, :over)]
  moorings = played(Moorings.new(3), out + twist + to_end + back + [Move.pull, :coil])
  expect moorings.is_coiled == [true, false, false]
  expect moorings.crossings == crossings_of("1v 1v 1v")
}
