// Which column of the picture each crossing is drawn in, and so how wide a tangle is.
import ./slack { are_opposite, has_loose_loop, share_a_row }
import ./tangle { Crossing, max_lines }

// Returns the column that each crossing lies in, when all are pushed as near the boats as they go.
pub fn columns(crossings: [Crossing]) -> List<Size> {
  claim is_laid_out(crossings, result)
  claim every column in result { column < crossings.size }

  var first_free: [Size; max_lines] = [0; max_lines], found = List<Size>()
  for at, crossing in crossings {
    invariant every done in 0..at {
      found[done] < first_free[crossings[done].gap]
        and found[done] < first_free[crossings[done].gap + 1]
    }

    column = max(first_free[crossing.gap], first_free[crossing.gap + 1])
    found.push(column)
    first_free[crossing.gap] = column + 1
    first_free[crossing.gap + 1] = column + 1
  }

  found
}

pub fn column_count(crossings: [Crossing]) -> Size {
  claim every column in columns(crossings) { column < result }
  claim result <= crossings.size

  if columns(crossings).max() is some(last) { last + 1 } else { 0 }
}

// Along each row, the picture has the crossings in the order that the lines meet them.
spec fn is_laid_out(crossings: [Crossing], column_of: [Size]) -> Bool {
  column_of.size == crossings.size and every later in 0..crossings.size {
    every earlier in 0..later {
      if share_a_row(crossings[earlier], crossings[later]) { column_of[earlier] < column_of[later] }
    }
  }
}

// A loop that the player can see is one that a pull finds. That's two opposite crossings with
// nothing drawn between them in either of their rows, wherever they are in the list.
pub proof fn visible_loop_is_loose(crossings: [Crossing], left: Size, right: Size) {
  require left < crossings.size, right < crossings.size
  require are_opposite(crossings[left], crossings[right])

  spec column_of = columns(crossings)
  spec is_side_by_side = column_of[left] < column_of[right] and every other in 0..crossings.size {
    if column_of[left] < column_of[other] < column_of[right] {
      not share_a_row(crossings[other], crossings[right])
    }
  }

  claim if is_side_by_side { has_loose_loop(crossings) }
}
