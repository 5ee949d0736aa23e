import random
import ./moorings { Move }
import ./playing { played, straight_beach }
import ./storm { Level, Seed }

const three_rows = straight_beach([20, 5, 4])

fn painted(beach: Beach, size: (Int, Int)) -> Text {
  var frame = Frame.new(size)
  paint(edit frame, Scene { beach, facing: none, min_columns: storm.max_columns, swell: 0 })
  frame.text()
}

fn line_of(boat: Str, text: Str) -> Text {
  text.lines().first_where(line => line.contains(boat)) else panic("{boat} isn't shown")
}

test "each row shows its boat, its end and the minutes that it has left" {
  text = painted(played(three_rows, [:walk(:down)]), (40, 9))
  expect line_of("Puffin", text) == " ◥ Puffin ◤──────────────────●      19m"
  expect line_of("Petrel", text) == " ◥ Petrel ◤──────────────────●  ☺    4m"
}

test "the sea covers a row just when its time runs out" {
  moves: List<Move> = [:walk(:down), :walk(:down), :coil, :walk(:up), :walk(:up)]
  expect ground_at(played(three_rows, moves[..3]), 4) is :wet_sand
  expect ground_at(played(three_rows, moves[..4]), 4) is :sea
    and ground_at(played(three_rows, moves[..4]), 2) is :wet_sand
  expect ground_at(played(three_rows, moves), 2) is :sea
    and ground_at(played(three_rows, moves), 0) is :sand

  text = painted(played(three_rows, moves), (40, 9))
  expect line_of("Eider", text).contains("(@)") and line_of("Petrel", text).contains("lost")
}

test "the surf comes up beside the lowest row when that has five minutes left" {
  start = straight_beach([20, 6])
  expect ground_at(start, 3) is :sand and ground_at(start, 4) is :surf
  expect ground_at(played(start, [:walk(:down)]), 3) is :surf
}

// Walks and coils at random, in any order, under a tide that's close behind.
test "until a boat is lost, the fisher is drawn in their row, or just above the water that covers it" {
  rows = each(2..=tangle.max_lines)
  moves: List<Move> = [:coil, :coil, :walk(:down), :walk(:down), :walk(:up)]
  var rng = random.new(rows)
  for _ in 0..60 {
    var floods_at: List<Size> = [rows + rng.below(rows + 1)]
    for _ in 1..rows { floods_at.insert(0, floods_at[0] + 1 + rng.below(2)) }
    var beach = straight_beach(floods_at)
    while beach.outcome() is :unfinished {
      beach.play(moves[rng.below(moves.size)]) catch _ { continue }
      if beach.outcome() is not :adrift(_) { check_fisher(beach) }
    }
  }
}

fn check_fisher(beach: Beach) {
  lines = painted(beach, (80, height_for(beach.moorings.rows()))).lines().map(line => "{line}")
  y = lines.find_where(line => line.contains("☺")) else panic("the fisher isn't shown")
  surf = lines.find_where(line => line.contains("~~~")) else panic("the surf isn't shown")
  row = beach.moorings.fisher
  expect y < surf
  expect if beach.is_flooded(row) { y == surf - 1 } else { lines[y].contains(Boat.all[row].title) }
}

test "a new tangle shows whole in 80 columns" (level: Level, seed: Seed) {
  start = storm.puzzle(level, seed).start
  text = painted(start, (80, height_for(level.lines)))
  expect not text.contains("{ropes_picture.cut_mark}") and text.count("●") == level.lines
}

test "a wide frame doesn't put the ends far from the crossings" {
  expect line_of("Puffin", painted(three_rows, (250, 9))).count("─") == 85
}

test "any frame can be painted" (columns: u8, rows: u8) {
  expect painted(three_rows, (columns, rows)) succeeds
}
