import ./moorings { LineCount, Move }
import ./playing { played }
import ./storm { Level, Seed }

fn picture(ropes: Moorings, width: Size, scale: Scale) -> Text {
  var grid = List.filled(2 * ropes.rows() - 1, List.filled(width, Char(' ')))
  for stroke in strokes(ropes, width, scale) { grid[stroke.y][stroke.x] = stroke.glyph }
  lines = grid.map(glyphs => glyphs.map(glyph => "{glyph}").join(""))
  lines.map(line => line.trim_end()).join("\n")
}

fn over_then_under() -> Moorings {
  played(Moorings.new(3), [:pick_up, :cross(:down, :over), :cross(:down, :under)])
}

test "a line that's carried over is unbroken, and one that's carried under is broken" {
  expect picture(over_then_under(), 14, :roomy) == """
    ───╮ ╭────────
     ╭─│─╯
    ─╯ ╰───╮ ╭────
           ╰─│─╮
    ─────────╯ ╰──
    """
}

test "a tangle that's too wide is cut on the side of the boats" {
  expect picture(over_then_under(), 6, :compact) == """
    ┄─────

    ┄╮╭───
     ╰│╮
    ┄─╯╰──
    """
}

// Follows a line from its boat as a player's eye would, and returns the row that it ends in and,
// for each of its crossings, whether it's on top.
fn follow(drawn: [Stroke], line: Row, width: Size) -> (Int, List<Bool>) {
  cells = Map.of(drawn, stroke => ((stroke.x, stroke.y), stroke))
  expect cells.size == drawn.size
  var x = 0, y = 2 * line, step = (1, 0), on_top = List<Bool>()
  while x < width {
    stroke = cells.get((x, y)) else panic("the line is broken at {x}, {y}")
    is_beneath = stroke.glyph == '│' and step == (1, 0)
    expect (stroke.line == line) != is_beneath
    if stroke.glyph == '│' { on_top.push(not is_beneath) }
    step = match (stroke.glyph, step) {
      ('─', (1, 0)) | ('│', _) => step
      ('╮', (1, 0)) => (0, 1)
      ('╯', (1, 0)) => (0, -1)
      ('╰', (0, 1)) | ('╭', (0, -1)) => (1, 0)
      else => panic("the line doesn't join up at {x}, {y}")
    }

    (x, y) = (x + step.0, y + step.1)
  }

  (y / 2, on_top)
}

fn check_picture(ropes: Moorings, width: Size, scale: Scale) {
  drawn = strokes(ropes, width, scale)
  for line in 0..ropes.rows() {
    if ropes.is_coiled[line] { continue }
    var row = line, on_top = List<Bool>()
    for crossing in ropes.crossings {
      if not crossing.touches(row) { continue }
      is_falling = row == crossing.gap
      on_top.push(is_falling == (crossing.top is :down))
      row += if is_falling { 1 } else { -1 }
    }

    expect follow(drawn, line, width) == (row, on_top)
  }
}

test "each line of a storm can be followed by eye, over and under" (level: Level, seed: Seed) {
  ropes = storm.puzzle(level, seed).start.moorings
  check_picture(ropes, storm.max_columns * 4 + 1, :compact)
  check_picture(ropes, storm.max_columns * 6 + 1, :roomy)
}

test "so can each line after any moves" (lines: LineCount, moves: List<Move>, scale: Scale) {
  var ropes = Moorings.new(lines)
  for move in moves {
    ropes.play(move) catch _ {}
  }

  check_picture(ropes, ropes.crossings.size * 6 + 1, scale)
}
