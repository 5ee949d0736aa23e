// Draws the lines. Row r is on line 2r of the picture, and the gaps are on the lines between.
//
// The line on top always runs straight across the gap, and the one beneath is broken by it, so a
// crossing can be read without color:
//
//     ───╮ ╭─      ─╮ ╭───
//      ╭─│─╯        ╰─│─╮
//     ─╯ ╰───      ───╯ ╰─
import ./moorings { Moorings }
import ./picture_columns
import ./tangle { Crossing, Row }

// Marks the left of a tangle that has grown too wide to show whole.
pub const cut_mark = '┄'

// One character of a line, which is known by the row of its boat.
pub data Stroke { x: Int, y: Int, glyph: Char, line: Row }

// `reach` is how far a crossing extends on each side of its middle.
pub table Scale | reach: Int {
  roomy         | 2
  compact       | 1
}

fn Scale.column_width(self) -> Int { 2 * @reach + 2 }

pub fn width_for(column_count: Size, scale: Scale) -> Size {
  column_count * scale.column_width() + 1
}

pub fn scale_for(column_count: Size, width: Size) -> Scale {
  if width_for(column_count, :roomy) <= width { :roomy } else { :compact }
}

// Returns the strokes of every line that isn't coiled, each `width` long. If the crossings don't
// all fit, those nearest the free ends are shown, since they're the ones to undo next.
pub fn strokes(ropes: Moorings, width: Size, scale: Scale) -> List<Stroke> {
  columns = picture_columns.columns(ropes.crossings)
  column_width = scale.column_width()
  hidden = max(picture_columns.column_count(ropes.crossings) - max(width - 1, 0) / column_width, 0)

  // For each row, the line that's in it so far, and how far that has been drawn.
  var lines = List.filled_by(ropes.rows(), row => Row(row))
  var drawn_to = List.filled(ropes.rows(), 0), found = List<Stroke>()
  for at, crossing in ropes.crossings {
    (upper, lower) = (crossing.gap, crossing.gap + 1)
    if columns[at] >= hidden {
      left = 1 + (columns[at] - hidden) * column_width
      for row in upper..=lower {
        add_straight(edit found, row, lines[row], drawn_to[row], left)
        drawn_to[row] = left + 2 * scale.reach + 1
      }

      add_crossing(edit found, crossing, left, scale, falling: lines[upper], rising: lines[lower])
    }

    lines.swap(upper, lower)
  }

  for row, line in lines {
    if not ropes.is_coiled[row] { add_straight(edit found, row, line, drawn_to[row], width) }
  }

  if hidden > 0 {
    for edit stroke in found {
      if stroke.x == 0 { stroke.glyph = cut_mark }
    }
  }

  found
}

fn add_straight(edit found: List<Stroke>, row: Int, line: Row, from: Int, to: Int) {
  for x in from..to { found.push(Stroke { x, y: 2 * row, glyph: '─', line }) }
}

// A crossing is drawn as two layers of three lines each, in which a space draws nothing.
table layers(scale: Scale, top: tangle.Heading) -> ([Str; 3], [Str; 3]) {
  :roomy   | :down => (["──╮  ", "  │  ", "  ╰──"], ["    ╭", "╭─ ─╯", "╯    "])
  :roomy   | :up   => (["╮    ", "╰─ ─╮", "    ╰"], ["  ╭──", "  │  ", "──╯  "])
  :compact | :down => (["─╮ ", " │ ", " ╰─"], ["  ╭", "╭ ╯", "╯  "])
  :compact | :up   => (["╮  ", "╰ ╮", "  ╰"], [" ╭─", " │ ", "─╯ "])
}

fn add_crossing(
  edit found: List<Stroke>,
  crossing: Crossing,
  left: Int,
  scale: Scale,
  falling: Row,
  rising: Row,
) {
  (falling_layer, rising_layer) = layers(scale, crossing.top)
  for (layer, line) in [(falling_layer, falling), (rising_layer, rising)] {
    for dy, glyphs in layer {
      for dx, glyph in glyphs.char_list() {
        if glyph != ' ' {
          found.push(Stroke { x: left + dx, y: 2 * crossing.gap + dy, glyph, line })
        }
      }
    }
  }
}
