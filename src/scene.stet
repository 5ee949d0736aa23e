// Paints a beach: the dunes, the sand, the sea, the boats with their lines, and the fisher.
import extra/tui { Color, Frame, Style }
import ./beach { Beach }
import ./boats { Boat }
import ./picture_columns { column_count }
import ./ropes_picture
import ./tangle { Heading, Row }

// `facing` is the way that the fisher is about to carry a line. `min_columns` is the number of
// columns of crossings to keep room for, so that the picture only moves if the tangle outgrows
// them. `swell` counts up as the waves roll.
pub data Scene { beach: Beach, facing: Heading?, min_columns: Size, swell: Size }

fn Scene.widest(self) -> Size { max(@min_columns, column_count(@beach.moorings.crossings)) }

// The boats are on the left of the lines, and the fisher and the tide's countdown on the right.
const boats_width = 11
const ends_width = 11

// A row's sand darkens, and its countdown turns red, when it has this many minutes left.
const warning_minutes = 5

// The rows of boats, and a line each for the dunes, the first mast and the sea.
pub fn height_for(rows: Size) -> Int { 2 * rows + 3 }

// These, and the ground's below, are among the terminal's 256 colors.
const black = 16
const gray = 240
const white = 231
const red = 160
const oilskin_yellow = 220

table Ground | color: u8 | texture: u8 {
  dunes      | 187       | 64
  sand       | 230       | 187
  wet_sand   | 223       | 180
  surf       | 117       | white
  sea        | 25        | 75
}

// Where the beach lies in its frame. `top` is the line that row 0 is on, and a `beach_y` counts
// lines from there.
data Layout { left: Int, top: Int, line_width: Size }

fn Layout.ends(self) -> Int { @left + boats_width + @line_width }

pub fn paint(edit frame: Frame, scene: Scene) {
  rows = scene.beach.moorings.rows()
  room = max(frame.columns - boats_width - ends_width, 0)
  line_width = min(room, ropes_picture.width_for(scene.widest(), :roomy))
  layout = Layout {
    left: (frame.columns - boats_width - line_width - ends_width) / 2,
    top: 2 + (frame.rows - height_for(rows)) / 2,
    line_width,
  }

  for y in 0..frame.rows { paint_ground(edit frame, scene, layout, y) }
  paint_lines(edit frame, scene, layout)
  for row in 0..rows {
    paint_boat(edit frame, scene, layout, row)
    paint_countdown(edit frame, scene, layout, row)
  }

  paint_fisher(edit frame, scene, layout)
}

// Row r is at `beach_y` 2r. The gap above a row gets wet with it, and has the surf once it's
// flooded.
fn ground_at(beach: Beach, beach_y: Int) -> Ground {
  if beach_y < -1 { return :dunes }
  rows = beach.moorings.rows()
  waterline = 2 * beach.tide.floods_at.count(minute => minute > beach.minute) - 1

  // While the tide is still out, the surf keeps a line further off. That lets it be seen to come in
  // as a warning, before any row floods.
  is_out = beach.minutes_left(rows - 1) > warning_minutes
  surf = if is_out { waterline + 1 } else { waterline }
  if beach_y >= surf {
    return if beach_y == surf { :surf } else { :sea }
  }

  row = min((beach_y + 1) / 2, rows - 1)
  if beach.minutes_left(row) <= warning_minutes { :wet_sand } else { :sand }
}

// Writes on the ground in this color, or in white where that wouldn't show under the sea.
fn put(
  edit frame: Frame,
  scene: Scene,
  layout: Layout,
  x: Int,
  beach_y: Int,
  text: Str,
  color: u8,
) {
  ground = ground_at(scene.beach, beach_y)
  ink = Color.numbered(if ground is :sea { white } else { color })
  frame.put(x, layout.top + beach_y, text, Style {
    color: ink,
    background: :numbered(ground.color),
    bold: true,
  })
}

fn paint_ground(edit frame: Frame, scene: Scene, layout: Layout, y: Int) {
  beach_y = y - layout.top
  ground = ground_at(scene.beach, beach_y)
  var text = ""
  for x in 0..frame.columns {
    scatter = (x * x * 7 + x * y * 13 + y * y * 29 + x * 3) % 47
    text.add(match ground {
      :dunes => if scatter < 5 { "\"" } else if scatter < 9 { "," } else { " " }
      :sand | :wet_sand => " "
      :surf => if (x + scene.swell) % 9 < 6 { "~" } else { " " }
      :sea => if (x + y * y * 5 + scene.swell * (if y % 2 == 0 { 1 } else { 16 })) % 17 < 2 {
        "~"
      } else {
        " "
      }
    })
  }

  frame.put(0, y, text, Style {
    color: :numbered(ground.texture),
    background: :numbered(ground.color),
  })
}

fn paint_lines(edit frame: Frame, scene: Scene, layout: Layout) {
  ropes = scene.beach.moorings
  scale = ropes_picture.scale_for(scene.widest(), layout.line_width)
  for stroke in ropes_picture.strokes(ropes, layout.line_width, scale) {
    x = layout.left + boats_width + stroke.x
    put(edit frame, scene, layout, x, stroke.y, "{stroke.glyph}", Boat.in_row(stroke.line).paint)
  }

  for row, is_coiled in ropes.is_coiled {
    if is_coiled { continue }
    end = if ropes.is_carrying and row == ropes.fisher { "──●" } else { "●" }
    owner = Boat.in_row(tangle.line_ending_in(ropes.crossings, row))
    put(edit frame, scene, layout, layout.ends(), 2 * row, end, owner.paint)
  }
}

fn paint_boat(edit frame: Frame, scene: Scene, layout: Layout, row: Row) {
  boat = Boat.in_row(row)
  hull = Style { color: :numbered(white), background: :numbered(boat.paint), bold: true }
  put(edit frame, scene, layout, layout.left + 1, 2 * row, "◥        ◤", boat.paint)
  frame.put(layout.left + 2, layout.top + 2 * row, " {boat.title}".pad_end(8), hull)

  // A boat whose line is coiled hoists its sail.
  is_saved = scene.beach.moorings.is_coiled[row]
  put(
    edit frame,
    scene,
    layout,
    layout.left + 5,
    2 * row - 1,
    if is_saved { "◢│◣" } else { " ╷" },
    boat.paint,
  )
  if is_saved {
    put(edit frame, scene, layout, layout.left + boats_width, 2 * row, "(@)", boat.paint)
  }
}

fn paint_countdown(edit frame: Frame, scene: Scene, layout: Layout, row: Row) {
  if scene.beach.moorings.is_coiled[row] { return }
  left = scene.beach.minutes_left(row)
  text = if left > 0 { "{left}m" } else { "lost" }
  color: u8 = if left <= warning_minutes { red } else { gray }
  put(edit frame, scene, layout, layout.ends() + 6, 2 * row, text.pad_start(4), color)
}

// The last coil can be made in the minute that its row floods, and the fisher then steps clear of
// the water. From the top row that leads to row -1, on the dunes, which only the picture has.
fn fisher_row(beach: Beach) -> Int {
  row = beach.moorings.fisher
  if beach.outcome() is :saved and beach.is_flooded(row) { row - 1 } else { row }
}

fn paint_fisher(edit frame: Frame, scene: Scene, layout: Layout) {
  (x, beach_y) = (layout.ends() + 3, 2 * fisher_row(scene.beach))
  oilskin = Style { color: :numbered(black), background: :numbered(oilskin_yellow), bold: true }
  frame.put(x, layout.top + beach_y, "☺ ", oilskin)
  if scene.facing is :up { put(edit frame, scene, layout, x, beach_y - 1, "▲", black) }
  if scene.facing is :down { put(edit frame, scene, layout, x, beach_y + 1, "▼", black) }
}
