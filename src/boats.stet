import ./tangle { Row }

// The boats, from the top row down. `paint` is one of the terminal's 256 colors, for the boat and
// its line, and has to stand out on pale sand.
pub table Boat | title: Str | paint: u8 {
  puffin       | "Puffin"   | 160
  petrel       | "Petrel"   | 20
  eider        | "Eider"    | 28
  fulmar       | "Fulmar"   | 127
  skua         | "Skua"     | 16
  curlew       | "Curlew"   | 166
  tern         | "Tern"     | 31
}

pub fn Boat.in_row(row: Row) -> Boat { Boat.all[row] }
