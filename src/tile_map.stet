// How each of a target's tiles is stored.

import ./tile { Form }

// `bytes` is the size of the tile's colors, and leaves out its depths.
pub data TileInfo { form: Form, bytes: Int }

// The tiles run row by row, from the top left. The last row and column may overhang the target.
pub data TileMap { columns: Size, rows: Size, tiles: List<TileInfo> }
  where tiles.size == columns * rows

pub fn TileMap.at(self, column: Int, row: Int) -> TileInfo {
  require 0 <= column < @columns, 0 <= row < @rows

  @tiles[row * @columns + column]
}

pub fn TileMap.count(self, form: Form) -> Int { @tiles.count(info => info.form == form) }

// The size of all the stored colors, which is also what a resolve reads.
pub fn TileMap.bytes(self) -> Int { @tiles.sum(info => info.bytes) }

// A line for each row, with a symbol for each tile.
pub TileMap is Shown {
  fn text(self) -> Text {
    var lines = ""
    for row in 0..@rows {
      if row > 0 { lines.push('\n') }
      for column in 0..@columns { lines.add(symbol(@at(column, row).form)) }
    }

    lines
  }
}

table symbol(form: Form) -> Str {
  :cleared      => "."
  :single_color => "o"
  :indexed      => "+"
  :expanded     => "#"
}
