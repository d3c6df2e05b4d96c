// How each of a target's tiles stores its colors, or its depths.

import ./depth_tile { DepthForm }
import ./tile { Form }

// A color form or a depth form.
pub trait Mapped: Plain + Equal { symbol(self) -> Char uses nothing }

// `bytes` is the size of the tile's colors in a map of colors, and of its depths in one of depths.
pub data TileInfo<F: Mapped> { form: F, bytes: Int }

// The tiles run row by row, from the top left. The last row and column may overhang the target.
pub data TileMap<F: Mapped> { columns: Size, rows: Size, tiles: List<TileInfo<F>> }
  where tiles.size == columns * rows

pub fn TileMap.at(self, column: Int, row: Int) -> TileInfo<F> {
  require 0 <= column < @columns, 0 <= row < @rows

  @tiles[row * @columns + column]
}

pub fn TileMap.count(self, form: F) -> Int { @tiles.count(info => info.form == form) }

// The size of all the tiles. For colors, that's also what a resolve reads.
pub fn TileMap.bytes(self) -> Int { @tiles.sum(info => info.bytes) }

// A line for each row, with a symbol for each tile.
pub TileMap<F: Mapped> is Shown {
  fn text(self) -> Text {
    var lines = ""
    for row in 0..@rows {
      if row > 0 { lines.push('\n') }
      for column in 0..@columns { lines.push_char(@at(column, row).form.symbol()) }
    }

    lines
  }
}

pub Form is Mapped {
  fn symbol(self) -> Char {
    match self {
      :cleared => '.'
      :single_color => 'o'
      :indexed => '+'
      :expanded => '#'
    }
  }
}

pub DepthForm is Mapped {
  fn symbol(self) -> Char {
    match self {
      :cleared => '.'
      :single_plane => 'o'
      :indexed => '+'
      :expanded => '#'
    }
  }
}
