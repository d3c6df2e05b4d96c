// Short ways to write down what a draw moved, and what it left in a target.

import multisample { Color, Target, Transfer }

pub fn moved(read: Int, written: Int) -> Transfer { Transfer { read, written } }

// The map of color forms, and that of depth forms.
pub fn maps(target: Target) -> (Text, Text) { ("{target.tile_map()}", "{target.depth_map()}") }

pub fn all_depths(target: Target) -> List<Int?> {
  List
    .filled_by(target.width * target.height, i => {
      target.depths_at(i % target.width, i / target.width).list()
    })
    .flatten()
}

pub fn has_only_color(target: Target, color: Color) -> Bool {
  target.resolve().pixels.all(pixel => pixel == color)
}
