// How a draw's open tiles line up with a square's slots, and a tile's samples with the target's.

part of square

spec fn number_of(tile: OpenTile) -> Int { tile_number(tile.left, tile.top) }

spec fn Square.has_tile(self, left: Int, top: Int) -> Bool {
  @area.has(left, top) and left % tile_side == 0 and top % tile_side == 0
}

// A tile in which nothing was painted isn't stored, so it mustn't have any new depths.
spec fn has_unpainted_depths_of(tile: OpenTile, stored: DepthTile) -> Bool {
  every pixel in 0..tile_pixels {
    every k in 0..samples_per_pixel {
      tile.colors.painted.has(pixel, k)
        or tile.depths.samples[pixel][k] == stored.depth(tile.left, tile.top, pixel, k)
    }
  }
}

// `positions` and `list` agree with each other, and with the square.
spec fn OpenTiles.belongs_to(self, square: Square) -> Bool {
  square.slots.size == tiles_per_square
    and (every number in 0..tiles_per_square {
      if @positions[number] is some(i) { i < @list.size and number_of(@list[i]) == number }
    })
    and every i, tile in @list {
      square.has_tile(tile.left, tile.top)
        and @positions[number_of(tile)] is some(position)
        and position == i
        and has_unpainted_depths_of(tile, square.slots[number_of(tile)].depths)
    }
}

// The color that the draw has given a sample so far.
spec fn OpenTiles.color(self, at: Sample) -> Color? {
  tile = try @list.get(try @positions[tile_number(at.x, at.y)])
  if tile.colors.painted.has(at.pixel(), at.k) {
    tile.colors.samples[at.pixel()][at.k]
  } else {
    none
  }
}

// The depth that a sample has so far, whether or not the draw has opened its tile.
spec fn OpenTiles.depth(self, square: Square, at: Sample) -> Int {
  position = @positions[tile_number(at.x, at.y)] else return square.depth(at)
  tile = @list.get(position) else return square.depth(at)
  tile.depths.samples[at.pixel()][at.k]
}

proof fn samples_of_a_tile(square: Square, left: PixelCoordinate, top: PixelCoordinate) {
  require square.has_tile(left, top)

  claim every at: Sample {
    if square.area.has(at.x, at.y) {
      (tile_number(at.x, at.y) == tile_number(left, top)) == at.is_in_tile(left, top)
    }
  }

  claim every at: Sample {
    if at.is_in_tile(left, top) {
      left + at.pixel() % tile_side == at.x
        and top + at.pixel() / tile_side == at.y
        and left * steps_per_pixel + x_in_tile(at.pixel(), at.k) == at.x_in_steps()
        and top * steps_per_pixel + y_in_tile(at.pixel(), at.k) == at.y_in_steps()
    }
  }
}

// What a sample of the square holds after a triangle. It has the triangle's depth and color if the
// triangle has reached it, covers it and is strictly nearer. Otherwise it's as it was before.
spec fn OpenTiles.follows_from(
  self,
  before: OpenTiles,
  square: Square,
  triangle: Prepared,
  at: Sample,
  is_reached: Bool,
  color_at: fn(Int, Int) -> Color,
) -> Bool {
  if not square.area.has(at.x, at.y) { return true }

  (depth, old_depth) = (depth_of(triangle, at), before.depth(square, at))
  if is_reached and triangle.outline.covers_sample(at) and depth < old_depth {
    @depth(square, at) == depth and @color(at) == some(color_at(at.x, at.y))
  } else {
    @depth(square, at) == old_depth and @color(at) == before.color(at)
  }
}

proof fn averages_of_a_tile(
  square: Square,
  background: Color,
  left: PixelCoordinate,
  top: PixelCoordinate,
) {
  require square.has_tile(left, top)

  claim every y in top..top + tile_side {
    every x in left..left + tile_side {
      square.average_at(background, x, y)
        == average(square.tile_at(left, top).unpack(background)[(y - top) * tile_side + x - left])
    }
  }
}

proof fn a_padded_tile_is_compact(
  tile: Tile,
  samples: TileSamples,
  background: Color,
  columns: Int,
  rows: Int,
) {
  require tile.is_smallest_for(samples, background), tile.unpack(background) == samples
  require every pixel in 0..tile_pixels {
    pixel % tile_side < columns and pixel / tile_side < rows
      or samples[pixel] == splat(samples[0][0])
  }

  claim tile.is_compact(background, columns, rows)
}
