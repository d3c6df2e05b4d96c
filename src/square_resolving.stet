// Averages a square's samples into its part of the picture.

part of square

pub spec fn Square.average_at(self, background: Color, x: Size, y: Size) -> Color {
  opaque

  average(@samples_at(background, x, y))
}

// Writes each pixel's average to `band`, which has the picture's rows that this square is in.
pub simd fn Square.resolve(self, background: Color, width: Size, edit band: [Color]) {
  require @area.right <= width
  claim every i, color in band {
    (x, y) = (i % width, @area.top + i / width)
    color == if @area.has(x, y) { @average_at(background, x, y) } else { (old band)[i] }
  }

  @area.each_tile((left, top) => {
    invariant every i, color in band {
      (x, y) = (i % width, @area.top + i / width)
      is_done = y < top or y < top + tile_side and x < left
      color
        == if is_done and @area.has(x, y) { @average_at(background, x, y) } else { (old band)[i] }
    }

    averages = average_tile(@tile_at(left, top), background)
    proof averages_of_a_tile(self, background, left, top)
    (columns, rows) = (min(tile_side, @area.right - left), min(tile_side, @area.bottom - top))
    copy_block(averages, columns, rows, edit band, width, left, top - @area.top)
  })
}
