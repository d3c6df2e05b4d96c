// Why the 32-bit lanes of `Outline.coverage` give the same answers as exact arithmetic.

part of outline

// How much the edge's value changes between a tile's corner and one of its samples.
spec fn Edge.change(self, pixel: Int, k: Int) -> Int {
  require 0 <= pixel < tile_pixels, 0 <= k < samples_per_pixel

  @per_x * x_in_tile(pixel, k) + @per_y * y_in_tile(pixel, k)
}

spec fn Edge.includes_sample(self, left: Int, top: Int, pixel: Int, k: Int) -> Bool {
  require 0 <= pixel < tile_pixels, 0 <= k < samples_per_pixel

  @includes(
    left * steps_per_pixel + x_in_tile(pixel, k),
    top * steps_per_pixel + y_in_tile(pixel, k),
  )
}

spec fn Edge.includes_tile(self, left: Int, top: Int) -> Bool {
  every pixel in 0..tile_pixels {
    every k in 0..samples_per_pixel { @includes_sample(left, top, pixel, k) }
  }
}

// Starting from `at_corner`, the edge includes the same samples of the tile as it really does.
spec fn Edge.is_moved_to(self, at_corner: Int, left: Int, top: Int) -> Bool {
  every pixel in 0..tile_pixels {
    every k in 0..samples_per_pixel {
      (at_corner + @change(pixel, k) >= 0) == @includes_sample(left, top, pixel, k)
    }
  }
}

spec fn Edge.fits(self, at_corner: Int) -> Bool {
  every pixel in 0..tile_pixels {
    every k in 0..samples_per_pixel {
      i32.min_value() <= at_corner + @change(pixel, k) <= i32.max_value()
    }
  }
}

proof fn changes_across_tile(edge: Edge, left: PixelCoordinate, top: PixelCoordinate) {
  claim every pixel in 0..tile_pixels {
    every k in 0..samples_per_pixel {
      -63 * (max(-edge.per_x, 0) + max(-edge.per_y, 0))
          <= edge.change(pixel, k)
          <= 63 * (max(edge.per_x, 0) + max(edge.per_y, 0))
        and edge.includes_sample(left, top, pixel, k)
          == (edge.per_x * (left * 16)
              + edge.per_y * (top * 16)
              + edge.at_origin
              + edge.change(pixel, k)
            >= 0)
    }
  }
}

spec fn Outline.passes(self, at_corner: [i32; 3], pixel: Int, k: Int) -> Bool {
  require 0 <= pixel < tile_pixels, 0 <= k < samples_per_pixel

  at_corner[0] + @edges[0].change(pixel, k) >= 0
    and at_corner[1] + @edges[1].change(pixel, k) >= 0
    and at_corner[2] + @edges[2].change(pixel, k) >= 0
}

spec fn Outline.has_values(
  self,
  values: [[i32; samples_per_pixel]; 3],
  at_corner: [i32; 3],
  pixel: Int,
) -> Bool {
  require 0 <= pixel < tile_pixels

  every e in 0..3 {
    every k in 0..samples_per_pixel { values[e][k] == at_corner[e] + @edges[e].change(pixel, k) }
  }
}
