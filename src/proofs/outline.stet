// Why the 32-bit lanes of `Outline.coverage` give the same answers as exact arithmetic, and why a
// triangle stays inside its bounds.

part of outline

// How much the edge's value changes between a tile's corner and one of its samples.
spec fn Edge.change(self, pixel: Int, k: Int) -> Int {
  require 0 <= pixel < tile_pixels, 0 <= k < samples_per_pixel

  @per_x * x_in_tile(pixel, k) + @per_y * y_in_tile(pixel, k)
}

spec fn Edge.includes_sample(self, left: Int, top: Int, pixel: Int, k: Int) -> Bool {
  require 0 <= pixel < tile_pixels, 0 <= k < samples_per_pixel

  @includes(
    left * steps_per_pixel + x_in_tile(pixel, k),
    top * steps_per_pixel + y_in_tile(pixel, k),
  )
}

spec fn Edge.includes_tile(self, left: Int, top: Int) -> Bool {
  every pixel in 0..tile_pixels {
    every k in 0..samples_per_pixel { @includes_sample(left, top, pixel, k) }
  }
}

// Starting from `at_corner`, the edge includes the same samples of the tile as it really does.
spec fn Edge.is_moved_to(self, at_corner: Int, left: Int, top: Int) -> Bool {
  every pixel in 0..tile_pixels {
    every k in 0..samples_per_pixel {
      (at_corner + @change(pixel, k) >= 0) == @includes_sample(left, top, pixel, k)
    }
  }
}

spec fn Edge.fits(self, at_corner: Int) -> Bool {
  every pixel in 0..tile_pixels {
    every k in 0..samples_per_pixel {
      i32.min_value() <= at_corner + @change(pixel, k) <= i32.max_value()
    }
  }
}

proof fn changes_across_tile(edge: Edge, left: PixelCoordinate, top: PixelCoordinate) {
  claim every pixel in 0..tile_pixels {
    every k in 0..samples_per_pixel {
      -63 * (max(-edge.per_x, 0) + max(-edge.per_y, 0))
          <= edge.change(pixel, k)
          <= 63 * (max(edge.per_x, 0) + max(edge.per_y, 0))
        and edge.includes_sample(left, top, pixel, k)
          == (edge.per_x * (left * 16)
              + edge.per_y * (top * 16)
              + edge.at_origin
              + edge.change(pixel, k)
            >= 0)
    }
  }
}

spec fn Outline.passes(self, at_corner: [i32; 3], pixel: Int, k: Int) -> Bool {
  require 0 <= pixel < tile_pixels, 0 <= k < samples_per_pixel

  at_corner[0] + @edges[0].change(pixel, k) >= 0
    and at_corner[1] + @edges[1].change(pixel, k) >= 0
    and at_corner[2] + @edges[2].change(pixel, k) >= 0
}

spec fn Outline.has_values(
  self,
  values: [[i32; samples_per_pixel]; 3],
  at_corner: [i32; 3],
  pixel: Int,
) -> Bool {
  require 0 <= pixel < tile_pixels

  every e in 0..3 {
    every k in 0..samples_per_pixel { values[e][k] == at_corner[e] + @edges[e].change(pixel, k) }
  }
}

proof fn an_edge_reaches_its_samples(edge: Edge, area: Rect, at: Sample) {
  require area.has(at.x, at.y)

  claim if edge.includes(at.x_in_steps(), at.y_in_steps()) { edge.reaches_column(at.x, area) }
}

proof fn an_edge_includes_no_negative_weight(a: Point, b: Point, x: Int, y: Int) {
  claim if Edge(a, b).includes(x, y) { weight(a, b, x, y) >= 0 }
}

proof fn an_edge_includes_each_positive_weight(a: Point, b: Point, x: Int, y: Int) {
  claim if weight(a, b, x, y) > 0 { Edge(a, b).includes(x, y) }
}

proof fn an_edge_follows_the_area(a: Point, b: Point, at: Point, x: Int, y: Int) {
  require at.x == units_per_step * x, at.y == units_per_step * y

  claim if double_area(a, b, at) != 0 { Edge(a, b).includes(x, y) == (double_area(a, b, at) > 0) }
}

proof fn a_weighted_mean_is_between(
  values: (Int, Int, Int),
  weights: (Int, Int, Int),
  mean: Int,
  low: Int,
  high: Int,
) {
  require weights.0 >= 0, weights.1 >= 0, weights.2 >= 0, weights.0 + weights.1 + weights.2 > 0
  require low <= values.0 <= high, low <= values.1 <= high, low <= values.2 <= high
  require values.0 * weights.0 + values.1 * weights.1 + values.2 * weights.2
    == mean * (weights.0 + weights.1 + weights.2)

  claim low <= mean <= high
}

// A position that's enclosed is a weighted mean of the corners.
proof fn is_between_the_corners(a: Point, b: Point, c: Point, x: Int, y: Int) {
  require double_area(a, b, c) > 0, encloses([Edge(a, b), Edge(b, c), Edge(c, a)], x, y)

  claim min(a.x, min(b.x, c.x)) <= units_per_step * x <= max(a.x, max(b.x, c.x))
  claim min(a.y, min(b.y, c.y)) <= units_per_step * y <= max(a.y, max(b.y, c.y))

  weights = (weight(b, c, x, y), weight(c, a, x, y), weight(a, b, x, y))

  // A mean only stays between its values if no weight is negative. Each corner's weight is measured
  // from the opposite edge, and the position is inside all three.
  prove weights.0 >= 0 and weights.1 >= 0 and weights.2 >= 0 by {
    an_edge_includes_no_negative_weight(b, c, x, y)
    an_edge_includes_no_negative_weight(c, a, x, y)
    an_edge_includes_no_negative_weight(a, b, x, y)
  }

  a_weighted_mean_is_between(
    (a.x, b.x, c.x),
    weights,
    units_per_step * x,
    min(a.x, min(b.x, c.x)),
    max(a.x, max(b.x, c.x)),
  )
  a_weighted_mean_is_between(
    (a.y, b.y, c.y),
    weights,
    units_per_step * y,
    min(a.y, min(b.y, c.y)),
    max(a.y, max(b.y, c.y)),
  )
}

proof fn samples_are_between_the_corners(a: Point, b: Point, c: Point) {
  require double_area(a, b, c) > 0

  claim every at: Sample {
    if encloses([Edge(a, b), Edge(b, c), Edge(c, a)], at.x_in_steps(), at.y_in_steps()) {
      min(a.x, min(b.x, c.x)) < (at.x + 1) * units_per_pixel
        and at.x * units_per_pixel < max(a.x, max(b.x, c.x))
        and min(a.y, min(b.y, c.y)) < (at.y + 1) * units_per_pixel
        and at.y * units_per_pixel < max(a.y, max(b.y, c.y))
    }
  } by {
    if encloses([Edge(a, b), Edge(b, c), Edge(c, a)], at.x_in_steps(), at.y_in_steps()) {
      is_between_the_corners(a, b, c, at.x_in_steps(), at.y_in_steps())
    }
  }
}
