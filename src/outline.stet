// Which samples a triangle covers. It's all exact integer arithmetic, so neighbors always agree.

part proofs/outline

import ./grid {
  Mask, Rect, Sample, all_samples, no_samples, sample_x, sample_y, samples_per_pixel, samples_where,
  steps_per_pixel, tile_pixels, tile_side, x_in_tile, y_in_tile,
}

// Positions are 16.8 fixed point, as in Direct3D. That's the widest format in which an edge's
// values across a tile fit in 32-bit lanes.
pub const max_coordinate = 32_768
pub const units_per_pixel = 256
pub const units_per_step = units_per_pixel / steps_per_pixel
pub const max_units = max_coordinate * units_per_pixel

pub type Units = Int where -max_units <= it <= max_units
pub type PixelCoordinate = Int where 0 <= it < max_coordinate
pub data Point { x: Units, y: Units }

// Twice the triangle's area, which is positive if its corners run clockwise on the screen.
pub fn double_area(a: Point, b: Point, c: Point) -> Int {
  (b.x - a.x) * (c.y - a.y) - (b.y - a.y) * (c.x - a.x)
}

type Slope = Int where -2 * max_units <= it <= 2 * max_units

// A linear function of a position in steps, which is negative outside the edge.
type Edge { per_x: Slope, per_y: Slope, at_origin: Int }

// The inside is to the right, for someone who walks the edge on the screen.
inline fn Edge.new(from: Point, to: Point) -> Edge {
  (per_x, per_y) = (from.y - to.y, to.x - from.x)

  // A sample that's exactly on an edge counts only if that's a left or a top edge.
  is_top_left = per_x > 0 or (per_x == 0 and per_y > 0)
  in_units = from.x * to.y - to.x * from.y - Int(not is_top_left)
  Edge { per_x, per_y, at_origin: in_units.floor_div(units_per_step) }
}

inline fn Edge.at(self, x: Int, y: Int) -> Int { @per_x * x + @per_y * y + @at_origin }

spec fn Edge.includes(self, x: Int, y: Int) -> Bool { @per_x * x + @per_y * y + @at_origin >= 0 }

pub type Outline { edges: [Edge; 3], pub readonly bounds: Rect }
  // `bounds` holds every pixel in which the triangle covers a sample.
  claim every at: Sample {
    if encloses(@edges, at.x_in_steps(), at.y_in_steps()) { @bounds.has(at.x, at.y) }
  }

spec fn encloses(edges: [Edge; 3], x: Int, y: Int) -> Bool {
  edges[0].includes(x, y) and edges[1].includes(x, y) and edges[2].includes(x, y)
}

// Takes the corners in either order. Returns none if they enclose no area.
pub fn Outline.new(a: Point, b: Point, c: Point) -> Outline? {
  claim (result is none) == (double_area(a, b, c) == 0)

  area = double_area(a, b, c)
  if area == 0 { return none }
  (second, third) = if area > 0 { (b, c) } else { (c, b) }
  proof samples_are_between_the_corners(a, second, third)

  Outline {
    edges: [Edge(a, second), Edge(second, third), Edge(third, a)],
    bounds: Rect {
      left: min(a.x, min(b.x, c.x)).floor_div(units_per_pixel),
      top: min(a.y, min(b.y, c.y)).floor_div(units_per_pixel),
      right: max(a.x, max(b.x, c.x)).ceil_div(units_per_pixel),
      bottom: max(a.y, max(b.y, c.y)).ceil_div(units_per_pixel),
    },
  }
}

// Whether the triangle claims a sample at this position, in steps.
pub spec fn Outline.covers(self, x: Int, y: Int) -> Bool { encloses(@edges, x, y) }

pub spec fn Outline.covers_sample(self, at: Sample) -> Bool {
  @covers(at.x_in_steps(), at.y_in_steps())
}

// Cuts off the columns of pixels at each end of `area` that are wholly outside an edge. A slanted
// triangle can miss thousands of columns in its bounds, so this works out where each edge crosses
// the area, and never tries the columns one by one.
pub inline fn Outline.trim(self, area: Rect) -> Rect {
  require not area.is_empty()
  claim result.is_within(area)
  claim every at: Sample {
    if area.has(at.x, at.y) and @covers_sample(at) { result.has(at.x, at.y) }
  }

  // No column is left that could have been cut.
  claim every x in result.left..result.right {
    every edge in @edges { edge.reaches_column(x, area) }
  }

  @edges[2].trim(@edges[1].trim(@edges[0].trim(area)))
}

// Whether the edge includes a corner of the area's column of pixels at x.
spec fn Edge.reaches_column(self, x: Int, area: Rect) -> Bool {
  (left, right) = (x * steps_per_pixel, (x + 1) * steps_per_pixel)
  (top, bottom) = (area.top * steps_per_pixel, area.bottom * steps_per_pixel)
  @includes(left, top)
    or @includes(right, top)
    or @includes(left, bottom)
    or @includes(right, bottom)
}

// Keeps the columns of `area` that have a corner inside the edge. If there are none, the result is
// empty, and its sides may have crossed.
inline fn Edge.trim(self, area: Rect) -> Rect {
  proved require area.top < area.bottom
  claim result.is_within(area), result.top == area.top, result.bottom == area.bottom
  claim every x in area.left..area.right {
    (result.left <= x < result.right) == @reaches_column(x, area)
  }

  claim every at: Sample {
    if area.has(at.x, at.y) and @includes(at.x_in_steps(), at.y_in_steps()) {
      result.has(at.x, at.y)
    }
  } by {
    if area.has(at.x, at.y) { an_edge_reaches_its_samples(self, area, at) }
  }

  // This is the innermost corner of the first column to be cut. Most triangles are small and lose
  // none, so they're spared the division, and a branch that's hard to predict.
  x = if @per_x > 0 { area.left + 1 } else { area.right - 1 }
  y = if @per_y > 0 { area.bottom } else { area.top }
  if @at(x * steps_per_pixel, y * steps_per_pixel) >= 0 { return area }

  // Along the line at y, the edge's value at a pixel corner x is `at_zero + per_column * x`.
  (at_zero, per_column) = (@at(0, y * steps_per_pixel), @per_x * steps_per_pixel)
  if per_column > 0 {
    // The inside is to the right. The first corner there is on the right side of the first column
    // to keep, which starts one pixel earlier.
    first_inside = (-at_zero).ceil_div(per_column)
    Rect { ..area, left: first_inside - 1 }
  } else if per_column < 0 {
    // The inside is to the left. The last corner there is on the left side of the last column to
    // keep, which ends one pixel later.
    last_inside = at_zero.floor_div(-per_column)
    Rect { ..area, right: last_inside + 1 }
  } else {
    // A level edge that cuts one column cuts them all. An earlier edge may have left `right` below
    // `left` already, and `min` keeps it from moving back out.
    Rect { ..area, right: min(area.left, area.right) }
  }
}

// Returns the samples that the triangle covers in the tile that starts at this pixel.
pub simd fn Outline.coverage(self, left: PixelCoordinate, top: PixelCoordinate) -> Mask {
  claim every pixel in 0..tile_pixels {
    every k in 0..samples_per_pixel {
      result.has(pixel, k) == @covers(
        left * steps_per_pixel + x_in_tile(pixel, k),
        top * steps_per_pixel + y_in_tile(pixel, k),
      )
    }
  }

  reach = tile_side * steps_per_pixel - 1
  var at_corner = [i32(0); 3], is_inside = true
  for e in 0..3 {
    invariant every done in 0..e {
      @edges[done].is_moved_to(at_corner[done], left, top) and @edges[done].fits(at_corner[done])
    }

    invariant if is_inside {
      every done in 0..e { @edges[done].includes_tile(left, top) }
    }

    edge = @edges[e]
    proof changes_across_tile(edge, left, top)
    value = edge.at(left * steps_per_pixel, top * steps_per_pixel)
    largest_rise = (max(edge.per_x, 0) + max(edge.per_y, 0)) * reach
    largest_fall = (max(-edge.per_x, 0) + max(-edge.per_y, 0)) * reach
    if value + largest_rise < 0 { return no_samples }
    is_inside &= value >= largest_fall

    // An edge with the whole tile inside it is moved up to the tile, so that its values fit too.
    at_corner[e] = i32(min(value, largest_fall))
  }

  if is_inside { all_samples } else { @test_samples(at_corner) }
}

// An edge changes by at most 2 * 2^24 * 63 across a tile, so every value that is tested fits. Only
// the unused step past the last row or column can wrap.
inline fn Outline.test_samples(self, at_corner: [i32; 3]) -> Mask {
  proved require every e in 0..3 { @edges[e].fits(at_corner[e]) }
  claim every pixel in 0..tile_pixels {
    every k in 0..samples_per_pixel { result.has(pixel, k) == @passes(at_corner, pixel, k) }
  }

  var in_row = [[i32(0); samples_per_pixel]; 3], per_column = [i32(0); 3], per_row = [i32(0); 3]
  for e in 0..3 {
    (per_x, per_y) = (i32(@edges[e].per_x), i32(@edges[e].per_y))
    (per_column[e], per_row[e]) = (per_x * steps_per_pixel, per_y * steps_per_pixel)
    for k in 0..samples_per_pixel {
      in_row[e][k] = at_corner[e] +% per_x *% sample_x[k] +% per_y *% sample_y[k]
    }
  }

  var covered = no_samples
  for row in 0..tile_side {
    invariant if row < tile_side { @has_values(in_row, at_corner, row * tile_side) }
    invariant every pixel in 0..tile_pixels {
      every k in 0..samples_per_pixel {
        covered.has(pixel, k) == (pixel < row * tile_side and @passes(at_corner, pixel, k))
      }
    }

    var values = copy in_row
    for column in 0..tile_side {
      invariant if column < tile_side { @has_values(values, at_corner, row * tile_side + column) }
      invariant every pixel in 0..tile_pixels {
        every k in 0..samples_per_pixel {
          covered.has(pixel, k)
            == (pixel < row * tile_side + column and @passes(at_corner, pixel, k))
        }
      }

      outside = samples_where(k => (values[0][k] | values[1][k] | values[2][k]) < 0)
      prove every k in 0..samples_per_pixel {
        has_bit(~outside, k) == @passes(at_corner, row * tile_side + column, k)
      }

      covered.add(row * tile_side + column, ~outside)
      advance(edit values, per_column)
    }

    advance(edit in_row, per_row)
  }

  covered
}

inline fn advance(edit values: [[i32; samples_per_pixel]; 3], changes: [i32; 3]) {
  claim every e in 0..3 {
    every k in 0..samples_per_pixel { values[e][k] == (old values)[e][k] +% changes[e] }
  }

  for e in 0..3 {
    for k in 0..samples_per_pixel { values[e][k] = values[e][k] +% changes[e] }
  }
}

pub spec fn claims_sample(a: Point, b: Point, c: Point, x: Int, y: Int) -> Bool {
  Outline.new(a, b, c) is some(outline) and outline.covers(x, y)
}

// Twice the signed area of a, b and a position in steps. It's the weight of the third corner there.
pub spec fn weight(a: Point, b: Point, x: Int, y: Int) -> Int {
  (b.x - a.x) * (units_per_step * y - a.y) - (b.y - a.y) * (units_per_step * x - a.x)
}

// A position that's claimed is a mean of the corners, with no weight against the others.
pub proof fn weights_have_one_sign(a: Point, b: Point, c: Point, x: Int, y: Int) {
  require claims_sample(a, b, c, x, y)

  spec sign = double_area(a, b, c).sign()
  claim sign * weight(a, b, x, y) >= 0,
    sign * weight(b, c, x, y) >= 0,
    sign * weight(c, a, x, y) >= 0

  // The edges run clockwise, whichever way the corners do.
  if sign > 0 {
    an_edge_includes_no_negative_weight(a, b, x, y)
    an_edge_includes_no_negative_weight(b, c, x, y)
    an_edge_includes_no_negative_weight(c, a, x, y)
  } else {
    an_edge_includes_no_negative_weight(a, c, x, y)
    an_edge_includes_no_negative_weight(c, b, x, y)
    an_edge_includes_no_negative_weight(b, a, x, y)
  }
}

// Every position belongs to exactly one side of an edge.
pub proof fn an_edge_leaves_no_gap_or_overlap(a: Point, b: Point, x: Int, y: Int) {
  require a != b  // Otherwise the triangle has no area, and gets no edges.

  claim Edge(a, b).includes(x, y) != Edge(b, a).includes(x, y)
}

// Two triangles on opposite sides of the edge from a to b never claim the same sample.
pub proof fn neighbors_share_no_sample(a: Point, b: Point, c: Point, d: Point, x: Int, y: Int) {
  require double_area(a, b, c) >= 0, double_area(a, b, d) <= 0

  claim not (claims_sample(a, b, c, x, y) and claims_sample(a, b, d, x, y))
}

// They leave no crack either: one of them claims each position that's inside their other edges.
pub proof fn neighbors_leave_no_crack(a: Point, b: Point, c: Point, d: Point, x: Int, y: Int) {
  require double_area(a, b, c) > 0, double_area(a, b, d) < 0
  require weight(b, c, x, y) > 0, weight(c, a, x, y) > 0
  require weight(a, d, x, y) > 0, weight(d, b, x, y) > 0

  claim claims_sample(a, b, c, x, y) or claims_sample(a, b, d, x, y)

  // One of them has the position inside the shared edge, and both have it inside their others.
  an_edge_leaves_no_gap_or_overlap(a, b, x, y)
  an_edge_includes_each_positive_weight(b, c, x, y)
  an_edge_includes_each_positive_weight(c, a, x, y)
  an_edge_includes_each_positive_weight(a, d, x, y)
  an_edge_includes_each_positive_weight(d, b, x, y)
}

// These two swaps give all six orders, so the rule above holds however the corners are listed.
pub proof fn corner_order_is_ignored(a: Point, b: Point, c: Point, x: Int, y: Int) {
  claim claims_sample(a, b, c, x, y) == claims_sample(a, c, b, x, y)
  claim claims_sample(a, b, c, x, y) == claims_sample(b, a, c, x, y)
}

// A triangle claims all that's strictly inside it, and nothing that's strictly outside.
pub proof fn the_inside_is_claimed(a: Point, b: Point, c: Point, at: Point, x: Int, y: Int) {
  require double_area(a, b, c) > 0, at.x == 16 * x, at.y == 16 * y

  spec least = min(double_area(a, b, at), min(double_area(b, c, at), double_area(c, a, at)))
  claim if least > 0 { claims_sample(a, b, c, x, y) }
  claim if least < 0 { not claims_sample(a, b, c, x, y) }

  // Citing these makes a long search short.
  an_edge_follows_the_area(a, b, at, x, y)
  an_edge_follows_the_area(b, c, at, x, y)
  an_edge_follows_the_area(c, a, at, x, y)
}
