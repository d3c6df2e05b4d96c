// Why wrapping sums give a plane's value, and why that has the exact one's whole part.

part of depth

proof fn moving_to_a_pixel(word: Linear, left: PixelCoordinate, top: PixelCoordinate, pixel: Int) {
  require 0 <= pixel < tile_pixels

  claim every k in 0..samples_per_pixel {
    word.value_at(left * steps_per_pixel + sample_x[k], top * steps_per_pixel + sample_y[k])
        +% word.change_to(pixel)
      == word.value_at(
        left * steps_per_pixel + x_in_tile(pixel, k),
        top * steps_per_pixel + y_in_tile(pixel, k),
      )
  }
}

// A plane's terms before they're rounded, as fractions with one denominator.
spec data ExactPlane { at_origin: Int, per_x: Int, per_y: Int, denominator: Int }

spec fn exact_plane(corners: [Point; 3], depths: [Depth; 3]) -> ExactPlane {
  [a, b, c] = corners
  area = double_area(a, b, c)
  (to_b, to_c) = (depths[1] - depths[0], depths[2] - depths[0])
  per_x = to_b * (c.y - a.y) - to_c * (b.y - a.y)
  per_y = to_c * (b.x - a.x) - to_b * (c.x - a.x)

  ExactPlane {
    at_origin: (depths[0] * area - per_x * a.x - per_y * a.y) * area.sign(),
    per_x: per_x * units_per_step * area.sign(),
    per_y: per_y * units_per_step * area.sign(),
    denominator: area.abs(),
  }
}

spec fn ExactPlane.numerator_at(self, x: Int, y: Int) -> Int {
  @at_origin + @per_x * x + @per_y * y
}

spec fn rounded_up(numerator: Int, denominator: Int) -> Int {
  opaque

  require denominator > 0
  claim 0 <= result * denominator - numerator * (1 << fraction_bits) < denominator

  -(-numerator * (1 << fraction_bits)).floor_div(denominator)
}

proof fn only_one_value_rounds_up(numerator: Int, denominator: Int, value: Int) {
  require 0 <= value * denominator - numerator * (1 << fraction_bits) < denominator

  claim value == rounded_up(numerator, denominator)
}

spec fn are_words_of(high: u64, low: u64, term: Int) -> Bool {
  high == term.floor_div(1 << low_bits).floor_mod(1 << 64) and low == term.floor_mod(1 << low_bits)
}

spec fn Plane.has_terms(self, exact: ExactPlane) -> Bool {
  exact.denominator > 0
    and are_words_of(
      @high.at_origin,
      @low.at_origin,
      rounded_up(exact.at_origin, exact.denominator),
    )
    and are_words_of(@high.per_x, @low.per_x, rounded_up(exact.per_x, exact.denominator))
    and are_words_of(@high.per_y, @low.per_y, rounded_up(exact.per_y, exact.denominator))
}

proof fn the_exact_plane_interpolates(corners: [Point; 3], depths: [Depth; 3], x: Int, y: Int) {
  require double_area(corners[0], corners[1], corners[2]) != 0

  spec plane = exact_plane(corners, depths)
  spec exact = exact_depth(corners, depths, x, y)
  claim exact.numerator == plane.numerator_at(x, y), exact.denominator == plane.denominator
}

proof fn the_exact_depth_is_between(corners: [Point; 3], depths: [Depth; 3], x: Int, y: Int) {
  require claims_sample(corners[0], corners[1], corners[2], x, y)

  spec exact = exact_depth(corners, depths, x, y)
  spec low = min(depths[0], min(depths[1], depths[2]))
  spec high = max(depths[0], max(depths[1], depths[2]))
  claim low * exact.denominator <= exact.numerator <= high * exact.denominator

  [a, b, c] = corners
  weights_have_one_sign(a, b, c, x, y)
  if double_area(a, b, c) > 0 {
    a_weighted_sum_is_between(
      depths,
      (weight(b, c, x, y), weight(c, a, x, y), weight(a, b, x, y)),
      low,
      high,
    )
  } else {
    a_weighted_sum_is_between(
      depths,
      (-weight(b, c, x, y), -weight(c, a, x, y), -weight(a, b, x, y)),
      low,
      high,
    )
  }
}

proof fn a_weighted_sum_is_between(
  values: [Depth; 3],
  weights: (Int, Int, Int),
  low: Int,
  high: Int,
) {
  require weights.0 >= 0, weights.1 >= 0, weights.2 >= 0
  require every value in values { low <= value <= high }

  spec total = weights.0 + weights.1 + weights.2
  claim low * total
    <= values[0] * weights.0 + values[1] * weights.1 + values[2] * weights.2
    <= high * total
}

// Each term is less than 2^-71 too large, and x and y are under 2^19.
proof fn rounding_adds_little(
  plane: Plane,
  exact: ExactPlane,
  x: Int,
  y: Int,
  low: Depth,
  high: Depth,
) {
  require plane.has_terms(exact), 0 <= x < 1 << 19, 0 <= y < 1 << 19
  require exact.denominator <= 1 << 49
  require low * exact.denominator <= exact.numerator_at(x, y) <= high * exact.denominator

  spec depth = plane.depth_at(x, y)
  claim Fraction { numerator: exact.numerator_at(x, y), denominator: exact.denominator }.rounds_to(
    depth
  )
  claim low <= depth <= high

  at_origin = rounded_up(exact.at_origin, exact.denominator)
  per_x = rounded_up(exact.per_x, exact.denominator)
  per_y = rounded_up(exact.per_y, exact.denominator)
  value = at_origin + per_x * x + per_y * y
  dropping_the_fraction(value, exact.numerator_at(x, y), exact.denominator, low, high)
  wrapping_is_undone(plane, at_origin, per_x, per_y, x, y)
}

proof fn dropping_the_fraction(value: Int, numerator: Int, denominator: Int, low: Int, high: Int) {
  require 0 < denominator <= 1 << 49, low * denominator <= numerator <= high * denominator
  require 0 <= value * denominator - numerator * (1 << 71) < denominator * (1 << 20)

  claim low <= value.floor_div(1 << 71) <= high
  claim Fraction { numerator, denominator }.rounds_to(value.floor_div(1 << 71))
}

proof fn wrapping_is_undone(plane: Plane, at_origin: Int, per_x: Int, per_y: Int, x: Int, y: Int) {
  require are_words_of(plane.high.at_origin, plane.low.at_origin, at_origin)
  require are_words_of(plane.high.per_x, plane.low.per_x, per_x)
  require are_words_of(plane.high.per_y, plane.low.per_y, per_y)
  require 0 <= x < 1 << 19, 0 <= y < 1 << 19, 0 <= at_origin + per_x * x + per_y * y < 1 << 96

  claim plane.depth_at(x, y) == (at_origin + per_x * x + per_y * y).floor_div(1 << 71)

  // The low word's sum never wraps, and the high word's wraps back to the true value.
  unit = 1 << low_bits
  low = at_origin.floor_mod(unit) + per_x.floor_mod(unit) * x + per_y.floor_mod(unit) * y
  prove 0 <= low < 1 << 52
  a_word_wraps_like_its_terms(
    plane.high,
    at_origin.floor_div(unit),
    per_x.floor_div(unit),
    per_y.floor_div(unit),
    x,
    y,
  )
}

proof fn a_word_wraps_like_its_terms(
  word: Linear,
  at_origin: Int,
  per_x: Int,
  per_y: Int,
  x: Int,
  y: Int,
) {
  require word.at_origin == at_origin.floor_mod(1 << 64)
  require word.per_x == per_x.floor_mod(1 << 64), word.per_y == per_y.floor_mod(1 << 64)

  claim word.value_at(x, y) == (at_origin + per_x * x + per_y * y).floor_mod(1 << 64)
}

proof fn exact_depths_agree_on_an_edge(corners: [Point; 4], depths: [Depth; 4], x: Int, y: Int) {
  require weight(corners[0], corners[1], x, y) == 0

  spec first =
    exact_depth([corners[0], corners[1], corners[2]], [depths[0], depths[1], depths[2]], x, y)
  spec second =
    exact_depth([corners[0], corners[1], corners[3]], [depths[0], depths[1], depths[3]], x, y)
  claim first.numerator * second.denominator == second.numerator * first.denominator

  // Only a and b have any weight, and their weights have the same ratio in both triangles.
  [a, b, c, d] = corners
  prove double_area(a, b, c) == weight(b, c, x, y) + weight(c, a, x, y)
  prove double_area(a, b, d) == weight(b, d, x, y) + weight(d, a, x, y)
  equal_ratios_give_one_mean(
    (depths[0], depths[1]),
    (weight(b, c, x, y), weight(c, a, x, y)),
    (weight(b, d, x, y), weight(d, a, x, y)),
  )
}

proof fn equal_ratios_give_one_mean(values: (Int, Int), weights: (Int, Int), others: (Int, Int)) {
  require weights.0 * others.1 == weights.1 * others.0

  claim (values.0 * weights.0 + values.1 * weights.1) * (others.0 + others.1)
    == (values.0 * others.0 + values.1 * others.1) * (weights.0 + weights.1)
}

proof fn equal_fractions_have_one_depth(a: Fraction, b: Fraction, a_depth: Int, b_depth: Int) {
  require a.numerator * b.denominator == b.numerator * a.denominator
  require a.rounds_to(a_depth), b.rounds_to(b_depth)

  claim a_depth == b_depth
}

spec fn ExactPlane.passes_through(self, at: Point, depth: Int) -> Bool {
  units_per_step * depth * @denominator
    == units_per_step * @at_origin + @per_x * at.x + @per_y * at.y
}

proof fn a_point_on_the_plane(corners: [Point; 3], depths: [Depth; 3], at: Point, depth: Depth) {
  require is_on_plane(corners, depths, at, depth)

  claim exact_plane(corners, depths).passes_through(at, depth)
}

proof fn three_points_fix_a_plane(plane: ExactPlane, corners: [Point; 3], depths: [Depth; 3]) {
  require plane.passes_through(corners[0], depths[0]), plane.passes_through(corners[1], depths[1])
  require plane.passes_through(corners[2], depths[2])

  spec other = exact_plane(corners, depths)
  claim plane.per_x * other.denominator == other.per_x * plane.denominator
  claim plane.per_y * other.denominator == other.per_y * plane.denominator
  claim plane.at_origin * other.denominator == other.at_origin * plane.denominator
}

proof fn equal_fractions_round_alike(a: Int, a_denominator: Int, b: Int, b_denominator: Int) {
  require a_denominator > 0, b_denominator > 0, a * b_denominator == b * a_denominator

  claim rounded_up(a, a_denominator) == rounded_up(b, b_denominator)

  rounding_keeps_order(a, a_denominator, b, b_denominator)
  rounding_keeps_order(b, b_denominator, a, a_denominator)
}

proof fn rounding_keeps_order(a: Int, a_denominator: Int, b: Int, b_denominator: Int) {
  require a_denominator > 0, b_denominator > 0, a * b_denominator == b * a_denominator

  claim rounded_up(a, a_denominator) <= rounded_up(b, b_denominator)

  (below, above) = (rounded_up(a, a_denominator) - 1, rounded_up(b, b_denominator))
  prove below * a_denominator * b_denominator < a * b_denominator * (1 << fraction_bits)
}
