// A triangle's depth at each sample, and the depth test.

part proofs/depth

import ./grid {
  Mask, PixelSamples, TileSamples, no_samples, sample_x, sample_y, samples_per_pixel, samples_where,
  select, splat, steps_per_pixel, tile_pixels, tile_side, x_in_tile, y_in_tile,
}
import ./outline {
  PixelCoordinate, Point, claims_sample, double_area, max_coordinate, units_per_step, weight,
  weights_have_one_sign,
}

pub const max_depth = 1 << 24
pub type Depth = Int where 0 <= it <= max_depth

// A cleared sample is behind every triangle, even one at the greatest depth.
pub const cleared_depth: u32 = max_depth + 1
pub const cleared_depths: TileSamples = [splat(cleared_depth); tile_pixels]

// A depth takes 25 bits, and its fraction takes the other 39 of a high word and 32 of a low one.
const high_bits = 39
const low_bits = 32
const fraction_bits = high_bits + low_bits

// Depth as a linear function of a position in steps, in fixed point and modulo 2^96. A steep plane
// wraps far from its triangle, but inside the triangle the true value fits, so the sum is right.
// The two words are summed apart, and the low one has room for all its carries.
//
// The terms are rounded up, which adds less than 2^-51 to a depth. An exact depth is a multiple of
// 1 / double_area, which is at least 2^-49, so that never takes it to the next whole number.
pub type Plane { high: Linear, low: Linear }

// One word of each of a plane's terms.
type Linear { at_origin: u64, per_x: u64, per_y: u64 }

type Term { high: u64, low: u32 }

pub fn Plane.new(corners: [Point; 3], depths: [Depth; 3]) -> Plane {
  require double_area(corners[0], corners[1], corners[2]) != 0
  claim result.has_terms(exact_plane(corners, depths))

  [a, b, c] = corners
  area = double_area(a, b, c)
  (to_b, to_c) = (depths[1] - depths[0], depths[2] - depths[0])
  x_rise = i128(to_b * (c.y - a.y) - to_c * (b.y - a.y))
  y_rise = i128(to_c * (b.x - a.x) - to_b * (c.x - a.x))

  at_origin = fixed_point(i128(depths[0]) * area - x_rise * a.x - y_rise * a.y, area)
  per_x = fixed_point(x_rise * units_per_step, area)
  per_y = fixed_point(y_rise * units_per_step, area)

  Plane {
    high: Linear { at_origin: at_origin.high, per_x: per_x.high, per_y: per_y.high },
    low: Linear { at_origin: at_origin.low, per_x: per_x.low, per_y: per_y.low },
  }
}

inline fn fixed_point(numerator: i128, denominator: Int) -> Term {
  require denominator != 0
  claim are_words_of(
    result.high,
    result.low,
    rounded_up(numerator * denominator.sign(), denominator.abs()),
  )

  // Only the remainder is scaled, since the whole numerator wouldn't fit.
  (dividend, divisor) = (numerator * denominator.sign(), denominator.abs())
  whole = dividend.floor_div(divisor)
  fraction = ((dividend - whole * divisor) * (i128(1) << fraction_bits) + divisor - 1) / divisor
  proof only_one_value_rounds_up(dividend, divisor, whole * (1 << fraction_bits) + fraction)
  Term {
    high: u64.wrap(whole * (1 << high_bits) + (fraction >> low_bits)),
    low: u32.wrap(fraction),
  }
}

spec fn Linear.value_at(self, x: Int, y: Int) -> u64 {
  opaque

  u64((@at_origin + @per_x * x + @per_y * y).floor_mod(1 << 64))
}

// Carries from the low word to the high one, and drops the fraction.
inline fn whole_part(high: u64, low: u64) -> u32 { u32((high +% (low >> low_bits)) >> high_bits) }

// The plane's depth at a position in steps.
pub spec fn Plane.depth_at(self, x: Int, y: Int) -> Int {
  whole_part(@high.value_at(x, y), @low.value_at(x, y))
}

pub spec fn Plane.depth_in_tile(self, left: Int, top: Int, pixel: Int, k: Int) -> Int {
  require 0 <= pixel < tile_pixels, 0 <= k < samples_per_pixel

  @depth_at(
    left * steps_per_pixel + x_in_tile(pixel, k),
    top * steps_per_pixel + y_in_tile(pixel, k),
  )
}

// Returns the covered samples at which the plane is strictly nearer than `depths`, and stores its
// depth in those. The tile starts at the pixel (left, top).
pub simd fn Plane.test_and_store(
  self,
  left: PixelCoordinate,
  top: PixelCoordinate,
  covered: Mask,
  edit depths: TileSamples,
) -> Mask {
  claim every pixel in 0..tile_pixels {
    every k in 0..samples_per_pixel {
      depth = @depth_in_tile(left, top, pixel, k)
      wins = covered.has(pixel, k) and depth < (old depths)[pixel][k]
      result.has(pixel, k) == wins
        and depths[pixel][k] == if wins { depth } else { (old depths)[pixel][k] }
    }
  }

  var nearer = no_samples
  @each_pixel(left, top, covered, (pixel, samples, on_plane) => {
    invariant every each in 0..tile_pixels {
      every k in 0..samples_per_pixel {
        depth = @depth_in_tile(left, top, each, k)
        wins = each < pixel and covered.has(each, k) and depth < (old depths)[each][k]
        nearer.has(each, k) == wins
          and depths[each][k] == if wins { depth } else { (old depths)[each][k] }
      }
    }

    nearer.add(pixel, keep_nearer(samples, on_plane, edit depths[pixel]))
  })

  nearer
}

// Stores the plane's depth in the covered samples, whatever they held.
pub simd fn Plane.store(
  self,
  left: PixelCoordinate,
  top: PixelCoordinate,
  covered: Mask,
  edit depths: TileSamples,
) {
  claim every pixel in 0..tile_pixels {
    every k in 0..samples_per_pixel {
      depths[pixel][k]
        == if covered.has(pixel, k) {
          @depth_in_tile(left, top, pixel, k)
        } else {
          (old depths)[pixel][k]
        }
    }
  }

  @each_pixel(left, top, covered, (pixel, samples, on_plane) => {
    invariant every each in 0..tile_pixels {
      every k in 0..samples_per_pixel {
        depths[each][k]
          == if each < pixel and covered.has(each, k) {
            @depth_in_tile(left, top, each, k)
          } else {
            (old depths)[each][k]
          }
      }
    }

    depths[pixel] = select(samples, on_plane, depths[pixel])
  })
}

// Visits each pixel of the tile that has a covered sample, with its number, those samples, and the
// plane's depth at all eight.
inline fn Plane.each_pixel(
  self,
  left: PixelCoordinate,
  top: PixelCoordinate,
  covered: Mask,
  visit: fn(Int, u8, PixelSamples),
) {
  (first_high, first_low) = (@high.at_samples(left, top), @low.at_samples(left, top))
  covered.each_pixel((pixel, samples) => {
    on_plane = @depths_in_pixel(first_high, first_low, pixel)

    // Each visitor's proof relies on its arguments being the plane's depths and the mask's samples.
    proof moving_to_a_pixel(@high, left, top, pixel)
    proof moving_to_a_pixel(@low, left, top, pixel)
    prove every k in 0..samples_per_pixel { on_plane[k] == @depth_in_tile(left, top, pixel, k) }
    prove samples == covered.of_pixel(pixel)
    visit(pixel, samples, on_plane)
  })
}

// The word's value at each sample of a pixel.
inline fn Linear.at_samples(
  self,
  x: PixelCoordinate,
  y: PixelCoordinate,
) -> [u64; samples_per_pixel] {
  claim every k in 0..samples_per_pixel {
    result[k] == @value_at(x * steps_per_pixel + sample_x[k], y * steps_per_pixel + sample_y[k])
  }

  at_corner = @at_origin +% @change_over(x * steps_per_pixel, y * steps_per_pixel)
  var values = [u64(0); samples_per_pixel]
  for k in 0..samples_per_pixel {
    values[k] = at_corner +% @change_over(sample_x[k], sample_y[k])
  }

  values
}

// Takes the two words' values in the tile's first pixel.
inline fn Plane.depths_in_pixel(
  self,
  first_high: [u64; samples_per_pixel],
  first_low: [u64; samples_per_pixel],
  pixel: Int,
) -> PixelSamples {
  proved require 0 <= pixel < tile_pixels
  claim every k in 0..samples_per_pixel {
    result[k]
      == whole_part(first_high[k] +% @high.change_to(pixel), first_low[k] +% @low.change_to(pixel))
  }

  (high_change, low_change) = (@high.change_to(pixel), @low.change_to(pixel))
  var on_plane = splat(0)
  for k in 0..samples_per_pixel {
    on_plane[k] = whole_part(first_high[k] +% high_change, first_low[k] +% low_change)
  }

  on_plane
}

// The depth test, for the covered samples of one pixel. Returns those that pass.
inline fn keep_nearer(covered: u8, on_plane: PixelSamples, edit depths: PixelSamples) -> u8 {
  claim every k in 0..samples_per_pixel {
    wins = has_bit(covered, k) and on_plane[k] < (old depths)[k]
    has_bit(result, k) == wins and depths[k] == if wins { on_plane[k] } else { (old depths)[k] }
  }

  offered = select(covered, on_plane, splat(u32.max_value()))
  var stored = depths
  nearer = samples_where(k => offered[k] < stored[k])
  for k in 0..samples_per_pixel { stored[k] = min(stored[k], offered[k]) }
  depths = stored
  nearer
}

// The change from a tile's first pixel to this one.
inline fn Linear.change_to(self, pixel: Int) -> u64 {
  @change_over(pixel % tile_side * steps_per_pixel, pixel / tile_side * steps_per_pixel)
}

inline fn Linear.change_over(self, x_steps: Int, y_steps: Int) -> u64 {
  @per_x *% u64(x_steps) +% @per_y *% u64(y_steps)
}

// A depth that's `numerator / denominator` exactly.
pub spec data Fraction { numerator: Int, denominator: Int }

// The weighted mean of the corners' depths at a position in steps.
pub spec fn exact_depth(corners: [Point; 3], depths: [Depth; 3], x: Int, y: Int) -> Fraction {
  [a, b, c] = corners
  area = double_area(a, b, c)
  weighted =
    depths[0] * weight(b, c, x, y) + depths[1] * weight(c, a, x, y) + depths[2] * weight(a, b, x, y)
  if area > 0 {
    Fraction { numerator: weighted, denominator: area }
  } else {
    Fraction { numerator: -weighted, denominator: -area }
  }
}

// README.md's rule: a depth is the exact value, rounded down.
pub spec fn Fraction.rounds_to(self, depth: Int) -> Bool {
  depth * @denominator <= @numerator < (depth + 1) * @denominator
}

// The position is one that the triangle claims, in the largest target.
pub proof fn depth_is_exact(corners: [Point; 3], depths: [Depth; 3], x: Int, y: Int) {
  require claims_sample(corners[0], corners[1], corners[2], x, y)
  require 0 <= x < max_coordinate * steps_per_pixel, 0 <= y < max_coordinate * steps_per_pixel

  spec depth = Plane(corners, depths).depth_at(x, y)
  claim exact_depth(corners, depths, x, y).rounds_to(depth)

  // A triangle is never drawn nearer than its nearest corner, or beyond its farthest.
  claim min(depths[0], min(depths[1], depths[2]))
    <= depth
    <= max(depths[0], max(depths[1], depths[2]))

  the_exact_plane_interpolates(corners, depths, x, y)
  the_exact_depth_is_between(corners, depths, x, y)
  rounding_adds_little(
    Plane(corners, depths),
    exact_plane(corners, depths),
    x,
    y,
    min(depths[0], min(depths[1], depths[2])),
    max(depths[0], max(depths[1], depths[2])),
  )
}

// Triangles that fold over the edge between the first two corners can both cover a sample on it.
// They tie there, so the later one never takes it from the earlier.
pub proof fn triangles_tie_on_a_shared_edge(
  corners: [Point; 4],
  depths: [Depth; 4],
  x: Int,
  y: Int,
) {
  require claims_sample(corners[0], corners[1], corners[2], x, y)
  require claims_sample(corners[0], corners[1], corners[3], x, y)
  require weight(corners[0], corners[1], x, y) == 0
  require 0 <= x < max_coordinate * steps_per_pixel, 0 <= y < max_coordinate * steps_per_pixel

  spec first = Plane([corners[0], corners[1], corners[2]], [depths[0], depths[1], depths[2]])
  spec second = Plane([corners[0], corners[1], corners[3]], [depths[0], depths[1], depths[3]])
  claim first.depth_at(x, y) == second.depth_at(x, y)

  [a, b, c, d] = corners
  [at_a, at_b, at_c, at_d] = depths
  depth_is_exact([a, b, c], [at_a, at_b, at_c], x, y)
  depth_is_exact([a, b, d], [at_a, at_b, at_d], x, y)
  exact_depths_agree_on_an_edge(corners, depths, x, y)
  equal_fractions_have_one_depth(
    exact_depth([a, b, c], [at_a, at_b, at_c], x, y),
    exact_depth([a, b, d], [at_a, at_b, at_d], x, y),
    first.depth_at(x, y),
    second.depth_at(x, y),
  )
}

pub spec fn is_on_plane(corners: [Point; 3], depths: [Depth; 3], at: Point, depth: Depth) -> Bool {
  [a, b, c] = corners
  depth * double_area(a, b, c)
    == depths[0] * double_area(at, b, c)
      + depths[1] * double_area(a, at, c)
      + depths[2] * double_area(a, b, at)
}

// Triangles in one plane have the same depth at every sample, however their terms are rounded.
pub proof fn coplanar_triangles_tie(
  corners: [Point; 3],
  depths: [Depth; 3],
  others: [Point; 3],
  other_depths: [Depth; 3],
) {
  require double_area(corners[0], corners[1], corners[2]) != 0
  require double_area(others[0], others[1], others[2]) != 0
  require every i in 0..3 { is_on_plane(corners, depths, others[i], other_depths[i]) }

  claim Plane(corners, depths) == Plane(others, other_depths)

  (first, second) = (exact_plane(corners, depths), exact_plane(others, other_depths))

  // Only one plane passes through three points that aren't in line. The first plane passes through
  // each corner of the second triangle, so the two planes' terms are equal fractions.
  prove every i in 0..3 { first.passes_through(others[i], other_depths[i]) } by {
    a_point_on_the_plane(corners, depths, others[i], other_depths[i])
  }

  three_points_fix_a_plane(first, others, other_depths)

  // Equal fractions are still equal once they're rounded to fixed point.
  equal_fractions_round_alike(
    first.at_origin, first.denominator, second.at_origin, second.denominator,
  )
  equal_fractions_round_alike(first.per_x, first.denominator, second.per_x, second.denominator)
  equal_fractions_round_alike(first.per_y, first.denominator, second.per_y, second.denominator)
}
