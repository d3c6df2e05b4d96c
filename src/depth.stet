// A triangle's depth at each sample, and the depth test.

import ./grid {
  Mask, TileSamples, no_samples, sample_x, sample_y, samples_per_pixel, samples_where, select,
  splat, steps_per_pixel, tile_pixels, tile_side,
}
import ./outline { PixelCoordinate, Point, double_area, units_per_step }

pub const max_depth = 1 << 24
pub type Depth = Int where 0 <= it <= max_depth

// A cleared sample is behind every triangle, even one at the greatest depth.
const cleared_depth: u32 = max_depth + 1
pub const cleared_depths: TileSamples = [splat(cleared_depth); tile_pixels]

// A depth takes 25 bits, which leaves this many of a word for its fraction.
const fraction_bits = 39

// Depth as a linear function of a position in steps, in fixed point and modulo 2^64. A steep plane
// wraps far from its triangle, but inside the triangle the true value fits, so the sum is right.
//
// The terms depend only on the plane and not on the corners, so coplanar triangles tie exactly.
// They're rounded up, which adds less than 2^-18 to a depth before its fraction is dropped.
pub type Plane { at_origin: u64, per_x: u64, per_y: u64 }

pub fn Plane.new(corners: [Point; 3], depths: [Depth; 3]) -> Plane {
  require double_area(corners[0], corners[1], corners[2]) != 0

  [a, b, c] = corners
  area = double_area(a, b, c)
  (to_b, to_c) = (depths[1] - depths[0], depths[2] - depths[0])
  per_x = i128(to_b * (c.y - a.y) - to_c * (b.y - a.y))
  per_y = i128(to_c * (b.x - a.x) - to_b * (c.x - a.x))

  Plane {
    at_origin: fixed_point(i128(depths[0]) * area - per_x * a.x - per_y * a.y, area),
    per_x: fixed_point(per_x * units_per_step, area),
    per_y: fixed_point(per_y * units_per_step, area),
  }
}

inline fn fixed_point(numerator: i128, denominator: Int) -> u64 {
  scaled = numerator * (denominator.sign() * (1 << fraction_bits))
  u64.wrap(-(-scaled).floor_div(denominator.abs()))
}

// Returns the covered samples at which the plane is strictly nearer than `depths`, and stores its
// depth in those. The tile starts at the pixel (left, top).
pub simd fn Plane.test_and_store(
  self,
  left: PixelCoordinate,
  top: PixelCoordinate,
  covered: Mask,
  edit depths: TileSamples,
) -> Mask {
  at_corner = @at_origin +% @change_over(left * steps_per_pixel, top * steps_per_pixel)
  var in_first_pixel = [u64(0); samples_per_pixel]
  for k in 0..samples_per_pixel {
    in_first_pixel[k] = at_corner +% @change_over(sample_x[k], sample_y[k])
  }

  var nearer = no_samples
  covered.each_pixel((pixel, samples) => {
    change = @change_over(pixel % tile_side * steps_per_pixel, pixel / tile_side * steps_per_pixel)
    var on_plane = splat(0)
    for k in 0..samples_per_pixel {
      on_plane[k] = u32((in_first_pixel[k] +% change) >> fraction_bits)
    }

    offered = select(samples, on_plane, splat(cleared_depth))
    var stored = depths[pixel]
    nearer.add(pixel, samples_where(k => offered[k] < stored[k]))
    for k in 0..samples_per_pixel { stored[k] = min(stored[k], offered[k]) }
    depths[pixel] = stored
  })

  nearer
}

inline fn Plane.change_over(self, x_steps: Int, y_steps: Int) -> u64 {
  @per_x *% u64(x_steps) +% @per_y *% u64(y_steps)
}
