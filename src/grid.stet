// How samples are laid out in a pixel, and pixels in a tile.

part proofs/grid

pub const samples_per_pixel = 8
pub const tile_side = 4
pub const tile_pixels = tile_side * tile_side

// A color or a depth takes this many bytes.
pub const value_bytes = 4

// The size of a tile of colors or depths that keeps every sample.
pub const full_tile_bytes = tile_pixels * samples_per_pixel * value_bytes

// Samples lie on a grid of 16 steps to a pixel, in the standard 8x pattern of Direct3D and Vulkan.
pub const steps_per_pixel = 16
pub const sample_x: [i32; samples_per_pixel] = [9, 7, 13, 5, 3, 1, 11, 15]
pub const sample_y: [i32; samples_per_pixel] = [5, 11, 9, 3, 13, 7, 15, 1]

// Where sample k of a tile's pixel is, in steps from the tile's corner.
pub spec fn x_in_tile(pixel: Int, k: Int) -> Int {
  require 0 <= pixel < tile_pixels, 0 <= k < samples_per_pixel
  claim 0 < result < tile_side * steps_per_pixel

  pixel % tile_side * steps_per_pixel + sample_x[k]
}

pub spec fn y_in_tile(pixel: Int, k: Int) -> Int {
  require 0 <= pixel < tile_pixels, 0 <= k < samples_per_pixel
  claim 0 < result < tile_side * steps_per_pixel

  pixel / tile_side * steps_per_pixel + sample_y[k]
}

// Sample k of the target's pixel (x, y). Claims about more than one tile are in terms of these.
pub spec data Sample { x: Size, y: Size, k: Int } where 0 <= k < samples_per_pixel

pub spec fn Sample.x_in_steps(self) -> Int { @x * steps_per_pixel + sample_x[@k] }
pub spec fn Sample.y_in_steps(self) -> Int { @y * steps_per_pixel + sample_y[@k] }

// The number of the sample's pixel in its tile.
pub spec fn Sample.pixel(self) -> Int {
  claim 0 <= result < tile_pixels

  @y % tile_side * tile_side + @x % tile_side
}

pub spec fn Sample.is_in_tile(self, left: Int, top: Int) -> Bool {
  left <= @x < left + tile_side and top <= @y < top + tile_side
}

// Whether the sample's tile comes before this one, going row by row.
pub spec fn Sample.is_before_tile(self, left: Int, top: Int) -> Bool {
  @y < top or @y < top + tile_side and @x < left
}

// Four 8-bit channels, as in 0xRRGGBBAA. They're all treated alike, so any other order works too.
pub type Color = u32

// A color or a depth for each sample of a pixel. It fills one vector register.
pub type PixelSamples = [u32; samples_per_pixel]

// A tile's pixels, row by row.
pub type TileSamples = [PixelSamples; tile_pixels]

// Returns a mask whose bit k is set if sample k passes the test.
pub inline fn samples_where(passes: fn(Int) -> Bool) -> u8 {
  claim every k in 0..samples_per_pixel { has_bit(result, k) == passes(k) }

  var mask: u32 = 0
  for k in 0..samples_per_pixel {
    mask |= if passes(k) { u32(1) << k } else { 0 }
  }

  u8.wrap(mask)
}

// Takes the samples in `mask` from `chosen`, and the rest from `others`.
pub inline fn select(mask: u8, chosen: PixelSamples, others: PixelSamples) -> PixelSamples {
  claim every k in 0..samples_per_pixel {
    result[k] == if has_bit(mask, k) { chosen[k] } else { others[k] }
  }

  var samples = splat(0)
  for k in 0..samples_per_pixel {
    samples[k] = if (u32(mask) & (u32(1) << k)) != 0 { chosen[k] } else { others[k] }
  }

  samples
}

pub inline fn splat(value: u32) -> PixelSamples { [value; samples_per_pixel] }

// A set of a tile's samples, with a byte for each pixel.
pub type Mask { halves: [u64; 2] }

pub const no_samples = Mask { halves: [0, 0] }
pub const all_samples = Mask { halves: [u64.max_value(); 2] }

pub spec fn Mask.has(self, pixel: Int, k: Int) -> Bool {
  0 <= pixel < tile_pixels and 0 <= k < samples_per_pixel and has_bit(@of_pixel(pixel), k)
}

pub inline fn Mask.of_pixel(self, pixel: Int) -> u8 {
  require 0 <= pixel < tile_pixels
  claim never panics

  u8.wrap(@halves[pixel >> 3] >> (8 * (pixel & 7)))
}

pub inline fn Mask.add(edit self, pixel: Int, samples: u8) {
  claim every each in 0..tile_pixels {
    @of_pixel(each) == (old self).of_pixel(each) | if each == pixel { samples } else { 0 }
  }

  claim every each in 0..tile_pixels {
    every k in 0..samples_per_pixel {
      @has(each, k) == ((old self).has(each, k) or each == pixel and has_bit(samples, k))
    }
  }

  @halves[pixel >> 3] |= u64(samples) << (8 * (pixel & 7))
}

pub inline fn Mask.is_empty(self) -> Bool {
  claim result == every pixel in 0..tile_pixels {
    every k in 0..samples_per_pixel { not @has(pixel, k) }
  }

  (@halves[0] | @halves[1]) == 0
}

pub inline fn Mask.union(self, other: Mask) -> Mask {
  claim every pixel in 0..tile_pixels {
    every k in 0..samples_per_pixel {
      result.has(pixel, k) == (@has(pixel, k) or other.has(pixel, k))
    }
  }

  Mask { halves: [@halves[0] | other.halves[0], @halves[1] | other.halves[1]] }
}

pub inline fn Mask.intersection(self, other: Mask) -> Mask {
  claim every pixel in 0..tile_pixels {
    every k in 0..samples_per_pixel {
      result.has(pixel, k) == (@has(pixel, k) and other.has(pixel, k))
    }
  }

  Mask { halves: [@halves[0] & other.halves[0], @halves[1] & other.halves[1]] }
}

pub inline fn Mask.without(self, other: Mask) -> Mask {
  claim every pixel in 0..tile_pixels {
    every k in 0..samples_per_pixel {
      result.has(pixel, k) == (@has(pixel, k) and not other.has(pixel, k))
    }
  }

  Mask { halves: [@halves[0] & ~other.halves[0], @halves[1] & ~other.halves[1]] }
}

// Visits each pixel that has a sample in the set, with its number and those samples.
pub inline fn Mask.each_pixel(self, visit: fn(Int, u8)) {
  // Most of a large triangle's tiles are full, and their masks then fold away.
  if (@halves[0] & @halves[1]) == u64.max_value() {
    for pixel in 0..tile_pixels { visit(pixel, 0xff) }
    return
  }

  @each_pixel_in_half(0, visit)
  @each_pixel_in_half(1, visit)
}

inline fn Mask.each_pixel_in_half(self, half: Int, visit: fn(Int, u8)) {
  proved require 0 <= half < 2

  proof starting_a_half(self, half)
  var rest = @halves[half]
  while rest != 0 {
    decreases rest

    // A visitor's `invariant` is about the next pixel, so with none left this has to come to 64.
    shift = rest.trailing_zeros() & ~7
    proof visiting_a_pixel(self, half, rest)
    visit(8 * half + (shift >> 3), u8.wrap(rest >> shift))
    rest &= (rest - 1) & ~(u64(0xff) << shift)
  }
}

// Pixels from `left` and `top`, up to but not including `right` and `bottom`.
pub data Rect { left: Int, top: Int, right: Int, bottom: Int }

pub spec fn Rect.has(self, x: Int, y: Int) -> Bool { @left <= x < @right and @top <= y < @bottom }

pub inline fn Rect.is_within(self, other: Rect) -> Bool {
  other.left <= @left and other.top <= @top and @right <= other.right and @bottom <= other.bottom
}

pub inline fn Rect.is_empty(self) -> Bool { @left >= @right or @top >= @bottom }

pub inline fn Rect.intersection(self, other: Rect) -> Rect {
  Rect {
    left: max(@left, other.left),
    top: max(@top, other.top),
    right: min(@right, other.right),
    bottom: min(@bottom, other.bottom),
  }
}

// The samples that are inside the rectangle, of the tile that starts at the pixel (left, top).
pub inline fn Rect.samples_in_tile(self, left: Size, top: Size) -> Mask {
  claim every pixel in 0..tile_pixels {
    result.of_pixel(pixel)
      == if @has(left + pixel % tile_side, top + pixel / tile_side) { 0xff } else { 0 }
  }

  if left + tile_side <= @right and top + tile_side <= @bottom and @left <= left and @top <= top {
    return all_samples
  }

  var inside = no_samples
  for pixel in 0..tile_pixels {
    invariant every each in 0..tile_pixels {
      inside.of_pixel(each)
        == if each < pixel and @has(left + each % tile_side, top + each / tile_side) {
          0xff
        } else {
          0
        }
    }

    (x, y) = (left + pixel % tile_side, top + pixel / tile_side)
    if @left <= x < @right and @top <= y < @bottom { inside.add(pixel, 0xff) }
  }

  inside
}

// Visits the first pixel of each tile that the rectangle reaches, row by row.
pub inline fn Rect.each_tile(self, visit: fn(Int, Int)) {
  for top in (@top & -tile_side)..@bottom by tile_side {
    for left in (@left & -tile_side)..@right by tile_side { visit(left, top) }
  }
}
