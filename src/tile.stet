// The four forms in which a tile's colors are stored.

part proofs/tile

import ./grid {
  Color, PixelSamples, TileSamples, full_tile_bytes, samples_per_pixel, samples_where, select,
  splat, tile_pixels, tile_side, value_bytes,
}

// A 2-bit index can choose among this many colors.
const max_list_size = 4
const index_bytes = 2 * tile_pixels

// From smallest to largest. Each form can hold all that the ones before it can.
pub type Form = cleared | single_color | indexed | expanded

pub type Tile = cleared | single_color(Color) | indexed(Indexed) | expanded(Box<TileSamples>)

// `lists` has each pixel's distinct colors, one pixel after another. A list's size isn't stored,
// since it's one more than the pixel's largest index.
pub type Indexed { indices: [Indices; tile_pixels], lists: List<Color> }
  claim @lists.size == list_start(@indices, tile_pixels)

spec fn list_start(indices: [Indices], pixel: Int) -> Int {
  require 0 <= pixel <= indices.size

  indices[..pixel].sum(each => each.largest() + 1)
}

// A pixel's eight 2-bit indices. Bit k of each field belongs to sample k, so each field can serve
// as a mask that selects between colors.
type Indices { low: u8 = 0, high: u8 = 0 }

spec fn Indices.of_sample(self, k: Int) -> Int {
  Int(has_bit(@low, k)) + 2 * Int(has_bit(@high, k))
}

inline fn Indices.largest(self) -> Int {
  claim every k in 0..samples_per_pixel { @of_sample(k) <= result }
  claim any k in 0..samples_per_pixel { @of_sample(k) == result }

  Int((@low | @high) != 0) + Int(@high != 0) + Int((@low & @high) != 0)
}

inline fn Indices.set(edit self, samples: u8, index: Int) {
  proved require 0 <= index < max_list_size
  proved require every k in 0..samples_per_pixel { not has_bit(samples, k) or @of_sample(k) == 0 }
  claim every k in 0..samples_per_pixel {
    @of_sample(k) == if has_bit(samples, k) { index } else { (old self).of_sample(k) }
  }

  if (index & 1) != 0 { @low |= samples }
  if (index & 2) != 0 { @high |= samples }
}

spec fn is_first_of_its_color(samples: PixelSamples, k: Int) -> Bool {
  0 <= k < samples_per_pixel and every earlier in 0..k { samples[earlier] != samples[k] }
}

// How many different colors a pixel has.
spec fn color_count(samples: PixelSamples) -> Int {
  claim result >= 1

  range_list(0, samples_per_pixel).count(k => is_first_of_its_color(samples, k))
}

// The color that a tile stores for sample k of a pixel.
pub spec fn Tile.color(self, background: Color, pixel: Int, k: Int) -> Color {
  require 0 <= pixel < tile_pixels, 0 <= k < samples_per_pixel

  match self {
    :cleared => background
    :single_color(color) => color
    :indexed(indexed) => listed(indexed.indices, indexed.lists, pixel, k) else 0
    :expanded(samples) => samples.value[pixel][k]
  }
}

spec fn listed(indices: [Indices], lists: [Color], pixel: Int, k: Int) -> Color? {
  require 0 <= pixel < indices.size

  lists.get(list_start(indices, pixel) + indices[pixel].of_sample(k))
}

spec fn has_only(samples: TileSamples, color: Color) -> Bool {
  every pixel in 0..tile_pixels {
    every k in 0..samples_per_pixel { samples[pixel][k] == color }
  }
}

// This and `cost` are README.md's table of forms, so they spell out its numbers.
pub spec fn Form.can_hold(self, samples: TileSamples, background: Color) -> Bool {
  match self {
    :cleared => has_only(samples, background)
    :single_color => has_only(samples, samples[0][0])
    :indexed => every pixel in 0..16 { color_count(samples[pixel]) <= 4 }
    :expanded => true
  }
}

pub spec fn Form.cost(self, samples: TileSamples) -> Int {
  match self {
    :cleared => 0
    :single_color => 4
    :indexed => 32 + 4 * samples.sum(pixel => color_count(pixel))
    :expanded => 512
  }
}

// Whether this is the first form that can hold the samples.
pub spec fn Form.is_smallest_for(self, samples: TileSamples, background: Color) -> Bool {
  @can_hold(samples, background) and every other: Form {
    Int(other) >= Int(self) or not other.can_hold(samples, background)
  }
}

// Whether the tile is in the smallest form for these samples, at that form's cost.
pub spec fn Tile.is_smallest_for(self, samples: TileSamples, background: Color) -> Bool {
  opaque

  @form().is_smallest_for(samples, background) and @bytes() == @form().cost(samples)
}

// Whether the tile is as small as it can be, given that only these columns and rows are in the
// target. The other pixels have to be copies of the first sample.
pub spec fn Tile.is_compact(self, background: Color, columns: Int, rows: Int) -> Bool {
  opaque

  samples = @unpack(background)
  @is_smallest_for(samples, background) and every pixel in 0..tile_pixels {
    pixel % tile_side < columns and pixel / tile_side < rows
      or samples[pixel] == splat(samples[0][0])
  }
}

pub proof fn a_cleared_tile_is_compact(background: Color) {
  claim every columns: Int {
    every rows: Int { Tile.cleared.is_compact(background, columns, rows) }
  }
}

// Stores the samples in the smallest form that holds them.
pub simd fn Tile.pack(samples: TileSamples, background: Color) -> Tile {
  claim every pixel in 0..tile_pixels {
    every k in 0..samples_per_pixel { result.color(background, pixel, k) == samples[pixel][k] }
  }

  claim result.is_smallest_for(samples, background)

  // No other form that would do takes fewer bytes, so compression never costs any.
  claim every other: Form {
    if other.can_hold(samples, background) { result.bytes() <= other.cost(samples) }
  }

  first = samples[0][0]
  if is_filled_with(samples, first) {
    return if first == background { :cleared } else { :single_color(first) }
  }

  var indices = [Indices {}; tile_pixels]
  var lists = [Color(0); tile_pixels * max_list_size], used = 0
  for pixel in 0..tile_pixels {
    invariant 0 <= used <= max_list_size * pixel, used == list_start(indices, pixel)
    invariant used == samples[..pixel].sum(each => color_count(each))
    invariant every done in 0..pixel { color_count(samples[done]) <= max_list_size }
    invariant every done in 0..pixel {
      every k in 0..samples_per_pixel {
        listed(indices, lists[..used], done, k) == samples[done][k]
      }
    }

    (chosen, size) =
      list_colors(samples[pixel], edit lists, used) else return :expanded(Box.of(samples))

    indices[pixel] = chosen
    used += size
  }

  :indexed(Indexed { indices, lists: lists[..used] })
}

// Writes a pixel's distinct colors to `lists` at `start`. Returns the pixel's indices and the size
// of its list, or none if it has too many colors.
inline fn list_colors(
  samples: PixelSamples,
  edit lists: [Color; tile_pixels * max_list_size],
  start: Int,
) -> (Indices, Int)? {
  proved require 0 <= start <= lists.size - max_list_size
  claim (result is none) == (color_count(samples) > max_list_size)
  claim every at in 0..start { lists[at] == (old lists)[at] }
  claim if result is some((indices, size)) {
    size == color_count(samples)
      and size == indices.largest() + 1
      and every k in 0..samples_per_pixel { lists[start + indices.of_sample(k)] == samples[k] }
  }

  var indices = Indices {}, unlisted: u8 = 0xff, index = 0
  while unlisted != 0 {
    invariant 0 <= index <= max_list_size, index == listed_count(samples, unlisted)
    invariant every k in 0..samples_per_pixel {
      if has_bit(unlisted, k) {
        indices.of_sample(k) == 0
      } else {
        indices.of_sample(k) < index and lists[start + indices.of_sample(k)] == samples[k]
      }
    }

    decreases max_list_size - index

    proof some_color_is_unlisted(samples, unlisted)

    if index == max_list_size { return none }
    color = samples[unlisted.trailing_zeros()]
    matching = samples_where(k => samples[k] == color)
    proof listing_the_next_color(samples, unlisted, matching)
    indices.set(matching, index)
    lists[start + index] = color
    unlisted &= ~matching
    index += 1
  }

  (indices, index)
}

inline fn is_filled_with(samples: TileSamples, color: Color) -> Bool {
  claim result == has_only(samples, color)

  var differences = splat(0)
  for pixel in 0..tile_pixels {
    invariant every k in 0..samples_per_pixel {
      (differences[k] == 0) == every done in 0..pixel { samples[done][k] == color }
    }

    for k in 0..samples_per_pixel { differences[k] |= samples[pixel][k] ^ color }
  }

  samples_where(k => differences[k] == 0) == 0xff
}

// Visits each pixel in order, with its number and its samples.
pub inline fn Tile.each_pixel(self, background: Color, visit: fn(Int, PixelSamples)) {
  match self {
    :cleared => for pixel in 0..tile_pixels { visit(pixel, splat(background)) }
    :single_color(color) => for pixel in 0..tile_pixels { visit(pixel, splat(color)) }
    :indexed(indexed) => {
      var start = 0
      for pixel, indices in indexed.indices {
        invariant start == list_start(indexed.indices, pixel)

        end = start + indices.largest() + 1
        visit(pixel, indices.look_up(indexed.lists[start..end]))
        start = end
      }
    }
    :expanded(samples) => for pixel in 0..tile_pixels { visit(pixel, samples.value[pixel]) }
  }
}

// List sizes are hard to predict, so this doesn't branch on them. It loads the last color in place
// of any that the list lacks, and no index selects those.
inline fn Indices.look_up(self, list: [Color]) -> PixelSamples {
  proved require list.size == @largest() + 1
  claim every k in 0..samples_per_pixel { result[k] == list[@of_sample(k)] }

  last = list.size - 1
  lower = select(@low, splat(list[min(1, last)]), splat(list[0]))
  upper = select(@low, splat(list[last]), splat(list[min(2, last)]))
  select(@high, upper, lower)
}

pub fn Tile.unpack(self, background: Color) -> TileSamples {
  claim never panics
  claim every pixel in 0..tile_pixels {
    every k in 0..samples_per_pixel { result[pixel][k] == @color(background, pixel, k) }
  }

  var samples = [splat(0); tile_pixels]
  @each_pixel(background, (pixel, stored) => { samples[pixel] = stored })

  samples
}

pub fn Tile.form(self) -> Form {
  match self {
    :cleared => :cleared
    :single_color(_) => :single_color
    :indexed(_) => :indexed
    :expanded(_) => :expanded
  }
}

// The bytes that it takes to load or store this tile.
pub fn Tile.bytes(self) -> Int {
  match self {
    :cleared => 0
    :single_color(_) => value_bytes
    :indexed(indexed) => index_bytes + value_bytes * indexed.lists.size
    :expanded(_) => full_tile_bytes
  }
}
