// The four forms in which a tile's colors are stored.

import ./grid {
  Color, PixelSamples, TileSamples, full_tile_bytes, samples_where, select, splat, tile_pixels,
  value_bytes,
}

// A 2-bit index can choose among this many colors.
const max_list_size = 4
const index_bytes = 2 * tile_pixels

// From smallest to largest. Each form can hold all that the ones before it can.
pub type Form = cleared | single_color | indexed | expanded

pub type Tile = cleared | single_color(Color) | indexed(Indexed) | expanded(Box<TileSamples>)

// `lists` has each pixel's distinct colors, one pixel after another. A list's size isn't stored,
// since it's one more than the pixel's largest index.
pub type Indexed { indices: [Indices; tile_pixels], lists: List<Color> }

// A pixel's eight 2-bit indices. Bit k of each field belongs to sample k, so each field can serve
// as a mask that selects between colors.
type Indices { low: u8 = 0, high: u8 = 0 }

inline fn Indices.largest(self) -> Int {
  Int((@low | @high) != 0) + Int(@high != 0) + Int((@low & @high) != 0)
}

// Stores the samples in the smallest form that holds them.
pub simd fn Tile.pack(samples: TileSamples, background: Color) -> Tile {
  tested claim result.unpack(background) == samples

  first = samples[0][0]
  if is_filled_with(samples, first) {
    return if first == background { :cleared } else { :single_color(first) }
  }

  var indices = [Indices {}; tile_pixels]
  var lists = [Color(0); tile_pixels * max_list_size], used = 0
  for pixel in 0..tile_pixels {
    var unlisted: u8 = 0xff, index = 0
    while unlisted != 0 {
      decreases max_list_size - index

      if index == max_list_size { return :expanded(Box.of(samples)) }
      color = samples[pixel][unlisted.trailing_zeros()]
      matching = samples_where(k => samples[pixel][k] == color)
      if (index & 1) != 0 { indices[pixel].low |= matching }
      if (index & 2) != 0 { indices[pixel].high |= matching }
      lists[used + index] = color
      unlisted &= ~matching
      index += 1
    }

    used += index
  }

  :indexed(Indexed { indices, lists: lists[..used] })
}

inline fn is_filled_with(samples: TileSamples, color: Color) -> Bool {
  var differences = splat(0)
  for pixel in 0..tile_pixels {
    for k in 0..grid.samples_per_pixel { differences[k] |= samples[pixel][k] ^ color }
  }

  samples_where(k => differences[k] == 0) == 0xff
}

// Visits each pixel in order, with its number and its samples.
pub inline fn Tile.each_pixel(self, background: Color, visit: fn(Int, PixelSamples)) {
  match self {
    :cleared => for pixel in 0..tile_pixels { visit(pixel, splat(background)) }
    :single_color(color) => for pixel in 0..tile_pixels { visit(pixel, splat(color)) }
    :indexed(indexed) => {
      var start = 0
      for pixel, indices in indexed.indices {
        end = start + indices.largest() + 1
        visit(pixel, indices.look_up(indexed.lists[start..end]))
        start = end
      }
    }
    :expanded(samples) => for pixel in 0..tile_pixels { visit(pixel, samples.value[pixel]) }
  }
}

// List sizes are hard to predict, so this doesn't branch on them. It loads the last color in place
// of any that the list lacks, and no index selects those.
inline fn Indices.look_up(self, list: [Color]) -> PixelSamples {
  last = list.size - 1
  lower = select(@low, splat(list[min(1, last)]), splat(list[0]))
  upper = select(@low, splat(list[last]), splat(list[min(2, last)]))
  select(@high, upper, lower)
}

pub fn Tile.unpack(self, background: Color) -> TileSamples {
  var samples = [splat(0); tile_pixels]
  @each_pixel(background, (pixel, stored) => { samples[pixel] = stored })
  samples
}

pub fn Tile.form(self) -> Form {
  match self {
    :cleared => :cleared
    :single_color(_) => :single_color
    :indexed(_) => :indexed
    :expanded(_) => :expanded
  }
}

// The bytes that it takes to load or store this tile.
pub fn Tile.bytes(self) -> Int {
  match self {
    :cleared => 0
    :single_color(_) => value_bytes
    :indexed(indexed) => index_bytes + value_bytes * indexed.lists.size
    :expanded(_) => full_tile_bytes
  }
}
