// The finished picture, in which each pixel is the average of its samples.

import ./grid { Color, PixelSamples, samples_per_pixel, tile_pixels, tile_side }
import ./tile { Tile }

// The pixels run row by row, from the top left.
pub data Picture { width: Size, height: Size, pixels: List<Color> }
  where pixels.size == width * height

pub fn Picture.at(self, x: Int, y: Int) -> Color {
  require 0 <= x < @width, 0 <= y < @height
  claim never panics

  @pixels[y * @width + x]
}

type Channel = Int where 0 <= it < 4

spec fn channel(color: Color, which: Channel) -> Int { (color >> (8 * which)) & 0xff }

spec fn channel_mean(samples: PixelSamples, which: Channel) -> Int {
  (samples.sum(sample => channel(sample, which)) + 4) / 8
}

// Averages each channel to the nearest value, with halves going up.
pub inline fn average(samples: PixelSamples) -> Color {
  claim never panics
  claim every which in 0..4 { channel(result, which) == channel_mean(samples, which) }

  // Each word adds up two channels, in 16 bits each, and starts with the 4 that rounds them.
  two_channels: u32 = 0x00ff_00ff
  var even: u32 = 0x0004_0004, odd: u32 = 0x0004_0004
  for k in 0..samples_per_pixel {
    even += samples[k] & two_channels
    odd += (samples[k] >> 8) & two_channels
  }

  ((even >> 3) & two_channels) | (((odd >> 3) & two_channels) << 8)
}

expect average([0xff00_0103, 0xff00_0100, 0xff00_0100, 0xff00_0100, 0, 0, 0, 0]) == 0x8000_0100
expect average([0xffff_ffff; 8]) == 0xffff_ffff

pub inline fn average_tile(tile: Tile, background: Color) -> [Color; tile_pixels] {
  claim every pixel, color in result { color == average(tile.unpack(background)[pixel]) }

  var averages = [Color(0); tile_pixels]
  tile.each_pixel(background, (pixel, samples) => {
    prove samples == tile.unpack(background)[pixel]
    averages[pixel] = average(samples)
  })

  averages
}

// Copies the first columns and rows of a tile to (left, top) in `band`, whose rows are `width`
// long.
pub inline fn copy_block(
  tile: [Color; tile_pixels],
  columns: Int,
  rows: Int,
  edit band: [Color],
  width: Size,
  left: Int,
  top: Int,
) {
  require 0 < columns <= tile_side, 0 < rows <= tile_side, 0 <= left <= width - columns, top >= 0
  claim every i, color in band {
    (x, y) = (i % width - left, i / width - top)
    color
      == if 0 <= x < columns and 0 <= y < rows { tile[y * tile_side + x] } else { (old band)[i] }
  }

  for row in 0..rows {
    start = (top + row) * width + left
    for column in 0..columns { band[start + column] = tile[row * tile_side + column] }
  }
}
