// The finished picture, in which each pixel is the average of its samples.

import ./grid { Color, PixelSamples, samples_per_pixel }

// The pixels run row by row, from the top left.
pub data Picture { width: Size, height: Size, pixels: List<Color> }
  where pixels.size == width * height

pub fn Picture.at(self, x: Int, y: Int) -> Color {
  require 0 <= x < @width, 0 <= y < @height

  @pixels[y * @width + x]
}

type Channel = Int where 0 <= it < 4

spec fn channel(color: Color, which: Channel) -> Int { (color >> (8 * which)) & 0xff }

spec fn channel_mean(samples: PixelSamples, which: Channel) -> Int {
  (samples.sum(sample => channel(sample, which)) + 4) / 8
}

// Averages each channel to the nearest value, with halves going up.
pub inline fn average(samples: PixelSamples) -> Color {
  claim every which in 0..4 { channel(result, which) == channel_mean(samples, which) }

  // Each word adds up two channels, in 16 bits each, and starts with the 4 that rounds them.
  two_channels: u32 = 0x00ff_00ff
  var even: u32 = 0x0004_0004, odd: u32 = 0x0004_0004
  for k in 0..samples_per_pixel {
    even += samples[k] & two_channels
    odd += (samples[k] >> 8) & two_channels
  }

  ((even >> 3) & two_channels) | (((odd >> 3) & two_channels) << 8)
}

expect average([0xff00_0103, 0xff00_0100, 0xff00_0100, 0xff00_0100, 0, 0, 0, 0]) == 0x8000_0100
expect average([0xffff_ffff; 8]) == 0xffff_ffff
