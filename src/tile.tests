import random

const background: Color = 0

// A tile of color 1, in which one pixel has the colors from 1 to `count`.
fn with_crowded_pixel(pixel: Int, count: Int) -> TileSamples {
  var samples = [splat(1); 16]
  for k in 0..8 { samples[pixel][k] = u32(1 + k % count) }
  samples
}

fn packed(samples: TileSamples) -> (Form, Int) {
  tile = Tile.pack(samples, background)
  (tile.form(), tile.bytes())
}

test "a tile of the background takes no bytes" {
  expect packed([splat(background); 16]) == (:cleared, 0)
}

test "the most crowded pixel decides the form" {
  pixel = each(0..16)
  expect packed(with_crowded_pixel(pixel, 1)) == (:single_color, 4)
  expect packed(with_crowded_pixel(pixel, 2)) == (:indexed, 100)
  expect packed(with_crowded_pixel(pixel, 3)) == (:indexed, 104)
  expect packed(with_crowded_pixel(pixel, 4)) == (:indexed, 108)
  expect packed(with_crowded_pixel(pixel, 5)) == (:expanded, 512)
  expect packed(with_crowded_pixel(pixel, 8)) == (:expanded, 512)
}

test "64 colors stay indexed if no pixel has more than four" {
  var samples = [splat(0); 16]
  for i in 0..128 { samples[i / 8][i % 8] = u32(i / 2) }
  expect packed(samples) == (:indexed, 288)
}

test "one odd sample survives, wherever it is" {
  var samples = [splat(each(background, 1)); 16]
  at = each(0..128)
  samples[at / 8][at % 8] = 0x8000_0000
  expect Tile.pack(samples, background).unpack(background) == samples
}

test "any tile reads back, and stores only each pixel's distinct colors" (seed: u32) {
  var rng = random.new(seed), samples = [splat(0); 16]
  color_count = rng.between(2, 5)
  for edit pixel in samples {
    lowest = rng.below(3)
    for edit sample in pixel { sample = u32(lowest + rng.below(color_count)) }
  }

  expect Tile.pack(samples, background).unpack(background) == samples

  counts = samples.map(pixel => Set.of(pixel).size)
  fits = counts.all(count => count <= 4)
  expect packed(samples) == if fits { (:indexed, 32 + 4 * counts.sum()) } else { (:expanded, 512) }
}
