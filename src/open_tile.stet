// A tile while it's on chip, where a draw paints its samples before they're packed again.

import ./depth_tile { DepthTile }
import ./grid {
  Color, Mask, TileSamples, all_samples, full_tile_bytes, no_samples, samples_per_pixel, select,
  splat, tile_pixels, tile_side,
}
import ./open_depths { OpenDepths }
import ./outline { PixelCoordinate }
import ./tile { Tile }
import ./traffic { Traffic }

// A tile in which the current draw has covered a sample.
pub data OpenTile {
  left: PixelCoordinate,
  top: PixelCoordinate,
  depths: OpenDepths,

  // The draw's new colors. Only the samples in `painted` mean anything.
  painted: Mask = no_samples,
  samples: TileSamples = [splat(0); tile_pixels],
}

pub inline fn OpenTile.paint(edit self, mask: Mask, color_at: fn(Int, Int) -> Color) {
  claim every pixel in 0..tile_pixels {
    every k in 0..samples_per_pixel {
      @painted.has(pixel, k) == (mask.has(pixel, k) or (old @painted).has(pixel, k))
        and @samples[pixel][k]
          == if mask.has(pixel, k) {
            color_at(@left + pixel % tile_side, @top + pixel / tile_side)
          } else {
            (old @samples)[pixel][k]
          }
    }
  }

  @painted = @painted.union(mask)
  mask.each_pixel((pixel, samples) => {
    invariant every each in 0..tile_pixels {
      every k in 0..samples_per_pixel {
        @samples[each][k]
          == if each < pixel and mask.has(each, k) {
            color_at(@left + each % tile_side, @top + each / tile_side)
          } else {
            (old @samples)[each][k]
          }
      }
    }

    prove mask.of_pixel(pixel) != 0
    color = color_at(@left + pixel % tile_side, @top + pixel / tile_side)
    @samples[pixel] = select(samples, splat(color), @samples[pixel])
  })
}

// Lays the new colors over the old ones, packs those and the depths, and returns the tile's
// traffic.
pub inline fn OpenTile.close(
  edit self,
  edit colors: Tile,
  edit depths: DepthTile,
  visible: Mask,
  background: Color,
) -> Traffic {
  claim every pixel in 0..tile_pixels {
    every k in 0..samples_per_pixel {
      if visible.has(pixel, k) {
        colors.color(background, pixel, k)
          == if @painted.has(pixel, k) {
            (old @samples)[pixel][k]
          } else {
            (old colors).color(background, pixel, k)
          }
      }
    }
  }

  claim if not @painted.is_empty() {
    @depths.takes_form(depths, visible) and every pixel in 0..tile_pixels {
      every k in 0..samples_per_pixel {
        if visible.has(pixel, k) {
          depths.depth(@depths.left, @depths.top, pixel, k) == @depths.samples[pixel][k]
        }
      }
    }
  }

  // README.md's rules for counting bytes.
  spec stores = not (old @painted).is_empty()
  spec loads = stores and old @painted != visible
  spec uncompressed_size = if old depths is :cleared { 0 } else { 512 }
  claim result.color.read == if loads { (old colors).bytes() } else { 0 }
  claim result.color.written == if stores { colors.bytes() } else { 0 }
  claim result.depth.read == (old depths).bytes()
  claim result.depth.written == if stores { depths.bytes() } else { 0 }
  claim result.uncompressed_depth.read == uncompressed_size
  claim result.uncompressed_depth.written == if stores { 512 } else { 0 }
  claim result.uncompressed_color.read == if loads { uncompressed_size } else { 0 }
  claim result.uncompressed_color.written == result.uncompressed_depth.written

  claim if stores {
    colors.is_smallest_for(@samples, background)
      and colors.unpack(background) == @samples
      and every pixel in 0..tile_pixels {
        visible.of_pixel(pixel) != 0 or @samples[pixel] == splat(@samples[0][0])
      }
  }

  // No tile changes without being paid for.
  claim stores or identical(colors, old colors) and identical(depths, old depths)

  var traffic = Traffic {}
  was_drawn_on = depths is not :cleared
  traffic.depth.read = depths.bytes()
  if was_drawn_on { traffic.uncompressed_depth.read = full_tile_bytes }
  if @painted.is_empty() { return traffic }

  if @painted != visible {
    traffic.color.read = colors.bytes()
    if was_drawn_on { traffic.uncompressed_color.read = full_tile_bytes }
    @lay_over(colors, background)
  }

  pad(edit @samples, visible)
  colors = Tile.pack(@samples, background)
  traffic.color.written = colors.bytes()
  traffic.uncompressed_color.written = full_tile_bytes

  depths = @depths.pack(visible)
  traffic.depth.written = depths.bytes()
  traffic.uncompressed_depth.written = full_tile_bytes
  traffic
}

// Gives each sample that wasn't painted its stored color.
inline fn OpenTile.lay_over(edit self, colors: Tile, background: Color) {
  claim every pixel in 0..tile_pixels {
    every k in 0..samples_per_pixel {
      @samples[pixel][k]
        == if @painted.has(pixel, k) {
          (old @samples)[pixel][k]
        } else {
          colors.color(background, pixel, k)
        }
    }
  }

  colors.each_pixel(background, (pixel, stored) => {
    invariant every each in 0..tile_pixels {
      every k in 0..samples_per_pixel {
        @samples[each][k]
          == if each >= pixel or @painted.has(each, k) {
            (old @samples)[each][k]
          } else {
            colors.color(background, each, k)
          }
      }
    }

    @samples[pixel] = select(@painted.of_pixel(pixel), @samples[pixel], stored)
  })
}

// Pixels past the target's border copy a real sample, so that they never force a larger form.
inline fn pad(edit samples: TileSamples, visible: Mask) {
  claim every pixel in 0..tile_pixels {
    samples[pixel]
      == if visible.of_pixel(pixel) == 0 {
        splat((old samples)[0][0])
      } else {
        (old samples)[pixel]
      }
  }

  if visible == all_samples { return }
  padding = splat(samples[0][0])
  for pixel in 0..tile_pixels {
    if visible.of_pixel(pixel) == 0 { samples[pixel] = padding }
  }
}
