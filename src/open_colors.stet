// A tile's colors while it's on chip. A draw doesn't need the old colors until it ends, so these
// are only the ones that it has painted.

import ./grid {
  Color, Mask, TileSamples, all_samples, no_samples, samples_per_pixel, select, splat, tile_pixels,
  tile_side,
}
import ./outline { PixelCoordinate }
import ./tile { Tile }

pub type OpenColors {
  pub readonly painted: Mask,

  // Until the tile is packed, only the samples in `painted` mean anything.
  pub readonly samples: TileSamples,
}

pub inline fn OpenColors.new() -> OpenColors {
  OpenColors { painted: no_samples, samples: [splat(0); tile_pixels] }
}

// Colors the samples in `mask`, for the tile that starts at the pixel (left, top).
pub inline fn OpenColors.paint(
  edit self,
  left: PixelCoordinate,
  top: PixelCoordinate,
  mask: Mask,
  color_at: fn(Int, Int) -> Color,
) {
  claim every pixel in 0..tile_pixels {
    every k in 0..samples_per_pixel {
      @painted.has(pixel, k) == (mask.has(pixel, k) or (old @painted).has(pixel, k))
        and @samples[pixel][k]
          == if mask.has(pixel, k) {
            color_at(left + pixel % tile_side, top + pixel / tile_side)
          } else {
            (old @samples)[pixel][k]
          }
    }
  }

  @painted = @painted.union(mask)
  mask.each_pixel((pixel, samples) => {
    invariant every each in 0..tile_pixels {
      every k in 0..samples_per_pixel {
        @samples[each][k]
          == if each < pixel and mask.has(each, k) {
            color_at(left + each % tile_side, top + each / tile_side)
          } else {
            (old @samples)[each][k]
          }
      }
    }

    prove mask.of_pixel(pixel) != 0
    color = color_at(left + pixel % tile_side, top + pixel / tile_side)
    @samples[pixel] = select(samples, splat(color), @samples[pixel])
  })
}

// Whether any visible sample wasn't painted, and so keeps the color that it had.
pub inline fn OpenColors.needs_old_colors(self, visible: Mask) -> Bool { @painted != visible }

// Lays the new colors over the old ones, and stores them all in the smallest form that holds them.
pub inline fn OpenColors.pack(
  edit self,
  old_colors: Tile,
  visible: Mask,
  background: Color,
) -> Tile {
  claim every pixel in 0..tile_pixels {
    every k in 0..samples_per_pixel {
      if visible.has(pixel, k) {
        result.color(background, pixel, k)
          == if @painted.has(pixel, k) {
            (old @samples)[pixel][k]
          } else {
            old_colors.color(background, pixel, k)
          }
      }
    }
  }

  claim result.is_smallest_for(@samples, background), result.unpack(background) == @samples
  claim every pixel in 0..tile_pixels {
    visible.of_pixel(pixel) != 0 or @samples[pixel] == splat(@samples[0][0])
  }

  if @needs_old_colors(visible) { @lay_over(old_colors, background) }
  pad(edit @samples, visible)
  Tile.pack(@samples, background)
}

// Gives each sample that wasn't painted its stored color.
inline fn OpenColors.lay_over(edit self, colors: Tile, background: Color) {
  claim every pixel in 0..tile_pixels {
    every k in 0..samples_per_pixel {
      @samples[pixel][k]
        == if @painted.has(pixel, k) {
          (old @samples)[pixel][k]
        } else {
          colors.color(background, pixel, k)
        }
    }
  }

  colors.each_pixel(background, (pixel, stored) => {
    invariant every each in 0..tile_pixels {
      every k in 0..samples_per_pixel {
        @samples[each][k]
          == if each >= pixel or @painted.has(each, k) {
            (old @samples)[each][k]
          } else {
            colors.color(background, each, k)
          }
      }
    }

    @samples[pixel] = select(@painted.of_pixel(pixel), @samples[pixel], stored)
  })
}

// Pixels past the target's border copy a real sample, so that they never force a larger form.
inline fn pad(edit samples: TileSamples, visible: Mask) {
  claim every pixel in 0..tile_pixels {
    samples[pixel]
      == if visible.of_pixel(pixel) == 0 {
        splat((old samples)[0][0])
      } else {
        (old samples)[pixel]
      }
  }

  if visible == all_samples { return }
  padding = splat(samples[0][0])
  for pixel in 0..tile_pixels {
    if visible.of_pixel(pixel) == 0 { samples[pixel] = padding }
  }
}
