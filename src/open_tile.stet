// A tile while it's on chip, where a draw changes its colors and depths before they're packed
// again.

import ./depth_tile { DepthTile }
import ./grid {
  Color, Mask, a_part_has_no_other_pixel, full_tile_bytes, samples_per_pixel, splat, tile_pixels,
}
import ./open_colors { OpenColors }
import ./open_depths { OpenDepths, packing_keeps_each_depth }
import ./outline { PixelCoordinate }
import ./tile { Tile }
import ./traffic { Traffic, Transfer }
import ./triangle { Prepared }

// A tile in which the current draw has covered a sample. It starts at the pixel (left, top).
pub type OpenTile {
  pub readonly left: PixelCoordinate,
  pub readonly top: PixelCoordinate,
  pub readonly colors: OpenColors,
  pub readonly depths: OpenDepths,
}
  claim @depths.are_on_their_planes(@left, @top)

pub inline fn OpenTile.new(
  left: PixelCoordinate,
  top: PixelCoordinate,
  depths: DepthTile,
) -> OpenTile {
  OpenTile { left, top, colors: OpenColors(), depths: OpenDepths(left, top, depths) }
}

// Gives the triangle the covered samples at which it's strictly nearer.
pub inline fn OpenTile.draw(
  edit self,
  triangle: Prepared,
  covered: Mask,
  color_at: fn(Int, Int) -> Color,
) {
  nearer = @depths.test_and_store(@left, @top, triangle, covered)
  proof a_part_has_no_other_pixel(nearer, covered)
  @colors.paint(@left, @top, nearer, color_at)
}

// Stores what the draw changed, and returns the tile's traffic.
pub inline fn OpenTile.close(
  edit self,
  edit stored_colors: Tile,
  edit stored_depths: DepthTile,
  visible: Mask,
  background: Color,
) -> Traffic {
  claim every pixel in 0..tile_pixels {
    every k in 0..samples_per_pixel {
      if visible.has(pixel, k) {
        stored_colors.color(background, pixel, k)
          == if @colors.painted.has(pixel, k) {
            (old @colors.samples)[pixel][k]
          } else {
            (old stored_colors).color(background, pixel, k)
          }
      }
    }
  }

  claim if not @colors.painted.is_empty() {
    @depths.takes_form(stored_depths, visible) and every pixel in 0..tile_pixels {
      every k in 0..samples_per_pixel {
        if visible.has(pixel, k) {
          stored_depths.depth(@left, @top, pixel, k) == @depths.samples[pixel][k]
        }
      }
    }
  }

  // README.md's rules for counting bytes.
  spec stores = not (old @colors.painted).is_empty()
  spec loads = stores and old @colors.painted != visible
  spec uncompressed_size = if old stored_depths is :cleared { 0 } else { 512 }
  claim result.color.read == if loads { (old stored_colors).bytes() } else { 0 }
  claim result.color.written == if stores { stored_colors.bytes() } else { 0 }
  claim result.depth.read == (old stored_depths).bytes()
  claim result.depth.written == if stores { stored_depths.bytes() } else { 0 }
  claim result.uncompressed_depth.read == uncompressed_size
  claim result.uncompressed_depth.written == if stores { 512 } else { 0 }
  claim result.uncompressed_color.read == if loads { uncompressed_size } else { 0 }
  claim result.uncompressed_color.written == result.uncompressed_depth.written

  claim if stores {
    stored_colors.is_smallest_for(@colors.samples, background)
      and stored_colors.unpack(background) == @colors.samples
      and every pixel in 0..tile_pixels {
        visible.of_pixel(pixel) != 0 or @colors.samples[pixel] == splat(@colors.samples[0][0])
      }
  }

  // No tile changes without being paid for.
  claim stores
    or identical(stored_colors, old stored_colors) and identical(stored_depths, old stored_depths)

  var traffic = @cost_of_loading(stored_colors, stored_depths, visible)
  if @colors.painted.is_empty() { return traffic }

  stored_colors = @colors.pack(stored_colors, visible, background)
  stored_depths = @depths.pack(visible)
  proof packing_keeps_each_depth(@depths, stored_depths, visible, @left, @top)

  traffic.add(cost_of_storing(stored_colors, stored_depths))
  traffic
}

// Takes the tile as it was before the draw. Its depths are always read, for the depth test. Its
// colors are only read if they're about to be stored with some of the old ones among them.
inline fn OpenTile.cost_of_loading(
  self,
  stored_colors: Tile,
  stored_depths: DepthTile,
  visible: Mask,
) -> Traffic {
  reads_colors = not @colors.painted.is_empty() and @colors.needs_old_colors(visible)

  // Only the depths tell whether a tile has been drawn on, since its colors may be the background.
  uncompressed = if stored_depths is :cleared { 0 } else { full_tile_bytes }
  Traffic {
    color: Transfer { read: if reads_colors { stored_colors.bytes() } else { 0 } },
    depth: Transfer { read: stored_depths.bytes() },
    uncompressed_color: Transfer { read: if reads_colors { uncompressed } else { 0 } },
    uncompressed_depth: Transfer { read: uncompressed },
  }
}

// Takes the tile as the draw leaves it. Both its colors and its depths are written whole.
inline fn cost_of_storing(stored_colors: Tile, stored_depths: DepthTile) -> Traffic {
  Traffic {
    color: Transfer { written: stored_colors.bytes() },
    depth: Transfer { written: stored_depths.bytes() },
    uncompressed_color: Transfer { written: full_tile_bytes },
    uncompressed_depth: Transfer { written: full_tile_bytes },
  }
}
