// A tile while it's on chip, where a draw changes its colors and depths before they're packed
// again.

import ./depth_tile { DepthTile }
import ./grid {
  Color, Mask, a_part_has_no_other_pixel, full_tile_bytes, samples_per_pixel, splat, tile_pixels,
}
import ./open_colors { OpenColors }
import ./open_depths { OpenDepths, packing_keeps_each_depth }
import ./outline { PixelCoordinate }
import ./tile { Tile }
import ./traffic { Traffic }
import ./triangle { Prepared }

// A tile in which the current draw has covered a sample. It starts at the pixel (left, top).
pub type OpenTile {
  pub readonly left: PixelCoordinate,
  pub readonly top: PixelCoordinate,
  pub readonly colors: OpenColors,
  pub readonly depths: OpenDepths,
}
  claim @depths.are_on_their_planes(@left, @top)

pub inline fn OpenTile.new(
  left: PixelCoordinate,
  top: PixelCoordinate,
  depths: DepthTile,
) -> OpenTile {
  OpenTile { left, top, colors: OpenColors(), depths: OpenDepths(left, top, depths) }
}

// Gives the triangle the covered samples at which it's strictly nearer.
pub inline fn OpenTile.draw(
  edit self,
  triangle: Prepared,
  covered: Mask,
  color_at: fn(Int, Int) -> Color,
) {
  nearer = @depths.test_and_store(@left, @top, triangle, covered)
  proof a_part_has_no_other_pixel(nearer, covered)
  @colors.paint(@left, @top, nearer, color_at)
}

// Stores what the draw changed in `colors` and `depths`, and returns the tile's traffic.
pub inline fn OpenTile.close(
  edit self,
  edit colors: Tile,
  edit depths: DepthTile,
  visible: Mask,
  background: Color,
) -> Traffic {
  claim every pixel in 0..tile_pixels {
    every k in 0..samples_per_pixel {
      if visible.has(pixel, k) {
        colors.color(background, pixel, k)
          == if @colors.painted.has(pixel, k) {
            (old @colors.samples)[pixel][k]
          } else {
            (old colors).color(background, pixel, k)
          }
      }
    }
  }

  claim if not @colors.painted.is_empty() {
    @depths.takes_form(depths, visible) and every pixel in 0..tile_pixels {
      every k in 0..samples_per_pixel {
        if visible.has(pixel, k) {
          depths.depth(@left, @top, pixel, k) == @depths.samples[pixel][k]
        }
      }
    }
  }

  // README.md's rules for counting bytes.
  spec stores = not (old @colors.painted).is_empty()
  spec loads = stores and old @colors.painted != visible
  spec uncompressed_size = if old depths is :cleared { 0 } else { 512 }
  claim result.color.read == if loads { (old colors).bytes() } else { 0 }
  claim result.color.written == if stores { colors.bytes() } else { 0 }
  claim result.depth.read == (old depths).bytes()
  claim result.depth.written == if stores { depths.bytes() } else { 0 }
  claim result.uncompressed_depth.read == uncompressed_size
  claim result.uncompressed_depth.written == if stores { 512 } else { 0 }
  claim result.uncompressed_color.read == if loads { uncompressed_size } else { 0 }
  claim result.uncompressed_color.written == result.uncompressed_depth.written

  claim if stores {
    colors.is_smallest_for(@colors.samples, background)
      and colors.unpack(background) == @colors.samples
      and every pixel in 0..tile_pixels {
        visible.of_pixel(pixel) != 0 or @colors.samples[pixel] == splat(@colors.samples[0][0])
      }
  }

  // No tile changes without being paid for.
  claim stores or identical(colors, old colors) and identical(depths, old depths)

  var traffic = Traffic {}
  was_drawn_on = depths is not :cleared
  traffic.depth.read = depths.bytes()
  if was_drawn_on { traffic.uncompressed_depth.read = full_tile_bytes }
  if @colors.painted.is_empty() { return traffic }

  if @colors.needs_old_colors(visible) {
    traffic.color.read = colors.bytes()
    if was_drawn_on { traffic.uncompressed_color.read = full_tile_bytes }
  }

  colors = @colors.pack(colors, visible, background)
  traffic.color.written = colors.bytes()
  traffic.uncompressed_color.written = full_tile_bytes

  depths = @depths.pack(visible)
  proof packing_keeps_each_depth(@depths, depths, visible, @left, @top)
  traffic.depth.written = depths.bytes()
  traffic.uncompressed_depth.written = full_tile_bytes
  traffic
}
