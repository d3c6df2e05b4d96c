// A square of 8 by 8 tiles. A draw finishes one bin at a time, so the samples that it paints stay
// in the processor's cache, and each tile is packed only once.

import ./depth { cleared_depths }
import ./grid {
  Color, Mask, Rect, TileSamples, all_samples, full_tile_bytes, no_samples, samples_per_pixel,
  select, splat, tile_pixels, tile_side,
}
import ./outline { PixelCoordinate }
import ./picture { average }
import ./tile { Tile }
import ./traffic { Traffic }
import ./triangle { Fragment, Prepared }

const tiles_across = 8
const tiles_per_bin = tiles_across * tiles_across
pub const bin_side = tiles_across * tile_side

// A bin's triangles are scattered through the draw's list, so they're fetched this far ahead.
const prefetch_distance = 4

pub type Bin {
  // The target's pixels that are in this bin. It's cut short at the target's right and bottom.
  area: Rect,

  // This is empty until a draw reaches the bin.
  slots: List<Slot> = [],

  // The depths of each tile that's been drawn on, in the order they were first needed.
  depths: List<TileSamples> = [],
}

// `depths_at` is the tile's position in `depths`, or none while its depths are cleared.
type Slot { colors: Tile = :cleared, depths_at: u8? = none }

const cleared_tile: Tile = :cleared

// A tile in which the current draw has covered a sample.
type OpenTile {
  left: PixelCoordinate,
  top: PixelCoordinate,
  depths_at: u8,
  was_drawn_on: Bool,

  // The draw's new colors. Only the samples in `painted` mean anything.
  painted: Mask = no_samples,
  samples: TileSamples = [splat(0); tile_pixels],
}

pub fn Bin.new(area: Rect) -> Bin { Bin { area } }

// Returns the bin without copying it, and leaves a cleared one in its place.
pub fn Bin.move_out(edit self) -> Bin { replace(edit self, Bin(@area)) }

pub fn Bin.clear(edit self) {
  @slots.clear()
  @depths.clear()
}

// Returns the tile that has this pixel of the target.
pub fn Bin.tile_at(self, x: Size, y: Size) -> read Tile {
  if @slots.is_empty() { cleared_tile } else { @slots[tile_number(x, y)].colors }
}

inline fn tile_number(x: Size, y: Size) -> Int {
  y % bin_side / tile_side * tiles_across + x % bin_side / tile_side
}

// Draws the triangles whose numbers are in `queue`.
pub simd fn Bin.draw(
  edit self,
  triangles: [Prepared?],
  queue: [Size],
  background: Color,
  shade: pure fn(Fragment) -> Color,
) -> Traffic {
  @slots.grow_to(tiles_per_bin, Slot {})
  var open_tiles = List<OpenTile>(), open_at: [u8?; tiles_per_bin] = [none; tiles_per_bin]
  open_tiles.reserve(tiles_per_bin)

  for position, number in queue {
    // A triangle straddles cache lines, and the start of the next one is in the last of them.
    if queue.get(position + prefetch_distance) is some(later) {
      triangles.prefetch(later)
      triangles.prefetch(later + 1)
    }

    Prepared { outline, plane, color } = triangles[number] else panic("queued an empty triangle")
    if outline.misses(@area) { continue }

    outline.bounds.intersection(@area).each_tile((left, top) => {
      covered = outline.coverage(left, top).intersection(@visible_samples(left, top))
      if covered.is_empty() { return }

      at = open_at[tile_number(left, top)] else u8(open_tiles.size)
      if at == open_tiles.size {
        open_at[tile_number(left, top)] = at
        open_tiles.push(@open(left, top))
      }

      edit open = open_tiles[at]
      nearer = plane.test_and_store(left, top, covered, edit @depths[open.depths_at])
      open.paint(nearer, (x, y) => shade(Fragment { triangle: number, color, x, y }))
    })
  }

  var traffic = Traffic {}
  for edit open in open_tiles {
    visible = @visible_samples(open.left, open.top)
    traffic.add(
      open.close(edit @slots[tile_number(open.left, open.top)].colors, visible, background)
    )
  }

  traffic
}

inline fn Bin.open(edit self, left: PixelCoordinate, top: PixelCoordinate) -> OpenTile {
  edit slot = @slots[tile_number(left, top)]
  was_drawn_on = slot.depths_at is not none
  depths_at = slot.depths_at else u8(@depths.size)
  if not was_drawn_on {
    slot.depths_at = depths_at
    @depths.push(cleared_depths)
  }

  OpenTile { left, top, depths_at, was_drawn_on }
}

inline fn OpenTile.paint(edit self, mask: Mask, color_at: fn(Int, Int) -> Color) {
  claim every pixel in 0..tile_pixels {
    every k in 0..samples_per_pixel {
      @painted.has(pixel, k) == (mask.has(pixel, k) or (old @painted).has(pixel, k))
        and @samples[pixel][k]
          == if mask.has(pixel, k) {
            color_at(@left + pixel % tile_side, @top + pixel / tile_side)
          } else {
            (old @samples)[pixel][k]
          }
    }
  }

  @painted = @painted.union(mask)
  mask.each_pixel((pixel, samples) => {
    invariant every each in 0..tile_pixels {
      every k in 0..samples_per_pixel {
        @samples[each][k]
          == if each < pixel and mask.has(each, k) {
            color_at(@left + each % tile_side, @top + each / tile_side)
          } else {
            (old @samples)[each][k]
          }
      }
    }

    color = color_at(@left + pixel % tile_side, @top + pixel / tile_side)
    @samples[pixel] = select(samples, splat(color), @samples[pixel])
  })
}

// Lays the new colors over the old ones, packs the result, and returns the tile's traffic.
inline fn OpenTile.close(
  edit self,
  edit colors: Tile,
  visible: Mask,
  background: Color,
) -> Traffic {
  claim every pixel in 0..tile_pixels {
    every k in 0..samples_per_pixel {
      if visible.has(pixel, k) {
        colors.color(background, pixel, k)
          == if @painted.has(pixel, k) {
            (old @samples)[pixel][k]
          } else {
            (old colors).color(background, pixel, k)
          }
      }
    }
  }

  // README.md's rules for counting bytes.
  spec stores = not (old @painted).is_empty()
  spec loads = stores and old @painted != visible
  spec uncompressed_size = if old @was_drawn_on { 512 } else { 0 }
  claim result.color.read == if loads { (old colors).bytes() } else { 0 }
  claim result.color.written == if stores { colors.bytes() } else { 0 }
  claim result.depth.read == uncompressed_size, result.depth.written == if stores { 512 } else { 0 }
  claim result.uncompressed_color.read == if loads { uncompressed_size } else { 0 }
  claim result.uncompressed_color.written == result.depth.written

  // No tile changes without being paid for.
  claim stores or identical(colors, old colors)

  var traffic = Traffic {}
  if @was_drawn_on { traffic.depth.read = full_tile_bytes }
  if @painted.is_empty() { return traffic }

  if @painted != visible {
    traffic.color.read = colors.bytes()
    if @was_drawn_on { traffic.uncompressed_color.read = full_tile_bytes }
    @lay_over(colors, background)
  }

  pad(edit @samples, visible)
  colors = Tile.pack(@samples, background)
  traffic.color.written = colors.bytes()
  traffic.uncompressed_color.written = full_tile_bytes
  traffic.depth.written = full_tile_bytes
  traffic
}

// Gives each sample that wasn't painted its stored color.
inline fn OpenTile.lay_over(edit self, colors: Tile, background: Color) {
  claim every pixel in 0..tile_pixels {
    every k in 0..samples_per_pixel {
      @samples[pixel][k]
        == if @painted.has(pixel, k) {
          (old @samples)[pixel][k]
        } else {
          colors.color(background, pixel, k)
        }
    }
  }

  colors.each_pixel(background, (pixel, stored) => {
    invariant every each in 0..tile_pixels {
      every k in 0..samples_per_pixel {
        @samples[each][k]
          == if each >= pixel or @painted.has(each, k) {
            (old @samples)[each][k]
          } else {
            colors.color(background, each, k)
          }
      }
    }

    @samples[pixel] = select(@painted.of_pixel(pixel), @samples[pixel], stored)
  })
}

// Pixels past the target's border copy a real sample, so that they never force a larger form.
inline fn pad(edit samples: TileSamples, visible: Mask) {
  claim every pixel in 0..tile_pixels {
    samples[pixel]
      == if visible.of_pixel(pixel) == 0 {
        splat((old samples)[0][0])
      } else {
        (old samples)[pixel]
      }
  }

  if visible == all_samples { return }
  padding = splat(samples[0][0])
  for pixel in 0..tile_pixels {
    if visible.of_pixel(pixel) == 0 { samples[pixel] = padding }
  }
}

// The samples of a tile that are inside the target.
inline fn Bin.visible_samples(self, left: Int, top: Int) -> Mask {
  claim every pixel in 0..tile_pixels {
    result.of_pixel(pixel)
      == if left + pixel % tile_side < @area.right and top + pixel / tile_side < @area.bottom {
        0xff
      } else {
        0
      }
  }

  (columns, rows) = (@area.right - left, @area.bottom - top)
  if columns >= tile_side and rows >= tile_side { return all_samples }

  var visible = no_samples
  for pixel in 0..tile_pixels {
    invariant every each in 0..tile_pixels {
      visible.of_pixel(each)
        == if each < pixel and each % tile_side < columns and each / tile_side < rows {
          0xff
        } else {
          0
        }
    }

    if pixel % tile_side < columns and pixel / tile_side < rows { visible.add(pixel, 0xff) }
  }

  visible
}

// Writes each pixel's average to `band`, which has the picture's rows that this bin is in.
pub simd fn Bin.resolve(self, background: Color, width: Size, edit band: [Color]) {
  @area.each_tile((left, top) => {
    var averages = [Color(0); tile_pixels]
    @tile_at(left, top)
      .each_pixel(background, (pixel, samples) => { averages[pixel] = average(samples) })

    for row in 0..min(tile_side, @area.bottom - top) {
      start = (top - @area.top + row) * width + left
      for column in 0..min(tile_side, @area.right - left) {
        band[start + column] = averages[row * tile_side + column]
      }
    }
  })
}
