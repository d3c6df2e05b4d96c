// A square of 8 by 8 tiles. A draw finishes one bin at a time, so the samples that it paints stay
// in the processor's cache, and each tile is packed only once.

import ./depth { cleared_depths }
import ./grid {
  Color, Mask, Rect, TileSamples, all_samples, full_tile_bytes, no_samples, select, splat,
  tile_pixels, tile_side,
}
import ./picture { average }
import ./tile { Tile }
import ./traffic { Traffic }
import ./triangle { Fragment, Prepared }

const tiles_across = 8
const tiles_per_bin = tiles_across * tiles_across
pub const bin_side = tiles_across * tile_side

pub type Bin {
  // The target's pixels that are in this bin. It's cut short at the target's right and bottom.
  pub readonly area: Rect,

  // This is empty until a draw reaches the bin.
  slots: List<Slot> = [],

  // The depths of each tile that's been drawn on, in the order they were first needed.
  depths: List<TileSamples> = [],
}

// `depths_at` is the tile's position in `depths`, or none while its depths are cleared.
type Slot { colors: Tile = :cleared, depths_at: u8? = none }

const cleared_tile: Tile = :cleared

// What one draw has painted in a tile so far. Only the samples in `mask` mean anything.
type Paint {
  mask: Mask = no_samples,
  samples: TileSamples = [splat(0); tile_pixels],
  has_tested_depths: Bool = false,
}

pub fn Bin.new(area: Rect) -> Bin { Bin { area } }

pub fn Bin.clear(edit self) {
  @slots.clear()
  @depths.clear()
}

// Returns the tile that has this pixel of the target.
pub fn Bin.tile_at(self, x: Size, y: Size) -> read Tile {
  if @slots.is_empty() { cleared_tile } else { @slots[tile_number(x, y)].colors }
}

inline fn tile_number(x: Size, y: Size) -> Int {
  y % bin_side / tile_side * tiles_across + x % bin_side / tile_side
}

// Draws the triangles whose numbers are in `queue`.
pub simd fn Bin.draw(
  edit self,
  triangles: [Prepared?],
  queue: [Size],
  background: Color,
  shade: pure fn(Fragment) -> Color,
) -> Traffic {
  @slots.grow_to(tiles_per_bin, Slot {})
  tiles_drawn_before = @depths.size
  var paints = [Paint {}; tiles_per_bin]

  for number in queue {
    Prepared { outline, plane } = triangles[number] else panic("an empty triangle was queued")
    outline.bounds.intersection(@area).each_tile((left, top) => {
      covered = outline.coverage(left, top).intersection(@visible_samples(left, top))
      if covered.is_empty() { return }

      at = tile_number(left, top)
      depths_at = @open_depths(at)
      nearer = plane.test_and_store(left, top, covered, edit @depths[depths_at])

      edit paint = paints[at]
      paint.has_tested_depths = true
      paint.mask = paint.mask.union(nearer)
      nearer.each_pixel((pixel, samples) => {
        (x, y) = (left + pixel % tile_side, top + pixel / tile_side)
        color = shade(Fragment { triangle: number, x, y })
        paint.samples[pixel] = select(samples, splat(color), paint.samples[pixel])
      })
    })
  }

  var traffic = Traffic {}
  area = @area
  area.each_tile((left, top) => {
    at = tile_number(left, top)
    if not paints[at].has_tested_depths { return }
    was_drawn_on = @slots[at].depths_at is some(position) and position < tiles_drawn_before
    traffic.add(@finish_tile(left, top, edit paints[at], was_drawn_on, background))
  })

  traffic
}

// Gives the tile room for its depths if it has none yet, and returns their position.
inline fn Bin.open_depths(edit self, at: Int) -> Int {
  if @slots[at].depths_at is some(position) { return position }
  @slots[at].depths_at = u8(@depths.size)
  @depths.push(cleared_depths)
  @depths.size - 1
}

// Lays the paint over the tile's old colors, packs the result, and returns the tile's traffic.
inline fn Bin.finish_tile(
  edit self,
  left: Int,
  top: Int,
  edit paint: Paint,
  was_drawn_on: Bool,
  background: Color,
) -> Traffic {
  var traffic = Traffic {}
  if was_drawn_on { traffic.depth.read = full_tile_bytes }
  if paint.mask.is_empty() { return traffic }

  visible = @visible_samples(left, top)
  edit colors = @slots[tile_number(left, top)].colors
  if paint.mask != visible {
    traffic.color.read = colors.bytes()
    if was_drawn_on { traffic.uncompressed_color.read = full_tile_bytes }
    colors.each_pixel(background, (pixel, stored) => {
      paint.samples[pixel] = select(paint.mask.of_pixel(pixel), paint.samples[pixel], stored)
    })
  }

  // Pixels past the target's border copy a real sample, so that they never force a larger form.
  if visible != all_samples {
    padding = splat(paint.samples[0][0])
    for pixel in 0..tile_pixels {
      if visible.of_pixel(pixel) == 0 { paint.samples[pixel] = padding }
    }
  }

  colors = Tile.pack(paint.samples, background)
  traffic.color.written = colors.bytes()
  traffic.uncompressed_color.written = full_tile_bytes
  traffic.depth.written = full_tile_bytes
  traffic
}

// The samples of a tile that are inside the target.
inline fn Bin.visible_samples(self, left: Int, top: Int) -> Mask {
  (columns, rows) = (@area.right - left, @area.bottom - top)
  if columns >= tile_side and rows >= tile_side { return all_samples }

  var visible = no_samples
  for row in 0..min(rows, tile_side) {
    for column in 0..min(columns, tile_side) { visible.add(row * tile_side + column, 0xff) }
  }

  visible
}

// Writes each pixel's average to `band`, which has the picture's rows that this bin is in.
pub simd fn Bin.resolve(self, background: Color, width: Size, edit band: [Color]) {
  @area.each_tile((left, top) => {
    var averages = [Color(0); tile_pixels]
    @tile_at(left, top)
      .each_pixel(background, (pixel, samples) => { averages[pixel] = average(samples) })

    for row in 0..min(tile_side, @area.bottom - top) {
      start = (top - @area.top + row) * width + left
      for column in 0..min(tile_side, @area.right - left) {
        band[start + column] = averages[row * tile_side + column]
      }
    }
  })
}
