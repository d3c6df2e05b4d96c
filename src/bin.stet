// A square of 8 by 8 tiles. A draw finishes one bin at a time, so the samples that it paints stay
// in the processor's cache, and each tile is packed only once.

import ./depth { cleared_depths }
import ./grid {
  Color, Mask, Rect, TileSamples, all_samples, no_samples, select, splat, tile_pixels, tile_side,
}
import ./picture { average }
import ./tile { Tile }
import ./triangle { Prepared }

const tiles_across = 8
const tiles_per_bin = tiles_across * tiles_across
pub const bin_side = tiles_across * tile_side

pub type Bin {
  // The target's pixels that are in this bin. It's cut short at the target's right and bottom.
  pub readonly area: Rect,

  // This is empty until a draw reaches the bin.
  slots: List<Slot> = [],
  depths: List<TileSamples> = [],
}

// `depths_at` is the tile's position in `depths`, or none while its depths are cleared.
type Slot { colors: Tile = :cleared, depths_at: u8? = none }

const cleared_tile: Tile = :cleared

// What one draw has painted in a tile so far. Only the samples in `mask` mean anything.
type Paint { mask: Mask = no_samples, samples: TileSamples = [splat(0); tile_pixels] }

pub fn Bin.new(area: Rect) -> Bin { Bin { area } }

pub fn Bin.clear(edit self) {
  @slots.clear()
  @depths.clear()
}

// Returns the tile that has this pixel of the target.
pub fn Bin.tile_at(self, x: Size, y: Size) -> read Tile {
  if @slots.is_empty() { cleared_tile } else { @slots[tile_number(x, y)].colors }
}

inline fn tile_number(x: Size, y: Size) -> Int {
  y % bin_side / tile_side * tiles_across + x % bin_side / tile_side
}

// Draws the triangles whose numbers are in `queue`. `shade` takes such a number, and a pixel.
pub simd fn Bin.draw(
  edit self,
  triangles: [Prepared?],
  queue: [Size],
  background: Color,
  shade: pure fn(Int, Int, Int) -> Color,
) {
  @slots.grow_to(tiles_per_bin, Slot {})
  var paints = [Paint {}; tiles_per_bin]

  for number in queue {
    Prepared { outline, plane } = triangles[number] else panic("an empty triangle was queued")
    outline.bounds.intersection(@area).each_tile((left, top) => {
      covered = outline.coverage(left, top).intersection(@visible_samples(left, top))
      if covered.is_empty() { return }

      at = tile_number(left, top)
      depths_at = @open_depths(at)
      nearer = plane.test_and_store(left, top, covered, edit @depths[depths_at])

      edit paint = paints[at]
      paint.mask = paint.mask.union(nearer)
      nearer.each_pixel((pixel, samples) => {
        color = shade(number, left + pixel % tile_side, top + pixel / tile_side)
        paint.samples[pixel] = select(samples, splat(color), paint.samples[pixel])
      })
    })
  }

  area = @area
  area.each_tile((left, top) => {
    edit paint = paints[tile_number(left, top)]
    if not paint.mask.is_empty() { @store(left, top, edit paint, background) }
  })
}

// Gives the tile room for its depths if it has none yet, and returns their position.
inline fn Bin.open_depths(edit self, at: Int) -> Int {
  if @slots[at].depths_at is some(position) { return position }
  @slots[at].depths_at = u8(@depths.size)
  @depths.push(cleared_depths)
  @depths.size - 1
}

// Lays the paint over the tile's old colors, and packs the result.
inline fn Bin.store(edit self, left: Int, top: Int, edit paint: Paint, background: Color) {
  visible = @visible_samples(left, top)
  edit colors = @slots[tile_number(left, top)].colors
  if paint.mask != visible {
    colors.each_pixel(background, (pixel, stored) => {
      paint.samples[pixel] = select(paint.mask.of_pixel(pixel), paint.samples[pixel], stored)
    })
  }

  // Pixels past the target's border copy a real sample, so that they never force a larger form.
  if visible != all_samples {
    padding = splat(paint.samples[0][0])
    for pixel in 0..tile_pixels {
      if visible.of_pixel(pixel) == 0 { paint.samples[pixel] = padding }
    }
  }

  colors = Tile.pack(paint.samples, background)
}

// The samples of a tile that are inside the target.
inline fn Bin.visible_samples(self, left: Int, top: Int) -> Mask {
  (columns, rows) = (@area.right - left, @area.bottom - top)
  if columns >= tile_side and rows >= tile_side { return all_samples }

  var visible = no_samples
  for row in 0..min(rows, tile_side) {
    for column in 0..min(columns, tile_side) { visible.add(row * tile_side + column, 0xff) }
  }

  visible
}

// Writes each pixel's average to `band`, which has the picture's rows that this bin is in.
pub simd fn Bin.resolve(self, background: Color, width: Size, edit band: [Color]) {
  @area.each_tile((left, top) => {
    var averages = [Color(0); tile_pixels]
    @tile_at(left, top)
      .each_pixel(background, (pixel, samples) => { averages[pixel] = average(samples) })

    for row in 0..min(tile_side, @area.bottom - top) {
      start = (top - @area.top + row) * width + left
      for column in 0..min(tile_side, @area.right - left) {
        band[start + column] = averages[row * tile_side + column]
      }
    }
  })
}
