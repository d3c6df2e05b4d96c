// Stores a square of 8 by 8 tiles. A draw finishes one square at a time, so the samples that it
// paints stay in the processor's cache, and each tile is packed only once.

part square_drawing, square_resolving, proofs/square

import ./depth { cleared_depth }
import ./depth_tile { DepthTile }
import ./grid {
  Color, Mask, PixelSamples, Rect, Sample, TileSamples, a_part_has_no_other_pixel, all_samples,
  no_samples, samples_per_pixel, splat, steps_per_pixel, tile_pixels, tile_side, x_in_tile,
  y_in_tile,
}
import ./nearest { Stored, depth_of, nearest_of }
import ./open_tile { OpenTile }
import ./outline { PixelCoordinate, max_coordinate }
import ./picture { average, average_tile, copy_block }
import ./tile { Tile, a_cleared_tile_is_compact }
import ./traffic { Traffic }
import ./triangle { Fragment, Prepared }

const tiles_across = 8
const tiles_per_square = tiles_across * tiles_across
pub const square_side = tiles_across * tile_side

pub type Square {
  // The target's pixels that are in this square. It's cut short at the target's right and bottom.
  pub readonly area: Rect,

  // This is empty until a draw reaches the square, and again after a clear.
  slots: List<Slot> = [],
}
  claim is_square_area(@area)
  claim @slots.size == 0 or @slots.size == tiles_per_square

fn is_square_area(area: Rect) -> Bool {
  claim never panics

  area.left % square_side == 0
    and area.top % square_side == 0
    and 0 <= area.left < area.right <= max_coordinate
    and 0 <= area.top < area.bottom <= max_coordinate
    and area.right - area.left <= square_side
    and area.bottom - area.top <= square_side
}

type Slot { colors: Tile = :cleared, depths: DepthTile = :cleared }

const cleared_tile: Tile = :cleared
const cleared_depth_tile: DepthTile = :cleared

pub spec fn Square.stored(self, background: Color, at: Sample) -> Stored {
  Stored { color: @color(background, at), depth: @depth(at) }
}

spec fn Square.color(self, background: Color, at: Sample) -> Color {
  slot = @slots.get(tile_number(at.x, at.y)) else return background
  slot.colors.color(background, at.pixel(), at.k)
}

spec fn Square.depth(self, at: Sample) -> Int {
  slot = @slots.get(tile_number(at.x, at.y)) else return cleared_depth
  slot.depths.depth(at.x - at.x % tile_side, at.y - at.y % tile_side, at.pixel(), at.k)
}

// Whether every tile is as small as it can be.
pub spec fn Square.is_compact(self, background: Color) -> Bool {
  every number, slot in @slots {
    (left, top) = (
      @area.left + number % tiles_across * tile_side,
      @area.top + number / tiles_across * tile_side,
    )
    slot.colors.is_compact(background, @area.right - left, @area.bottom - top)
  }
}

pub fn Square.new(area: Rect) -> Square {
  require is_square_area(area)

  Square { area }
}

// Returns the square without copying it, and leaves a cleared one in its place.
pub fn Square.move_out(edit self) -> Square { replace(edit self, Square(@area)) }

pub fn Square.clear(edit self) {
  claim identical(self, Square(old @area))

  was_touched = not @slots.is_empty()
  if was_touched {
    // The next frame is likely to draw where this one did, so the list keeps its room.
    @slots.clear()
  } else {
    // An empty list can still hold the room that an earlier clear kept. A new list holds none, so
    // this frees it. Otherwise that room would build up from frame to frame.
    @slots = []
  }
}

// Returns the tile that has this pixel of the target.
pub fn Square.tile_at(self, x: Size, y: Size) -> read Tile {
  if @slots.is_empty() { cleared_tile } else { @slots[tile_number(x, y)].colors }
}

pub fn Square.depth_tile_at(self, x: Size, y: Size) -> read DepthTile {
  if @slots.is_empty() { cleared_depth_tile } else { @slots[tile_number(x, y)].depths }
}

inline fn tile_number(x: Size, y: Size) -> Int {
  claim 0 <= result < tiles_per_square

  y % square_side / tile_side * tiles_across + x % square_side / tile_side
}

pub fn Square.samples_at(self, background: Color, x: Size, y: Size) -> PixelSamples {
  claim never panics
  claim every k in 0..samples_per_pixel { result[k] == @color(background, Sample { x, y, k }) }

  @tile_at(x, y).unpack(background)[y % tile_side * tile_side + x % tile_side]
}

pub fn Square.depths_at(self, x: PixelCoordinate, y: PixelCoordinate) -> PixelSamples {
  claim every k in 0..samples_per_pixel { result[k] == @depth(Sample { x, y, k }) }

  (column, row) = (x % tile_side, y % tile_side)
  @depth_tile_at(x, y).unpack(x - column, y - row)[row * tile_side + column]
}

pub proof fn each_tile_is_compact(square: Square, background: Color, left: Size, top: Size) {
  require square.is_compact(background),
    square.area.has(left, top),
    left % tile_side == 0,
    top % tile_side == 0

  spec tile = square.tile_at(left, top)
  claim tile.is_compact(background, square.area.right - left, square.area.bottom - top)
  claim every pixel in 0..tile_pixels {
    tile.unpack(background)[pixel]
      == square.samples_at(background, left + pixel % tile_side, top + pixel / tile_side)
  }

  a_cleared_tile_is_compact(background)
}
