// A square of 8 by 8 tiles. A draw finishes one square at a time, so the samples that it paints
// stay in the processor's cache, and each tile is packed only once.

part proofs/square

import ./depth { cleared_depth }
import ./depth_tile { DepthTile }
import ./grid {
  Color, Mask, PixelSamples, Rect, Sample, TileSamples, a_part_has_no_other_pixel, all_samples,
  no_samples, samples_per_pixel, splat, steps_per_pixel, tile_pixels, tile_side, x_in_tile,
  y_in_tile,
}
import ./nearest { Stored, depth_of, nearest_of }
import ./open_tile { OpenTile }
import ./outline { PixelCoordinate, max_coordinate }
import ./picture { average, average_tile, copy_block }
import ./tile { Tile, a_cleared_tile_is_compact }
import ./traffic { Traffic }
import ./triangle { Fragment, Prepared }

const tiles_across = 8
const tiles_per_square = tiles_across * tiles_across
pub const square_side = tiles_across * tile_side

// A square's triangles are scattered through the draw's list, so they're fetched this far ahead.
const prefetch_distance = 4

pub type Square {
  // The target's pixels that are in this square. It's cut short at the target's right and bottom.
  pub readonly area: Rect,

  // This is empty until a draw reaches the square, and again after a clear.
  slots: List<Slot> = [],
}
  claim is_square_area(@area)
  claim @slots.size == 0 or @slots.size == tiles_per_square

fn is_square_area(area: Rect) -> Bool {
  claim never panics

  area.left % square_side == 0
    and area.top % square_side == 0
    and 0 <= area.left < area.right <= max_coordinate
    and 0 <= area.top < area.bottom <= max_coordinate
    and area.right - area.left <= square_side
    and area.bottom - area.top <= square_side
}

type Slot { colors: Tile = :cleared, depths: DepthTile = :cleared }

const cleared_tile: Tile = :cleared
const cleared_depth_tile: DepthTile = :cleared

// `positions` says where each of the square's tiles is in `list`.
type OpenTiles {
  list: List<OpenTile> = [],
  positions: [u8?; tiles_per_square] = [none; tiles_per_square],
}

pub spec fn Square.stored(self, background: Color, at: Sample) -> Stored {
  Stored { color: @color(background, at), depth: @depth(at) }
}

spec fn Square.color(self, background: Color, at: Sample) -> Color {
  slot = @slots.get(tile_number(at.x, at.y)) else return background
  slot.colors.color(background, at.pixel(), at.k)
}

spec fn Square.depth(self, at: Sample) -> Int {
  slot = @slots.get(tile_number(at.x, at.y)) else return cleared_depth
  slot.depths.depth(at.x - at.x % tile_side, at.y - at.y % tile_side, at.pixel(), at.k)
}

// Whether every tile is as small as it can be.
pub spec fn Square.is_compact(self, background: Color) -> Bool {
  every number, slot in @slots {
    (left, top) = (
      @area.left + number % tiles_across * tile_side,
      @area.top + number / tiles_across * tile_side,
    )
    slot.colors.is_compact(background, @area.right - left, @area.bottom - top)
  }
}

pub fn Square.new(area: Rect) -> Square {
  require is_square_area(area)

  Square { area }
}

// Returns the square without copying it, and leaves a cleared one in its place.
pub fn Square.move_out(edit self) -> Square { replace(edit self, Square(@area)) }

pub fn Square.clear(edit self) {
  claim identical(self, Square(old @area))

  // The next frame is likely to draw where this one did, so those squares keep their room. The
  // others free it, or it would build up from frame to frame.
  if @slots.is_empty() { @slots = [] } else { @slots.clear() }
}

// Returns the tile that has this pixel of the target.
pub fn Square.tile_at(self, x: Size, y: Size) -> read Tile {
  if @slots.is_empty() { cleared_tile } else { @slots[tile_number(x, y)].colors }
}

pub fn Square.depth_tile_at(self, x: Size, y: Size) -> read DepthTile {
  if @slots.is_empty() { cleared_depth_tile } else { @slots[tile_number(x, y)].depths }
}

inline fn tile_number(x: Size, y: Size) -> Int {
  claim 0 <= result < tiles_per_square

  y % square_side / tile_side * tiles_across + x % square_side / tile_side
}

// Each sample in `reach` shows the nearest triangle in the queue, if that's nearer than what it had
// before. The others are as they were.
pub spec fn Square.is_drawn_from(
  self,
  before: Square,
  triangles: [Prepared?],
  queue: [Size],
  reach: Rect,
  background: Color,
  shade: fn(Fragment) -> Color,
) -> Bool {
  @area == before.area
    and (@is_compact(background) or not before.is_compact(background))
    and every at: Sample {
      if @area.has(at.x, at.y) {
        @stored(background, at)
          == if reach.has(at.x, at.y) {
            before.stored(background, at).after_draw(nearest_of(triangles, queue, at), at, shade)
          } else {
            before.stored(background, at)
          }
      }
    }
}

// Draws the triangles whose numbers are in `queue`, on the pixels that are in `reach`.
pub simd fn Square.draw(
  edit self,
  triangles: [Prepared?],
  queue: [Size],
  reach: Rect,
  background: Color,
  shade: pure fn(Fragment) -> Color,
) -> Traffic {
  claim @is_drawn_from(old self, triangles, queue, reach, background, shade)

  // A shader is never asked about a pixel beyond the scissor.
  claim before ask(_, fragment) { reach.has(fragment.x, fragment.y) }

  @slots.grow_to(tiles_per_square, Slot {})
  var open = OpenTiles {}
  open.list.reserve(tiles_per_square)

  proof a_cleared_tile_is_compact(background)
  prove if (old self).is_compact(background) { @is_compact(background) }
  prove every at: Sample {
    @depth(at) == (old self).depth(at)
      and @color(background, at) == (old self).color(background, at)
  }

  for position, number in queue {
    invariant every at: Sample {
      if @area.has(at.x, at.y) {
        if reach.has(at.x, at.y)
            and nearest_of(triangles, queue[..position], at) is some(hit)
            and hit.depth < @depth(at) {
          open.depth(self, at) == hit.depth and open.color(at) == some(shade(hit.fragment(at)))
        } else {
          open.depth(self, at) == @depth(at) and open.color(at) is none
        }
      }
    }

    // A triangle straddles cache lines, and the start of the next one is in the last of them.
    if queue.get(position + prefetch_distance) is some(later) {
      triangles.prefetch(later)
      triangles.prefetch(later + 1)
    }

    triangle = triangles[number] else panic("queued an empty triangle")
    @draw_triangle(edit open, triangle, reach, (x, y) => {
      ask(shade, Fragment { triangle: number, color: triangle.color, x, y })
    })
  }

  @close_all(open, background)
}

// A claim can't name a closure's calls, so a shader must only be called through this.
inline fn ask(shade: pure fn(Fragment) -> Color, fragment: Fragment) -> Color { shade(fragment) }

// Tests the triangle's depths, and gives it the samples that it wins in `open`.
inline fn Square.draw_triangle(
  self,
  edit open: OpenTiles,
  triangle: Prepared,
  reach: Rect,
  color_at: fn(Int, Int) -> Color,
) {
  proved require open.belongs_to(self)
  claim open.belongs_to(self)
  claim every at: Sample {
    if @area.has(at.x, at.y) {
      if (old open).lets_in(self, triangle, reach, at) {
        open.depth(self, at) == depth_of(triangle, at)
          and open.color(at) == some(color_at(at.x, at.y))
      } else {
        open.depth(self, at) == (old open).depth(self, at)
          and open.color(at) == (old open).color(at)
      }
    }
  }

  triangle.outline.bounds.intersection(@area.intersection(reach)).each_tile((left, top) => {
    invariant every at: Sample {
      if @area.has(at.x, at.y) {
        if at.is_before_tile(left, top) and (old open).lets_in(self, triangle, reach, at) {
          open.depth(self, at) == depth_of(triangle, at)
            and open.color(at) == some(color_at(at.x, at.y))
        } else {
          open.depth(self, at) == (old open).depth(self, at)
            and open.color(at) == (old open).color(at)
        }
      }
    }

    @draw_in_tile(edit open, triangle, reach, left, top, color_at)
  })
}

inline fn Square.draw_in_tile(
  self,
  edit open: OpenTiles,
  triangle: Prepared,
  reach: Rect,
  left: PixelCoordinate,
  top: PixelCoordinate,
  color_at: fn(Int, Int) -> Color,
) {
  proved require open.belongs_to(self), @has_tile(left, top)
  claim open.belongs_to(self)
  claim every at: Sample {
    if @area.has(at.x, at.y) {
      if at.is_in_tile(left, top) and (old open).lets_in(self, triangle, reach, at) {
        open.depth(self, at) == depth_of(triangle, at)
          and open.color(at) == some(color_at(at.x, at.y))
      } else {
        open.depth(self, at) == (old open).depth(self, at)
          and open.color(at) == (old open).color(at)
      }
    }
  }

  proof samples_of_a_tile(self, left, top)
  reachable = @area.intersection(reach).samples_in_tile(left, top)
  covered = triangle.outline.coverage(left, top).intersection(reachable)
  prove every at: Sample {
    if @area.has(at.x, at.y) and at.is_in_tile(left, top) {
      covered.has(at.pixel(), at.k)
        == (reach.has(at.x, at.y) and triangle.outline.covers_sample(at))
    }
  }

  if covered.is_empty() { return }

  position = @open(edit open, left, top)
  proof a_part_has_no_other_pixel(covered, reachable)
  open.list[position].draw(triangle, covered, color_at)
}

// Returns the tile's position in `open`, and first adds it if it isn't there.
inline fn Square.open(
  self,
  edit open: OpenTiles,
  left: PixelCoordinate,
  top: PixelCoordinate,
) -> u8 {
  proved require open.belongs_to(self), @has_tile(left, top)
  claim open.belongs_to(self)
  claim open.positions[tile_number(left, top)] == some(result)
  claim open.list[result].left == left, open.list[result].top == top
  claim every at: Sample {
    open.color(at) == (old open).color(at)
      and if @area.has(at.x, at.y) { open.depth(self, at) == (old open).depth(self, at) }
  }

  number = tile_number(left, top)
  if open.positions[number] is some(position) { return position }

  proof samples_of_a_tile(self, left, top)
  position = u8(open.list.size)
  open.positions[number] = position
  open.list.push(OpenTile(left, top, @slots[number].depths))
  position
}

// Stores what was painted, and returns the draw's traffic.
inline fn Square.close_all(edit self, take open: OpenTiles, background: Color) -> Traffic {
  proved require open.belongs_to(self)
  claim if (old self).is_compact(background) { @is_compact(background) }
  claim every at: Sample {
    if @area.has(at.x, at.y) {
      @depth(at) == (old open).depth(old self, at)
        and @color(background, at) == ((old open).color(at) else (old self).color(background, at))
    }
  }

  var traffic = Traffic {}
  for position, edit tile in open.list {
    invariant @slots.size == tiles_per_square
    invariant if (old self).is_compact(background) { @is_compact(background) }
    invariant every i in position..open.list.size { identical(open.list[i], (old open).list[i]) }
    invariant every at: Sample {
      if @area.has(at.x, at.y) {
        is_closed = (old open).positions[tile_number(at.x, at.y)] is some(i) and i < position
        @depth(at)
            == (if is_closed { (old open).depth(old self, at) } else { (old self).depth(at) })
          and @color(background, at)
            == if is_closed and (old open).color(at) is some(color) {
              color
            } else {
              (old self).color(background, at)
            }
      }
    }

    proof samples_of_a_tile(old self, tile.left, tile.top)

    // The whole tile is stored, so this includes the samples that were beyond the draw's reach.
    visible = @area.samples_in_tile(tile.left, tile.top)
    edit slot = @slots[tile_number(tile.left, tile.top)]
    traffic.add(tile.close(edit slot.colors, edit slot.depths, visible, background))
    proof if not tile.colors.painted.is_empty() {
      a_padded_tile_is_compact(
        slot.colors,
        tile.colors.samples,
        background,
        @area.right - tile.left,
        @area.bottom - tile.top,
      )
    }
  }

  traffic
}

pub fn Square.samples_at(self, background: Color, x: Size, y: Size) -> PixelSamples {
  claim never panics
  claim every k in 0..samples_per_pixel { result[k] == @color(background, Sample { x, y, k }) }

  @tile_at(x, y).unpack(background)[y % tile_side * tile_side + x % tile_side]
}

pub fn Square.depths_at(self, x: PixelCoordinate, y: PixelCoordinate) -> PixelSamples {
  claim every k in 0..samples_per_pixel { result[k] == @depth(Sample { x, y, k }) }

  (column, row) = (x % tile_side, y % tile_side)
  @depth_tile_at(x, y).unpack(x - column, y - row)[row * tile_side + column]
}

pub spec fn Square.average_at(self, background: Color, x: Size, y: Size) -> Color {
  opaque

  average(@samples_at(background, x, y))
}

// Writes each pixel's average to `band`, which has the picture's rows that this square is in.
pub simd fn Square.resolve(self, background: Color, width: Size, edit band: [Color]) {
  require @area.right <= width
  claim every i, color in band {
    (x, y) = (i % width, @area.top + i / width)
    color == if @area.has(x, y) { @average_at(background, x, y) } else { (old band)[i] }
  }

  @area.each_tile((left, top) => {
    invariant every i, color in band {
      (x, y) = (i % width, @area.top + i / width)
      is_done = y < top or y < top + tile_side and x < left
      color
        == if is_done and @area.has(x, y) { @average_at(background, x, y) } else { (old band)[i] }
    }

    averages = average_tile(@tile_at(left, top), background)
    proof averages_of_a_tile(self, background, left, top)
    (columns, rows) = (min(tile_side, @area.right - left), min(tile_side, @area.bottom - top))
    copy_block(averages, columns, rows, edit band, width, left, top - @area.top)
  })
}

pub proof fn each_tile_is_compact(square: Square, background: Color, left: Size, top: Size) {
  require square.is_compact(background),
    square.area.has(left, top),
    left % tile_side == 0,
    top % tile_side == 0

  spec tile = square.tile_at(left, top)
  claim tile.is_compact(background, square.area.right - left, square.area.bottom - top)
  claim every pixel in 0..tile_pixels {
    tile.unpack(background)[pixel]
      == square.samples_at(background, left + pixel % tile_side, top + pixel / tile_side)
  }

  a_cleared_tile_is_compact(background)
}
