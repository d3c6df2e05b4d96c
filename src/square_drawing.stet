// Draws a square's queue of triangles. Each tile is opened when a triangle first covers a sample in
// it, and they're all packed again at the end.

part of square

// A square's triangles are scattered through the draw's list, so they're fetched this far ahead.
const prefetch_distance = 4

// `positions` says where each of the square's tiles is in `list`.
type OpenTiles {
  list: List<OpenTile> = [],
  positions: [u8?; tiles_per_square] = [none; tiles_per_square],
}

// Each sample in `reach` shows the nearest triangle in the queue, if that's nearer than what it had
// before. The others are as they were.
pub spec fn Square.is_drawn_from(
  self,
  before: Square,
  triangles: [Prepared?],
  queue: [Size],
  reach: Rect,
  background: Color,
  shade: fn(Fragment) -> Color,
) -> Bool {
  @area == before.area
    and (@is_compact(background) or not before.is_compact(background))
    and every at: Sample {
      if @area.has(at.x, at.y) {
        @stored(background, at)
          == if reach.has(at.x, at.y) {
            before.stored(background, at).after_draw(nearest_of(triangles, queue, at), at, shade)
          } else {
            before.stored(background, at)
          }
      }
    }
}

// Draws the triangles whose numbers are in `queue`, on the pixels that are in `reach`.
pub simd fn Square.draw(
  edit self,
  triangles: [Prepared?],
  queue: [Size],
  reach: Rect,
  background: Color,
  shade: pure fn(Fragment) -> Color,
) -> Traffic {
  claim @is_drawn_from(old self, triangles, queue, reach, background, shade)

  // A shader is never asked about a pixel beyond the scissor.
  claim before ask(_, fragment) { reach.has(fragment.x, fragment.y) }

  @slots.grow_to(tiles_per_square, Slot {})
  var open = OpenTiles {}
  open.list.reserve(tiles_per_square)

  proof a_cleared_tile_is_compact(background)
  prove if (old self).is_compact(background) { @is_compact(background) }
  prove every at: Sample {
    @depth(at) == (old self).depth(at)
      and @color(background, at) == (old self).color(background, at)
  }

  for position, number in queue {
    invariant every at: Sample {
      if @area.has(at.x, at.y) {
        if reach.has(at.x, at.y)
            and nearest_of(triangles, queue[..position], at) is some(hit)
            and hit.depth < @depth(at) {
          open.depth(self, at) == hit.depth and open.color(at) == some(shade(hit.fragment(at)))
        } else {
          open.depth(self, at) == @depth(at) and open.color(at) is none
        }
      }
    }

    // A triangle straddles cache lines, and the start of the next one is in the last of them.
    if queue.get(position + prefetch_distance) is some(later) {
      triangles.prefetch(later)
      triangles.prefetch(later + 1)
    }

    triangle = triangles[number] else panic("queued an empty triangle")
    @draw_triangle(edit open, triangle, reach, (x, y) => {
      ask(shade, Fragment { triangle: number, color: triangle.color, x, y })
    })
  }

  @close_all(open, background)
}

// A claim can't name a closure's calls, so a shader must only be called through this.
inline fn ask(shade: pure fn(Fragment) -> Color, fragment: Fragment) -> Color { shade(fragment) }

// Tests the triangle's depths, and gives it the samples that it wins in `open`.
inline fn Square.draw_triangle(
  self,
  edit open: OpenTiles,
  triangle: Prepared,
  reach: Rect,
  color_at: fn(Int, Int) -> Color,
) {
  proved require open.belongs_to(self)
  claim open.belongs_to(self)
  claim every at: Sample {
    is_reached = reach.has(at.x, at.y)
    open.follows_from(old open, self, triangle, at, is_reached, color_at)
  }

  triangle.outline.bounds.intersection(@area.intersection(reach)).each_tile((left, top) => {
    invariant every at: Sample {
      is_reached = reach.has(at.x, at.y) and at.is_before_tile(left, top)
      open.follows_from(old open, self, triangle, at, is_reached, color_at)
    }

    @draw_in_tile(edit open, triangle, reach, left, top, color_at)
  })
}

inline fn Square.draw_in_tile(
  self,
  edit open: OpenTiles,
  triangle: Prepared,
  reach: Rect,
  left: PixelCoordinate,
  top: PixelCoordinate,
  color_at: fn(Int, Int) -> Color,
) {
  proved require open.belongs_to(self), @has_tile(left, top)
  claim open.belongs_to(self)
  claim every at: Sample {
    is_reached = reach.has(at.x, at.y) and at.is_in_tile(left, top)
    open.follows_from(old open, self, triangle, at, is_reached, color_at)
  }

  proof samples_of_a_tile(self, left, top)
  reachable = @area.intersection(reach).samples_in_tile(left, top)
  covered = triangle.outline.coverage(left, top).intersection(reachable)
  prove every at: Sample {
    if @area.has(at.x, at.y) and at.is_in_tile(left, top) {
      covered.has(at.pixel(), at.k)
        == (reach.has(at.x, at.y) and triangle.outline.covers_sample(at))
    }
  }

  if covered.is_empty() { return }

  position = @open(edit open, left, top)
  proof a_part_has_no_other_pixel(covered, reachable)
  open.list[position].draw(triangle, covered, color_at)
}

// Returns the tile's position in `open`, and first adds it if it isn't there.
inline fn Square.open(
  self,
  edit open: OpenTiles,
  left: PixelCoordinate,
  top: PixelCoordinate,
) -> u8 {
  proved require open.belongs_to(self), @has_tile(left, top)
  claim open.belongs_to(self)
  claim open.positions[tile_number(left, top)] == some(result)
  claim open.list[result].left == left, open.list[result].top == top
  claim every at: Sample {
    open.color(at) == (old open).color(at)
      and if @area.has(at.x, at.y) { open.depth(self, at) == (old open).depth(self, at) }
  }

  number = tile_number(left, top)
  if open.positions[number] is some(position) { return position }

  proof samples_of_a_tile(self, left, top)
  position = u8(open.list.size)
  open.positions[number] = position
  open.list.push(OpenTile(left, top, @slots[number].depths))
  position
}

// Stores what was painted, and returns the draw's traffic.
inline fn Square.close_all(edit self, take open: OpenTiles, background: Color) -> Traffic {
  proved require open.belongs_to(self)
  claim if (old self).is_compact(background) { @is_compact(background) }
  claim every at: Sample {
    if @area.has(at.x, at.y) {
      @depth(at) == (old open).depth(old self, at)
        and @color(background, at) == ((old open).color(at) else (old self).color(background, at))
    }
  }

  var traffic = Traffic {}
  for position, edit tile in open.list {
    invariant @slots.size == tiles_per_square
    invariant if (old self).is_compact(background) { @is_compact(background) }
    invariant every i in position..open.list.size { identical(open.list[i], (old open).list[i]) }
    invariant every at: Sample {
      if @area.has(at.x, at.y) {
        is_closed = (old open).positions[tile_number(at.x, at.y)] is some(i) and i < position
        @depth(at)
            == (if is_closed { (old open).depth(old self, at) } else { (old self).depth(at) })
          and @color(background, at)
            == if is_closed and (old open).color(at) is some(color) {
              color
            } else {
              (old self).color(background, at)
            }
      }
    }

    proof samples_of_a_tile(old self, tile.left, tile.top)

    // The whole tile is stored, so this includes the samples that were beyond the draw's reach.
    visible = @area.samples_in_tile(tile.left, tile.top)
    edit slot = @slots[tile_number(tile.left, tile.top)]
    traffic.add(tile.close(edit slot.colors, edit slot.depths, visible, background))
    proof if not tile.colors.painted.is_empty() {
      a_padded_tile_is_compact(
        slot.colors,
        tile.colors.samples,
        background,
        @area.right - tile.left,
        @area.bottom - tile.top,
      )
    }
  }

  traffic
}
