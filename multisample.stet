// A render target with eight samples in each pixel, which stores only their distinct colors and
// counts the bytes that each draw moves.

pub module

part src/drawing, src/jobs, src/sorting, src/proofs/target

import parallel
import ./src/depth { max_depth }
import ./src/depth_tile { DepthTile }
import ./src/grid { Rect, Sample, samples_per_pixel }
import ./src/nearest { Stored, nearest_of }
import ./src/outline { Outline, max_coordinate }
import ./src/picture { average }
import ./src/square { Square, square_side }
import ./src/tile { Tile }
import ./src/tile_map
import ./src/traffic
import ./src/triangle { Prepared, are_in_range, check_vertices, prepare }

pub type Color = grid.Color
pub type Vertex = triangle.Vertex
pub type Triangle = triangle.Triangle
pub type Fragment = triangle.Fragment
pub type BadVertex = triangle.BadVertex
pub type Traffic = traffic.Traffic
pub type Transfer = traffic.Transfer
pub type Picture = picture.Picture
pub type Form = tile.Form
pub type TileInfo = tile_map.TileInfo<Form>
pub type TileMap = tile_map.TileMap<Form>
pub type DepthForm = depth_tile.DepthForm
pub type DepthInfo = tile_map.TileInfo<DepthForm>
pub type DepthMap = tile_map.TileMap<DepthForm>

// A tile is a square of this many pixels each way.
pub const tile_side = grid.tile_side

// A width or a height, in pixels. No vertex could reach the far side of a larger target.
pub type Side = Int where 1 <= it <= max_coordinate

// The pixels that a draw may reach: those with left <= x < right and top <= y < bottom. It may hang
// over the target, miss it, or hold no pixels.
pub data Scissor { left: Int, top: Int, right: Int, bottom: Int }

pub fn Scissor.new(left: Int, top: Int, right: Int, bottom: Int) -> Scissor {
  Scissor { left, top, right, bottom }
}

pub type Target {
  pub readonly width: Side,
  pub readonly height: Side,
  pub readonly background: Color,

  // Row by row.
  squares: List<Square>,
}
  claim has_a_square_for_each_pixel(@width, @height, @squares)
  claim every each in @squares { each.is_compact(@background) }

// The color and the depth that the target has for a sample, in whatever form its tile is.
spec fn Target.stored(self, at: Sample) -> Stored {
  require @area().has(at.x, at.y)

  @squares[square_number(@width, at.x, at.y)].stored(@background, at)
}

spec fn Target.is_cleared_to(self, background: Color) -> Bool {
  @background == background and every at: Sample {
    if @area().has(at.x, at.y) {
      @stored(at).color == background and @stored(at).depth > max_depth
    }
  }
}

// Each sample in `reach` is what it would be if they were all stored separately and there were no
// scissor. The others are as they were.
spec fn Target.is_drawn_from(
  self,
  before: Target,
  triangles: [Prepared?],
  reach: Rect,
  shade: fn(Fragment) -> Color,
) -> Bool {
  @area() == before.area() and @background == before.background and every at: Sample {
    if @area().has(at.x, at.y) {
      @stored(at)
        == if reach.has(at.x, at.y) {
          before.stored(at)
            .after_draw(nearest_of(triangles, range_list(0, triangles.size), at), at, shade)
        } else {
          before.stored(at)
        }
    }
  }
}

// Returns a target that's cleared to `background`.
pub fn Target.new(width: Side, height: Side, background: Color) -> Target {
  claim never panics
  claim result.width == width, result.height == height, result.is_cleared_to(background)

  across = width.ceil_div(square_side)
  squares = List.filled_by(across * height.ceil_div(square_side), number => {
    Square(square_area(width, height, number % across * square_side, number / across * square_side))
  })

  Target { width, height, background, squares }
}

// Puts every tile in the cleared form, and forgets all depths. It keeps memory only for the parts
// of the target that were touched since the last clear.
pub fn Target.clear(edit self, background: Color) {
  claim never panics
  claim @width == old @width, @height == old @height, @is_cleared_to(background)

  @background = background
  for edit each in @squares { each.clear() }
}

// Draws the triangles in order, each in its own color. A sample takes a triangle's color if the
// triangle covers it and is strictly nearer than what's there. No sample beyond the scissor is
// covered.
//
// Returns the bytes that moved. Each tile is loaded at most once and stored at most once.
pub fn Target.draw(edit self, triangles: [Triangle], scissor: Scissor? = none) -> Traffic
    fails BadVertex {
  claim succeeds == are_in_range(triangles)
  claim if fails { identical(self, old self) }
  claim if succeeds {
    @is_drawn_from(old self, prepare_all(triangles), @reach(scissor), fragment => fragment.color)
  }

  @draw_shaded(triangles, fragment => fragment.color, scissor)
}

// Like `draw`, but `shade` chooses the colors. It's called once for each pixel in which a triangle
// wins a sample, and all the samples that it won there get that color.
pub fn Target.draw_shaded(
  edit self,
  triangles: [Triangle],
  shade: pure fn(Fragment) -> Color,
  scissor: Scissor? = none,
) -> Traffic fails BadVertex {
  claim succeeds == are_in_range(triangles)
  claim if fails { identical(self, old self) }
  claim if succeeds {
    @is_drawn_from(old self, prepare_all(triangles), @reach(scissor), shade)
  }

  check_vertices(triangles)
  @draw_prepared(prepare_all(triangles), @reach(scissor), shade)
}

// Returns the picture, in which each pixel is the average of its eight samples.
pub fn Target.resolve(self) -> Picture {
  claim result.width == @width, result.height == @height
  claim every y in 0..@height {
    every x in 0..@width { result.pixels[y * @width + x] == average(@samples_at(x, y)) }
  }

  claim every y in 0..@height {
    every x in 0..@width { result.at(x, y) == average(@samples_at(x, y)) }
  }

  var pixels = List.filled(@width * @height, Color(0))
  pixels.parallel_chunks(@width * square_side, (start, edit band) => {
    invariant every i in 0..min(start, pixels.size) {
      pixels[i] == @average_at(i % @width, i / @width)
    }

    proof a_band_is_whole_rows(@width, @height, start, band.size)
    @resolve_band(start / @width, edit band)
  })

  proof every_pixel_has_its_average(self, pixels)
  Picture { width: @width, height: @height, pixels }
}

// Resolves the row of squares that starts at `top`.
inline fn Target.resolve_band(self, top: Size, edit band: [Color]) {
  proved require top % square_side == 0, top < @height
  proved require every i in 0..band.size { i / @width < min(square_side, @height - top) }
  claim every i, color in band { color == @average_at(i % @width, top + i / @width) }

  for left in 0..@width by square_side {
    invariant every i, color in band {
      if i % @width < left { color == @average_at(i % @width, top + i / @width) }
    }

    proof a_pixel_is_in_its_square(@width, @height, @squares, left, top)
    proof a_square_has_its_own_pixels(self, left, top)
    @squares[square_number(@width, left, top)].resolve(@background, @width, edit band)
  }
}

// Returns the form and the size of each tile's colors.
pub fn Target.tile_map(self) -> TileMap {
  claim never panics
  claim result.columns == (@width + 3) / 4, result.rows == (@height + 3) / 4
  claim every i, info in result.tiles {
    @is_described_by(info, i % result.columns * 4, i / result.columns * 4)
  }

  (columns, rows) = (@width.ceil_div(tile_side), @height.ceil_div(tile_side))
  tiles = List.filled_by(
    columns * rows,
    i => @describe_tile(i % columns * tile_side, i / columns * tile_side),
  )
  TileMap { columns, rows, tiles }
}

inline fn Target.describe_tile(self, left: Size, top: Size) -> TileInfo {
  proved require @area().has(left, top), left % tile_side == 0, top % tile_side == 0
  claim @is_described_by(result, left, top)

  proof a_pixel_is_in_its_square(@width, @height, @squares, left, top)
  proof square.each_tile_is_compact(
    @squares[square_number(@width, left, top)],
    @background,
    left,
    top,
  )
  stored = @tile_at(left, top)
  prove @has_tile(stored.unpack(@background), left, top)
  TileInfo { form: stored.form(), bytes: stored.bytes() }
}

// Whether the tile at (left, top) has these samples. A pixel past the target's border counts as
// having just the tile's first color.
spec fn Target.has_tile(self, samples: grid.TileSamples, left: Int, top: Int) -> Bool {
  every pixel in 0..16 {
    (x, y) = (left + pixel % 4, top + pixel / 4)
    samples[pixel] == if @area().has(x, y) { @samples_at(x, y) } else { grid.splat(samples[0][0]) }
  }
}

// Whether `info` has the smallest form for the samples of the tile at (left, top), and its cost.
spec fn Target.is_described_by(self, info: TileInfo, left: Int, top: Int) -> Bool {
  opaque

  any samples: grid.TileSamples {
    @has_tile(samples, left, top)
      and info.form.is_smallest_for(samples, @background)
      and info.bytes == info.form.cost(samples)
  }
}

// Returns the form and the size of each tile's depths.
pub fn Target.depth_map(self) -> DepthMap {
  claim never panics
  claim result.columns == (@width + 3) / 4, result.rows == (@height + 3) / 4
  claim every i, info in result.tiles {
    stored = @depth_tile_at(i % result.columns * 4, i / result.columns * 4)
    info.form == stored.form() and info.bytes == stored.bytes()
  }

  (columns, rows) = (@width.ceil_div(tile_side), @height.ceil_div(tile_side))
  tiles = List.filled_by(columns * rows, i => {
    stored = @depth_tile_at(i % columns * tile_side, i / columns * tile_side)
    DepthInfo { form: stored.form(), bytes: stored.bytes() }
  })

  DepthMap { columns, rows, tiles }
}

// Returns the colors of a pixel's samples, in the order of the standard 8x pattern.
pub fn Target.samples_at(self, x: Int, y: Int) -> [Color; samples_per_pixel] {
  require 0 <= x < @width, 0 <= y < @height
  claim never panics
  claim every k in 0..samples_per_pixel { result[k] == @stored(Sample { x, y, k }).color }

  @squares[square_number(@width, x, y)].samples_at(@background, x, y)
}

// Returns the depths of a pixel's samples in the same order, in steps of 2^-24. A sample that
// hasn't been drawn has none.
pub fn Target.depths_at(self, x: Int, y: Int) -> [Int?; samples_per_pixel] {
  require 0 <= x < @width, 0 <= y < @height
  claim every k in 0..samples_per_pixel {
    depth = @stored(Sample { x, y, k }).depth
    if depth > max_depth { result[k] is none } else { result[k] is some(found) and found == depth }
  }

  var depths: [Int?; samples_per_pixel] = [none; samples_per_pixel]
  for k, depth in @squares[square_number(@width, x, y)].depths_at(x, y) {
    if depth <= max_depth { depths[k] = depth }
  }

  depths
}

fn Target.area(self) -> Rect {
  // The other claims are about the samples in this area, so it mustn't leave any out.
  claim every at: Sample { result.has(at.x, at.y) == (at.x < @width and at.y < @height) }

  Rect { left: 0, top: 0, right: @width, bottom: @height }
}

// The target's pixels that a draw with this scissor can reach.
fn Target.reach(self, scissor: Scissor?) -> Rect {
  claim every at: Sample {
    result.has(at.x, at.y)
      == (@area().has(at.x, at.y)
        and if scissor is some(given) {
          given.left <= at.x < given.right and given.top <= at.y < given.bottom
        })
  }

  Scissor { left, top, right, bottom } = scissor else return @area()
  @area().intersection(Rect { left, top, right, bottom })
}

fn Target.tile_at(self, x: Size, y: Size) -> read Tile {
  @squares[square_number(@width, x, y)].tile_at(x, y)
}

fn Target.depth_tile_at(self, x: Size, y: Size) -> read DepthTile {
  @squares[square_number(@width, x, y)].depth_tile_at(x, y)
}

fn square_number(width: Side, x: Size, y: Size) -> Int {
  y / square_side * width.ceil_div(square_side) + x / square_side
}

// The pixels of the square that has (x, y).
fn square_area(width: Side, height: Side, x: Size, y: Size) -> Rect {
  (left, top) = (x / square_side * square_side, y / square_side * square_side)
  Rect { left, top, right: min(left + square_side, width), bottom: min(top + square_side, height) }
}
