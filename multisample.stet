// A render target with eight samples in each pixel, which stores only their distinct colors and
// counts the bytes that each draw moves.

pub module

import parallel
import ./src/bin { Bin, bin_side }
import ./src/grid { Rect, samples_per_pixel }
import ./src/outline { max_coordinate }
import ./src/picture
import ./src/tile { Tile }
import ./src/tile_map
import ./src/traffic
import ./src/triangle { Prepared, check_vertices, prepare }

pub type Color = grid.Color
pub type Vertex = triangle.Vertex
pub type Triangle = triangle.Triangle
pub type Fragment = triangle.Fragment
pub type BadVertex = triangle.BadVertex
pub type Traffic = traffic.Traffic
pub type Transfer = traffic.Transfer
pub type Picture = picture.Picture
pub type Form = tile.Form
pub type TileInfo = tile_map.TileInfo
pub type TileMap = tile_map.TileMap

// A tile is a square of this many pixels each way.
pub const tile_side = grid.tile_side

// A width or a height, in pixels. No vertex could reach the far side of a larger target.
pub type Side = Int where 1 <= it <= max_coordinate

pub type Target {
  pub readonly width: Side,
  pub readonly height: Side,
  pub readonly background: Color,

  // Row by row.
  bins: List<Bin>,
}

// Returns a target that's cleared to `background`.
pub fn Target.new(width: Side, height: Side, background: Color) -> Target {
  var bins = List<Bin>()
  for top in 0..height by bin_side {
    for left in 0..width by bin_side {
      (right, bottom) = (min(left + bin_side, width), min(top + bin_side, height))
      bins.push(Bin(Rect { left, top, right, bottom }))
    }
  }

  Target { width, height, background, bins }
}

// Puts every tile in the cleared form, and forgets all depths.
pub fn Target.clear(edit self, background: Color) {
  @background = background
  for edit each in @bins { each.clear() }
}

// Draws the triangles in order, each in its own color. A sample takes a triangle's color if the
// triangle covers it and is strictly nearer than what's there.
//
// Returns the bytes that moved. Each tile is loaded at most once and stored at most once.
pub fn Target.draw(edit self, triangles: [Triangle]) -> Traffic fails BadVertex {
  claim if fails { identical(self, old self) }

  @draw_shaded(triangles, fragment => fragment.color)
}

// Like `draw`, but `shade` chooses the colors. It's called once for each pixel in which a triangle
// wins a sample, and all the samples that it won there get that color.
pub fn Target.draw_shaded(
  edit self,
  triangles: [Triangle],
  shade: pure fn(Fragment) -> Color,
) -> Traffic fails BadVertex {
  claim if fails { identical(self, old self) }

  check_vertices(triangles)
  prepared = if triangles.size < min_parallel_triangles {
    triangles.map(prepare)
  } else {
    parallel.map(triangles, prepare)
  }

  // The bins move into their jobs and back, so that a small draw doesn't visit the whole target.
  var jobs = List<Job>()
  for number, queue in take @sort_into_bins(prepared) {
    jobs.push(Job { number, queue, bin: @bins[number].move_out() })
  }

  jobs.parallel_chunks(jobs_per_batch, (_, edit batch) => {
    for edit job in batch {
      job.traffic = job.bin.draw(prepared, job.queue, @background, shade)
    }
  })

  var total = Traffic {}
  for job in take jobs {
    total.add(job.traffic)
    @bins[job.number] = take job.bin
  }

  total
}

// Less work than this isn't worth waking another core for.
const min_parallel_triangles = 1024
const jobs_per_batch = 4

// One bin's share of a draw.
type Job { number: Int, bin: Bin, queue: List<Size>, traffic: Traffic = Traffic {} }

// Lists the triangles that may reach each bin, in the order they're to be drawn.
fn Target.sort_into_bins(self, triangles: [Prepared?]) -> Map<Int, List<Size>> {
  var queues = Map<Int, List<Size>>()
  for number, each in triangles {
    prepared = each else continue
    bounds = prepared.outline.bounds.intersection(@area())
    if bounds.is_empty() { continue }
    for y in (bounds.top & -bin_side)..bounds.bottom by bin_side {
      for x in (bounds.left & -bin_side)..bounds.right by bin_side {
        queues.get_or_insert(@bin_number(x, y), []).push(number)
      }
    }
  }

  queues
}

// Returns the picture, in which each pixel is the average of its eight samples.
pub fn Target.resolve(self) -> Picture {
  var pixels = List.filled(@width * @height, Color(0))
  pixels.parallel_chunks(@width * bin_side, (start, edit band) => {
    for x in 0..@width by bin_side {
      @bins[@bin_number(x, start / @width)].resolve(@background, @width, edit band)
    }
  })

  Picture { width: @width, height: @height, pixels }
}

// Returns each tile's form and size.
pub fn Target.tile_map(self) -> TileMap {
  var tiles = List<TileInfo>()
  @area().each_tile((left, top) => {
    stored = @tile_at(left, top)
    tiles.push(TileInfo { form: stored.form(), bytes: stored.bytes() })
  })

  TileMap { columns: @width.ceil_div(tile_side), rows: @height.ceil_div(tile_side), tiles }
}

// Returns the colors of a pixel's samples, in the order of the standard 8x pattern.
pub fn Target.samples_at(self, x: Int, y: Int) -> [Color; samples_per_pixel] {
  require 0 <= x < @width, 0 <= y < @height

  @tile_at(x, y).unpack(@background)[y % tile_side * tile_side + x % tile_side]
}

fn Target.area(self) -> Rect { Rect { left: 0, top: 0, right: @width, bottom: @height } }

fn Target.tile_at(self, x: Size, y: Size) -> read Tile { @bins[@bin_number(x, y)].tile_at(x, y) }

fn Target.bin_number(self, x: Size, y: Size) -> Int {
  y / bin_side * @width.ceil_div(bin_side) + x / bin_side
}
