// Runs the built package at real sizes and on real threads, which the other tests don't use.

import multisample { Form, Scissor, Target, Triangle, Vertex }
import random
import tasks
import /tests/checking { check }

const width = 1920
const height = 1080
const cell = 6

// A sloping mesh that covers the screen, with a different color for each triangle, and none of
// them 0. Its corners are on the sample grid, so thousands of samples lie exactly on an edge.
fn mesh() -> List<Triangle> {
  var rng = random.new(1), triangles = List<Triangle>()
  (columns, rows) = (width / cell + 3, height / cell + 3)
  points = List.filled_by(columns * rows, i => {
    x = F64((i % columns - 1) * cell) + F64(rng.between(-16, 16)) / 16.0
    y = F64((i / columns - 1) * cell) + F64(rng.between(-16, 16)) / 16.0
    Vertex(x, y, 0.125 + (x + y) / 4096.0)
  })

  for row in 0..rows - 1 {
    for column in 0..columns - 1 {
      at = row * columns + column
      for side in [at + 1, at + columns] {
        corners = [points[at], points[side], points[at + columns + 1]]
        triangles.push(Triangle { corners, color: u32(triangles.size + 1) })
      }
    }
  }

  triangles
}

// The triangles are coplanar, so a sample that two of them claimed would go to whichever came
// first, and the two orders would differ.
fn check_mesh() {
  triangles = mesh()
  var together = Target(width, height, 0), backward = Target(width, height, 0)
  traffic = together.draw(triangles)
  for triangle in reverse triangles { _ = backward.draw([triangle]) }

  for y in 0..height {
    for x in 0..width {
      samples = together.samples_at(x, y)
      check(not samples.has(0), "a mesh has no cracks")
      check(samples == backward.samples_at(x, y), "no sample is claimed twice")
      check(together.depths_at(x, y) == backward.depths_at(x, y), "packing keeps every depth")
    }
  }

  check(together.resolve() == backward.resolve(), "the picture is the same however it's drawn")
  check(together.tile_map() == backward.tile_map(), "the forms are the same however it's drawn")
  check(traffic.color.written == together.tile_map().bytes(), "each tile's colors are counted")
  check(
    traffic.uncompressed_depth.written == width * height * 8 * 4,
    "each sample's depth is counted",
  )

  check(together.depth_map() == backward.depth_map(), "a plane is one however it's drawn")
  check(traffic.depth.written == width * height / 16 * 36, "each tile stores the mesh's one plane")

  var shaded = Target(width, height, 0)
  blank = triangles.map(triangle => Triangle { ..triangle, color: 0 })
  shaded_traffic = shaded.draw_shaded(blank, fragment => u32(fragment.triangle + 1))
  check(shaded.resolve() == together.resolve(), "a shader can give the same picture")
  check(shaded.tile_map() == together.tile_map(), "the same colors take the same forms")
  check(shaded_traffic == traffic, "the same colors move the same bytes")
}

// The screen is split in four at a point that's in the middle of a tile.
fn check_split_screen() {
  triangles = mesh()
  var whole = Target(width, height, 0), split = Target(width, height, 0)
  _ = whole.draw(triangles)
  for (left, right) in [(0, 957), (957, width)] {
    for (top, bottom) in [(0, 541), (541, height)] {
      _ = split.draw_shaded(
        triangles,
        at => if left <= at.x < right and top <= at.y < bottom { at.color } else { 0 },
        Scissor(left, top, right, bottom),
      )
    }
  }

  check(split.resolve() == whole.resolve(), "four scissors give the picture that none does")
  check(split.tile_map() == whole.tile_map(), "and the same color forms")
  check(split.depth_map() == whole.depth_map(), "and the same depth forms")
}

fn check_largest_target() {
  var target = Target(32_768, 32_768, 0)
  corners = [
    Vertex(0.0, 0.0, 0.0),
    Vertex(32_768.0, 32_764.0, 1.0),
    Vertex(32_764.0, 32_768.0, 1.0),
  ]
  _ = target.draw([Triangle { corners, color: 1 }])
  check(target.samples_at(32_764, 32_764) == [1; 8], "a triangle reaches the far corner")
  check(target.depths_at(32_764, 32_764).all(depth => depth is not none), "and has depths there")
  check(target.depth_map().at(8191, 8191).form == :indexed, "the depth map reaches that corner")
  check(target.samples_at(32_767, 32_767) == [0; 8], "a triangle ends at its far edge")

  fill = [Vertex(32_768.0, 32_768.0, 0.0), Vertex(0.0, 32_768.0, 0.0), Vertex(32_768.0, 0.0, 0.0)]
  last_pixel = Scissor(32_767, 32_767, 32_768, 32_768)
  traffic = target.draw([Triangle { corners: fill, color: 2 }], last_pixel)
  check(target.samples_at(32_767, 32_767) == [2; 8], "a scissor reaches the far corner")
  check(target.samples_at(32_764, 32_764) == [1; 8], "and leaves the rest of its tile alone")
  check(traffic.uncompressed_color.written == 512, "and no other tile is stored")
}

// A depth for each sample would take over 2 GB.
fn check_filled_target() {
  corners = [Vertex(0.0, 0.0, 0.0), Vertex(16_384.0, 0.0, 0.5), Vertex(0.0, 16_384.0, 1.0)]
  written = tasks.isolated(limits: tasks.Limits { memory: 600_000_000 }, () => {
    var target = Target(8192, 8192, 0)
    target.draw([Triangle { corners, color: 1 }]).depth.written
  })

  check(written == 2048 * 2048 * 36, "one triangle leaves one plane in each tile")
}

fn main() {
  check_mesh()
  check_split_screen()
  check_largest_target()
  check_filled_target()
}
