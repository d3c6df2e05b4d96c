// How depths are stored, and the bytes that they move.

import multisample { Target, Transfer, Triangle, Vertex }
import sim
import tasks
import ./shapes { backdrop, black, blue, dot, dots, exactly, rectangle, red }

// The depth bytes that a draw reads and writes, and the map that it leaves.
fn drawing(edit target: Target, triangles: [Triangle]) -> (Int, Int, Text) {
  moved = target.draw(triangles).depth
  (moved.read, moved.written, "{target.depth_map()}")
}

fn columns(left: F64, right: F64, z: F64, color: u32 = red) -> List<Triangle> {
  rectangle((left, 0.0), (right, 4.0), z, color)
}

fn all_depths(target: Target) -> List<Int?> {
  List
    .filled_by(target.width * target.height, i => {
      target.depths_at(i % target.width, i / target.width).list()
    })
    .flatten()
}

test "a level rectangle is one plane in each tile" {
  var target = Target(8, 4, black)
  first = target.draw(columns(0.0, 8.0, 0.5))
  expect first.depth == Transfer { read: 0, written: 72 }
  expect first.uncompressed_depth == Transfer { read: 0, written: 1024 }
  expect "{target.depth_map()}" == "oo"
  expect all_depths(target).all(depth => depth == 8_388_608)

  again = target.draw(columns(0.0, 8.0, 0.5))
  expect again.depth == Transfer { read: 72, written: 0 }
  expect again.uncompressed_depth == Transfer { read: 1024, written: 0 }
}

test "triangles share a plane whatever their colors or draws" {
  var target = Target(4, 4, black)
  expect drawing(edit target, columns(0.0, 2.0, 0.5)) == (0, 84, "+")
  expect target.depths_at(3, 0).all(depth => depth is none)
  expect drawing(edit target, columns(2.0, 4.0, 0.5, blue)) == (84, 36, "o")
  expect "{target.tile_map()}" == "+"
}

test "an eighth plane expands a tile, until one draw wins all of its samples" {
  var target = Target(4, 4, black)
  expect drawing(edit target, dots(7)) == (0, 300, "+")
  expect drawing(edit target, dot(7)) == (300, 512, "#")
  expect drawing(edit target, columns(0.0, 3.0, 1.0 / 32.0)) == (512, 512, "#")
  expect drawing(edit target, columns(0.0, 4.0, 0.0)) == (512, 36, "o")
}

test "planes that come and go within a draw don't count" {
  cover = columns(0.0, 3.0, 1.0 / 32.0)
  var together = Target(4, 4, black), apart = Target(4, 4, black)
  expect drawing(edit together, dots(8) + cover) == (0, 156, "+")

  for triangles in [dots(7), dot(7), cover] { _ = apart.draw(triangles) }
  expect all_depths(together) == all_depths(apart)
}

test "an eighth plane that hides one of the seven doesn't expand the tile" {
  var target = Target(4, 4, black)
  _ = target.draw(dots(7))
  expect drawing(edit target, rectangle((0.0, 0.0), (1.0, 1.0), 0.0, red)) == (300, 300, "+")
}

test "an expanded tile that overhangs the target only needs its samples inside won, in one draw" {
  var target = Target(4, 2, black)
  expect drawing(edit target, dots(8)) == (0, 512, "#")
  expect drawing(edit target, columns(0.0, 2.0, 0.02)) == (512, 512, "#")
  expect drawing(edit target, columns(2.0, 4.0, 0.02)) == (512, 512, "#")
  expect drawing(edit target, columns(0.0, 2.0, 0.01) + columns(2.0, 4.0, 0.0)) == (512, 120, "+")
}

test "depths are drawn even in the background's color, and a clear forgets them" {
  var target = Target(5, 1, black)
  expect drawing(edit target, rectangle((0.0, 0.0), (5.0, 1.0), 1.0, black)) == (0, 72, "oo")
  expect "{target.tile_map()}" == ".."
  expect all_depths(target).all(depth => depth == 16_777_216)

  target.clear(black)
  expect "{target.depth_map()}" == ".."
  expect all_depths(target).all(depth => depth is none)
}

test "planes that cross are indexed, even in a single color" {
  var slope = columns(0.0, 4.0, 0.0), target = Target(4, 4, black)
  for edit triangle in slope {
    for edit corner in triangle.corners { corner.z = corner.x / 4.0 }
  }

  expect drawing(edit target, columns(0.0, 4.0, 0.5) + slope) == (0, 120, "+")
  expect "{target.tile_map()}" == "o"
  expect target.depths_at(0, 0)[0] == 2_359_296
}

test "two planes are two, even if they give every sample the same depth" {
  // One barely slopes. The other rises through all the depths between two columns of samples.
  corners = each(
    [exactly(0, 0, 0), exactly(512, 0, 1), exactly(0, 512, 0)],
    [exactly(16, 0, 0), exactly(24, 0, 1 << 24), exactly(16, 512, 0)],
  )

  var target = Target(4, 4, black)
  expect drawing(edit target, [Triangle { corners, color: red }]) == (0, 84, "+")
  expect drawing(edit target, backdrop(0.0, red)) == (84, 120, "+")
  expect all_depths(target).all(depth => depth == 0)
}

test "asking for a pixel outside the target panics, for depths as for colors" {
  sim.allow_panics(2)
  (x, y) = each((-1, 0), (5, 0), (0, -1), (0, 3))
  expect tasks.isolated(() => Target(5, 3, black).samples_at(x, y)) fails tasks.StopReport { .. }
  expect tasks.isolated(() => Target(5, 3, black).depths_at(x, y)) fails tasks.StopReport { .. }
}
