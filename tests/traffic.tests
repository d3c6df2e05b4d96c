// The bytes of color and of depth that a draw reads and writes.

import multisample { Target, Traffic }
import ./results { all_depths, has_only_color, moved }
import ./shapes { backdrop, black, blue, fill, rectangle, red, sliver }

fn red_tile() -> Target {
  var target = Target(4, 4, black)
  _ = target.draw(backdrop(0.5, red))
  target
}

test "a cleared tile costs nothing to read" {
  var target = red_tile()
  target.clear(black)
  expect target.draw(sliver(0)) == Traffic {
    color: moved(0, 100),
    depth: moved(0, 84),
    uncompressed_color: moved(0, 512),
    uncompressed_depth: moved(0, 512),
  }
}

test "a draw that covers no sample moves nothing" {
  var target = red_tile()
  expect target.draw([]) == Traffic {}
  expect target.draw(rectangle((4.0, 0.0), (9.0, 9.0), 0.0, blue)) == Traffic {}
  expect target.draw(rectangle((0.0, 0.0), (0.05, 4.0), 0.0, blue)) == Traffic {}
}

test "a hidden draw only reads depths" {
  var target = red_tile()
  expect target.draw(backdrop(0.75, blue))
    == Traffic { depth: moved(36, 0), uncompressed_depth: moved(512, 0) }
}

test "a shaded draw that ties or is hidden only reads depths, and never calls its shader" {
  var target = Target(4, 4, 0)
  _ = target.draw([fill(0.25, 1)])
  traffic = target.draw_shaded([fill(0.25, 2), fill(0.75, 2)], _ => panic("shaded a hidden pixel"))
  expect (traffic.depth, traffic.total()) == (moved(36, 0), 36)
  expect has_only_color(target, 1)
}

test "a draw that's one step nearer is paid for though no color changes, but half a step ties" {
  step = 1.0 / 16_777_216.0
  var target = Target(4, 4, 0)
  _ = target.draw([fill(0.5, 1)])
  tied = target.draw([fill(0.5 - step / 2.0, 2)])
  expect (tied.color, tied.depth) == (moved(0, 0), moved(36, 0))

  nearer = target.draw([fill(0.5 - step, 1)])
  expect (nearer.color, nearer.depth) == (moved(0, 4), moved(36, 36))
  expect all_depths(target).all(depth => depth == 8_388_607)
}

test "a rectangle writes its depths, and the same one again only reads them" {
  triangles = rectangle((0.0, 0.0), (8.0, 4.0), 0.5, red)
  var target = Target(8, 4, black)
  first = target.draw(triangles)
  expect (first.depth, first.uncompressed_depth) == (moved(0, 72), moved(0, 1024))

  again = target.draw(triangles)
  expect (again.depth, again.uncompressed_depth) == (moved(72, 0), moved(1024, 0))
}

test "a draw that paints a whole tile doesn't read its colors" {
  var target = red_tile()
  expect target.draw(backdrop(0.25, blue)) == Traffic {
    color: moved(0, 4),
    depth: moved(36, 36),
    uncompressed_color: moved(0, 512),
    uncompressed_depth: moved(512, 512),
  }
}

test "each draw reads a tile in its old form and writes it in its new one" {
  var target = red_tile(), frame = Traffic {}
  for number, expected in [moved(4, 100), moved(100, 104), moved(104, 108), moved(108, 512)] {
    traffic = target.draw(sliver(number))
    expect traffic.color == expected
    frame.add(traffic)
  }

  // The slivers all lie in one plane.
  expect frame.depth == moved(36 + 3 * 120, 4 * 120)
  expect frame.total() == 316 + 824 + 396 + 480
  expect frame.uncompressed_color.total() == 4 * 1024
  expect frame.uncompressed_depth == moved(4 * 512, 4 * 512)
}

test "the triangles of one draw share a tile's load and store" {
  var target = red_tile()
  expect target.draw(sliver(0) + sliver(1) + sliver(2) + sliver(3)).color == moved(4, 512)
}

test "a shaded draw pays for the colors that its shader returns" {
  var target = red_tile()
  expect target.draw_shaded(backdrop(0.4, red), at => u32(at.x)).color == moved(0, 96)
  expect target.draw_shaded(sliver(0), _ => 0).color == moved(96, 96)
  expect target.draw_shaded(sliver(1), _ => blue).color == moved(96, 100)
  expect target.draw_shaded(backdrop(0.1, red), _ => black).color == moved(0, 0)
}
