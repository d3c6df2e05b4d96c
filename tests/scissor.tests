// What a scissor changes about a draw.

import multisample { BadVertex, Scissor, Target, Traffic, Triangle, Vertex }
import ./results { maps, moved }
import ./shapes { backdrop, black, blue, dots, rectangle, red, white }

fn is_untouched(target: Target, x: Int, y: Int) -> Bool {
  target.samples_at(x, y) == [black; 8] and target.depths_at(x, y).all(depth => depth is none)
}

fn expect_same(target: Target, other: Target) {
  expect target.resolve() == other.resolve()
  expect target.tile_map() == other.tile_map()
  expect target.depth_map() == other.depth_map()
  for y in 0..target.height {
    for x in 0..target.width { expect target.depths_at(x, y) == other.depths_at(x, y) }
  }
}

test "a tile beyond the scissor costs nothing, and a scissor lasts for one draw" {
  var target = Target(12, 4, black)
  expect target.draw(backdrop(0.5, red), Scissor(4, 0, 8, 4)) == Traffic {
    color: moved(0, 4),
    depth: moved(0, 36),
    uncompressed_color: moved(0, 512),
    uncompressed_depth: moved(0, 512),
  }

  expect maps(target) == (".o.", ".o.")
  expect is_untouched(target, 3, 0) and is_untouched(target, 8, 0)

  second = target.draw(backdrop(0.25, blue), Scissor(4, 0, 12, 4))
  expect (second.color, second.depth) == (moved(0, 8), moved(36, 72))
  expect maps(target) == (".oo", ".oo")

  third = target.draw(backdrop(0.75, white))
  expect (third.color, third.depth) == (moved(0, 4), moved(72, 36))
  expect maps(target) == ("ooo", "ooo")
}

test "a triangle that's drawn in two halves is the same as a whole one" {
  corners = [Vertex(1.0, 1.0, 0.5), Vertex(46.0, 6.0, 0.5), Vertex(9.0, 23.0, 0.5)]
  triangles = [Triangle { corners, color: red }]
  var halves = Target(48, 24, black), whole = Target(48, 24, black)
  left = halves.draw(triangles, Scissor(0, 0, 24, 24))
  expect (left.color, left.depth) == (moved(0, 1920), moved(0, 1932))
  right = halves.draw(triangles, Scissor(24, 0, 48, 24))
  expect (right.color, right.depth) == (moved(0, 1320), moved(0, 1116))

  _ = whole.draw(triangles)
  expect_same(halves, whole)
}

test "a scissor may hang over the target by any amount" {
  scissor = each(
    Scissor(4, -100, 1_000_000, 1_000_000),
    Scissor(4, Int.min_value(), Int.max_value(), Int.max_value()),
  )

  var target = Target(6, 6, black)
  traffic = target.draw(backdrop(0.5, red), scissor)
  expect (traffic.color, traffic.depth) == (moved(0, 8), moved(0, 72))
  expect maps(target) == (".o\n.o", ".o\n.o")
}

test "a scissor can be inside one tile" {
  var target = Target(4, 4, black)
  traffic = target.draw(rectangle((0.0, 0.0), (2.0, 4.0), 0.5, red), Scissor(1, 1, 3, 3))
  expect (traffic.color, traffic.depth) == (moved(0, 96), moved(0, 84))
  for y in 0..4 {
    for x in 0..4 {
      if x == 1 and 1 <= y <= 2 {
        expect target.samples_at(x, y) == [red; 8]
      } else {
        expect is_untouched(target, x, y)
      }
    }
  }
}

test "a scissor with none of the target's pixels draws nothing, but a bad vertex is still refused" {
  (least, most) = (Int.min_value(), Int.max_value())
  scissor = each(
    Scissor(4, 0, 4, 4),
    Scissor(8, 0, 4, 4),
    Scissor(100, 0, 200, 4),
    Scissor(0, 3, 12, 1),
    Scissor(most, most, least, least),
  )

  var target = Target(12, 4, black)
  expect target.draw(backdrop(0.5, red), scissor) == Traffic {}
  expect target.draw(backdrop(2.0, red), scissor) fails BadVertex { triangle: 0, corner: 0 }
  expect_same(target, Target(12, 4, black))
}

test "a shader sees the target's own coordinates, and only those in the scissor" {
  var target = Target(8, 4, black)
  traffic = target.draw_shaded(
    backdrop(0.5, red),
    at => if at.x < 4 { panic("shaded beyond the scissor") } else { u32(at.x) },
    Scissor(4, 0, 8, 4),
  )

  expect target.resolve().at(5, 0) == 5
  expect (traffic.color.written, traffic.depth.written) == (96, 36)
}

test "a tile that the scissor cuts through is read, and keeps its other pixels" {
  var target = Target(4, 4, 0)
  _ = target.draw(backdrop(0.8, 1))
  expect target.draw(backdrop(0.3, 2), Scissor(0, 0, 2, 4)) == Traffic {
    color: moved(4, 96),
    depth: moved(36, 120),
    uncompressed_color: moved(512, 512),
    uncompressed_depth: moved(512, 512),
  }

  expect target.resolve().pixels[..4] == [2, 2, 1, 1]
  expect target.depths_at(2, 0).all(depth => depth == 13_421_773)
}

test "a scissor along the target's border cuts nothing from a tile that overhangs it" {
  var target = Target(2, 3, black)
  _ = target.draw(backdrop(0.5, red))
  expect target.draw(backdrop(0.25, blue), Scissor(0, 0, 2, 3)).color == moved(0, 4)
}

test "expanded depths stay expanded if the scissor keeps a draw from some of them" {
  var target = Target(4, 4, black)
  _ = target.draw(dots(8))
  expect target.draw(backdrop(0.01, red), Scissor(0, 0, 4, 3)).depth == moved(512, 512)
  expect target.draw(backdrop(0.0, red), Scissor(0, 0, 4, 4)).depth == moved(512, 36)
}
