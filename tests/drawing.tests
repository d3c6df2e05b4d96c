// Which triangle wins each sample, the color that it gives it, and the picture that results.

import multisample { BadVertex, DepthInfo, Target, TileInfo, Transfer, Triangle, Vertex }
import ./results { has_only_color, maps }
import ./shapes { backdrop, black, blue, exactly, fill, level_triangle, rectangle, red, white }

test "an edge splits a pixel's samples" {
  var target = Target(40, 40, black)
  _ = target.draw(rectangle((0.0, 0.0), (33.5, 34.5), 0.5, red))
  expect target.samples_at(32, 33) == [red; 8]
  expect target.samples_at(33, 0) == [black, red, black, red, red, red, black, black]
  expect target.samples_at(0, 34) == [red, black, black, red, black, red, black, red]
  expect target.samples_at(34, 0) == [black; 8]
}

test "the nearer triangle wins, and the earlier one wins a tie" {
  (second_z, winner) = each((0.25, blue), (0.5, red), (0.75, red))
  triangles = backdrop(0.5, red) + backdrop(second_z, blue)
  var target = Target(4, 4, black)
  for batch in triangles.chunks(each(1, 4)) { _ = target.draw(batch) }
  expect target.samples_at(1, 1) == [winner; 8]
}

test "the earlier of two coplanar triangles wins every sample, even on a slope of thirds" {
  // The depth goes up by 5 steps in every 3 pixels across, and falls by 7 in every 3 down.
  corners = [(-3, -3), (60, 0), (0, 63), (-300, 3), (30, 3000), (33, -900)].map(((x, y)) => {
    Vertex(F64(x), F64(y), 0.5 + F64((5 * x - 7 * y) / 3) / 16_777_216.0)
  })

  small = Triangle { corners: [corners[0], corners[1], corners[2]], color: red }
  large = Triangle { corners: [corners[3], corners[4], corners[5]], color: blue }
  (first, second) = each((small, large), (large, small))
  var target = Target(24, 24, black)
  _ = target.draw([first])
  expect target.draw([second]).uncompressed_depth == Transfer { read: 36 * 512, written: 0 }
  expect target.resolve().pixels == List.filled(24 * 24, first.color)
}

test "triangles that fold over a shared edge don't both paint a sample on it" {
  // The edge runs through the first sample of the last pixel.
  (a, b) = (exactly(-6_017_072, -6_999_920, 0), exactly(7_983_149, 7_000_301, 1_520_386))
  front = Triangle { corners: [a, b, exactly(8_000_000, 0, 0)], color: red }
  back = Triangle { corners: [a, b, exactly(8_000_000, 0, 1 << 24)], color: blue }
  (first, second) = each((front, back), (back, front))

  var target = Target(3840, 1, black)
  for triangle in [first, second] {
    _ = target.draw([triangle])
    expect target.samples_at(3839, 0)[0] == first.color
  }
}

test "triangles that cross inside a pixel share it" {
  var target = Target(4, 4, black)
  corners = [Vertex(0.0, -9.0, 0.0), Vertex(0.0, 9.0, 0.0), Vertex(3.0, 0.0, 1.0)]
  _ = target.draw(backdrop(0.5, blue) + [Triangle { corners, color: red }])
  expect target.samples_at(1, 0) == [blue, red, blue, red, red, red, blue, blue]
}

test "a draw with a bad vertex draws none of its triangles" {
  var target = Target(4, 4, black)
  triangles = backdrop(0.5, red) + backdrop(1.5, blue)
  expect target.draw(triangles) fails BadVertex { triangle: 2, corner: 0 }
  expect target.samples_at(0, 0) == [black; 8]
}

test "a shaded draw names its first bad vertex, and never calls its shader" {
  var triangles = List.filled(3, fill(0.5, 1)), target = Target(4, 4, 0)
  triangles[1].corners[2].z = 0.0 / 0.0
  triangles[2].corners[0].x = 40_000.0
  expect target.draw_shaded(triangles, _ => panic("shaded a refused draw")) fails BadVertex {
    triangle: 1,
    corner: 2,
  }

  expect maps(target) == (".", ".")
}

test "the picture blends an edge with what's behind it" {
  var target = Target(3, 2, black)
  _ = target.draw(rectangle((0.0, 0.0), (1.5, 1.125), 0.5, white))
  picture = target.resolve()
  expect picture.pixels == [white, 0x808080ff, black, 0x202020ff, black, black]
  expect picture.at(0, 1) == 0x202020ff
}

test "alpha is averaged like the other channels, and doesn't blend a triangle" {
  var target = Target(1, 1, 0x000000ff)
  _ = target.draw(rectangle((0.0, 0.0), (0.5, 1.0), 0.5, 0xffffff00))
  expect target.resolve().at(0, 0) == 0x80808080
  expect target.tile_map().at(0, 0) == TileInfo { form: :indexed, bytes: 100 }
  expect target.depth_map().at(0, 0) == DepthInfo { form: :indexed, bytes: 84 }
}

test "a shader colors the samples that its triangle wins in each pixel" {
  var target = Target(40, 36, black)
  triangles = rectangle((0.0, 0.0), (37.5, 35.5), 0.5, red)
  _ = target.draw(rectangle((2.5, 2.5), (9.5, 9.5), 0.25, blue))
  var flat = copy target
  _ = flat.draw([Triangle { ..triangles[0], color: 0 }, Triangle { ..triangles[1], color: 1 }])
  _ = target.draw_shaded(triangles, at => u32((at.x << 16) | (at.y << 8) | at.triangle))

  for y in 0..36 {
    for x in 0..40 {
      position = u32((x << 16) | (y << 8))
      expected =
        flat.samples_at(x, y).map(color => if color <= 1 { position | color } else { color })
      expect target.samples_at(x, y) == expected
    }
  }
}

test "a triangle that draws nothing still counts in a fragment's triangle number" {
  no_area = level_triangle([(0.0, 0.0), (2.0, 2.0), (4.0, 4.0)], 0.5, 1)
  outside = level_triangle([(-10.0, -10.0), (-5.0, -10.0), (-10.0, -5.0)], 0.5, 1)
  var target = Target(4, 4, 0)
  _ = target.draw_shaded([no_area, outside, fill(0.5, 1)], at => u32(at.triangle))
  expect has_only_color(target, 2)
}
