// The form that a tile's colors take, and the map of those forms.

import multisample { Form, Target, TileInfo, Triangle }
import ./shapes { backdrop, black, blue, rectangle, red, sliver }

fn form_after(edit target: Target, triangles: [Triangle]) -> Form {
  _ = target.draw(triangles)
  target.tile_map().at(0, 0).form
}

test "a tile grows as edges crowd it, and shrinks as they're covered" {
  var target = Target(4, 4, black)
  expect form_after(edit target, backdrop(1.0, black)) == :cleared
  expect form_after(edit target, backdrop(0.5, red)) == :single_color
  for number in 0..3 { expect form_after(edit target, sliver(number)) == :indexed }
  expect form_after(edit target, sliver(3)) == :expanded

  expect form_after(edit target, rectangle((0.0, 0.0), (0.25, 1.0), 0.2, blue)) == :indexed
  expect form_after(edit target, backdrop(0.1, blue)) == :single_color
  expect form_after(edit target, backdrop(0.0, black)) == :cleared
}

test "a fifth color that hides one of the four doesn't expand the tile" {
  var target = Target(4, 4, black)
  _ = target.draw(sliver(0) + sliver(1) + sliver(2))
  expect form_after(edit target, rectangle((0.0, 0.0), (0.125, 1.0), 0.0, red)) == :indexed
}

test "an edge beyond the target's border doesn't affect a tile that overhangs it" {
  var target = Target(2, 3, black)
  end = each((2.0, 3.0), (2.5, 3.5))
  expect form_after(edit target, rectangle((0.0, 0.0), end, 0.5, red)) == :single_color
}

test "a shaded tile's form follows the shader's colors, and not the triangles'" {
  var target = Target(16, 4, black)
  slivers = sliver(0) + sliver(1) + sliver(2) + sliver(3)
  _ = target.draw_shaded(backdrop(0.5, red) + slivers, at => match at.x / 4 {
    0 => u32(at.triangle)
    1 => u32(at.y)
    2 => blue
    else => black
  })

  expect "{target.tile_map()}" == "#+o."
  expect target.tile_map().tiles.map(info => info.bytes) == [512, 96, 4, 0]
}

test "the map shows where the edges are" {
  var target = Target(18, 12, black)
  _ = target.draw(rectangle((0.0, 0.0), (13.5, 8.0), 0.5, red))
  for number in 0..8 { _ = target.draw(sliver(number)) }

  map = target.tile_map()
  expect "{map}" == "#oo+.\nooo+.\n....."
  expect map.at(3, 1) == TileInfo { form: :indexed, bytes: 112 }
  expect Form.all.map(form => map.count(form)) == [7, 5, 2, 1]
  expect map.bytes() == 5 * 4 + 2 * 112 + 512
}
