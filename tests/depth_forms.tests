// The form that a tile's depths take, and the map of those forms.

import multisample { DepthForm, DepthInfo, Target, Triangle, Vertex }
import ./results { all_depths, moved }
import ./shapes { backdrop, black, blue, dot, dots, exactly, rectangle, red }

// Returns the map of depth forms that a draw leaves, and their size. Every draw here wins a sample
// in each tile, so it also has to pay for all the old forms and all the new ones.
fn forms_after(edit target: Target, triangles: [Triangle]) -> (Text, Int) {
  old_bytes = target.depth_map().bytes()
  traffic = target.draw(triangles)
  map = target.depth_map()
  expect traffic.depth == moved(old_bytes, map.bytes())
  ("{map}", map.bytes())
}

fn columns(left: F64, right: F64, z: F64, color: u32 = red) -> List<Triangle> {
  rectangle((left, 0.0), (right, 4.0), z, color)
}

test "a level rectangle is one plane in each tile" {
  var target = Target(8, 4, black)
  expect forms_after(edit target, columns(0.0, 8.0, 0.5)) == ("oo", 72)
  expect all_depths(target).all(depth => depth == 8_388_608)
}

test "triangles share a plane whatever their colors or draws" {
  var target = Target(4, 4, black)
  expect forms_after(edit target, columns(0.0, 2.0, 0.5)) == ("+", 84)
  expect target.depths_at(3, 0).all(depth => depth is none)
  expect forms_after(edit target, columns(2.0, 4.0, 0.5, blue)) == ("o", 36)
  expect "{target.tile_map()}" == "+"
}

test "an eighth plane expands a tile, until one draw wins all of its samples" {
  var target = Target(4, 4, black)
  expect forms_after(edit target, dots(7)) == ("+", 300)
  expect forms_after(edit target, dot(7)) == ("#", 512)
  expect forms_after(edit target, columns(0.0, 3.0, 1.0 / 32.0)) == ("#", 512)
  expect forms_after(edit target, columns(0.0, 4.0, 0.0)) == ("o", 36)
}

test "planes that come and go within a draw don't count" {
  cover = columns(0.0, 3.0, 1.0 / 32.0)
  var together = Target(4, 4, black), apart = Target(4, 4, black)
  expect forms_after(edit together, dots(8) + cover) == ("+", 156)

  for triangles in [dots(7), dot(7), cover] { _ = apart.draw(triangles) }
  expect all_depths(together) == all_depths(apart)
}

test "an eighth plane that hides one of the seven doesn't expand the tile" {
  var target = Target(4, 4, black)
  expect forms_after(edit target, dots(7)) == ("+", 300)
  expect forms_after(edit target, rectangle((0.0, 0.0), (1.0, 1.0), 0.0, red)) == ("+", 300)
}

test "an expanded tile that overhangs the target only needs its samples inside won, in one draw" {
  var target = Target(4, 2, black)
  expect forms_after(edit target, dots(8)) == ("#", 512)
  expect forms_after(edit target, columns(0.0, 2.0, 0.02)) == ("#", 512)
  expect forms_after(edit target, columns(2.0, 4.0, 0.02)) == ("#", 512)
  expect forms_after(edit target, columns(0.0, 2.0, 0.01) + columns(2.0, 4.0, 0.0)) == ("+", 120)
}

test "depths are drawn even in the background's color, and a clear forgets them" {
  var target = Target(5, 1, black)
  expect forms_after(edit target, rectangle((0.0, 0.0), (5.0, 1.0), 1.0, black)) == ("oo", 72)
  expect "{target.tile_map()}" == ".."
  expect all_depths(target).all(depth => depth == 16_777_216)

  target.clear(black)
  expect "{target.depth_map()}" == ".."
  expect all_depths(target).all(depth => depth is none)
}

test "planes that cross are indexed, even in a single color" {
  var slope = columns(0.0, 4.0, 0.0), target = Target(4, 4, black)
  for edit triangle in slope {
    for edit corner in triangle.corners { corner.z = corner.x / 4.0 }
  }

  expect forms_after(edit target, columns(0.0, 4.0, 0.5) + slope) == ("+", 120)
  expect "{target.tile_map()}" == "o"
  expect target.depths_at(0, 0)[0] == 2_359_296
}

test "two planes are two, even if they give every sample the same depth" {
  // One barely slopes. The other rises through all the depths between two columns of samples.
  corners = each(
    [exactly(0, 0, 0), exactly(512, 0, 1), exactly(0, 512, 0)],
    [exactly(16, 0, 0), exactly(24, 0, 1 << 24), exactly(16, 512, 0)],
  )

  var target = Target(4, 4, black)
  expect forms_after(edit target, [Triangle { corners, color: red }]) == ("+", 84)
  expect forms_after(edit target, backdrop(0.0, red)) == ("+", 120)
  expect all_depths(target).all(depth => depth == 0)
}

test "the depth map shows where planes meet" {
  var target = Target(18, 12, black)
  _ = target.draw(rectangle((0.0, 0.0), (13.5, 8.0), 0.5, red))
  for number in 0..7 { _ = target.draw(dot(number)) }

  map = target.depth_map()
  expect "{map}" == "#oo+.\nooo+.\n....."
  expect (map.columns, map.rows) == (5, 3)
  expect map.at(3, 1) == DepthInfo { form: :indexed, bytes: 84 }
  expect DepthForm.all.map(form => map.count(form)) == [7, 5, 2, 1]
  expect map.bytes() == 5 * 36 + 2 * 84 + 512
}
