import ./depth { Depth }
import ./grid { splat }
import ./outline { Point }

// Each `side` gives a different triangle in the same plane.
fn level(depth: Depth, side: u16 = 1) -> Facet {
  Facet([Point { x: 0, y: 0 }, Point { x: side, y: 0 }, Point { x: 0, y: side }], [depth; 3])
}

fn pixels(from: Int, to: Int) -> Mask {
  var mask = no_samples
  for pixel in from..to { mask.add(pixel, 0xff) }
  mask
}

// Pixel i is on a plane whose depth is i mod `planes`.
fn striped(count: Int, planes: Int) -> List<Layer> {
  List.filled_by(count, i => Layer {
    facet: level(i % planes, u16(i + 1)),
    samples: pixels(i, i + 1),
  })
}

fn packed(layers: [Layer], visible: Mask = all_samples) -> (DepthForm, Int)? {
  DepthTile.pack(layers, visible).map(tile => (tile.form(), tile.bytes()))
}

test "the number of planes decides the form" {
  expect packed([]) == (:cleared, 0)
  expect packed(striped(16, 1)) == (:single_plane, 36)
  expect packed(striped(15, 1)) == (:indexed, 84)
  expect packed(striped(16, 2)) == (:indexed, 120)
  expect packed(striped(each(7, 16), 7)) == (:indexed, 300)
  expect packed(striped(each(8, 16), 8)) is none
}

test "pixels past the target's border don't count" {
  expect packed(striped(8, 8), pixels(0, 7)) == (:indexed, 300)
  expect packed(striped(each(1, 8), 8), pixels(0, 1)) == (:single_plane, 36)
}

test "a tile reads back, as depths and as layers" {
  (count, planes) = (each(0, 9, 16), each(1..=7))
  tile = DepthTile.pack(striped(count, planes), all_samples) else panic("too many planes")
  for pixel, depths in tile.unpack(8, 4) {
    expect depths == splat(if pixel < count { u32(pixel % planes) } else { cleared_depth })
  }

  expect DepthTile.pack(tile.layers(), all_samples) == tile
}
