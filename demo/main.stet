// Draws a scene, prints what each draw cost, and saves picture.bmp and tiles.bmp.

import io
import multisample { Color, Form, Picture, Target, TileInfo, TileMap, Traffic, tile_side }
import ./scene { Ring, dimmed }

fn main() {
  var target = Target(scene.width, scene.height, background: 0x14182bff), frame = Traffic {}
  draws = [
    ("sun", scene.sun()),
    ("rays", scene.rays()),
    ("teal ring", Ring { x: 590.0, tilt: 0.75, color: 0x4fe3d0ff }.triangles()),
    ("pale ring", Ring { x: 740.0, tilt: -0.75, color: 0xf4ecffff }.triangles()),
    ("sun again", scene.sun()),
  ]

  print_row("", ["color read", "written", "depth read", "written"])
  for (name, triangles) in draws {
    traffic = target.draw(triangles)
    print_traffic(name, traffic)
    frame.add(traffic)
  }

  print_traffic("frame", frame)
  (moved, uncompressed) = (frame.color.total(), frame.uncompressed_color.total())
  Console.print(
    "\nColors moved {moved.with_commas()} bytes, in place of {uncompressed.with_commas()}."
  )

  map = target.tile_map()
  Console.print("Tiles: " + Form.all.map(form => "{map.count(form)} {form.name}").join(", "))
  io.save("picture.bmp", bitmap(target.resolve()))
  io.save("tiles.bmp", bitmap(picture_of(map)))
  Console.print("Saved picture.bmp and tiles.bmp.")
}

fn print_traffic(name: Str, traffic: Traffic) {
  counts = [traffic.color.read, traffic.color.written, traffic.depth.read, traffic.depth.written]
  print_row(name, counts.map(count => count.with_commas()))
}

fn print_row(name: Str, cells: [Text]) {
  Console.print(name.pad_end(10) + cells.map(cell => cell.pad_start(13)).join(""))
}

fn picture_of(map: TileMap) -> Picture {
  (width, height) = (map.columns * tile_side, map.rows * tile_side)
  pixels = List.filled_by(width * height, i => {
    color_of(map.at(i % width / tile_side, i / width / tile_side))
  })

  Picture { width, height, pixels }
}

// An indexed tile is brighter the more bytes it takes.
fn color_of(tile: TileInfo) -> Color {
  match tile.form {
    :cleared => 0x000000ff
    :single_color => 0x1d3a6eff
    :indexed => dimmed(0x7dff9aff, min(F64(tile.bytes - 60) / 110.0, 1.0))
    :expanded => 0xff3b30ff
  }
}

// A BMP file with 32 bits to a pixel, whose negative height says that the top row comes first.
fn bitmap(picture: Picture) -> List<u8> {
  size = 4 * picture.pixels.size
  planes_and_bits = 1 | (32 << 16)
  var bytes = copy "BM".bytes
  for field in [54 + size, 0, 54, 40, picture.width, -picture.height, planes_and_bits, 0, size] {
    bytes.put_le32(u32.wrap(field))
  }

  bytes.grow_to(54, 0)
  for color in picture.pixels { bytes.put_le32(color.rotate_right(8)) }
  bytes
}
