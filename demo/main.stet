// Draws a scene, prints what each draw cost, and saves picture.bmp, tiles.bmp and depths.bmp.

import io
import multisample {
  Color, DepthForm, DepthInfo, Form, Picture, Target, TileInfo, Traffic, Transfer, tile_side,
}
import ./scene { dimmed }

fn main() {
  var target = Target(scene.width, scene.height, scene.background), frame = Traffic {}
  print_row("", ["color read", "written", "depth read", "written"])
  for (name, triangles) in scene.draws() {
    traffic = target.draw(triangles)
    print_traffic(name, traffic)
    frame.add(traffic)
  }

  print_traffic("frame", frame)
  print_traffic("uncompressed", Traffic {
    color: frame.uncompressed_color,
    depth: frame.uncompressed_depth,
  })

  Console.print("")
  print_saving("Colors", frame.color, frame.uncompressed_color)
  print_saving("Depths", frame.depth, frame.uncompressed_depth)

  (map, depth_map) = (target.tile_map(), target.depth_map())
  Console.print("Tiles: " + Form.all.map(form => "{map.count(form)} {form.name}").join(", "))
  Console.print(
    "Depth tiles: " + DepthForm.all.map(form => "{depth_map.count(form)} {form.name}").join(", ")
  )

  io.save("picture.bmp", bitmap(target.resolve()))
  io.save("tiles.bmp", bitmap(picture_of(map.columns, map.rows, map.tiles.map(color_of))))
  io.save(
    "depths.bmp",
    bitmap(picture_of(map.columns, map.rows, depth_map.tiles.map(color_of_depths))),
  )
  Console.print("Saved picture.bmp, tiles.bmp and depths.bmp.")
}

fn print_saving(name: Str, moved: Transfer, uncompressed: Transfer) {
  Console.print(
    "{name} moved {moved.total().with_commas()} bytes, in place of {uncompressed.total().with_commas()}."
  )
}

fn print_traffic(name: Str, traffic: Traffic) {
  counts = [traffic.color.read, traffic.color.written, traffic.depth.read, traffic.depth.written]
  print_row(name, counts.map(count => count.with_commas()))
}

fn print_row(name: Str, cells: [Text]) {
  Console.print(name.pad_end(12) + cells.map(cell => cell.pad_start(13)).join(""))
}

// Paints each tile in one color.
fn picture_of(columns: Size, rows: Size, tiles: [Color]) -> Picture {
  (width, height) = (columns * tile_side, rows * tile_side)
  pixels = List.filled_by(
    width * height,
    i => tiles[i / width / tile_side * columns + i % width / tile_side],
  )

  Picture { width, height, pixels }
}

// An indexed tile is brighter the more bytes it takes.
fn color_of(tile: TileInfo) -> Color {
  match tile.form {
    :cleared => 0x000000ff
    :single_color => 0x1d3a6eff
    :indexed => dimmed(0x7dff9aff, min(F64(tile.bytes - 60) / 110.0, 1.0))
    :expanded => 0xff3b30ff
  }
}

fn color_of_depths(tile: DepthInfo) -> Color {
  match tile.form {
    :cleared => 0x000000ff
    :single_plane => 0x1d3a6eff
    :indexed => dimmed(0x7dff9aff, F64(tile.bytes) / 300.0)
    :expanded => 0xff3b30ff
  }
}

// A BMP file with 32 bits to a pixel, whose negative height says that the top row comes first.
fn bitmap(picture: Picture) -> List<u8> {
  size = 4 * picture.pixels.size
  planes_and_bits = 1 | (32 << 16)
  var bytes = copy "BM".bytes
  for field in [54 + size, 0, 54, 40, picture.width, -picture.height, planes_and_bits, 0, size] {
    bytes.put_le32(u32.wrap(field))
  }

  bytes.grow_to(54, 0)
  for color in picture.pixels { bytes.put_le32(color.rotate_right(8)) }
  bytes
}
