// The example in README.md.

import multisample { Target, Triangle, Vertex }

fn main() {
  var target = Target(48, 24, background: 0x000000ff)
  corners = [Vertex(1.0, 1.0, 0.5), Vertex(46.0, 6.0, 0.5), Vertex(9.0, 23.0, 0.5)]
  traffic = target.draw([Triangle { corners, color: 0xff8000ff }])

  Console.print("{traffic.color.written} bytes of color, not {traffic.uncompressed_color.written}")
  Console.print("a pixel on an edge is {target.resolve().at(5, 1).hex(8)}")
  Console.print("{target.tile_map()}")
}
