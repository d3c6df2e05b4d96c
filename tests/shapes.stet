// Colors and shapes that the tests share. This isn't a .tests file, so that the programs that
// test/ runs can import it too.

import multisample { Color, Triangle, Vertex }

pub const black: Color = 0x000000ff
pub const white: Color = 0xffffffff
pub const red: Color = 0xff0000ff
pub const blue: Color = 0x0000ffff

pub fn level_triangle(corners: [(F64, F64); 3], z: F64, color: Color) -> Triangle {
  [a, b, c] = corners
  Triangle { corners: [Vertex(a.0, a.1, z), Vertex(b.0, b.1, z), Vertex(c.0, c.1, z)], color }
}

pub fn rectangle(from: (F64, F64), to: (F64, F64), z: F64, color: Color) -> List<Triangle> {
  (first, last) = (Vertex(from.0, from.1, z), Vertex(to.0, to.1, z))
  [
    Triangle { corners: [first, Vertex(to.0, from.1, z), last], color },
    Triangle { corners: [first, Vertex(from.0, to.1, z), last], color },
  ]
}

// Covers any target.
pub fn backdrop(z: F64, color: Color) -> List<Triangle> {
  rectangle((-32_768.0, -32_768.0), (32_768.0, 32_768.0), z, color)
}

// One triangle that covers a target of up to 50 by 50.
pub fn fill(z: F64, color: Color) -> Triangle {
  level_triangle([(0.0, 0.0), (100.0, 0.0), (0.0, 100.0)], z, color)
}

// Covers one sample of the first pixel. Each number from 0 to 7 has its own sample and color.
pub fn sliver(number: Int) -> List<Triangle> {
  rectangle((F64(number) / 8.0, 0.0), (F64(number + 1) / 8.0, 1.0), 0.25, u32(number))
}

// Covers one pixel of the first tile. Each number from 0 to 15 has its own pixel and plane.
pub fn dot(number: Int) -> List<Triangle> {
  (x, y) = (F64(number % 4), F64(number / 4))
  rectangle((x, y), (x + 1.0, y + 1.0), F64(number + 1) / 16.0, white)
}

// The first `count` dots, which leave that many planes in the first tile.
pub fn dots(count: Int) -> List<Triangle> { List.filled_by(count, dot).flatten() }

// A vertex that snapping leaves alone. x and y are in 256ths of a pixel, and z is in 2^-24ths.
pub fn exactly(x: Int, y: Int, z: Int) -> Vertex {
  Vertex(F64(x) / 256.0, F64(y) / 256.0, F64(z) / 16_777_216.0)
}
