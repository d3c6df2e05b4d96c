fn with_last_corner(vertex: Vertex) -> Triangle {
  Triangle { corners: [Vertex(0.0, 0.0, 0.0), Vertex(8.0, 0.0, 0.0), vertex], color: 1 }
}

test "a bad vertex is named" {
  bad = each(32_768.01, -32_768.01, F64.infinity(), 0.0 / 0.0)
  vertex = each(
    Vertex(bad, 0.0, 0.0),
    Vertex(0.0, bad, 0.0),
    Vertex(0.0, 0.0, bad),
    Vertex(0.0, 0.0, -0.001),
    Vertex(0.0, 0.0, 1.001),
  )

  triangles = [with_last_corner(Vertex(0.0, 8.0, 0.0)), with_last_corner(vertex)]
  expect check_vertices(triangles) fails BadVertex { triangle: 1, corner: 2 }
}

expect "{BadVertex { triangle: 7, corner: 2 }}"
  == "triangle 7, corner 2: x and y must be within ±32768, z in 0 to 1"

test "the ends of each range are allowed" {
  vertex = Vertex(each(-32_768.0, 32_768.0), each(-32_768.0, 32_768.0), each(0.0, 1.0))
  expect check_vertices([with_last_corner(vertex)]) succeeds
  expect prepare(with_last_corner(vertex)) is not none
}

test "a corner snaps to the nearest 256th of a pixel" {
  expect prepare(with_last_corner(Vertex(4.0, each(0.49, -0.5) / 256.0, 0.0))) is none
  expect prepare(with_last_corner(Vertex(4.0, each(0.5, -0.51) / 256.0, 0.0))) is not none
}

// The float that's halfway from `below` to the next unit, between its two neighbors.
fn around_a_half(below: Int, units: F64) -> List<F64> {
  half = (F64(below) + 0.5) / units
  [F64.from_bits(half.bits() - 1), half, F64.from_bits(half.bits() + 1)].sorted()
}

test "x and y snap to the nearer side of a half, and halves go up" {
  below = each(-8_388_608, -200, -2, -1, 0, 1, 2, 200, 8_388_607)
  (values, expected) = (around_a_half(below, 256.0), [below, below + 1, below + 1])
  expect values.map(x => Int(Vertex(x, 9.0, 0.0).point().x)) == expected
  expect values.map(y => Int(Vertex(9.0, y, 0.0).point().y)) == expected
}

test "z snaps to the nearer side of a half, and halves go up" {
  below = each(-200, -2, -1, 0, 1, 2, 200, 16_777_215)
  (values, expected) = (around_a_half(below, 16_777_216.0), [below, below + 1, below + 1])
  expect values.map(z => snap(z, max_depth)) == expected
  if below >= 0 {
    expect values.map(z => Int(Vertex(9.0, 9.0, z).depth())) == expected
  }
}
