fn with_last_corner(vertex: Vertex) -> Triangle {
  Triangle { corners: [Vertex(0.0, 0.0, 0.0), Vertex(8.0, 0.0, 0.0), vertex], color: 1 }
}

test "a bad vertex is named" {
  bad = each(32_768.01, -32_768.01, F64.infinity(), 0.0 / 0.0)
  vertex = each(
    Vertex(bad, 0.0, 0.0),
    Vertex(0.0, bad, 0.0),
    Vertex(0.0, 0.0, bad),
    Vertex(0.0, 0.0, -0.001),
    Vertex(0.0, 0.0, 1.001),
  )

  triangles = [with_last_corner(Vertex(0.0, 8.0, 0.0)), with_last_corner(vertex)]
  expect check_vertices(triangles) fails BadVertex { triangle: 1, corner: 2 }
}

test "the ends of each range are allowed" {
  vertex = Vertex(each(-32_768.0, 32_768.0), each(-32_768.0, 32_768.0), each(0.0, 1.0))
  expect check_vertices([with_last_corner(vertex)]) succeeds
  expect prepare(with_last_corner(vertex)) is not none
}

test "a corner snaps to the nearest 256th of a pixel" {
  expect prepare(with_last_corner(Vertex(4.0, each(0.49, -0.5) / 256.0, 0.0))) is none
  expect prepare(with_last_corner(Vertex(4.0, each(0.5, -0.51) / 256.0, 0.0))) is not none
}

test "the floats on either side of a half snap to the nearer side" {
  scale = each(units_per_pixel, max_depth)
  below = each(-200, -2, -1, 0, 1, 2, 200)
  half = (F64(below) + 0.5) / F64(scale)
  beside = [F64.from_bits(half.bits() - 1), F64.from_bits(half.bits() + 1)].sorted()
  expect [beside[0], half, beside[1]].map(value => snap(value, scale))
    == [below, below + 1, below + 1]
}
