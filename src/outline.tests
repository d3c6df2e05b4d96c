// A position in steps, so that edges often pass exactly through samples.
fn step(x: Int, y: Int) -> Point { Point { x: x * 16, y: y * 16 } }

// How many of the triangles claim each sample of the first tile.
fn claim_counts(triangles: [[Point; 3]]) -> List<Int> {
  var counts = List.filled(128, 0)
  for [a, b, c] in triangles {
    outline = Outline.new(a, b, c) else continue
    covered = outline.coverage(0, 0)
    for i in 0..128 { counts[i] += (covered.of_pixel(i / 8) >> (i % 8)) & 1 }
  }

  counts
}

// The first sample of the first pixel is at (9, 5).
fn claims_first_sample(a: Point, b: Point, c: Point) -> Bool { claim_counts([[a, b, c]])[0] == 1 }

test "a sample on an edge belongs to the triangle below it or to its right" {
  expect claims_first_sample(step(0, 5), step(20, 5), step(9, 20))
  expect not claims_first_sample(step(0, 5), step(20, 5), step(9, -20))
  expect claims_first_sample(step(9, 0), step(9, 20), step(20, 5))
  expect not claims_first_sample(step(9, 0), step(9, 20), step(-20, 5))
}

test "an edge that moves by one unit gives up its sample" {
  expect not claims_first_sample(Point { x: 145, y: 0 }, Point { x: 145, y: 320 }, step(20, 5))
}

expect Outline.new(step(0, 0), step(9, 5), step(18, 10)) is none

type Inside = Int where 0 <= it <= 64

test "a fan claims every sample exactly once" (x: Inside, y: Inside, flips: u8) {
  // The spokes run along rows, columns and diagonals of the sample grid.
  reach = each(64, 500_000)
  center = each(step(x, y), step(25, 21))
  rim = [(-1, -1), (0, -1), (1, -1), (1, 0), (1, 1), (0, 1), (-1, 1), (-1, 0)].map(
    ((dx, dy)) => Point { x: center.x + dx * reach * 16, y: center.y + dy * reach * 16 }
  )

  fan = List.filled_by(8, i => {
    (from, to) = (rim[i], rim[(i + 1) % 8])
    if ((flips >> i) & 1) == 0 { [center, from, to] } else { [to, from, center] }
  })

  expect claim_counts(fan) == List.filled(128, 1)
}

test "the largest square is claimed exactly once, wherever it's split" (anywhere: Point) {
  center = each(anywhere, step(0, 0))
  rim = [(-1, -1), (1, -1), (1, 1), (-1, 1)].map(((x, y)) => Point {
    x: x * max_units,
    y: y * max_units,
  })

  quarters = List.filled_by(4, i => [rim[i], center, rim[(i + 1) % 4]])
  expect claim_counts(quarters) == List.filled(128, 1)
  expect claim_counts([[rim[0], rim[1], rim[2]], [rim[0], rim[2], rim[3]]]) == List.filled(128, 1)
  expect claim_counts([[rim[0], rim[1], rim[3]], [rim[1], rim[2], rim[3]]]) == List.filled(128, 1)
}
