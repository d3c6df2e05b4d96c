import ./grid { all_samples }
import ./outline { Outline }

const corners = [Point { x: 0, y: 0 }, Point { x: 4096, y: 0 }, Point { x: 0, y: 4096 }]

fn level(depth: Depth) -> Plane { Plane(corners, [depth, depth, depth]) }

test "only a strictly nearer plane passes" {
  var depths = copy cleared_depths
  expect level(max_depth).test_and_store(0, 0, all_samples, edit depths) == all_samples
  expect level(7).test_and_store(0, 0, all_samples, edit depths) == all_samples
  expect level(each(7, 8)).test_and_store(0, 0, all_samples, edit depths) == no_samples
  expect depths == [splat(7); 16]
}

test "a sample that isn't covered keeps its depth" (covered: Mask) {
  var depths = copy cleared_depths
  expect level(0).test_and_store(0, 0, covered, edit depths) == covered
  for i in 0..128 {
    is_covered = ((covered.of_pixel(i / 8) >> (i % 8)) & 1) == 1
    expect depths[i / 8][i % 8] == if is_covered { 0 } else { cleared_depth }
  }
}

test "coplanar triangles have the same plane" (others: [Point; 3]) {
  if double_area(others[0], others[1], others[2]) == 0 { return }
  middle = max_depth / 2
  expect Plane(others, [middle + others[0].x, middle + others[1].x, middle + others[2].x])
    == Plane(corners, [middle, middle + 4096, middle])
}

type Rise = Int where -1000 <= it <= 1000
type Run = Int where 1 <= it <= 1000
data Node { i: Rise, j: Rise }

// The nodes are `run` units apart, and the depth goes up by a whole number from each to the next.
// So every node is exactly on the plane, though its slopes are fractions.
fn through(nodes: [Node; 3], rises: (Rise, Rise), run: Run) -> Plane? {
  var points = copy corners, depths: [Depth; 3] = [0; 3]
  for corner, node in nodes {
    points[corner] = Point { x: 1 + node.i * run, y: node.j * run - 2 }
    depths[corner] = max_depth / 2 + node.i * rises.0 + node.j * rises.1
  }

  if double_area(points[0], points[1], points[2]) == 0 { return none }
  Plane(points, depths)
}

test "coplanar triangles have the same plane when its terms are rounded" (
  nodes: [Node; 3],
  rises: (Rise, Rise),
  any_run: Run,
) {
  run = each(3, 7, 999, any_run)
  smallest = [Node { i: 0, j: 0 }, Node { i: 1, j: 0 }, Node { i: 0, j: 1 }]
  [a, b, c] = nodes
  plane = through(each([a, b, c], [a, c, b]), rises, run) else return
  expect plane == through(smallest, rises, run)
}

// Compares each covered sample of a tile with the exact weighted mean of the corners' depths, and
// returns how many there were.
fn check_tile(points: [Point; 3], at_corners: [Depth; 3], left: Int, top: Int) -> Int {
  [a, b, c] = points
  shape = Outline.new(a, b, c) else return 0
  var depths = copy cleared_depths, count = 0
  covered = shape.coverage(left, top)
  expect Plane(points, at_corners).test_and_store(left, top, covered, edit depths) == covered

  var untested = copy cleared_depths
  Plane(points, at_corners).store(left, top, covered, edit untested)
  expect untested == depths

  for i in 0..128 {
    (pixel, k) = (i / 8, i % 8)
    if depths[pixel][k] == cleared_depth { continue }
    at = Point {
      x: (left + pixel % 4) * 256 + sample_x[k] * 16,
      y: (top + pixel / 4) * 256 + sample_y[k] * 16,
    }

    weighted = i128(at_corners[0]) * double_area(at, b, c)
      + i128(at_corners[1]) * double_area(a, at, c)
      + i128(at_corners[2]) * double_area(a, b, at)
    expect depths[pixel][k] == weighted / double_area(a, b, c)
    count += 1
  }

  count
}

test "depths are interpolated between the corners" (points: [Point; 3], depths: [Depth; 3]) {
  for (left, top) in [(0, 0), (8, 4), (1000, 2000), (32_764, 32_764)] {
    _ = check_tile(points, depths, left, top)
  }
}

test "a steep sliver far from the origin has the right depths" (depths: [Depth; 3]) {
  (x, y) = (32_764 * 256 + 9 * 16, 32_764 * 256)
  sliver = [Point { x: x - 1, y }, Point { x: x + 2, y }, Point { x, y: y + 1023 }]
  expect check_tile(sliver, depths, 32_764, 32_764) == 4
}
