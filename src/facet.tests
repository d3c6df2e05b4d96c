fn facet(corners: [(Int, Int, Int); 3]) -> Facet {
  [a, b, c] = corners
  points = [Point { x: a.0, y: a.1 }, Point { x: b.0, y: b.1 }, Point { x: c.0, y: c.1 }]
  Facet(points, [a.2, b.2, c.2])
}

test "a facet gives its triangle's plane" (points: [Point; 3], depths: [Depth; 3]) {
  if double_area(points[0], points[1], points[2]) == 0 { return }
  stored = Facet(points, depths)
  expect stored.plane() == Plane(points, depths)
  expect stored.shares_plane_with(stored)
}

test "triangles share a plane only if all three corners are in it" {
  // The depth goes up by 5 in every 3 units across, and by 7 in every 3 down.
  slope = facet([(0, 0, 0), (3, 0, 5), (0, 3, 7)])
  var corners = [(300, 30, 570), (-3, 9000, 20_995), (6, 6, 24)]
  expect slope.shares_plane_with(facet(corners)) and facet(corners).shares_plane_with(slope)

  corners[each(0..3)].2 += each(-1, 1)
  expect not slope.shares_plane_with(facet(corners))
  expect not facet(corners).shares_plane_with(slope)
}

test "a slope that's steep enough to wrap isn't taken for a level plane" {
  level = facet([(0, 0, 0), (9, 0, 0), (0, 9, 0)])
  steep = facet([(16, 0, 0), (24, 0, max_depth), (16, 9, 0)])
  expect steep.plane() == level.plane()
  expect not level.shares_plane_with(steep) and not steep.shares_plane_with(level)
}
