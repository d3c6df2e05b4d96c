// Checks a caller's triangle, and turns it into fixed point.

import ./depth { Depth, Plane, max_depth }
import ./facet { Facet }
import ./grid { Color, Sample }
import ./outline { Outline, Point, claims_sample, max_coordinate, units_per_pixel }

// x and y are in pixels from the target's top left corner, so the first pixel's center is at
// (0.5, 0.5). z runs from 0, which is nearest, to 1.
pub data Vertex { x: F64, y: F64, z: F64 }

pub fn Vertex.new(x: F64, y: F64, z: F64) -> Vertex { Vertex { x, y, z } }

// The corners may run either way around.
pub data Triangle { corners: [Vertex; 3], color: Color }

// A pixel to be shaded. `triangle` is the triangle's position in its draw, and `color` is its own.
pub data Fragment { triangle: Int, color: Color, x: Int, y: Int }

// A vertex that's out of range or isn't a number. Both positions count from 0.
pub data BadVertex { triangle: Int, corner: Int }

pub BadVertex is Shown {
  fn text(self) -> LogLine {
    "triangle {@triangle}, corner {@corner}: x and y must be within ±{max_coordinate}, z in 0 to 1"
  }
}

fn Vertex.is_in_range(self) -> Bool {
  @x.abs() <= F64(max_coordinate) and @y.abs() <= F64(max_coordinate) and 0.0 <= @z <= 1.0
}

// README.md's ranges. A NaN is in none of them.
pub spec fn are_in_range(triangles: [Triangle]) -> Bool {
  every triangle in triangles {
    every vertex in triangle.corners {
      -32_768.0 <= vertex.x <= 32_768.0
        and -32_768.0 <= vertex.y <= 32_768.0
        and 0.0 <= vertex.z <= 1.0
    }
  }
}

pub fn check_vertices(triangles: [Triangle]) fails BadVertex {
  claim succeeds == are_in_range(triangles)

  for number, triangle in triangles {
    if triangle.corners.find_where(vertex => not vertex.is_in_range()) is some(corner) {
      fail BadVertex { triangle: number, corner }
    }
  }
}

// A triangle that's ready to be drawn.
pub type Prepared {
  pub readonly outline: Outline,
  pub readonly plane: Plane,
  pub readonly facet: Facet,
  pub readonly color: Color,
}
  claim @plane == @facet.plane()

// The vertices must have passed `check_vertices`. Returns none if the triangle has no area.
pub fn prepare(triangle: Triangle) -> Prepared? {
  spec corners = triangle.corners
  spec snapped = [corners[0].point(), corners[1].point(), corners[2].point()]
  spec snapped_depths = [corners[0].depth(), corners[1].depth(), corners[2].depth()]
  claim every at: Sample {
    (result is some(prepared) and prepared.outline.covers_sample(at))
      == claims_sample(snapped[0], snapped[1], snapped[2], at.x_in_steps(), at.y_in_steps())
  }

  claim if result is some(prepared) {
    prepared.color == triangle.color
      and prepared.plane == Plane(snapped, snapped_depths)
      and prepared.facet == Facet(snapped, snapped_depths)
  }

  [a, b, c] = triangle.corners
  points = [a.point(), b.point(), c.point()]
  outline = try Outline.new(points[0], points[1], points[2])
  facet = Facet(points, [a.depth(), b.depth(), c.depth()])
  Prepared { outline, plane: facet.plane(), facet, color: triangle.color }
}

fn Vertex.point(self) -> Point {
  Point { x: snap(@x, units_per_pixel), y: snap(@y, units_per_pixel) }
}

fn Vertex.depth(self) -> Depth { snap(@z, max_depth) }

// Halves go up on both sides of zero, so that a shape isn't changed by moving it a whole pixel.
inline fn snap(value: F64, scale: Int) -> Int {
  // Scaling by a power of two is exact, but adding 0.5 to a float isn't.
  halves = (value * F64(2 * scale)).floor().to_int() else panic("a vertex wasn't checked")
  (halves + 1) >> 1
}
