// A plane as a tile stores it: the three snapped corners of a triangle that lies in it.
//
// A `Plane`'s terms wrap and are rounded, so two different planes can have the same ones. Corners
// take no more room than those terms need, and tell every plane from every other.

import ./depth { Depth, Plane, coplanar_triangles_tie, is_on_plane, max_depth }
import ./outline { Point, double_area, max_units }

// Three corners of three 32-bit numbers.
pub const facet_bytes = 36

type Corner { x: i32, y: i32, z: i32 }
  where -max_units <= x <= max_units and -max_units <= y <= max_units and 0 <= z <= max_depth

inline fn Corner.new(at: Point, depth: Depth) -> Corner {
  Corner { x: i32(at.x), y: i32(at.y), z: i32(depth) }
}

inline fn Corner.point(self) -> Point { Point { x: @x, y: @y } }

pub type Facet { a: Corner, b: Corner, c: Corner }
  claim double_area(@a.point(), @b.point(), @c.point()) != 0

pub inline fn Facet.new(points: [Point; 3], depths: [Depth; 3]) -> Facet {
  require double_area(points[0], points[1], points[2]) != 0
  claim result.points() == points, result.depths() == depths

  Facet {
    a: Corner(points[0], depths[0]),
    b: Corner(points[1], depths[1]),
    c: Corner(points[2], depths[2]),
  }
}

pub inline fn Facet.points(self) -> [Point; 3] { [@a.point(), @b.point(), @c.point()] }
pub inline fn Facet.depths(self) -> [Depth; 3] { [@a.z, @b.z, @c.z] }

pub fn Facet.plane(self) -> Plane {
  claim never panics

  Plane(@points(), @depths())
}

// Whether the other's three corners all lie exactly in this plane.
pub spec fn Facet.is_coplanar_with(self, other: Facet) -> Bool {
  opaque

  every i in 0..3 {
    is_on_plane(@points(), @depths(), other.points()[i], other.depths()[i])
  }
}

pub proof fn a_facet_is_in_its_own_plane(facet: Facet) { claim facet.is_coplanar_with(facet) }

pub proof fn coplanar_facets_have_one_plane(first: Facet, second: Facet) {
  require first.is_coplanar_with(second)

  claim first.plane() == second.plane()

  coplanar_triangles_tie(first.points(), first.depths(), second.points(), second.depths())
}

pub fn Facet.shares_plane_with(self, other: Facet) -> Bool {
  claim result == @is_coplanar_with(other)

  @passes_through(other.a) and @passes_through(other.b) and @passes_through(other.c)
}

inline fn Facet.passes_through(self, corner: Corner) -> Bool {
  claim result == is_on_plane(@points(), @depths(), corner.point(), corner.z)

  ([a, b, c], at) = (@points(), corner.point())
  i128(corner.z - @a.z) * double_area(a, b, c)
    == i128(@b.z - @a.z) * double_area(a, at, c) + i128(@c.z - @a.z) * double_area(a, b, at)
}
