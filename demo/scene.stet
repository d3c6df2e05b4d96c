// The demo's shapes: two linked rings in front of a sunburst.

import math { tau }
import multisample { Color, Triangle, Vertex }

pub const width = 960
pub const height = 540
pub const background: Color = 0x14182bff

// The frame's draws in order, each with its name.
pub fn draws() -> List<(Text, List<Triangle>)> {
  [
    ("sun", sun()),
    ("rays", rays()),
    ("teal ring", Ring { x: 590.0, tilt: 0.75, color: 0x4fe3d0ff }.triangles()),
    ("pale ring", Ring { x: 740.0, tilt: -0.75, color: 0xf4ecffff }.triangles()),
    ("sun again", sun()),
  ]
}

fn sun() -> List<Triangle> { fan(96, 1.0, 255.0, 0.9, 0xf2a541ff) }

// The rays crowd together near the center, which is where tiles have to expand.
fn rays() -> List<Triangle> {
  var triangles = fan(180, 0.4, 150.0, 0.8, 0xc8402fff)
  for i, edit ray in triangles { ray.color = dimmed(ray.color, 1.0 - F64(i % 6) / 10.0) }
  triangles
}

// `fill` is the part of each sector that its triangle covers.
fn fan(count: Int, fill: F64, radius: F64, z: F64, color: Color) -> List<Triangle> {
  center = Vertex(300.0, 270.0, z)
  List.filled_by(count, i => {
    (from, to) = (F64(i) / F64(count), (F64(i) + fill) / F64(count))
    corners = [center, on_circle(center, radius, from), on_circle(center, radius, to)]
    Triangle { corners, color }
  })
}

fn on_circle(center: Vertex, radius: F64, turns: F64) -> Vertex {
  Vertex(center.x + radius * (tau * turns).cos(), center.y + radius * (tau * turns).sin(), center.z)
}

// `tilt` is the ring's angle about the horizontal axis, in radians.
data Ring { x: F64, tilt: F64, color: Color }

const ring_steps = 72
const tube_steps = 24

fn Ring.triangles(self) -> List<Triangle> {
  var triangles = List<Triangle>()
  for i in 0..ring_steps {
    for j in 0..tube_steps {
      (first, last) = (@vertex(i, j), @vertex(i + 1, j + 1))

      // The light comes from the upper left, in front of the scene.
      above = @vertex(i, j, height_above: 1.0)
      facing = 0.4 * (first.x - above.x) + 0.6 * (first.y - above.y) + 690.0 * (first.z - above.z)
      color = dimmed(@color, 0.3 + 0.7 * max(facing, 0.0))
      triangles.push(Triangle { corners: [first, @vertex(i + 1, j), last], color })
      triangles.push(Triangle { corners: [first, @vertex(i, j + 1), last], color })
    }
  }

  triangles
}

// A point on the ring's surface, or some pixels above it. The range of depths is 1,000 pixels.
fn Ring.vertex(self, ring_step: Int, tube_step: Int, height_above: F64 = 0.0) -> Vertex {
  around = tau * F64(ring_step % ring_steps) / F64(ring_steps)
  across = tau * F64(tube_step % tube_steps) / F64(tube_steps)
  tube = 36.0 + height_above
  radius = 135.0 + tube * across.cos()
  (x, y, z) = (radius * around.cos(), radius * around.sin(), tube * across.sin())
  (sin, cos) = (@tilt.sin(), @tilt.cos())
  Vertex(@x + x, 270.0 + y * cos - z * sin, 0.5 + (y * sin + z * cos) / 1000.0)
}

// Scales red, green and blue by a brightness from 0 to 1.
pub fn dimmed(color: Color, brightness: F64) -> Color {
  var scaled = color & 0xff
  for shift in [8, 16, 24] {
    scaled |= u32((F64((color >> shift) & 0xff) * brightness).to_int_clamped(0, 255)) << shift
  }

  scaled
}
