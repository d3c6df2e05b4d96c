// Checks the most memory that a program really holds.

import multisample { Scissor, Target, Transfer, Triangle, Vertex }
import unix { Process }

data Failed { rule: Text }

fn check(holds: Bool, rule: Str) {
  if not holds { fail Failed { rule } }
}

fn peak() -> Int {
  :ok(_, _, bytes) = Process.resource_usage() else panic("can't read the peak")
  bytes
}

fn rectangle(from: (F64, F64), to: (F64, F64), z: F64, color: u32) -> List<Triangle> {
  (first, last) = (Vertex(from.0, from.1, z), Vertex(to.0, to.1, z))
  [
    Triangle { corners: [first, Vertex(to.0, from.1, z), last], color },
    Triangle { corners: [first, Vertex(from.0, to.1, z), last], color },
  ]
}

fn check_moving_scissor() {
  var target = Target(16_384, 16_384, 0)
  fill = rectangle((0.0, 0.0), (16_384.0, 16_384.0), 0.5, 5)
  for frame in 0..256 {
    (left, top) = (frame % 16 * 1024, frame / 16 * 1024)
    target.clear(0)
    traffic = target.draw(fill, Scissor(left, top, left + 1024, top + 1024))
    check(traffic.color == Transfer { written: 262_144 }, "a frame's bytes of color")
    check(traffic.depth == Transfer { written: 2_359_296 }, "a frame's bytes of depth")
  }

  check(peak() < 100_000_000, "256 frames took {peak()} bytes")
}

fn main() { check_moving_scissor() }
