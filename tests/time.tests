// A draw's time, in the test runner's steps, which are the same on every machine.

import multisample { Scissor, Target, Traffic, Triangle, Vertex }
import random { Rng }
import runtime

const side = 16_384

// These limits are well above what a draw was measured to take, so that only a change in how its
// time grows will break them. Visiting each square of a bounding box takes millions of steps here.

// A draw that touches no square takes a few hundred steps. This also has to cover the squares that
// a triangle touches without covering a sample.
const steps_per_draw = 100_000

// Finding the squares that a triangle touches takes under one step for each pixel of its length.
const steps_per_pixel_of_length = 5

// Drawing and packing a tile takes 10,000 to 15,000 steps.
const steps_per_tile = 30_000

data Drawn { traffic: Traffic, steps: Int }

fn steps_so_far() -> Int { runtime.read(:test_steps) else panic("steps aren't counted") }

fn draw(edit target: Target, triangle: Triangle, scissor: Scissor?, is_shaded: Bool) -> Drawn {
  start = steps_so_far()
  traffic = if is_shaded {
    target.draw_shaded([triangle], at => u32(at.x), scissor)
  } else {
    target.draw([triangle], scissor)
  }

  Drawn { traffic, steps: steps_so_far() - start }
}

// The width and the height of its bounding box, added together.
fn length(triangle: Triangle) -> Int {
  [a, b, c] = triangle.corners
  width = max(a.x, max(b.x, c.x)) - min(a.x, min(b.x, c.x))
  height = max(a.y, max(b.y, c.y)) - min(a.y, min(b.y, c.y))
  (width + height).to_int() else panic("a corner isn't a number")
}

// A long triangle, thin or wide, with an edge that just cuts or just misses a corner of `area`. The
// rest of it is outside, but its bounding box takes in much of the area.
fn grazing(edit rng: Rng, area: Scissor) -> Triangle {
  (x, inward_x) = if rng.chance(0.5) { (area.left, 1.0) } else { (area.right, -1.0) }
  (y, inward_y) = if rng.chance(0.5) { (area.top, 1.0) } else { (area.bottom, -1.0) }
  (run, rise) = (F64(rng.between(1000, 16_000)), F64(rng.between(1000, 16_000)))
  cut = 16.0 * rng.float() - 8.0
  back = [0.01, 1.0, 8000.0][rng.below(3)] * (1.0 + rng.float())

  var corners = [(run, -rise), (-run, rise), (-back, -back)].map(((across, down)) => {
    Vertex(F64(x) + inward_x * (across + cut), F64(y) + inward_y * (down + cut), 0.5)
  })

  rng.shuffle(edit corners)
  Triangle { corners: [corners[0], corners[1], corners[2]], color: 1 }
}

fn any_scissor(edit rng: Rng) -> Scissor {
  (left, top) = (rng.between(0, side / 2), rng.between(0, side / 2))
  Scissor(left, top, rng.between(left + 1, side), rng.between(top + 1, side))
}

test "a triangle takes time for its length and for the tiles that it covers" (seed: u64) {
  var rng = random.new(seed), target = Target(side, side, 0)
  for _ in 0..8 {
    scissor: Scissor? = if rng.chance(0.5) { any_scissor(edit rng) } else { none }
    triangle = grazing(edit rng, scissor else Scissor(0, 0, side, side))
    drawn = draw(edit target, triangle, scissor, is_shaded: rng.chance(0.5))
    tiles = drawn.traffic.uncompressed_depth.written / 512
    expect drawn.steps
      <= steps_per_draw + steps_per_pixel_of_length * length(triangle) + steps_per_tile * tiles
    if tiles > 0 { target.clear(0) }
  }
}

// Together, the scissors hold all of the line and only a small part of its bounding box.
test "a line takes no longer whole than it does through scissors that follow it" {
  (from, to) = each((0, side), (side, 0), (4096, 12_288), (12_288, 4096))
  (start, end) = (Vertex(F64(from), 0.0, 0.5), Vertex(F64(to), F64(side), 0.5))
  beside = Vertex(end.x + each(-0.01, 0.01), end.y, 0.5)
  line = Triangle { corners: [start, end, beside], color: 1 }
  is_shaded = each(false, true)

  var target = Target(side, side, 0)
  whole = draw(edit target, line, none, is_shaded)

  target = Target(side, side, 0)
  var traffic = Traffic {}, steps = 0
  for piece in 0..16 {
    (first, last) = (from + (to - from) * piece / 16, from + (to - from) * (piece + 1) / 16)
    (top, bottom) = (side * piece / 16, side * (piece + 1) / 16)
    scissor = Scissor(min(first, last) - 32, top, max(first, last) + 32, bottom)
    drawn = draw(edit target, line, scissor, is_shaded)
    traffic.add(drawn.traffic)
    steps += drawn.steps
  }

  expect whole.traffic == traffic

  // Both do the same work but for sorting, so 2% is room enough. Sorting the whole line by its
  // bounding box would add more than 15%.
  expect whole.steps <= steps + steps / 50
}
