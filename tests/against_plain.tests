// Draws random scenes on a Target and on a PlainTarget, and compares them after every draw.

import multisample { Fragment, Scissor, Target, Triangle, Vertex }
import random { Rng }
import ./plain { PlainTarget, holds }
import ./shapes { backdrop, exactly }

type Pair { target: Target, plain: PlainTarget }

fn Pair.new(width: Int, height: Int, background: u32) -> Pair {
  Pair { target: Target(width, height, background), plain: PlainTarget(width, height, background) }
}

fn Pair.clear(edit self, background: u32) {
  @target.clear(background)
  @plain = PlainTarget(@target.width, @target.height, background)
  @expect_same()
}

fn Pair.draw(edit self, triangles: [Triangle], scissor: Scissor? = none) {
  expect @target.draw(triangles, scissor) == @plain.draw(triangles, at => at.color, scissor)
  @expect_same()
}

// Between them, these use every field of a fragment, and can leave a tile in any form.
type Shader = all_different | by_triangle | by_tile | checkered | background

fn Shader.color(self, at: Fragment, background: u32) -> u32 {
  match self {
    :all_different => at.color ^ u32.wrap((at.triangle << 20) + (at.y << 10) + at.x)
    :by_triangle => u32(at.triangle % 6)
    :by_tile => u32((at.x / 4 + 2 * (at.y / 4)) % 3)
    :checkered => if (at.x + at.y) % 2 == 0 { at.color } else { background }
    :background => background
  }
}

fn Pair.draw_shaded(edit self, triangles: [Triangle], shader: Shader, scissor: Scissor? = none) {
  background = @target.background
  traffic = @target.draw_shaded(triangles, at => {
    if scissor is some(given) and not holds(given, at.x, at.y) {
      panic("shaded beyond the scissor")
    }

    shader.color(at, background)
  }, scissor)

  expect traffic == @plain.draw(triangles, at => shader.color(at, background), scissor)
  @expect_same()
}

fn Pair.expect_same(self) {
  expect @target.tile_map().tiles == @plain.smallest_forms()
  expect @target.depth_map().tiles == @plain.depth_forms()

  picture = @target.resolve()
  for y in 0..@target.height {
    for x in 0..@target.width {
      expect (x, y, @target.samples_at(x, y).list()) == (x, y, @plain.samples_at(x, y))
      expect (x, y, @target.depths_at(x, y).list()) == (x, y, @plain.depths_at(x, y))
      expect picture.at(x, y) == @plain.average_at(x, y)
    }
  }
}

// Half of the colors come from just three, so that they often match each other or the background.
fn any_color(edit rng: Rng) -> u32 {
  u32(rng.below(if rng.chance(0.5) { 3 } else { 1 << 32 }))
}

// Most positions are on a coarse grid, so that edges meet samples and tile borders exactly.
fn any_position(edit rng: Rng, center: Int, reach: F64, grid: F64) -> F64 {
  position = F64(center) + (2.0 * rng.float() - 1.0) * reach
  ((position * grid).round() / grid).clamp(-32_768.0, 32_768.0)
}

fn any_triangle(edit rng: Rng, target: Target, reaches: [F64]) -> Triangle {
  (x, y) = (rng.between(-1, target.width), rng.between(-1, target.height))
  reach = reaches[rng.below(reaches.size)]
  grid = [1.0, 16.0, 16.0, 1000.0][rng.below(4)]
  level: F64? = if rng.chance(0.4) { F64(rng.below(5)) / 4.0 } else { none }

  var corners = [Vertex(0.0, 0.0, 0.0); 3]
  for edit corner in corners {
    corner.x = any_position(edit rng, x, reach, grid)
    corner.y = any_position(edit rng, y, reach, grid)
    corner.z = level else rng.float()
  }

  Triangle { corners, color: any_color(edit rng) }
}

// Where a scissor starts and ends, across a target of this size or down it. Most are in order.
fn any_span(edit rng: Rng, size: Int) -> (Int, Int) {
  (a, b) = (rng.between(-1, size + 1), rng.between(-1, size + 1))
  match rng.below(8) {
    0 => (a, b)
    1 => (Int.min_value(), b)
    2 => (a, Int.max_value())
    3 => (min(a, b) / 4 * 4, max(a, b) / 4 * 4 + 4)
    else => (min(a, b), max(a, b) + 1)
  }
}

// Some draws get none, so that the others have full tiles to cut through.
fn any_scissor(edit rng: Rng, target: Target) -> Scissor? {
  if rng.chance(0.25) { return none }
  (left, right) = any_span(edit rng, target.width)
  (top, bottom) = any_span(edit rng, target.height)
  Scissor { left, top, right, bottom }
}

// Each triangle's corners are within one of `reaches` of some pixel.
// Every scene is drawn both flat and shaded, and both with scissors and without.
fn compare_scene(edit rng: Rng, width: Int, height: Int, largest_draw: Int, reaches: [F64]) {
  (is_shaded, has_scissors) = (each(false, true), each(false, true))
  var pair = Pair(width, height, any_color(edit rng))
  for _ in 0..6 {
    if rng.chance(0.1) { pair.clear(any_color(edit rng)) }
    count = rng.between(0, largest_draw)
    triangles = List.filled_by(count, _ => any_triangle(edit rng, pair.target, reaches))
    scissor = if has_scissors { any_scissor(edit rng, pair.target) } else { none }
    if is_shaded {
      pair.draw_shaded(triangles, Shader.all[rng.below(Shader.all.size)], scissor)
    } else {
      pair.draw(triangles, scissor)
    }
  }
}

test "triangles of every size" (seed: u64) {
  var rng = random.new(seed)
  (width, height) = (rng.between(1, 14), rng.between(1, 14))
  compare_scene(edit rng, width, height, 6, [0.5, 3.0, 12.0, 100.0, 60_000.0])
}

test "crowded tiles" (seed: u64) {
  var rng = random.new(seed)
  (width, height) = (rng.between(1, 8), rng.between(1, 8))
  compare_scene(edit rng, width, height, 120, [0.75, 1.0, 1.5])
}

test "a target of several squares" (seed: u64) {
  var rng = random.new(seed)
  (width, height) = (rng.between(32, 70), rng.between(32, 38))
  compare_scene(edit rng, width, height, 4, [3.0, 30.0, 90.0])
}

// The corners are on a grid of half pixels, and on the plane that has this number.
fn triangle_on_plane(edit rng: Rng, target: Target, plane: Int) -> Triangle {
  (x, y) = (rng.between(0, 2 * target.width), rng.between(0, 2 * target.height))
  reach = [2, 2, 5, 40][rng.below(4)]
  var corners = [Vertex(0.0, 0.0, 0.0); 3]
  for edit corner in corners {
    (i, j) = (x + rng.between(-reach, reach), y + rng.between(-reach, reach))
    z = (1 << 23) - 3000 * plane + (plane % 3 - 1) * 1001 * i + plane % 2 * 703 * j
    corner = exactly(128 * i, 128 * j, z)
  }

  Triangle { corners, color: any_color(edit rng) }
}

// Each draw may use more planes than the last, and nearer ones.
test "triangles that share a few planes" (seed: u64) {
  has_scissors = each(false, true)
  var rng = random.new(seed)
  var pair = Pair(rng.between(1, 9), rng.between(1, 6), any_color(edit rng))
  for round in 0..10 {
    if rng.chance(0.05) { pair.clear(any_color(edit rng)) }
    triangles = List.filled_by(rng.between(1, 16), _ => {
      triangle_on_plane(edit rng, pair.target, rng.between(0, 3 * round))
    })

    pair.draw(triangles, if has_scissors { any_scissor(edit rng, pair.target) } else { none })
  }
}

test "corners at the ends of every range" (seed: u64) {
  var rng = random.new(seed), pair = Pair(5, 3, 0)
  (unit, step) = (1.0 / 256.0, 1.0 / 16_777_216.0)
  positions = [-32_768.0, unit - 32_768.0, -0.0, 5e-324, 1.5625, 32_768.0 - unit, 32_768.0]
  depths = [-0.0, 5e-324, step, 1.0 - step, 1.0]

  for color in 1..=8 {
    var corners = [Vertex(0.0, 0.0, 0.0); 3]
    for edit corner in corners {
      corner.x = positions[rng.below(positions.size)]
      corner.y = positions[rng.below(positions.size)]
      corner.z = depths[rng.below(depths.size)]
    }

    pair.draw([Triangle { corners, color: u32(color) }])
  }
}

test "a slope that's barely in front of a level triangle" {
  // At the first sample of pixel (3, 3), the slope's depth is a hair under 625 steps.
  corners = [exactly(0, 0, 0), exactly(265_453, 0, 139_798), exactly(0, 266_229, 45_430)]
  var pair = Pair(4, 4, 0)
  pair.draw(backdrop(625.0 / 16_777_216.0, 1) + [Triangle { corners, color: 2 }])
}

test "a draw of thousands of triangles" {
  var rng = random.new(1), pair = Pair(70, 40, 0)
  triangles = List.filled_by(2000, _ => any_triangle(edit rng, pair.target, [1.0, 2.0]))
  if each(false, true) { pair.draw_shaded(triangles, :all_different) } else { pair.draw(triangles) }
}

test "the widest and the tallest targets" {
  set_time_limit(120s)
  (width, height) = each((32_768, 1), (1, 32_768))
  var rng = random.new(1), pair = Pair(width, height, 0)
  triangles = List.filled_by(12, _ => any_triangle(edit rng, pair.target, [300.0, 60_000.0]))
  if each(false, true) { pair.draw_shaded(triangles, :all_different) } else { pair.draw(triangles) }
}
