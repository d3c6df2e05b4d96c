// Checks the most memory that a program really holds, and README.md's figures for it. A process's
// peak never falls, so this runs itself again for each case.

import exec
import multisample { Scissor, Target, Traffic, Transfer, Triangle, Vertex }
import random { Rng }
import unix { Process }
import /tests/checking { check }
import /tests/shapes { rectangle }
import ./measuring { check_figure, check_one_draw, process_peak }
import ./scene { Draw, Scene }

fn check_moving_scissor() {
  var target = Target(16_384, 16_384, 0)
  fill = rectangle((0.0, 0.0), (16_384.0, 16_384.0), 0.5, 5)
  for frame in 0..256 {
    (left, top) = (frame % 16 * 1024, frame / 16 * 1024)
    target.clear(0)
    traffic = target.draw(fill, Scissor(left, top, left + 1024, top + 1024))
    check(traffic.color == Transfer { written: 262_144 }, "a frame's bytes of color")
    check(traffic.depth == Transfer { written: 2_359_296 }, "a frame's bytes of depth")
  }

  check(process_peak() < 100_000_000, "256 frames took {process_peak()} bytes")
}

fn fill(z: F64) -> Triangle {
  Triangle {
    corners: [Vertex(0.0, 0.0, z), Vertex(8192.0, 0.0, z), Vertex(0.0, 8192.0, z)],
    color: 5,
  }
}

// Half of the strip that's this many eighths of the way down a row of pixels. Each eighth has a
// color and a depth of its own.
fn strip(row: Int, eighth: Int, half: Int) -> Triangle {
  top = F64(row) + F64(eighth) / 8.0
  rectangle((0.0, top), (4096.0, top + 0.125), F64(eighth + 1) / 10.0, u32(eighth + 10))[half]
}

fn check_crowded_tiles() {
  triangles = List.filled_by(1 + 4096 * 8, i => {
    if i == 0 { fill(0.9) } else { strip((i - 1) / 8, (i - 1) / 2 % 4, i % 2) }
  })

  traffic = check_one_draw(4096, 4096, Draw { triangles })
  check(traffic.color.written == 536_870_912, "five colors expand every tile")
  check(traffic.depth.written == 239_075_328, "every tile has five planes")
}

fn check_shaded_fill() {
  _ = check_one_draw(4096, 4096, Draw { triangles: [fill(0.5)], is_shaded: true })
}

fn misses(count: Int) -> Draw {
  corners = [Vertex(-10.0, -10.0, 0.5), Vertex(-5.0, -10.0, 0.5), Vertex(-10.0, -5.0, 0.5)]
  Draw { triangles: List.filled(count, Triangle { corners, color: 5 }) }
}

fn check_triangles_that_miss() {
  check(check_one_draw(1920, 1080, misses(5_000_000)) == Traffic {}, "they move nothing")
}

// What one draw frees is always too small for the next.
fn check_growing_draws() {
  draws = List.filled_by(200, i => misses(100 + 300 * i))
  check_figure(Scene { width: 64, height: 64, frames: [draws] })
}

// The corners are within `reach` of a point that may be a little way off the target.
fn any_triangle(edit rng: Rng, side: Int, reach: F64, is_thin: Bool) -> Triangle {
  (x, y) = (F64(rng.between(-100, side + 100)), F64(rng.between(-100, side + 100)))
  var corners = [Vertex(0.0, 0.0, 0.0); 3]
  for edit corner in corners {
    corner.x = x + reach * (2.0 * rng.float() - 1.0)
    corner.y = y + reach * (2.0 * rng.float() - 1.0)
    corner.z = rng.float()
  }

  if is_thin {
    corners[2] = Vertex(corners[1].x + 0.25, corners[1].y + 0.125, rng.float())
  }

  Triangle { corners, color: u32(rng.below(1 << 24)) }
}

// Specks, small, medium or huge triangles, or long lines.
fn any_draw(edit rng: Rng, side: Int) -> Draw {
  (most, reach, is_thin) = [
    (1_000_000, 1.0, false),
    (300_000, 8.0, false),
    (20_000, 60.0, false),
    (20, 4000.0, false),
    (10_000, 2000.0, true),
  ][rng.below(5)]

  count = rng.between(1, most)
  (left, top) = (rng.below(side / 2), rng.below(side / 2))
  Draw {
    triangles: List.filled_by(count, _ => any_triangle(edit rng, side, reach, is_thin)),
    scissor: if rng.chance(0.25) {
      Scissor(left, top, left + side / 2, top + side / 2)
    } else {
      none
    },
    is_shaded: rng.chance(0.5),
  }
}

fn check_random_scene(seed: Int) {
  var rng = random.new(u64(seed))
  side = rng.between(500, 2500)
  most = if seed % 2 == 0 { 1 } else { 3 }
  frames = List.filled_by(rng.between(1, most), _ => {
    List.filled_by(rng.between(1, most), _ => any_draw(edit rng, side))
  })

  check_figure(Scene { width: side, height: side, frames })
}

// Each draw crowds all but a scattering of the tiles further. Those few keep the memory around
// them from being put to any other use.
fn check_growing_tiles() {
  draws = List.filled_by(7, eighth => {
    // A strip is cut into 16 lengths, and each leaves out one tile more than it did last time.
    triangles = List.filled_by(2048 * 16 * 2, i => {
      (left, top) = (F64(i / 2 % 16 * 128), F64(i / 32) + F64(eighth) / 8.0)
      from = (left + F64(4 * eighth), top)
      to = (left + 128.0, top + 0.125)
      rectangle(from, to, F64(eighth + 1) / 10.0, u32(eighth + 10))[i % 2]
    })

    Draw { triangles }
  })

  check_figure(Scene { width: 2048, height: 2048, frames: [draws] })
}

const case_count = 14

fn run_case(number: Int) {
  match number {
    0 => check_moving_scissor()
    1 => check_crowded_tiles()
    2 => check_shaded_fill()
    3 => check_triangles_that_miss()
    4 => check_growing_draws()
    5 => check_growing_tiles()
    else => check_random_scene(number)
  }
}

fn main() {
  if Env.args() is [given] {
    run_case(given.to_int() else panic("a case is a number"))
    return
  }

  :ok(program) = Process.program_path() else panic("can't find this program")
  var failures = 0
  for number in 0..case_count {
    _ = exec.output(exec.any_program(program, ["{number}"])) catch _ {
      failures += 1
      continue
    }
  }

  check(failures == 0, "{failures} of {case_count} cases failed")
}
