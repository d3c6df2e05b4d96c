// Scenes that each push one part of a target's memory as far as it goes.

import multisample { Scissor, Target, Traffic, Transfer, Triangle }
import /tests/checking { check }
import /tests/shapes { level_triangle, rectangle }
import ./measuring { check_figure, check_one_draw, process_peak }
import ./scene { Draw, Scene }

pub type FixedCase =
  | moving_scissor
  | crowded_tiles
  | shaded_fill
  | triangles_that_miss
  | growing_draws
  | growing_tiles

pub fn FixedCase.run(self) {
  match self {
    :moving_scissor => check_moving_scissor()
    :crowded_tiles => check_crowded_tiles()
    :shaded_fill => check_shaded_fill()
    :triangles_that_miss => check_triangles_that_miss()
    :growing_draws => check_growing_draws()
    :growing_tiles => check_growing_tiles()
  }
}

// If a clear kept every square that any frame had touched, this would take 1.7 GB.
fn check_moving_scissor() {
  var target = Target(16_384, 16_384, 0)
  fill = rectangle((0.0, 0.0), (16_384.0, 16_384.0), 0.5, 5)
  for frame in 0..256 {
    (left, top) = (frame % 16 * 1024, frame / 16 * 1024)
    target.clear(0)
    traffic = target.draw(fill, Scissor(left, top, left + 1024, top + 1024))
    check(traffic.color == Transfer { written: 262_144 }, "a frame's bytes of color")
    check(traffic.depth == Transfer { written: 2_359_296 }, "a frame's bytes of depth")
  }

  check(process_peak() < 100_000_000, "256 frames took {process_peak()} bytes")
}

fn check_crowded_tiles() {
  triangles = List.filled_by(1 + 4096 * 8, i => {
    if i == 0 { large_fill(0.9) } else { strip((i - 1) / 8, (i - 1) / 2 % 4, i % 2) }
  })

  traffic = check_one_draw(4096, 4096, Draw { triangles })
  check(traffic.color.written == 536_870_912, "five colors expand every tile")
  check(traffic.depth.written == 239_075_328, "every tile has five planes")
}

// Covers a target of 4,096 by 4,096.
fn large_fill(z: F64) -> Triangle {
  level_triangle([(0.0, 0.0), (8192.0, 0.0), (0.0, 8192.0)], z, 5)
}

// Half of the strip that's this many eighths of the way down a row of pixels. Each eighth has a
// color and a depth of its own.
fn strip(row: Int, eighth: Int, half: Int) -> Triangle {
  top = F64(row) + F64(eighth) / 8.0
  rectangle((0.0, top), (4096.0, top + 0.125), F64(eighth + 1) / 10.0, u32(eighth + 10))[half]
}

fn check_shaded_fill() {
  _ = check_one_draw(4096, 4096, Draw { triangles: [large_fill(0.5)], is_shaded: true })
}

fn check_triangles_that_miss() {
  check(check_one_draw(1920, 1080, misses(5_000_000)) == Traffic {}, "they move nothing")
}

fn misses(count: Int) -> Draw {
  outside = level_triangle([(-10.0, -10.0), (-5.0, -10.0), (-10.0, -5.0)], 0.5, 5)
  Draw { triangles: List.filled(count, outside) }
}

// What one draw frees is always too small for the next.
fn check_growing_draws() {
  draws = List.filled_by(200, i => misses(100 + 300 * i))
  check_figure(Scene { width: 64, height: 64, frames: [draws] })
}

// Each draw crowds all but a scattering of the tiles further. Those few keep the memory around
// them from being put to any other use.
fn check_growing_tiles() {
  draws = List.filled_by(7, eighth => {
    // A strip is cut into 16 lengths, and each leaves out one tile more than it did last time.
    triangles = List.filled_by(2048 * 16 * 2, i => {
      (left, top) = (F64(i / 2 % 16 * 128), F64(i / 32) + F64(eighth) / 8.0)
      from = (left + F64(4 * eighth), top)
      to = (left + 128.0, top + 0.125)
      rectangle(from, to, F64(eighth + 1) / 10.0, u32(eighth + 10))[i % 2]
    })

    Draw { triangles }
  })

  check_figure(Scene { width: 2048, height: 2048, frames: [draws] })
}
