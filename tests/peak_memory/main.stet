// Checks the most memory that a program really holds, and README.md's figures for it. A process's
// peak never falls, so this runs itself again for each case.

import exec
import multisample { Scissor, Target, Traffic, Transfer, Triangle, Vertex }
import random { Rng }
import unix { Process }
import /tests/checking { check }
import /tests/shapes { rectangle }

fn peak() -> Int {
  :ok(_, _, bytes) = Process.resource_usage() else panic("can't read the peak")
  bytes
}

fn check_moving_scissor() {
  var target = Target(16_384, 16_384, 0)
  fill = rectangle((0.0, 0.0), (16_384.0, 16_384.0), 0.5, 5)
  for frame in 0..256 {
    (left, top) = (frame % 16 * 1024, frame / 16 * 1024)
    target.clear(0)
    traffic = target.draw(fill, Scissor(left, top, left + 1024, top + 1024))
    check(traffic.color == Transfer { written: 262_144 }, "a frame's bytes of color")
    check(traffic.depth == Transfer { written: 2_359_296 }, "a frame's bytes of depth")
  }

  check(peak() < 100_000_000, "256 frames took {peak()} bytes")
}

data Draw { triangles: List<Triangle>, scissor: Scissor? = none, is_shaded: Bool = false }

// The target is cleared before each frame.
data Scene { width: Int, height: Int, frames: List<List<Draw>> }

fn Draw.run(self, edit target: Target) -> Traffic {
  if @is_shaded {
    target.draw_shaded(@triangles, at => at.color + u32(at.x), @scissor)
  } else {
    target.draw(@triangles, @scissor)
  }
}

// Visits each square of 32 pixels that a triangle touches, within the target and the scissor.
fn Draw.each_square(self, target: Target, visit: fn(Int, Int)) {
  reach = @scissor else Scissor(0, 0, target.width, target.height)
  for triangle in @triangles {
    [a, b, c] = triangle.corners
    columns = squares_between([a.x, b.x, c.x], reach.left, reach.right)
    rows = squares_between([a.y, b.y, c.y], reach.top, reach.bottom)
    for row in rows.0..rows.1 {
      for column in columns.0..columns.1 {
        is_apart = [(a, b, c), (b, c, a), (c, a, b)].any(((from, to, third)) => {
          inward = side_of(from, to, third.x, third.y)
          [(0, 0), (0, 1), (1, 0), (1, 1)].all(((across, down)) => {
            inward * side_of(from, to, F64(32 * (column + across)), F64(32 * (row + down))) < 0.0
          })
        })

        if not is_apart { visit(column, row) }
      }
    }
  }
}

// The range of squares, one way, that the positions span between `start` and `end`.
fn squares_between(positions: [F64; 3], start: Int, end: Int) -> (Int, Int) {
  [a, b, c] = positions
  low = min(a, min(b, c)).floor().to_int_clamped(start, end)
  high = max(a, max(b, c)).ceil().to_int_clamped(start, end)
  if low < high { (low / 32, high.ceil_div(32)) } else { (0, 0) }
}

fn side_of(from: Vertex, to: Vertex, x: F64, y: F64) -> F64 {
  (to.x - from.x) * (y - from.y) - (to.y - from.y) * (x - from.x)
}

// README.md's table, in which each row counts at its largest.
fn Scene.figure(self) -> Int {
  var target = Target(@width, @height, 0), last_touched = Set<(Int, Int)>()
  var most_squares = 0, most_for_tiles = 0, most_triangles = 0, most_touches = 0
  for frame in @frames {
    target.clear(0)
    var touched = Set<(Int, Int)>(), for_tiles = 0
    for draw in frame {
      var touches = 0
      draw.each_square(target, (column, row) => {
        touched.add((column, row))
        touches += 1
      })

      for_tiles += draw.room_for_changed_tiles(edit target)
      most_triangles = max(most_triangles, draw.triangles.size)
      most_touches = max(most_touches, touches)
    }

    most_squares = max(most_squares, touched.union(last_touched).size)
    most_for_tiles = max(most_for_tiles, for_tiles)
    last_touched = touched
  }

  draws = @frames.sum(frame => frame.size)
  4_000_000
    + 2_000_000 * Process.cpu_count()
    + 64 * @width.ceil_div(32) * @height.ceil_div(32)
    + 7500 * most_squares
    + most_for_tiles
    + 210 * most_triangles
    + 32 * most_touches
    + if draws > 1 { 50_000_000 } else { 0 }
}

// Runs the draw, and adds up the figures of the tiles whose size it changes.
fn Draw.room_for_changed_tiles(self, edit target: Target) -> Int {
  (old_colors, old_depths) = (target.tile_map(), target.depth_map())
  _ = @run(edit target)

  var room = 0
  for i, tile in target.tile_map().tiles {
    if tile == old_colors.tiles[i] { continue }
    room += match tile.form {
      :cleared | :single_color => 0
      :indexed => tile.bytes
      :expanded => 560
    }
  }

  for i, tile in target.depth_map().tiles {
    if tile == old_depths.tiles[i] { continue }
    room += match tile.form {
      :cleared | :single_plane => 0
      :indexed => 450
      :expanded => 560
    }
  }

  room
}

data Measured { traffic: Traffic, peak: Int, figure: Int }

// The peak leaves out the scene's own lists, and is read before any map is made.
fn Scene.measure(self) -> Measured {
  var target = Target(@width, @height, 0), traffic = Traffic {}, in_lists = 0
  for frame in @frames {
    target.clear(0)
    for draw in frame {
      traffic.add(draw.run(edit target))
      in_lists += 80 * draw.triangles.size
    }
  }

  real = peak() - in_lists
  target = Target(1, 1, 0)
  Measured { traffic, peak: real, figure: @figure() }
}

fn Measured.check_figure(self) {
  check(@peak <= @figure, "the peak was {@peak} bytes, where README.md allows {@figure}")
}

// Draws once on a new target, and checks that the figure is close as well as safe.
fn check_one_draw(width: Int, height: Int, take draw: Draw) -> Traffic {
  measured = Scene { width, height, frames: [[draw]] }.measure()
  measured.check_figure()
  check(measured.figure < 2 * measured.peak, "{measured.figure} is twice {measured.peak} or more")
  measured.traffic
}

fn fill(z: F64) -> Triangle {
  Triangle {
    corners: [Vertex(0.0, 0.0, z), Vertex(8192.0, 0.0, z), Vertex(0.0, 8192.0, z)],
    color: 5,
  }
}

// Half of the strip that's this many eighths of the way down a row of pixels. Each eighth has a
// color and a depth of its own.
fn strip(row: Int, eighth: Int, half: Int) -> Triangle {
  top = F64(row) + F64(eighth) / 8.0
  rectangle((0.0, top), (4096.0, top + 0.125), F64(eighth + 1) / 10.0, u32(eighth + 10))[half]
}

fn check_crowded_tiles() {
  triangles = List.filled_by(1 + 4096 * 8, i => {
    if i == 0 { fill(0.9) } else { strip((i - 1) / 8, (i - 1) / 2 % 4, i % 2) }
  })

  traffic = check_one_draw(4096, 4096, Draw { triangles })
  check(traffic.color.written == 536_870_912, "five colors expand every tile")
  check(traffic.depth.written == 239_075_328, "every tile has five planes")
}

fn check_shaded_fill() {
  _ = check_one_draw(4096, 4096, Draw { triangles: [fill(0.5)], is_shaded: true })
}

fn misses(count: Int) -> Draw {
  corners = [Vertex(-10.0, -10.0, 0.5), Vertex(-5.0, -10.0, 0.5), Vertex(-10.0, -5.0, 0.5)]
  Draw { triangles: List.filled(count, Triangle { corners, color: 5 }) }
}

fn check_triangles_that_miss() {
  check(check_one_draw(1920, 1080, misses(5_000_000)) == Traffic {}, "they move nothing")
}

// What one draw frees is always too small for the next.
fn check_growing_draws() {
  draws = List.filled_by(200, i => misses(100 + 300 * i))
  Scene { width: 64, height: 64, frames: [draws] }.measure().check_figure()
}

// The corners are within `reach` of a point that may be a little way off the target.
fn any_triangle(edit rng: Rng, side: Int, reach: F64, is_thin: Bool) -> Triangle {
  (x, y) = (F64(rng.between(-100, side + 100)), F64(rng.between(-100, side + 100)))
  var corners = [Vertex(0.0, 0.0, 0.0); 3]
  for edit corner in corners {
    corner.x = x + reach * (2.0 * rng.float() - 1.0)
    corner.y = y + reach * (2.0 * rng.float() - 1.0)
    corner.z = rng.float()
  }

  if is_thin {
    corners[2] = Vertex(corners[1].x + 0.25, corners[1].y + 0.125, rng.float())
  }

  Triangle { corners, color: u32(rng.below(1 << 24)) }
}

// Specks, small, medium or huge triangles, or long lines.
fn any_draw(edit rng: Rng, side: Int) -> Draw {
  (most, reach, is_thin) = [
    (1_000_000, 1.0, false),
    (300_000, 8.0, false),
    (20_000, 60.0, false),
    (20, 4000.0, false),
    (10_000, 2000.0, true),
  ][rng.below(5)]

  count = rng.between(1, most)
  (left, top) = (rng.below(side / 2), rng.below(side / 2))
  Draw {
    triangles: List.filled_by(count, _ => any_triangle(edit rng, side, reach, is_thin)),
    scissor: if rng.chance(0.25) {
      Scissor(left, top, left + side / 2, top + side / 2)
    } else {
      none
    },
    is_shaded: rng.chance(0.5),
  }
}

fn check_random_scene(seed: Int) {
  var rng = random.new(u64(seed))
  side = rng.between(500, 2500)
  most = if seed % 2 == 0 { 1 } else { 3 }
  frames = List.filled_by(rng.between(1, most), _ => {
    List.filled_by(rng.between(1, most), _ => any_draw(edit rng, side))
  })

  Scene { width: side, height: side, frames }.measure().check_figure()
}

// Each draw crowds all but a scattering of the tiles further. Those few keep the memory around
// them from being put to any other use.
fn check_growing_tiles() {
  draws = List.filled_by(7, eighth => {
    // A strip is cut into 16 lengths, and each leaves out one tile more than it did last time.
    triangles = List.filled_by(2048 * 16 * 2, i => {
      (left, top) = (F64(i / 2 % 16 * 128), F64(i / 32) + F64(eighth) / 8.0)
      from = (left + F64(4 * eighth), top)
      to = (left + 128.0, top + 0.125)
      rectangle(from, to, F64(eighth + 1) / 10.0, u32(eighth + 10))[i % 2]
    })

    Draw { triangles }
  })

  Scene { width: 2048, height: 2048, frames: [draws] }.measure().check_figure()
}

const case_count = 14

fn run_case(number: Int) {
  match number {
    0 => check_moving_scissor()
    1 => check_crowded_tiles()
    2 => check_shaded_fill()
    3 => check_triangles_that_miss()
    4 => check_growing_draws()
    5 => check_growing_tiles()
    else => check_random_scene(number)
  }
}

fn main() {
  if Env.args() is [given] {
    run_case(given.to_int() else panic("a case is a number"))
    return
  }

  :ok(program) = Process.program_path() else panic("can't find this program")
  var failures = 0
  for number in 0..case_count {
    _ = exec.output(exec.any_program(program, ["{number}"])) catch _ {
      failures += 1
      continue
    }
  }

  check(failures == 0, "{failures} of {case_count} cases failed")
}
