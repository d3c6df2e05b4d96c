// Works out README.md's figure for a scene's peak memory, as a reader would. It has its own numbers
// and its own way to find the squares that a triangle touches, and must never share the package's.

import multisample { Scissor, Target, Vertex }
import unix { Process }
import ./scene { Draw, Scene }

// README.md's table, in which each row counts at its largest.
pub fn figure_for(scene: Scene) -> Int {
  var target = Target(scene.width, scene.height, 0), last_touched = Set<(Int, Int)>()
  var most_squares = 0, most_for_tiles = 0, most_triangles = 0, most_touches = 0
  for frame in scene.frames {
    target.clear(0)
    var touched = Set<(Int, Int)>(), for_tiles = 0
    for draw in frame {
      var touches = 0
      each_touched_square(draw, target, (column, row) => {
        touched.add((column, row))
        touches += 1
      })

      for_tiles += room_for_changed_tiles(draw, edit target)
      most_triangles = max(most_triangles, draw.triangles.size)
      most_touches = max(most_touches, touches)
    }

    most_squares = max(most_squares, touched.union(last_touched).size)
    most_for_tiles = max(most_for_tiles, for_tiles)
    last_touched = touched
  }

  draws = scene.frames.sum(frame => frame.size)
  4_000_000
    + 2_000_000 * Process.cpu_count()
    + 64 * scene.width.ceil_div(32) * scene.height.ceil_div(32)
    + 7500 * most_squares
    + most_for_tiles
    + 210 * most_triangles
    + 32 * most_touches
    + if draws > 1 { 50_000_000 } else { 0 }
}

// Runs the draw, and adds up the figures of the tiles whose size it changes.
fn room_for_changed_tiles(draw: Draw, edit target: Target) -> Int {
  (old_colors, old_depths) = (target.tile_map(), target.depth_map())
  _ = draw.run(edit target)

  var room = 0
  for i, tile in target.tile_map().tiles {
    if tile == old_colors.tiles[i] { continue }
    room += match tile.form {
      :cleared | :single_color => 0
      :indexed => tile.bytes
      :expanded => 560
    }
  }

  for i, tile in target.depth_map().tiles {
    if tile == old_depths.tiles[i] { continue }
    room += match tile.form {
      :cleared | :single_plane => 0
      :indexed => 450
      :expanded => 560
    }
  }

  room
}

// Visits each square of 32 pixels that a triangle touches, within the target and the scissor.
fn each_touched_square(draw: Draw, target: Target, visit: fn(Int, Int)) {
  reach = draw.scissor else Scissor(0, 0, target.width, target.height)
  for triangle in draw.triangles {
    [a, b, c] = triangle.corners
    columns = squares_between([a.x, b.x, c.x], reach.left, reach.right)
    rows = squares_between([a.y, b.y, c.y], reach.top, reach.bottom)
    for row in rows.0..rows.1 {
      for column in columns.0..columns.1 {
        is_apart = [(a, b, c), (b, c, a), (c, a, b)].any(((from, to, third)) => {
          inward = side_of(from, to, third.x, third.y)
          [(0, 0), (0, 1), (1, 0), (1, 1)].all(((across, down)) => {
            inward * side_of(from, to, F64(32 * (column + across)), F64(32 * (row + down))) < 0.0
          })
        })

        if not is_apart { visit(column, row) }
      }
    }
  }
}

// The range of squares, one way, that the positions span between `start` and `end`.
fn squares_between(positions: [F64; 3], start: Int, end: Int) -> (Int, Int) {
  [a, b, c] = positions
  low = min(a, min(b, c)).floor().to_int_clamped(start, end)
  high = max(a, max(b, c)).ceil().to_int_clamped(start, end)
  if low < high { (low / 32, high.ceil_div(32)) } else { (0, 0) }
}

fn side_of(from: Vertex, to: Vertex, x: F64, y: F64) -> F64 {
  (to.x - from.x) * (y - from.y) - (to.y - from.y) * (x - from.x)
}
