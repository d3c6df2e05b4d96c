// The bytes that a target and a draw ask the allocator for, which are the same on every run.
// README.md's figures are about a whole process, and test/peak_memory.sh checks those.

import multisample { Scissor, Target, Triangle, Vertex }
import random { Rng }
import runtime
import tasks
import ./shapes { backdrop, rectangle }

// Exactly what a square that's been touched asks for: 112 bytes for each of its 64 tiles, and 32
// for their list. README.md says 7,500, since a real peak also has the allocator's own overhead.
const bytes_per_touched_square = 7200

// Returns how many tiles were drawn on. The test fails if the target and the draw ever hold more
// than `bytes`.
fn draw_within(
  bytes: Int,
  width: Int,
  height: Int,
  triangles: [Triangle],
  scissor: Scissor? = none,
) -> Int {
  tasks.isolated(limits: tasks.Limits { memory: bytes }, () => {
    var target = Target(width, height, 0)
    target.draw(triangles, scissor).uncompressed_depth.written / 512
  })
}

// The next two limits leave room to spare, since the mistake that they catch is far larger. A
// target of this size takes 1 MB when it's new, and 118 MB if all of its squares are touched.
test "a thin diagonal takes no memory for the rest of the target" {
  corners = [Vertex(0.0, 0.0, 0.5), Vertex(4096.0, 4095.0, 0.5), Vertex(4095.0, 4096.0, 0.5)]

  // It takes about 4.4 MB.
  expect draw_within(8 << 20, 4096, 4096, [Triangle { corners, color: 1 }]) >= 1024
}

test "a draw takes no memory beyond its scissor" {
  // It takes about 1.1 MB.
  expect draw_within(4 << 20, 4096, 4096, backdrop(0.5, 1), Scissor(2000, 2000, 2064, 2064)) == 256
}

test "tiles that aren't expanded don't keep a depth for each sample" {
  // One plane fills every tile, or else each has a stripe of a second one.
  fill = Triangle {
    corners: [Vertex(0.0, 0.0, 0.25), Vertex(2048.0, 0.0, 0.5), Vertex(0.0, 2048.0, 0.75)],
    color: 1,
  }

  stripes = List
    .filled_by(256, i => rectangle((F64(4 * i), 0.0), (F64(4 * i + 1), 1024.0), 0.0, 1))
    .flatten()

  // A depth for each sample would take 512 bytes. A tile takes 112 in its square, and one whose
  // depths are indexed also has its indices and its list of planes.
  (triangles, bytes_per_tile) = each(([fill].list(), 128), ([fill].list() + stripes, 400))
  expect draw_within(256 * 256 * bytes_per_tile, 1024, 1024, triangles) == 256 * 256
}

data Line { from: (Int, Int), to: (Int, Int) }

fn Line.triangle(self) -> Triangle {
  (start, end) = (Vertex(F64(@from.0), F64(@from.1), 0.5), Vertex(F64(@to.0), F64(@to.1), 0.5))
  Triangle { corners: [start, end, Vertex(end.x + 0.25, end.y + 0.125, 0.5)], color: 1 }
}

// The most cells of a grid that the line's triangle can touch, which is three in each row or column
// that it crosses.
fn Line.most_cells(self, cell_side: Int) -> Int {
  3 * (max((@to.0 - @from.0).abs(), (@to.1 - @from.1).abs()) / cell_side + 2)
}

// The limit allows for an empty target, and otherwise grows only with the line's length.
fn draw_copies(line: Line, copies: Int, side: Int) {
  (squares, tiles) = (line.most_cells(32), line.most_cells(4))

  // A draw works on a square's tiles in about 72 KB, and a new target has 56 bytes for each square.
  // Both get about twice that.
  for_target = (128 << 10) + 128 * side * side / (32 * 32)

  // A line seldom touches more than two of the three squares that are counted, so each gets about
  // two thirds of `bytes_per_touched_square`.
  for_squares = 5000 * squares

  // Even if both its colors and its depths were expanded, a tile would have 512 bytes of each.
  for_tiles = 2 * 512 * tiles

  // A copy takes about 200 bytes once it's prepared. Its number takes 8 in each square's queue,
  // and a queue may have twice the room that it uses.
  for_copies = (256 + 2 * 8 * squares) * copies

  limit = for_target + for_squares + for_tiles + for_copies
  expect draw_within(limit, side, side, List.filled(copies, line.triangle())) <= tiles
}

test "a line in any direction takes memory for its length, and not its bounding box" (seed: u64) {
  var rng = random.new(seed)
  from = (rng.between(-100, 2148), rng.between(-100, 2148))
  to = (rng.between(-100, 2148), rng.between(-100, 2148))
  draw_copies(Line { from, to }, 1, 2048)
}

test "the queues of a draw's many lines take memory for their length, not their bounding boxes" {
  (from, to) = each(((0, 0), (1024, 1000)), ((0, 1024), (1000, 0)))
  draw_copies(Line { from, to }, 600, 1024)
}

fn memory_left() -> Int { runtime.read(:memory_left) else panic("there's no limit") }

// Draws on a small rectangle, which either its triangles or a scissor mark out. The draw may crowd
// its tiles into any form. Sets the items of `touched` for the squares of 32 pixels that it's in.
fn draw_somewhere(edit rng: Rng, edit target: Target, edit touched: [[Bool; 16]; 16]) {
  (left, top) = (rng.between(0, target.width - 1), rng.between(0, target.height - 1))
  (right, bottom) = (left + rng.between(1, 24), top + rng.between(1, 24))
  for row in top / 32..=min(bottom, target.height - 1) / 32 {
    for column in left / 32..=min(right, target.width - 1) / 32 { touched[row][column] = true }
  }

  has_scissor = rng.chance(0.5)
  var triangles = if has_scissor { backdrop(rng.float(), 1) } else { [] }
  for i in 0..rng.between(1, 8) {
    from = (F64(left) + F64(i + 1) / 8.0, F64(top) + 0.5)
    triangles.append(rectangle(from, (F64(right), F64(bottom)), 0.5 / F64(i + 1), u32(i + 2)))
  }

  _ = target.draw(triangles, if has_scissor { Scissor(left, top, right, bottom) } else { none })
}

test "a clear keeps memory only for the squares that the last frame touched" (seed: u64) {
  // This limit is never near. It's only there so that `memory_left` has an answer.
  tasks.isolated(limits: tasks.Limits { memory: 1 << 30 }, () => {
    var rng = random.new(seed)
    var target = Target(rng.between(1, 512), rng.between(1, 512), 0)
    when_new = memory_left()
    for _ in 0..8 {
      // A frame with no draws makes two clears in a row.
      var touched = [[false; 16]; 16]
      for _ in 0..rng.below(4) { draw_somewhere(edit rng, edit target, edit touched) }
      target.clear(u32(rng.below(2)))

      squares = touched.sum(row => row.count(is_touched => is_touched))
      expect when_new - memory_left() <= bytes_per_touched_square * squares

      // Without a later use, the whole target could be freed before it's measured.
      expect target.samples_at(0, 0) == [target.background; 8]
    }
  })
}
