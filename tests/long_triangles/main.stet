// Times long triangles on the largest target. It goes by CPU time, since other scripts may run
// beside this one.

import multisample { Scissor, Target, Traffic, Transfer, Triangle, Vertex }
import unix { Process }
import /tests/checking { check }

const largest = 32_768

fn cpu_time() -> Duration {
  :ok(user, system, _) = Process.resource_usage() else panic("can't read the CPU time")
  1us * (user + system)
}

fn copies(count: Int, corners: [(Int, Int); 3]) -> List<Triangle> {
  vertices = corners.map(((x, y)) => Vertex(F64(x), F64(y), 0.5))
  List.filled(count, Triangle { corners: [vertices[0], vertices[1], vertices[2]], color: 5 })
}

fn diagonals(count: Int, side: Int) -> List<Triangle> {
  copies(count, [(0, 0), (side, side), (side, side - 1)])
}

data Drawn { target: Target, traffic: Traffic, time: Duration }

fn draw(side: Int, triangles: [Triangle], scissor: Scissor? = none) -> Drawn {
  var target = Target(side, side, 0)
  start = cpu_time()
  traffic = target.draw(triangles, scissor)
  Drawn { target, traffic, time: cpu_time() - start }
}

fn Drawn.only_wrote(self, color: Int, depth: Int) -> Bool {
  @traffic.color == Transfer { written: color } and @traffic.depth == Transfer { written: depth }
}

// This goes by the median, since the machine's load can change between the two draws of a pair.
fn check_diagonals() {
  ratios = List.filled_by(5, _ => {
    long = draw(largest, diagonals(1000, largest))
    check(long.only_wrote(1_376_256, 1_032_192), "a long diagonal's bytes")
    short = draw(8192, diagonals(1000, 8192))
    check(short.only_wrote(344_064, 258_048), "a short diagonal's bytes")
    long.time.float_seconds() / short.time.float_seconds()
  })

  median = ratios.sorted_by(ratio => ratio)[2]
  check(median <= 6.0, "four times the length took {median.to_fixed(1)} times as long")
}

fn check_missing_the_target() {
  drawn = draw(largest, copies(10_000, [(-32_768, 32_000), (32_000, -32_768), (-32_768, -32_768)]))
  check(drawn.traffic == Traffic {}, "a triangle that misses the target moves nothing")
  check(drawn.time < 1s, "missing the target took {drawn.time}")
}

fn check_cutting_a_corner() {
  drawn = draw(largest, copies(10_000, [(-32_000, 32_008), (32_008, -32_000), (-32_768, -32_768)]))
  check(drawn.only_wrote(228, 204), "a corner's bytes")
  check(drawn.time < 1s, "cutting a corner took {drawn.time}")

  map = drawn.target.tile_map()
  check(map.at(0, 0).form == :single_color, "the first tile is covered")
  for next in [map.at(1, 0), map.at(0, 1)] {
    check(next.form == :indexed and next.bytes == 112, "the edge crosses the tiles beside it")
  }

  check(map.count(:cleared) == map.tiles.size - 3, "no other tile is drawn on")
}

fn check_missing_the_scissor() {
  drawn = draw(largest, diagonals(10_000, largest), Scissor(16_384, 0, 32_768, 16_000))
  check(drawn.traffic == Traffic {}, "a triangle that misses the scissor moves nothing")
  check(drawn.time < 1s, "missing the scissor took {drawn.time}")
}

fn main() {
  check_diagonals()
  check_missing_the_target()
  check_cutting_a_corner()
  check_missing_the_scissor()
}
