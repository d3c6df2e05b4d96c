// Times whole frames at 1920 by 1080, with triangles of several sizes.

import multisample { Target, Triangle, Vertex }
import random

const width = 1920
const height = 1080

// Each triangle's corners are anywhere in a square of `side` pixels.
fn scatter(count: Int, side: F64) -> List<Triangle> {
  var rng = random.new(1)
  List.filled_by(count, _ => {
    (x, y) = (rng.float() * F64(width) - side / 2.0, rng.float() * F64(height) - side / 2.0)
    var corners = [Vertex(0.0, 0.0, 0.0); 3]
    for edit corner in corners {
      corner = Vertex(x + rng.float() * side, y + rng.float() * side, rng.float())
    }

    Triangle { corners, color: u32.wrap(rng.next()) }
  })
}

fn time_frames(name: Str, triangles: [Triangle], per_draw: Int) {
  var target = Target(width, height, 0), drawing = 1h, resolving = 1h, checksum: u64 = 0
  for _ in 0..7 {
    start = Clock.monotonic()
    target.clear(0)
    for batch in triangles.chunks(per_draw) {
      // This leaves out how depths are compressed, so that it can be compared with older runs.
      traffic = target.draw(batch)
      checksum += u64(traffic.color.total() + traffic.uncompressed_depth.total())
    }

    drawn = Clock.monotonic()
    picture = target.resolve()
    (drawing, resolving) = (min(drawing, drawn - start), min(resolving, Clock.monotonic() - drawn))
    for color in picture.pixels { checksum = (checksum * 31 + color) % 0xffff_fffb }
  }

  Console.print("{name}: draw {drawing}, resolve {resolving}, checksum {checksum.hex(8)}")
}

fn main() {
  time_frames("100 large triangles", scatter(100, 2000.0), 100)
  time_frames("50,000 medium triangles", scatter(50_000, 50.0), 50_000)
  time_frames("1,000,000 small triangles", scatter(1_000_000, 6.0), 1_000_000)
  time_frames("100,000 draws of one small triangle", scatter(100_000, 6.0), 1)
}
