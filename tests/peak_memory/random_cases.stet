// Scenes that are made from a seed.

import multisample { Scissor, Triangle, Vertex }
import random { Rng }
import ./measuring { check_figure }
import ./scene { Draw, Scene }

// `most` limits both the frames and the draws in each. Any seeds would do.
pub table RandomCase | most: Int | seeds: [u64; 4] {
  random_draw        | 1         | [6, 8, 10, 12]
  random_frames      | 3         | [7, 9, 11, 13]
}

pub fn RandomCase.run(self, seed: u64) {
  var rng = random.new(seed)
  side = rng.between(500, 2500)
  frames = List.filled_by(rng.between(1, @most), _ => {
    List.filled_by(rng.between(1, @most), _ => any_draw(edit rng, side))
  })

  check_figure(Scene { width: side, height: side, frames })
}

// Specks, small, medium or huge triangles, or long lines.
fn any_draw(edit rng: Rng, side: Int) -> Draw {
  (most, reach, is_thin) = [
    (1_000_000, 1.0, false),
    (300_000, 8.0, false),
    (20_000, 60.0, false),
    (20, 4000.0, false),
    (10_000, 2000.0, true),
  ][rng.below(5)]

  count = rng.between(1, most)
  (left, top) = (rng.below(side / 2), rng.below(side / 2))
  Draw {
    triangles: List.filled_by(count, _ => any_triangle(edit rng, side, reach, is_thin)),
    scissor: if rng.chance(0.25) {
      Scissor(left, top, left + side / 2, top + side / 2)
    } else {
      none
    },
    is_shaded: rng.chance(0.5),
  }
}

// The corners are within `reach` of a point that may be a little way off the target.
fn any_triangle(edit rng: Rng, side: Int, reach: F64, is_thin: Bool) -> Triangle {
  (x, y) = (F64(rng.between(-100, side + 100)), F64(rng.between(-100, side + 100)))
  var corners = [Vertex(0.0, 0.0, 0.0); 3]
  for edit corner in corners {
    corner.x = x + reach * (2.0 * rng.float() - 1.0)
    corner.y = y + reach * (2.0 * rng.float() - 1.0)
    corner.z = rng.float()
  }

  if is_thin {
    corners[2] = Vertex(corners[1].x + 0.25, corners[1].y + 0.125, rng.float())
  }

  Triangle { corners, color: u32(rng.below(1 << 24)) }
}
