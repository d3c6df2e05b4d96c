// The draws that a case makes.

import multisample { Scissor, Target, Traffic, Triangle }

pub data Draw { triangles: List<Triangle>, scissor: Scissor? = none, is_shaded: Bool = false }

// The target is cleared before each frame.
pub data Scene { width: Int, height: Int, frames: List<List<Draw>> }

pub fn Draw.run(self, edit target: Target) -> Traffic {
  if @is_shaded {
    target.draw_shaded(@triangles, at => at.color + u32(at.x), @scissor)
  } else {
    target.draw(@triangles, @scissor)
  }
}
