// This file is only here for its proofs, and the package's users can't import it.

import ./multisample { Color, Fragment, Scissor, Target, Traffic, Triangle }

// `draw_shaded` is proved for the shaders that this package passes to it. A table can stand for any
// shader that doesn't panic, since a shader is pure and a draw has only so many fragments.
pub fn draw_with_any_shader(
  edit target: Target,
  triangles: [Triangle],
  colors: Map<Fragment, Color>,
  scissor: Scissor?,
) -> Traffic {
  target.draw_shaded(triangles, fragment => colors.get(fragment) else 0, scissor)
}
