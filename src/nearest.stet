// Which triangle a sample should show. This is only for claims, and knows nothing of tiles or
// squares.

import ./grid { Color, Sample }
import ./triangle { Fragment, Prepared }

// A triangle that covers a sample, and its depth there.
pub spec data Hit { triangle: Size, color: Color, depth: Int }

pub spec fn Hit.fragment(self, at: Sample) -> Fragment {
  Fragment { triangle: @triangle, color: @color, x: at.x, y: at.y }
}

pub spec fn depth_of(triangle: Prepared, at: Sample) -> Int {
  triangle.plane.depth_at(at.x_in_steps(), at.y_in_steps())
}

pub spec fn hit(triangles: [Prepared?], number: Int, at: Sample) -> Hit? {
  if not (0 <= number < triangles.size and number < 1 << 56) { return none }
  triangle = try triangles[number]
  if not triangle.outline.covers_sample(at) { return none }
  Hit { triangle: number, color: triangle.color, depth: depth_of(triangle, at) }
}

pub spec fn nearer(earlier: Hit?, later: Hit?) -> Hit? {
  first = earlier else return later
  if later is some(second) and second.depth < first.depth { later } else { earlier }
}

// The nearest of the triangles with these numbers, or the first of those that tie.
pub spec fn nearest_of(triangles: [Prepared?], numbers: [Int], at: Sample) -> Hit? {
  last = numbers.last() else return none
  nearer(nearest_of(triangles, numbers[..numbers.size - 1], at), hit(triangles, last, at))
}

// A sample is never left out if a triangle covers it, and never shows one that's behind another.
pub proof fn nothing_is_in_front_of_the_nearest(triangles: [Prepared?], count: Size, at: Sample) {
  spec nearest = nearest_of(triangles, range_list(0, count), at)
  claim if nearest is some(shown) {
    shown.triangle < count and hit(triangles, shown.triangle, at) == nearest
  }

  claim every number in 0..count {
    if hit(triangles, number, at) is some(other) {
      nearest is some(shown)
        and (shown.depth < other.depth or shown.depth == other.depth and shown.triangle <= number)
    }
  }

  if count > 0 { nothing_is_in_front_of_the_nearest(triangles, count - 1, at) }
}

// What a sample would hold if each were stored separately.
pub spec data Stored { color: Color, depth: Int }

// A sample is shaded by a draw's nearest triangle, if that's strictly nearer than what it had.
pub spec fn Stored.after_draw(
  self,
  nearest: Hit?,
  at: Sample,
  shade: fn(Fragment) -> Color,
) -> Stored {
  if nearest is some(won) and won.depth < @depth {
    Stored { color: shade(won.fragment(at)), depth: won.depth }
  } else {
    self
  }
}
