// Making a target, clearing it, and asking it for a pixel.

import multisample { Target }
import sim
import tasks
import ./shapes { backdrop, black, blue, red, white }

test "a clear forgets colors and depths" {
  var target = Target(4, 4, black)
  _ = target.draw(backdrop(0.0, red))
  target.clear(white)
  expect target.samples_at(3, 3) == [white; 8]
  _ = target.draw(backdrop(1.0, blue))
  expect target.samples_at(3, 3) == [blue; 8]
}

test "a target can be cleared and drawn on for many frames" {
  var fresh = Target(36, 8, black), target = Target(36, 8, white)
  traffic = fresh.draw(backdrop(0.5, red))
  for _ in 0..300 {
    target.clear(black)
    expect target.draw(backdrop(0.5, red)) == traffic
  }

  expect target.resolve() == fresh.resolve()
}

test "asking for a pixel outside the target panics, for depths as for colors" {
  sim.allow_panics(2)
  (x, y) = each((-1, 0), (5, 0), (0, -1), (0, 3))
  expect tasks.isolated(() => Target(5, 3, black).samples_at(x, y)) fails tasks.StopReport { .. }
  expect tasks.isolated(() => Target(5, 3, black).depths_at(x, y)) fails tasks.StopReport { .. }
}
