// Making a target, clearing it, copying it, and asking it for a pixel.

import multisample { Target }
import sim
import tasks
import ./results { all_depths, has_only_color, maps, moved }
import ./shapes { backdrop, black, blue, fill, red, white }

test "making a target with a side that's out of range panics" {
  sim.allow_panics(1)
  (width, height) = each((0, 4), (4, -1), (32_769, 1))
  expect tasks.isolated(() => Target(width, height, 0).width) fails tasks.StopReport { .. }
}

test "a clear forgets colors and depths" {
  var target = Target(4, 4, black)
  _ = target.draw(backdrop(0.0, red))
  target.clear(white)
  expect target.samples_at(3, 3) == [white; 8]
  _ = target.draw(backdrop(1.0, blue))
  expect target.samples_at(3, 3) == [blue; 8]
}

test "only the latest clear's background counts as cleared" {
  var target = Target(4, 4, 0)
  _ = target.draw([fill(0.25, 7)])
  target.clear(7)
  target.clear(9)
  traffic = target.draw([fill(0.75, 7)])
  expect (traffic.color, traffic.depth) == (moved(0, 4), moved(0, 36))
  expect maps(target) == ("o", "o")
  expect has_only_color(target, 7)
}

test "a target can be cleared and drawn on for many frames" {
  var fresh = Target(36, 8, black), target = Target(36, 8, white)
  traffic = fresh.draw(backdrop(0.5, red))
  for _ in 0..300 {
    target.clear(black)
    expect target.draw(backdrop(0.5, red)) == traffic
  }

  expect target.resolve() == fresh.resolve()
}

test "a target and its copy don't change each other" {
  var first = Target(4, 4, 0)
  _ = first.draw([fill(0.5, 1)])
  var second = copy first
  _ = second.draw([fill(0.25, 2)])
  expect has_only_color(first, 1) and all_depths(first).all(depth => depth == 8_388_608)

  first.clear(0)
  expect has_only_color(first, 0)
  expect has_only_color(second, 2) and all_depths(second).all(depth => depth == 4_194_304)
}

test "asking for a pixel outside the target panics, for depths as for colors" {
  sim.allow_panics(2)
  (x, y) = each((-1, 0), (5, 0), (0, -1), (0, 3))
  expect tasks.isolated(() => Target(5, 3, black).samples_at(x, y)) fails tasks.StopReport { .. }
  expect tasks.isolated(() => Target(5, 3, black).depths_at(x, y)) fails tasks.StopReport { .. }
}
