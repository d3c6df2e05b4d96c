// Compares the most memory that a scene really takes with README.md's figure for it.

import multisample { Target, Traffic }
import unix { Process }
import /tests/checking { check }
import ./figure { figure_for }
import ./scene { Draw, Scene }

// The most memory that this process has held so far.
pub fn process_peak() -> Int {
  :ok(_, _, bytes) = Process.resource_usage() else panic("can't read the peak")
  bytes
}

pub fn check_figure(scene: Scene) { measure(scene).check_figure_is_safe() }

// Draws once on a new target, and checks that the figure is close as well as safe.
pub fn check_one_draw(width: Int, height: Int, take draw: Draw) -> Traffic {
  measured = measure(Scene { width, height, frames: [[draw]] })
  measured.check_figure_is_safe()
  check(measured.figure < 2 * measured.peak, "{measured.figure} is twice {measured.peak} or more")
  measured.traffic
}

data Measured { traffic: Traffic, peak: Int, figure: Int }

fn Measured.check_figure_is_safe(self) {
  check(@peak <= @figure, "the peak was {@peak} bytes, where README.md allows {@figure}")
}

fn measure(scene: Scene) -> Measured {
  traffic = play(scene)

  // README.md leaves out the caller's own triangles, which take 80 bytes each.
  triangles = scene.frames.sum(frame => frame.sum(draw => draw.triangles.size))
  peak = process_peak() - 80 * triangles

  // This draws the scene again and makes maps of it, so it has to come after the peak is read.
  figure = figure_for(scene)
  Measured { traffic, peak, figure }
}

// The target is freed when this returns, so it's never held beside the one in `figure_for`.
fn play(scene: Scene) -> Traffic {
  var target = Target(scene.width, scene.height, 0), traffic = Traffic {}
  for frame in scene.frames {
    target.clear(0)
    for draw in frame { traffic.add(draw.run(edit target)) }
  }

  traffic
}
