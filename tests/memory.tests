import multisample { Target, Triangle, Vertex }
import tasks

// Returns how many tiles were drawn on. The test fails if the target and the draw ever hold more
// than `bytes`.
fn draw_within(bytes: Int, width: Int, height: Int, triangles: [Triangle]) -> Int {
  tasks.isolated(limits: tasks.Limits { memory: bytes }, () => {
    var target = Target(width, height, 0)
    target.draw(triangles).depth.written / 512
  })
}

test "a thin diagonal takes no memory for the rest of the target" {
  corners = [Vertex(0.0, 0.0, 0.5), Vertex(4096.0, 4095.0, 0.5), Vertex(4095.0, 4096.0, 0.5)]
  expect draw_within(8 << 20, 4096, 4096, [Triangle { corners, color: 1 }]) >= 1024
}
