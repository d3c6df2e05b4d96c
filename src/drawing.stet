// The steps of a draw: its triangles are prepared and sorted into squares, and those are drawn.

part of multisample

// Fewer triangles than this aren't worth waking another core for.
const min_parallel_triangles = 1024

fn prepare_all(triangles: [Triangle]) -> List<Prepared?> {
  claim result.size == triangles.size
  claim every i, triangle in triangles { identical(result[i], prepare(triangle)) }

  if triangles.size < min_parallel_triangles {
    triangles.map(prepare)
  } else {
    parallel.map(triangles, prepare)
  }
}

inline fn Target.draw_prepared(
  edit self,
  triangles: [Prepared?],
  reach: Rect,
  shade: pure fn(Fragment) -> Color,
) -> Traffic {
  proved require reach.is_within(@area())
  claim @is_drawn_from(old self, triangles, reach, shade)

  // The squares move into their jobs and back, so that a small draw doesn't visit the whole target.
  queues = @sort_into_squares(triangles, reach)
  spec sorted = queues
  var jobs = take_out(edit @squares, queues)
  run(edit jobs, triangles, reach, @background, shade)
  traffic = put_back(edit @squares, jobs)
  prove every number, each in @squares {
    if sorted.get(number) is some(queue) {
      each.is_drawn_from((old @squares)[number], triangles, queue, reach, @background, shade)
    } else {
      identical(each, (old @squares)[number])
    }
  }

  // No square has moved, so each sample is still found in the same one.
  prove every number, each in @squares { each.area == (old @squares)[number].area }
  proof each_sample_is_in_its_square(@width, @height, old @squares)
  traffic
}
