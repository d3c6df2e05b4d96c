// Shares a draw among the target's squares, which are drawn on several cores.

part of multisample

fn prepare_all(triangles: [Triangle]) -> List<Prepared?> {
  claim result.size == triangles.size
  claim every i, triangle in triangles { identical(result[i], prepare(triangle)) }

  if triangles.size < min_parallel_triangles {
    triangles.map(prepare)
  } else {
    parallel.map(triangles, prepare)
  }
}

inline fn Target.draw_prepared(
  edit self,
  triangles: [Prepared?],
  reach: Rect,
  shade: pure fn(Fragment) -> Color,
) -> Traffic {
  proved require reach.is_within(@area())
  claim @is_drawn_from(old self, triangles, reach, shade)

  // The squares move into their jobs and back, so that a small draw doesn't visit the whole target.
  queues = @sort_into_squares(triangles, reach)
  spec sorted = queues
  var jobs = take_out(edit @squares, queues)
  run(edit jobs, triangles, reach, @background, shade)
  traffic = put_back(edit @squares, jobs)
  prove every number, each in @squares {
    if sorted.get(number) is some(queue) {
      each.is_drawn_from((old @squares)[number], triangles, queue, reach, @background, shade)
    } else {
      identical(each, (old @squares)[number])
    }
  }

  // No square has moved, so each sample is still found in the same one.
  prove every number, each in @squares { each.area == (old @squares)[number].area }
  proof each_sample_is_in_its_square(@width, @height, old @squares)
  traffic
}

inline fn run(
  edit jobs: [Job],
  triangles: [Prepared?],
  reach: Rect,
  background: Color,
  shade: pure fn(Fragment) -> Color,
) {
  claim every i, job in jobs {
    job.is_done((old jobs)[i], triangles, reach, background, shade)
  }

  jobs.parallel_chunks(jobs_per_batch, (start, edit batch) => {
    invariant every i, job in jobs {
      if i < start {
        job.is_done((old jobs)[i], triangles, reach, background, shade)
      } else {
        identical(job, (old jobs)[i])
      }
    }

    spec waiting = batch
    for position, edit job in batch {
      invariant every i, each in batch {
        if i < position {
          each.is_done(waiting[i], triangles, reach, background, shade)
        } else {
          identical(each, waiting[i])
        }
      }

      job.traffic = job.square.draw(triangles, job.queue, reach, background, shade)
    }
  })
}

// Makes a job for each queue, and moves its square into it.
fn take_out(edit squares: [Square], take queues: Queues) -> List<Job> {
  claim squares.size == (old squares).size
  claim are_taken_from(result, old squares, squares, old queues)
  claim every number, _ in old queues {
    any job in result { job.number == number }
  }

  var jobs = List<Job>()
  for number, queue in take queues {
    invariant jobs.size <= (old queues).size,
      every i, job in jobs { job.number == (old queues).entry_list()[i].key }

    jobs.push(Job { number, queue, square: squares[number].move_out() })
  }

  jobs
}

// Returns each job's square to its place, and adds up their traffic.
fn put_back(edit squares: [Square], take jobs: List<Job>) -> Traffic {
  proved require jobs.all_distinct(job => job.number)
  claim every job in old jobs {
    0 <= job.number < squares.size and identical(squares[job.number], job.square)
  }

  claim every number, each in squares {
    identical(each, (old squares)[number]) or any other in old jobs { other.number == number }
  }

  var total = Traffic {}
  for position, job in take jobs {
    // The squares that are back stay there, since no two jobs have the same number.
    invariant every i in 0..position {
      0 <= (old jobs)[i].number < squares.size
        and identical(squares[(old jobs)[i].number], (old jobs)[i].square)
    }

    // The squares that have no job are left alone.
    invariant every number, each in squares {
      identical(each, (old squares)[number]) or any other in old jobs { other.number == number }
    }

    total.add(job.traffic)
    squares[job.number] = take job.square
  }

  total
}

// Less work than this isn't worth waking another core for.
const min_parallel_triangles = 1024
const jobs_per_batch = 4

// One square's share of a draw.
type Job { number: Int, square: Square, queue: List<Size>, traffic: Traffic = Traffic {} }

// The numbers of the triangles that touch each square, in the order they're to be drawn.
type Queues = Map<Int, List<Size>>

fn Target.sort_into_squares(self, triangles: [Prepared?], reach: Rect) -> Queues {
  proved require reach.is_within(@area())

  // The triangles that a queue leaves out would have changed nothing.
  claim every at: Sample {
    if reach.has(at.x, at.y) {
      nearest_of(triangles, queue_of(result, @width, at), at)
        == nearest_of(triangles, range_list(0, triangles.size), at)
    }
  }

  var queues = Queues()
  for number, each in triangles {
    invariant every at: Sample {
      if reach.has(at.x, at.y) {
        nearest_of(triangles, queue_of(queues, @width, at), at)
          == nearest_of(triangles, range_list(0, number), at)
      }
    }

    prepared = each else continue
    bounds = prepared.outline.bounds.intersection(reach)
    if not bounds.is_empty() {
      enqueue(edit queues, @width, prepared.outline, bounds, number)
    }
  }

  queues
}

// Adds a triangle's number to the queue of each square that it touches. `bounds` is the part of its
// bounds that the draw can reach.
inline fn enqueue(edit queues: Queues, width: Side, outline: Outline, bounds: Rect, number: Size) {
  proved require 0 <= bounds.left < bounds.right <= width,
    0 <= bounds.top < bounds.bottom <= max_coordinate
  claim every at: Sample {
    if at.x < width {
      is_queued_if_covered(old queues, queues, width, outline, bounds, number, at)
    }
  }

  // Most small triangles are wholly in one square, and sorting them is a good part of their time.
  if outline.bounds.is_within(square_area(width, max_coordinate, bounds.left, bounds.top)) {
    add_to_queue(edit queues, width, bounds.left, bounds.top, number)
    return
  }

  for row in bounds.top / square_side..bounds.bottom.ceil_div(square_side) {
    top = row * square_side
    touched = outline.trim(bounds.intersection(Rect { ..bounds, top, bottom: top + square_side }))
    if touched.is_empty() { continue }

    for column in touched.left / square_side..touched.right.ceil_div(square_side) {
      invariant every at: Sample {
        is_done =
          at.y / square_side < row or at.y / square_side == row and at.x / square_side < column
        if at.x < width {
          if is_done {
            is_queued_if_covered(old queues, queues, width, outline, bounds, number, at)
          } else {
            is_queued(old queues, queues, width, number, at, false)
          }
        }
      }

      add_to_queue(edit queues, width, column * square_side, top, number)
    }
  }
}

inline fn add_to_queue(edit queues: Queues, width: Side, x: Size, y: Size, number: Size) {
  proved require x < width
  claim every at: Sample {
    is_added = at.x / square_side == x / square_side and at.y / square_side == y / square_side
    if at.x < width { is_queued(old queues, queues, width, number, at, is_added) }
  }

  queues.get_or_insert(square_number(width, x, y), []).push(number)
}
