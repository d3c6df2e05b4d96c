// Shares a draw among the target's bins, which are drawn on several cores.

part of multisample

fn prepare_all(triangles: [Triangle]) -> List<Prepared?> {
  claim result.size == triangles.size
  claim every i, triangle in triangles { identical(result[i], prepare(triangle)) }

  if triangles.size < min_parallel_triangles {
    triangles.map(prepare)
  } else {
    parallel.map(triangles, prepare)
  }
}

inline fn Target.draw_prepared(
  edit self,
  triangles: [Prepared?],
  reach: Rect,
  shade: pure fn(Fragment) -> Color,
) -> Traffic {
  proved require reach.is_within(@area())
  claim @is_drawn_from(old self, triangles, reach, shade)

  // The bins move into their jobs and back, so that a small draw doesn't visit the whole target.
  queues = @sort_into_bins(triangles, reach)
  spec sorted = queues
  var jobs = take_out(edit @bins, queues)
  run(edit jobs, triangles, reach, @background, shade)
  traffic = put_back(edit @bins, jobs)
  prove every number, each in @bins {
    if sorted.get(number) is some(queue) {
      each.is_drawn_from((old @bins)[number], triangles, queue, reach, @background, shade)
    } else {
      identical(each, (old @bins)[number])
    }
  }

  // No bin has moved, so each sample is still found in the same one.
  prove every number, each in @bins { each.area == (old @bins)[number].area }
  proof each_sample_is_in_its_bin(@width, @height, old @bins)
  traffic
}

inline fn run(
  edit jobs: [Job],
  triangles: [Prepared?],
  reach: Rect,
  background: Color,
  shade: pure fn(Fragment) -> Color,
) {
  claim every i, job in jobs {
    job.is_done((old jobs)[i], triangles, reach, background, shade)
  }

  jobs.parallel_chunks(jobs_per_batch, (start, edit batch) => {
    invariant every i, job in jobs {
      if i < start {
        job.is_done((old jobs)[i], triangles, reach, background, shade)
      } else {
        identical(job, (old jobs)[i])
      }
    }

    spec waiting = batch
    for position, edit job in batch {
      invariant every i, each in batch {
        if i < position {
          each.is_done(waiting[i], triangles, reach, background, shade)
        } else {
          identical(each, waiting[i])
        }
      }

      job.traffic = job.bin.draw(triangles, job.queue, reach, background, shade)
    }
  })
}

// Makes a job for each queue, and moves its bin into it.
fn take_out(edit bins: [Bin], take queues: Queues) -> List<Job> {
  claim bins.size == (old bins).size
  claim are_taken_from(result, old bins, bins, old queues)
  claim every number, _ in old queues {
    any job in result { job.number == number }
  }

  var jobs = List<Job>()
  for number, queue in take queues {
    invariant jobs.size <= (old queues).size,
      every i, job in jobs { job.number == (old queues).entry_list()[i].key }

    jobs.push(Job { number, queue, bin: bins[number].move_out() })
  }

  jobs
}

// Returns each job's bin to its place, and adds up their traffic.
fn put_back(edit bins: [Bin], take jobs: List<Job>) -> Traffic {
  proved require jobs.all_distinct(job => job.number)
  claim every job in old jobs {
    0 <= job.number < bins.size and identical(bins[job.number], job.bin)
  }

  claim every number, each in bins {
    identical(each, (old bins)[number]) or any other in old jobs { other.number == number }
  }

  var total = Traffic {}
  for position, job in take jobs {
    // The bins that are back stay there, since no two jobs have the same number.
    invariant every i in 0..position {
      0 <= (old jobs)[i].number < bins.size
        and identical(bins[(old jobs)[i].number], (old jobs)[i].bin)
    }

    // The bins that have no job are left alone.
    invariant every number, each in bins {
      identical(each, (old bins)[number]) or any other in old jobs { other.number == number }
    }

    total.add(job.traffic)
    bins[job.number] = take job.bin
  }

  total
}

// Less work than this isn't worth waking another core for.
const min_parallel_triangles = 1024
const jobs_per_batch = 4

// One bin's share of a draw.
type Job { number: Int, bin: Bin, queue: List<Size>, traffic: Traffic = Traffic {} }

// The numbers of the triangles that touch each bin, in the order they're to be drawn.
type Queues = Map<Int, List<Size>>

fn Target.sort_into_bins(self, triangles: [Prepared?], reach: Rect) -> Queues {
  proved require reach.is_within(@area())

  // The triangles that a queue leaves out would have changed nothing.
  claim every at: Sample {
    if reach.has(at.x, at.y) {
      nearest_of(triangles, queue_of(result, @width, at), at)
        == nearest_of(triangles, range_list(0, triangles.size), at)
    }
  }

  var queues = Queues()
  for number, each in triangles {
    invariant every at: Sample {
      if reach.has(at.x, at.y) {
        nearest_of(triangles, queue_of(queues, @width, at), at)
          == nearest_of(triangles, range_list(0, number), at)
      }
    }

    prepared = each else continue
    bounds = prepared.outline.bounds.intersection(reach)
    if not bounds.is_empty() {
      enqueue(edit queues, @width, prepared.outline, bounds, number)
    }
  }

  queues
}

// Adds a triangle's number to the queue of each bin that it touches. `bounds` is the part of its
// bounds that the draw can reach.
inline fn enqueue(edit queues: Queues, width: Side, outline: Outline, bounds: Rect, number: Size) {
  proved require 0 <= bounds.left < bounds.right <= width,
    0 <= bounds.top < bounds.bottom <= max_coordinate
  claim every at: Sample {
    if at.x < width {
      is_queued_if_covered(old queues, queues, width, outline, bounds, number, at)
    }
  }

  // Most small triangles are wholly in one bin, and sorting them is a good part of their time.
  if outline.bounds.is_within(bin_area(width, max_coordinate, bounds.left, bounds.top)) {
    add_to_queue(edit queues, width, bounds.left, bounds.top, number)
    return
  }

  for row in bounds.top / bin_side..bounds.bottom.ceil_div(bin_side) {
    top = row * bin_side
    touched = outline.trim(bounds.intersection(Rect { ..bounds, top, bottom: top + bin_side }))
    if touched.is_empty() { continue }

    for column in touched.left / bin_side..touched.right.ceil_div(bin_side) {
      invariant every at: Sample {
        is_done = at.y / bin_side < row or at.y / bin_side == row and at.x / bin_side < column
        if at.x < width {
          if is_done {
            is_queued_if_covered(old queues, queues, width, outline, bounds, number, at)
          } else {
            is_queued(old queues, queues, width, number, at, false)
          }
        }
      }

      add_to_queue(edit queues, width, column * bin_side, top, number)
    }
  }
}

inline fn add_to_queue(edit queues: Queues, width: Side, x: Size, y: Size, number: Size) {
  proved require x < width
  claim every at: Sample {
    is_added = at.x / bin_side == x / bin_side and at.y / bin_side == y / bin_side
    if at.x < width { is_queued(old queues, queues, width, number, at, is_added) }
  }

  queues.get_or_insert(bin_number(width, x, y), []).push(number)
}
