// Draws the squares that have a queue on several cores, with a job for each.

part of multisample

// Fewer jobs than this aren't worth waking another core for.
const jobs_per_batch = 4

// One square's share of a draw.
type Job { number: Int, square: Square, queue: List<Size>, traffic: Traffic = Traffic {} }

// Makes a job for each queue, and moves its square into it.
fn take_out(edit squares: [Square], take queues: Queues) -> List<Job> {
  claim squares.size == (old squares).size
  claim are_taken_from(result, old squares, squares, old queues)
  claim every number, _ in old queues {
    any job in result { job.number == number }
  }

  var jobs = List<Job>()
  for number, queue in take queues {
    invariant jobs.size <= (old queues).size,
      every i, job in jobs { job.number == (old queues).entry_list()[i].key }

    jobs.push(Job { number, queue, square: squares[number].move_out() })
  }

  jobs
}

inline fn run(
  edit jobs: [Job],
  triangles: [Prepared?],
  reach: Rect,
  background: Color,
  shade: pure fn(Fragment) -> Color,
) {
  claim every i, job in jobs {
    job.is_done((old jobs)[i], triangles, reach, background, shade)
  }

  jobs.parallel_chunks(jobs_per_batch, (start, edit batch) => {
    invariant every i, job in jobs {
      if i < start {
        job.is_done((old jobs)[i], triangles, reach, background, shade)
      } else {
        identical(job, (old jobs)[i])
      }
    }

    spec waiting = batch
    for position, edit job in batch {
      invariant every i, each in batch {
        if i < position {
          each.is_done(waiting[i], triangles, reach, background, shade)
        } else {
          identical(each, waiting[i])
        }
      }

      job.traffic = job.square.draw(triangles, job.queue, reach, background, shade)
    }
  })
}

// Returns each job's square to its place, and adds up their traffic.
fn put_back(edit squares: [Square], take jobs: List<Job>) -> Traffic {
  proved require jobs.all_distinct(job => job.number)
  claim every job in old jobs {
    0 <= job.number < squares.size and identical(squares[job.number], job.square)
  }

  claim every number, each in squares {
    identical(each, (old squares)[number]) or any other in old jobs { other.number == number }
  }

  var total = Traffic {}
  for position, job in take jobs {
    // The squares that are back stay there, since no two jobs have the same number.
    invariant every i in 0..position {
      0 <= (old jobs)[i].number < squares.size
        and identical(squares[(old jobs)[i].number], (old jobs)[i].square)
    }

    // The squares that have no job are left alone.
    invariant every number, each in squares {
      identical(each, (old squares)[number]) or any other in old jobs { other.number == number }
    }

    total.add(job.traffic)
    squares[job.number] = take job.square
  }

  total
}
