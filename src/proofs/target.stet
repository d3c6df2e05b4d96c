// How a target's pixels are shared among its squares, and a draw's triangles among their queues.

part of multisample

spec fn has_a_square_for_each_pixel(width: Side, height: Side, squares: [Square]) -> Bool {
  every y in 0..height {
    every x in 0..width {
      0 <= square_number(width, x, y) < squares.size
        and squares[square_number(width, x, y)].area == square_area(width, height, x, y)
    }
  }
}

spec fn queue_of(queues: Queues, width: Side, at: Sample) -> [Size] {
  queues.get(square_number(width, at.x, at.y)) else []
}

// The sample's queue has gained `number` if `is_added`, and otherwise it's as it was.
spec fn is_queued(
  before: Queues,
  after: Queues,
  width: Side,
  number: Size,
  at: Sample,
  is_added: Bool,
) -> Bool {
  queue_of(after, width, at)
    == if is_added { queue_of(before, width, at) + [number] } else { queue_of(before, width, at) }
}

// The sample's queue has gained `number`, or else it's as it was and the sample doesn't need it.
spec fn is_queued_if_covered(
  before: Queues,
  after: Queues,
  width: Side,
  outline: Outline,
  reachable: Rect,
  number: Size,
  at: Sample,
) -> Bool {
  is_queued(before, after, width, number, at, true)
    or is_queued(before, after, width, number, at, false)
      and not (reachable.has(at.x, at.y) and outline.covers_sample(at))
}

// Each job has its own square and that square's queue, and the squares with no queue are as they
// were.
spec fn are_taken_from(jobs: [Job], before: [Square], after: [Square], queues: Queues) -> Bool {
  after.size == before.size
    and jobs.all_distinct(job => job.number)
    and (every job in jobs {
      0 <= job.number < before.size
        and identical(job.square, before[job.number])
        and queues.get(job.number) == some(job.queue)
    })
    and every number, each in after {
      identical(each, before[number]) or any job in jobs { job.number == number }
    }
}

spec fn Job.is_done(
  self,
  before: Job,
  triangles: [Prepared?],
  reach: Rect,
  background: Color,
  shade: fn(Fragment) -> Color,
) -> Bool {
  @number == before.number
    and @square.is_drawn_from(before.square, triangles, before.queue, reach, background, shade)
}

proof fn each_sample_is_in_its_square(width: Side, height: Side, squares: [Square]) {
  require has_a_square_for_each_pixel(width, height, squares)

  claim every at: Sample {
    number = square_number(width, at.x, at.y)
    if at.x < width and at.y < height {
      0 <= number < squares.size and squares[number].area.has(at.x, at.y)
    }
  } by {
    if at.x < width and at.y < height {
      a_pixel_is_in_its_square(width, height, squares, at.x, at.y)
    }
  }
}

proof fn a_pixel_is_in_its_square(width: Side, height: Side, squares: [Square], x: Size, y: Size) {
  require has_a_square_for_each_pixel(width, height, squares), x < width, y < height

  spec number = square_number(width, x, y)
  claim 0 <= number < squares.size, squares[number].area == square_area(width, height, x, y)
  claim squares[number].area.has(x, y)
}

spec fn Target.average_at(self, x: Int, y: Int) -> Color {
  opaque

  if @area().has(x, y) {
    @squares[square_number(@width, x, y)].average_at(@background, x, y)
  } else {
    0
  }
}

proof fn a_square_has_its_own_pixels(target: Target, left: Size, top: Size) {
  require target.area().has(left, top), left % square_side == 0, top % square_side == 0

  spec found = target.squares[square_number(target.width, left, top)]
  claim every y in top..min(top + square_side, target.height) {
    every x in left..min(left + square_side, target.width) {
      target.average_at(x, y) == found.average_at(target.background, x, y)
    }
  }
}

proof fn a_band_is_whole_rows(width: Side, height: Side, start: Size, size: Size) {
  require start % (width * square_side) == 0, start < width * height
  require size <= width * square_side, start + size <= width * height

  spec top = start / width
  claim top % square_side == 0, top < height
  claim every i in 0..size { i / width < min(square_side, height - top) }
  claim every i in start..start + size {
    (i - start) % width == i % width and top + (i - start) / width == i / width
  }
}

proof fn every_pixel_has_its_average(target: Target, pixels: [Color]) {
  require pixels.size == target.width * target.height
  require every i, color in pixels {
    color == target.average_at(i % target.width, i / target.width)
  }

  claim every y in 0..target.height {
    every x in 0..target.width {
      pixels[y * target.width + x] == average(target.samples_at(x, y))
    }
  }
}
