// Sorts a draw's triangles into the squares that they touch.

part of multisample

// The numbers of the triangles that touch each square, in the order they're to be drawn.
type Queues = Map<Int, List<Size>>

fn Target.sort_into_squares(self, triangles: [Prepared?], reach: Rect) -> Queues {
  proved require reach.is_within(@area())

  // The triangles that a queue leaves out would have changed nothing.
  claim every at: Sample {
    if reach.has(at.x, at.y) {
      nearest_of(triangles, queue_of(result, @width, at), at)
        == nearest_of(triangles, range_list(0, triangles.size), at)
    }
  }

  var queues = Queues()
  for number, each in triangles {
    invariant every at: Sample {
      if reach.has(at.x, at.y) {
        nearest_of(triangles, queue_of(queues, @width, at), at)
          == nearest_of(triangles, range_list(0, number), at)
      }
    }

    prepared = each else continue
    bounds = prepared.outline.bounds.intersection(reach)
    if not bounds.is_empty() {
      enqueue(edit queues, @width, prepared.outline, bounds, number)
    }
  }

  queues
}

// Adds a triangle's number to the queue of each square that it touches. `bounds` is the part of its
// bounds that the draw can reach.
inline fn enqueue(edit queues: Queues, width: Side, outline: Outline, bounds: Rect, number: Size) {
  proved require 0 <= bounds.left < bounds.right <= width,
    0 <= bounds.top < bounds.bottom <= max_coordinate
  claim every at: Sample {
    if at.x < width {
      is_queued_if_covered(old queues, queues, width, outline, bounds, number, at)
    }
  }

  // Most small triangles are wholly in one square, and sorting them is a good part of their time.
  if outline.bounds.is_within(square_area(width, max_coordinate, bounds.left, bounds.top)) {
    add_to_queue(edit queues, width, bounds.left, bounds.top, number)
    return
  }

  for row in bounds.top / square_side..bounds.bottom.ceil_div(square_side) {
    top = row * square_side
    touched = outline.trim(bounds.intersection(Rect { ..bounds, top, bottom: top + square_side }))
    if touched.is_empty() { continue }

    for column in touched.left / square_side..touched.right.ceil_div(square_side) {
      invariant every at: Sample {
        is_done =
          at.y / square_side < row or at.y / square_side == row and at.x / square_side < column
        if at.x < width {
          if is_done {
            is_queued_if_covered(old queues, queues, width, outline, bounds, number, at)
          } else {
            is_queued(old queues, queues, width, number, at, false)
          }
        }
      }

      add_to_queue(edit queues, width, column * square_side, top, number)
    }
  }
}

inline fn add_to_queue(edit queues: Queues, width: Side, x: Size, y: Size, number: Size) {
  proved require x < width
  claim every at: Sample {
    is_added = at.x / square_side == x / square_side and at.y / square_side == y / square_side
    if at.x < width { is_queued(old queues, queues, width, number, at, is_added) }
  }

  queues.get_or_insert(square_number(width, x, y), []).push(number)
}
