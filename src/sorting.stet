// Sorts a draw's triangles into the squares that they touch.

part of multisample

// The numbers of the triangles that touch each square, in the order they're to be drawn.
type Queues = Map<Int, List<Size>>

fn Target.sort_into_squares(self, triangles: [Prepared?], reach: Rect) -> Queues {
  proved require reach.is_within(@area())

  // The triangles that a queue leaves out would have changed nothing.
  claim every at: Sample {
    if reach.has(at.x, at.y) {
      nearest_of(triangles, queue_of(result, @width, at), at)
        == nearest_of(triangles, range_list(0, triangles.size), at)
    }
  }

  var queues = Queues()
  for number, each in triangles {
    invariant every at: Sample {
      if reach.has(at.x, at.y) {
        nearest_of(triangles, queue_of(queues, @width, at), at)
          == nearest_of(triangles, range_list(0, number), at)
      }
    }

    prepared = each else continue
    reachable = prepared.outline.bounds.intersection(reach)
    if not reachable.is_empty() {
      enqueue(edit queues, @width, prepared.outline, reachable, number)
    }
  }

  queues
}

// Adds a triangle's number to the queue of each square that it touches. `reachable` is the part of
// its bounding box that's in the target and the scissor.
inline fn enqueue(
  edit queues: Queues,
  width: Side,
  outline: Outline,
  reachable: Rect,
  number: Size,
) {
  proved require 0 <= reachable.left < reachable.right <= width,
    0 <= reachable.top < reachable.bottom <= max_coordinate
  claim every at: Sample {
    if at.x < width {
      is_queued_if_covered(old queues, queues, width, outline, reachable, number, at)
    }
  }

  // Most small triangles are wholly in one square, and sorting them is a good part of their time.
  if is_in_one_square(outline.bounds, width, reachable.left, reachable.top) {
    add_to_queue(edit queues, width, reachable.left, reachable.top, number)
    return
  }

  for row in reachable.top / square_side..reachable.bottom.ceil_div(square_side) {
    top = row * square_side
    in_row = reachable.intersection(Rect { ..reachable, top, bottom: top + square_side })
    touched = outline.trim(in_row)
    if touched.is_empty() { continue }

    for column in touched.left / square_side..touched.right.ceil_div(square_side) {
      invariant every at: Sample {
        is_done =
          at.y / square_side < row or at.y / square_side == row and at.x / square_side < column
        if at.x < width {
          if is_done {
            is_queued_if_covered(old queues, queues, width, outline, reachable, number, at)
          } else {
            is_queued(old queues, queues, width, number, at, false)
          }
        }
      }

      add_to_queue(edit queues, width, column * square_side, top, number)
    }
  }
}

// Whether the bounding box is wholly in the square that has the pixel (x, y).
inline fn is_in_one_square(bounds: Rect, width: Side, x: Size, y: Size) -> Bool {
  // Sorting has no other use for the target's height, so the greatest one stands in for it. A box
  // that hangs over the bottom border may then pass, which is safe, since it's in no other square.
  bounds.is_within(square_area(width, max_coordinate, x, y))
}

inline fn add_to_queue(edit queues: Queues, width: Side, x: Size, y: Size, number: Size) {
  proved require x < width
  claim every at: Sample {
    is_added = at.x / square_side == x / square_side and at.y / square_side == y / square_side
    if at.x < width { is_queued(old queues, queues, width, number, at, is_added) }
  }

  queues.get_or_insert(square_number(width, x, y), []).push(number)
}
