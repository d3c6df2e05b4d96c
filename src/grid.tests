// The numbers of the pixels that a rectangle has in the tile at (4, 8).
fn pixels_inside(left: Int, top: Int, right: Int, bottom: Int) -> List<Int> {
  inside = Rect { left, top, right, bottom }.samples_in_tile(4, 8)
  List.filled_by(tile_pixels, pixel => pixel).filter(pixel => inside.of_pixel(pixel) == 0xff)
}

test "each side of a rectangle can cut a tile" {
  expect pixels_inside(4, 8, 8, 12).size == 16
  expect pixels_inside(7, 8, 8, 12) == [3, 7, 11, 15]
  expect pixels_inside(4, 11, 8, 12) == [12, 13, 14, 15]
  expect pixels_inside(4, 8, 5, 12) == [0, 4, 8, 12]
  expect pixels_inside(4, 8, 8, 9) == [0, 1, 2, 3]
  expect pixels_inside(5, 9, 7, 11) == [5, 6, 9, 10]
  expect pixels_inside(7, 8, 5, 12).is_empty()
}
