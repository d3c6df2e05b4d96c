// Why wrapping sums give a plane's value.

part of depth

proof fn values_add_up(plane: Plane, x: Size, y: Size, x_steps: Size, y_steps: Size) {
  claim plane.at_origin +% plane.change_over(x, y) == plane.value_at(x, y)
  claim plane.value_at(x, y) +% plane.change_over(x_steps, y_steps)
    == plane.value_at(x + x_steps, y + y_steps)
}

proof fn moving_to_a_pixel(plane: Plane, left: PixelCoordinate, top: PixelCoordinate, pixel: Int) {
  require 0 <= pixel < tile_pixels

  claim every k in 0..samples_per_pixel {
    plane.value_at(left * steps_per_pixel + sample_x[k], top * steps_per_pixel + sample_y[k])
        +% plane.change_over(
          pixel % tile_side * steps_per_pixel,
          pixel / tile_side * steps_per_pixel,
        )
      == plane.value_at(
        left * steps_per_pixel + x_in_tile(pixel, k),
        top * steps_per_pixel + y_in_tile(pixel, k),
      )
  } by {
    values_add_up(
      plane,
      left * steps_per_pixel + sample_x[k],
      top * steps_per_pixel + sample_y[k],
      pixel % tile_side * steps_per_pixel,
      pixel / tile_side * steps_per_pixel,
    )
  }
}
