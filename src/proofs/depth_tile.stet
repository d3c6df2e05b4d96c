// Why the planes that a tile stores give the depths of the triangles that were drawn, and why
// they're the ones that count.

part of depth_tile

pub proof fn depths_on_a_facet(facet: Facet, left: Int, top: Int) {
  claim every pixel in 0..tile_pixels {
    every k in 0..samples_per_pixel {
      depth_on(facet, left, top, pixel, k) == facet.plane().depth_in_tile(left, top, pixel, k)
    }
  }
}

pub proof fn a_stand_in_has_the_same_depth(
  stored: Facet?,
  drawn: Facet?,
  left: Int,
  top: Int,
  pixel: Int,
  k: Int,
) {
  require stands_for(stored, drawn), 0 <= pixel < tile_pixels, 0 <= k < samples_per_pixel

  claim depth_on(stored, left, top, pixel, k) == depth_on(drawn, left, top, pixel, k)

  if stored is some(plane) and drawn is some(facet) { coplanar_facets_have_one_plane(plane, facet) }
}

proof fn a_layer_is_shown(layers: [Layer], i: Int, visible: Mask) {
  require are_apart(layers), 0 <= i < layers.size
  require not layers[i].samples.intersection(visible).is_empty()

  claim is_shown(layers[i].facet, layers, visible)

  prove every pixel in 0..tile_pixels {
    every k in 0..samples_per_pixel {
      if layers[i].samples.has(pixel, k) { facet_in(layers, pixel, k) == some(layers[i].facet) }
    }
  }
}

proof fn eight_planes_are_over_seven(planes: List<Facet>, layers: [Layer], visible: Mask) {
  require planes.size > 7, are_different_planes(planes, layers, visible)

  claim have_over_seven_planes(layers, visible)
}
