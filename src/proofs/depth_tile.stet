// Why the planes that a tile stores give the depths of the triangles that were drawn.

part of depth_tile

pub proof fn depths_on_a_facet(facet: Facet, left: Int, top: Int) {
  claim every pixel in 0..tile_pixels {
    every k in 0..samples_per_pixel {
      depth_on(facet, left, top, pixel, k) == facet.plane().depth_in_tile(left, top, pixel, k)
    }
  }
}

pub proof fn a_stand_in_has_the_same_depth(
  stored: Facet?,
  drawn: Facet?,
  left: Int,
  top: Int,
  pixel: Int,
  k: Int,
) {
  require stands_for(stored, drawn), 0 <= pixel < tile_pixels, 0 <= k < samples_per_pixel

  claim depth_on(stored, left, top, pixel, k) == depth_on(drawn, left, top, pixel, k)

  if stored is some(plane) and drawn is some(facet) { coplanar_facets_have_one_plane(plane, facet) }
}
