// Why adding a layer leaves each of the other samples on the facet that it had.

part of open_depths

spec fn not_empty(layers: [Layer]) -> [Layer] {
  layers.filter(layer => not layer.samples.is_empty())
}

proof fn trimming_layers(before: [Layer], after: [Layer], newest: Layer) {
  require are_apart(before), after.size == before.size
  require every i, layer in after {
    layer.facet == before[i].facet and layer.samples == before[i].samples.without(newest.samples)
  }

  claim are_apart(after)
  claim every layer in after { layer.is_apart_from(newest) }
  claim every pixel in 0..tile_pixels {
    every k in 0..samples_per_pixel {
      newest.samples.has(pixel, k) or facet_in(after, pixel, k) == facet_in(before, pixel, k)
    }
  }

  if before.size > 0 {
    trimming_layers(before[..before.size - 1], after[..after.size - 1], newest)
  }
}

proof fn dropping_empty_layers(layers: [Layer]) {
  require are_apart(layers)

  claim are_apart(not_empty(layers))
  claim every pixel in 0..tile_pixels {
    every k in 0..samples_per_pixel {
      facet_in(not_empty(layers), pixel, k) == facet_in(layers, pixel, k)
    }
  }

  if layers.size > 0 { dropping_empty_layers(layers[..layers.size - 1]) }
}
