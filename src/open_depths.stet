// A tile's depths while it's on chip. Each sample has its depth, for the depth test, and is in the
// layer of the triangle that won it, so that the tile can be packed again.

import ./depth_tile { DepthTile, Layer }
import ./grid { Mask, TileSamples, all_samples, no_samples, samples_per_pixel, tile_pixels }
import ./outline { PixelCoordinate }
import ./triangle { Prepared }

pub type OpenDepths {
  pub readonly left: PixelCoordinate,
  pub readonly top: PixelCoordinate,
  pub readonly samples: TileSamples,

  // No sample is in two of these. There's no limit of seven until the tile is packed, since a later
  // triangle may hide some of them.
  layers: List<Layer>,

  // The samples that still have a depth from an expanded tile, and so no known plane.
  forgotten: Mask,
}

pub inline fn OpenDepths.new(
  tile: DepthTile,
  left: PixelCoordinate,
  top: PixelCoordinate,
) -> OpenDepths {
  claim result.left == left, result.top == top
  claim every pixel in 0..tile_pixels {
    every k in 0..samples_per_pixel { result.samples[pixel][k] == tile.depth(left, top, pixel, k) }
  }

  OpenDepths {
    left,
    top,
    samples: tile.unpack(left, top),
    layers: tile.layers(),
    forgotten: if tile is :expanded(_) { all_samples } else { no_samples },
  }
}

// Returns the covered samples at which the triangle is strictly nearer, and gives it those.
pub inline fn OpenDepths.test_and_store(edit self, triangle: Prepared, covered: Mask) -> Mask {
  claim every pixel in 0..tile_pixels {
    every k in 0..samples_per_pixel {
      depth = triangle.plane.depth_in_tile(@left, @top, pixel, k)
      wins = covered.has(pixel, k) and depth < (old @samples)[pixel][k]
      result.has(pixel, k) == wins
        and @samples[pixel][k] == if wins { depth } else { (old @samples)[pixel][k] }
    }
  }

  won = triangle.plane.test_and_store(@left, @top, covered, edit @samples)
  if won.is_empty() { return won }

  for edit layer in @layers { layer.samples = layer.samples.without(won) }
  @layers.retain(layer => not layer.samples.is_empty())
  @layers.push(Layer { facet: triangle.facet, samples: won })
  @forgotten = @forgotten.without(won)
  won
}

// Stores the visible samples in the first form that holds them.
pub inline fn OpenDepths.pack(self, visible: Mask) -> DepthTile {
  claim every pixel in 0..tile_pixels {
    every k in 0..samples_per_pixel {
      if visible.has(pixel, k) { result.depth(@left, @top, pixel, k) == @samples[pixel][k] }
    }
  }

  if @forgotten.intersection(visible).is_empty()
      and DepthTile.pack(@layers, visible) is some(tile) {
    return tile
  }

  :expanded(Box.of(@samples))
}
