// A tile's depths while it's on chip. Each sample has its depth, for the depth test, and is in the
// layer of the triangle that won it, so that the tile can be packed again.

part proofs/open_depths

import ./depth_tile {
  DepthTile, Layer, a_stand_in_has_the_same_depth, are_apart, depth_on, depths_on_a_facet, facet_in,
  have_over_seven_planes,
}
import ./facet { Facet }
import ./grid { Mask, TileSamples, all_samples, no_samples, samples_per_pixel, tile_pixels }
import ./outline { PixelCoordinate }
import ./triangle { Prepared }

pub type OpenDepths {
  pub readonly samples: TileSamples,

  // No sample is in two of these. There's no limit of seven until the tile is packed, since a later
  // triangle may hide some of them.
  layers: List<Layer>,

  // The samples that still have a depth from an expanded tile, and so no known plane.
  forgotten: Mask,
}
  claim are_apart(@layers)

// Whether each sample whose plane is known has that plane's depth, in the tile at (left, top).
pub spec fn OpenDepths.are_on_their_planes(self, left: Int, top: Int) -> Bool {
  every pixel in 0..tile_pixels {
    every k in 0..samples_per_pixel {
      @forgotten.has(pixel, k)
        or @samples[pixel][k] == depth_on(facet_in(@layers, pixel, k), left, top, pixel, k)
    }
  }
}

// The facet that sample k of a pixel belongs to.
pub spec fn OpenDepths.facet(self, pixel: Int, k: Int) -> Facet? { facet_in(@layers, pixel, k) }

pub spec fn OpenDepths.is_forgotten(self, pixel: Int, k: Int) -> Bool { @forgotten.has(pixel, k) }

// README.md's rules for choosing a depth form.
pub spec fn OpenDepths.takes_form(self, tile: DepthTile, visible: Mask) -> Bool {
  opaque

  has_forgotten = any pixel in 0..tile_pixels {
    any k in 0..samples_per_pixel { visible.has(pixel, k) and @is_forgotten(pixel, k) }
  }

  if tile is :expanded(_) {
    has_forgotten or have_over_seven_planes(@layers, visible)
  } else {
    not has_forgotten and tile.holds(@layers, visible) and tile.is_smallest_for(@layers, visible)
  }
}

pub inline fn OpenDepths.new(
  left: PixelCoordinate,
  top: PixelCoordinate,
  tile: DepthTile,
) -> OpenDepths {
  claim result.are_on_their_planes(left, top)
  claim every pixel in 0..tile_pixels {
    every k in 0..samples_per_pixel { result.samples[pixel][k] == tile.depth(left, top, pixel, k) }
  }

  claim every pixel in 0..tile_pixels {
    every k in 0..samples_per_pixel {
      result.facet(pixel, k) == tile.facet(pixel, k)
        and result.is_forgotten(pixel, k) == (tile is :expanded(_))
    }
  }

  OpenDepths {
    samples: tile.unpack(left, top),
    layers: tile.layers(),
    forgotten: if tile is :expanded(_) { all_samples } else { no_samples },
  }
}

// Returns the covered samples at which the triangle is strictly nearer, and gives it those.
pub inline fn OpenDepths.test_and_store(
  edit self,
  left: PixelCoordinate,
  top: PixelCoordinate,
  triangle: Prepared,
  covered: Mask,
) -> Mask {
  claim if (old self).are_on_their_planes(left, top) { @are_on_their_planes(left, top) }
  claim every pixel in 0..tile_pixels {
    every k in 0..samples_per_pixel {
      depth = triangle.plane.depth_in_tile(left, top, pixel, k)
      wins = covered.has(pixel, k) and depth < (old @samples)[pixel][k]
      result.has(pixel, k) == wins
        and @samples[pixel][k] == if wins { depth } else { (old @samples)[pixel][k] }
    }
  }

  claim every pixel in 0..tile_pixels {
    every k in 0..samples_per_pixel {
      if result.has(pixel, k) {
        @facet(pixel, k) == some(triangle.facet) and not @is_forgotten(pixel, k)
      } else {
        @facet(pixel, k) == (old self).facet(pixel, k)
          and @is_forgotten(pixel, k) == (old self).is_forgotten(pixel, k)
      }
    }
  }

  won = triangle.plane.test_and_store(left, top, covered, edit @samples)
  if won.is_empty() { return won }

  // The depths that were just stored are those of the new layer's plane.
  proof depths_on_a_facet(triangle.facet, left, top)
  add_layer(edit @layers, Layer { facet: triangle.facet, samples: won })
  @forgotten = @forgotten.without(won)
  won
}

// Takes the new layer's samples from the others, and drops any that have none left.
inline fn add_layer(edit layers: List<Layer>, newest: Layer) {
  proved require are_apart(layers)
  claim are_apart(layers)
  claim every pixel in 0..tile_pixels {
    every k in 0..samples_per_pixel {
      facet_in(layers, pixel, k)
        == if newest.samples.has(pixel, k) {
          some(newest.facet)
        } else {
          facet_in(old layers, pixel, k)
        }
    }
  }

  for edit layer in layers { layer.samples = layer.samples.without(newest.samples) }
  spec trimmed = layers
  proof trimming_layers(old layers, trimmed, newest)
  layers.retain(layer => not layer.samples.is_empty())
  proof dropping_empty_layers(trimmed)
  prove layers == not_empty(trimmed)
  layers.push(newest)
}

// Stores the visible samples in the first form that holds them.
pub inline fn OpenDepths.pack(self, visible: Mask) -> DepthTile {
  claim @takes_form(result, visible)
  claim if result is :expanded(stored) { stored.value == @samples }

  if @forgotten.intersection(visible).is_empty()
      and DepthTile.pack(@layers, visible) is some(tile) {
    return tile
  }

  :expanded(Box.of(@samples))
}

// The tile that `pack` returns has every visible sample's depth, though it may only store planes.
pub proof fn packing_keeps_each_depth(
  depths: OpenDepths,
  tile: DepthTile,
  visible: Mask,
  left: Int,
  top: Int,
) {
  require depths.are_on_their_planes(left, top), depths.takes_form(tile, visible)
  require if tile is :expanded(stored) { stored.value == depths.samples }

  claim every pixel in 0..tile_pixels {
    every k in 0..samples_per_pixel {
      if visible.has(pixel, k) { tile.depth(left, top, pixel, k) == depths.samples[pixel][k] }
    }
  } by {
    if tile is not :expanded(_) {
      a_stand_in_has_the_same_depth(
        tile.facet(pixel, k),
        depths.facet(pixel, k),
        left,
        top,
        pixel,
        k,
      )
    }
  }
}
