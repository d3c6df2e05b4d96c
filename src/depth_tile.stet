// The four forms in which a tile's depths are stored.

part proofs/depth_tile

import ./depth { cleared_depth, cleared_depths }
import ./facet { Facet, a_facet_is_in_its_own_plane, coplanar_facets_have_one_plane, facet_bytes }
import ./grid {
  Mask, TileSamples, all_samples, full_tile_bytes, no_samples, samples_per_pixel, tile_pixels,
}
import ./outline { PixelCoordinate }

// An index of 0 says that a sample isn't drawn, so three bits can choose among seven planes.
const index_bits = 3
const max_planes = (1 << index_bits) - 1
const index_bytes = index_bits * tile_pixels

// From smallest to largest.
pub type DepthForm = cleared | single_plane | indexed | expanded

pub type DepthTile =
  | cleared
  | single_plane(Facet)
  | indexed(Box<Indexed>)
  | expanded(Box<TileSamples>)

// A sample whose index is n lies on `planes[n - 1]`.
pub type Indexed { indices: Indices, planes: List<Facet> }
  claim @planes.size <= max_planes

// Each mask has one bit of every sample's index, from the lowest bit to the highest.
type Indices { bits: [Mask; index_bits] = [no_samples; index_bits] }

spec fn Indices.of_sample(self, pixel: Int, k: Int) -> Int {
  Int(@bits[0].has(pixel, k)) + 2 * Int(@bits[1].has(pixel, k)) + 4 * Int(@bits[2].has(pixel, k))
}

inline fn Indices.samples_with(self, index: Int) -> Mask {
  proved require 0 <= index <= max_planes
  claim every pixel in 0..tile_pixels {
    every k in 0..samples_per_pixel { result.has(pixel, k) == (@of_sample(pixel, k) == index) }
  }

  var samples = all_samples
  for bit in 0..index_bits {
    invariant every pixel in 0..tile_pixels {
      every k in 0..samples_per_pixel {
        samples.has(pixel, k)
          == every done in 0..bit { @bits[done].has(pixel, k) == (((index >> done) & 1) != 0) }
      }
    }

    samples = if ((index >> bit) & 1) != 0 {
      samples.intersection(@bits[bit])
    } else {
      samples.without(@bits[bit])
    }
  }

  samples
}

inline fn Indices.set(edit self, samples: Mask, index: Int) {
  proved require 0 <= index <= max_planes
  claim every pixel in 0..tile_pixels {
    every k in 0..samples_per_pixel {
      @of_sample(pixel, k)
        == if samples.has(pixel, k) { index } else { (old self).of_sample(pixel, k) }
    }
  }

  for bit in 0..index_bits {
    @bits[bit] = if ((index >> bit) & 1) != 0 {
      @bits[bit].union(samples)
    } else {
      @bits[bit].without(samples)
    }
  }
}

// Some of a tile's samples, and the plane that they lie on.
pub data Layer { facet: Facet, samples: Mask }

pub spec fn are_apart(layers: [Layer]) -> Bool {
  every j, later in layers {
    every i in 0..j { layers[i].is_apart_from(later) }
  }
}

pub spec fn Layer.is_apart_from(self, other: Layer) -> Bool {
  every pixel in 0..tile_pixels {
    every k in 0..samples_per_pixel { not (@samples.has(pixel, k) and other.samples.has(pixel, k)) }
  }
}

// The facet of the layer that has sample k of a pixel.
pub spec fn facet_in(layers: [Layer], pixel: Int, k: Int) -> Facet? {
  claim if result is some(facet) {
    any layer in layers { layer.samples.has(pixel, k) and layer.facet == facet }
  } else {
    every layer in layers { not layer.samples.has(pixel, k) }
  }

  last = try layers.last()
  if last.samples.has(pixel, k) {
    last.facet
  } else {
    facet_in(layers[..layers.size - 1], pixel, k)
  }
}

// The depth of a sample that lies on this facet, or that isn't drawn if there's none.
pub spec fn depth_on(facet: Facet?, left: Int, top: Int, pixel: Int, k: Int) -> Int {
  opaque

  require 0 <= pixel < tile_pixels, 0 <= k < samples_per_pixel

  if facet is some(drawn) {
    drawn.plane().depth_in_tile(left, top, pixel, k)
  } else {
    cleared_depth
  }
}

// The plane that a tile stores for sample k of a pixel.
pub spec fn DepthTile.facet(self, pixel: Int, k: Int) -> Facet? {
  match self {
    :cleared | :expanded(_) => none
    :single_plane(facet) => facet
    :indexed(indexed) => indexed.planes.get(indexed.indices.of_sample(pixel, k) - 1)
  }
}

// The depth that the tile at (left, top) stores for sample k of a pixel.
pub spec fn DepthTile.depth(self, left: Int, top: Int, pixel: Int, k: Int) -> Int {
  require 0 <= pixel < tile_pixels, 0 <= k < samples_per_pixel

  if self is :expanded(depths) { return depths.value[pixel][k] }
  depth_on(@facet(pixel, k), left, top, pixel, k)
}

// Whether the tile has each visible sample on its layer's plane, and the others as not drawn.
pub spec fn DepthTile.holds(self, layers: [Layer], visible: Mask) -> Bool {
  self is not :expanded(_) and every pixel in 0..tile_pixels {
    every k in 0..samples_per_pixel {
      if visible.has(pixel, k) { stands_for(@facet(pixel, k), facet_in(layers, pixel, k)) }
    }
  }
}

pub spec fn stands_for(stored: Facet?, drawn: Facet?) -> Bool {
  if drawn is some(facet) {
    stored is some(plane) and plane.is_coplanar_with(facet)
  } else {
    stored is none
  }
}

pub spec fn is_shown(facet: Facet, layers: [Layer], visible: Mask) -> Bool {
  opaque

  any pixel in 0..tile_pixels {
    any k in 0..samples_per_pixel {
      visible.has(pixel, k) and facet_in(layers, pixel, k) == some(facet)
    }
  }
}

// Each of these has a visible sample, and no two are in the same plane.
pub spec fn are_different_planes(planes: [Facet], layers: [Layer], visible: Mask) -> Bool {
  every j, later in planes {
    is_shown(later, layers, visible) and every i in 0..j { not planes[i].is_coplanar_with(later) }
  }
}

pub spec fn have_over_seven_planes(layers: [Layer], visible: Mask) -> Bool {
  opaque

  any planes: List<Facet> {
    planes.size > 7 and are_different_planes(planes, layers, visible)
  }
}

// Whether a tile that holds these layers has no plane to spare, and no earlier form would do.
pub spec fn DepthTile.is_smallest_for(self, layers: [Layer], visible: Mask) -> Bool {
  is_full = every pixel in 0..tile_pixels {
    every k in 0..samples_per_pixel {
      not visible.has(pixel, k) or facet_in(layers, pixel, k) is not none
    }
  }

  match self {
    :cleared => true
    :single_plane(facet) => is_shown(facet, layers, visible)
    :indexed(indexed) => are_different_planes(indexed.planes, layers, visible)
      and (indexed.planes.size > 1 or indexed.planes.size == 1 and not is_full)
    :expanded(_) => false
  }
}

// Stores the visible samples in the first form that holds them, or returns none if they lie on too
// many planes. A sample that's in no layer isn't drawn.
pub fn DepthTile.pack(layers: [Layer], visible: Mask) -> DepthTile? {
  claim if result is some(tile) { tile.holds(layers, visible) }
  claim if are_apart(layers) {
    if result is some(tile) {
      tile.is_smallest_for(layers, visible)
    } else {
      have_over_seven_planes(layers, visible)
    }
  }

  var indices = Indices {}, planes = List<Facet>()
  for done, layer in layers {
    invariant planes.size <= max_planes
    invariant if are_apart(layers) { are_different_planes(planes, layers, visible) }
    invariant every pixel in 0..tile_pixels {
      every k in 0..samples_per_pixel {
        indices.of_sample(pixel, k) <= planes.size
          and if visible.has(pixel, k) {
            stands_for(
              planes.get(indices.of_sample(pixel, k) - 1),
              facet_in(layers[..done], pixel, k),
            )
          }
      }
    }

    proof a_facet_is_in_its_own_plane(layer.facet)
    samples = layer.samples.intersection(visible)
    if samples.is_empty() { continue }

    proof if are_apart(layers) { a_layer_is_shown(layers, done, visible) }
    position = planes.find_where(plane => plane.shares_plane_with(layer.facet)) else planes.size
    if position == planes.size { planes.push(layer.facet) }
    prove if are_apart(layers) { are_different_planes(planes, layers, visible) }
    proof if are_apart(layers) and planes.size > 7 {
      eight_planes_are_over_seven(planes, layers, visible)
    }

    if planes.size > max_planes { return none }
    indices.set(samples, position + 1)
  }

  prove layers[..layers.size] == layers
  if planes.is_empty() { return :cleared }
  if visible.without(indices.samples_with(1)).is_empty() { return :single_plane(planes[0]) }
  :indexed(Box.of(Indexed { indices, planes }))
}

// Returns a layer for each plane. An expanded tile has forgotten its planes, so it has none.
pub fn DepthTile.layers(self) -> List<Layer> {
  claim are_apart(result)
  claim every pixel in 0..tile_pixels {
    every k in 0..samples_per_pixel { facet_in(result, pixel, k) == @facet(pixel, k) }
  }

  match self {
    :cleared | :expanded(_) => []
    :single_plane(facet) => [Layer { facet, samples: all_samples }]
    :indexed(indexed) => List.filled_by(indexed.planes.size, i => {
      Layer { facet: indexed.planes[i], samples: indexed.indices.samples_with(i + 1) }
    })
  }
}

// Works out each sample's depth, for the tile that starts at the pixel (left, top).
pub fn DepthTile.unpack(self, left: PixelCoordinate, top: PixelCoordinate) -> TileSamples {
  claim every pixel in 0..tile_pixels {
    every k in 0..samples_per_pixel { result[pixel][k] == @depth(left, top, pixel, k) }
  }

  var depths = copy cleared_depths
  match self {
    :cleared => {}
    :single_plane(facet) => facet.plane().store(left, top, all_samples, edit depths)
    :indexed(indexed) => for i, facet in indexed.planes {
      invariant every pixel in 0..tile_pixels {
        every k in 0..samples_per_pixel {
          depths[pixel][k]
            == if indexed.indices.of_sample(pixel, k) <= i {
              @depth(left, top, pixel, k)
            } else {
              cleared_depth
            }
        }
      }

      facet.plane().store(left, top, indexed.indices.samples_with(i + 1), edit depths)
    }
    :expanded(stored) => depths = stored.value
  }

  depths
}

pub fn DepthTile.form(self) -> DepthForm {
  match self {
    :cleared => :cleared
    :single_plane(_) => :single_plane
    :indexed(_) => :indexed
    :expanded(_) => :expanded
  }
}

// The bytes that it takes to load or store this tile.
pub fn DepthTile.bytes(self) -> Int {
  // This is README.md's table of depth forms, so it spells out its numbers.
  claim match self {
    :cleared => result == 0
    :single_plane(_) => result == 36
    :indexed(indexed) => result == 48 + 36 * indexed.planes.size and indexed.planes.size <= 7
    :expanded(_) => result == 512
  }

  match self {
    :cleared => 0
    :single_plane(_) => facet_bytes
    :indexed(indexed) => index_bytes + facet_bytes * indexed.planes.size
    :expanded(_) => full_tile_bytes
  }
}
