// A slow target that stores every sample separately. It shares no code or constant with the
// package, and works out each depth exactly, as a weighted mean of the corners'.

import multisample { DepthInfo, Fragment, Scissor, TileInfo, Traffic, Triangle, Vertex }

// Direct3D's standard 8x pattern, in 16ths of a pixel from the pixel's center.
const pattern = [(1, -3), (-1, 3), (5, 1), (-3, -5), (-5, 5), (-7, -1), (3, 7), (7, -7)]

// The two flags are about the latest draw.
type Sample {
  color: u32,
  depth: Int? = none,
  plane: Equation? = none,
  is_covered: Bool = false,
  is_painted: Bool = false,
}

type Corner { x: Int, y: Int, z: Int = 0 }

// The plane a x + b y + c z = d, in its lowest terms and with a positive c.
type Equation { a: Int, b: Int, c: Int, d: i128 }

// `expanded` has the first pixel of each tile whose depths are expanded.
pub type PlainTarget {
  width: Int,
  height: Int,
  background: u32,
  samples: List<Sample>,
  expanded: Set<(Int, Int)> = Set(),
}

pub fn PlainTarget.new(width: Int, height: Int, background: u32) -> PlainTarget {
  samples = List.filled(width * height * 8, Sample { color: background })
  PlainTarget { width, height, background, samples }
}

pub fn PlainTarget.draw(
  edit self,
  triangles: [Triangle],
  shade: fn(Fragment) -> u32,
  scissor: Scissor?,
) -> Traffic {
  for edit sample in @samples { (sample.is_covered, sample.is_painted) = (false, false) }
  before = copy self

  for number, triangle in triangles {
    corners = triangle.corners.map(snapped)
    plane = equation_of(corners)
    columns = pixels_near(corners.map(corner => corner.x), @width)
    for y in pixels_near(corners.map(corner => corner.y), @height) {
      for x in columns {
        if scissor is some(given) and not holds(given, x, y) { continue }
        for k, (dx, dy) in pattern {
          at = Corner { x: x * 256 + 128 + dx * 16, y: y * 256 + 128 + dy * 16 }
          depth = depth_at(corners, at) else continue
          edit sample = @samples[(y * @width + x) * 8 + k]
          sample.is_covered = true
          if sample.depth is some(stored) and stored <= depth { continue }
          color = shade(Fragment { triangle: number, color: triangle.color, x, y })
          sample = Sample { color, depth, plane, is_covered: true, is_painted: true }
        }
      }
    }
  }

  for pixels in @tiles() {
    if @samples_in(pixels).all(each => each.is_painted) { _ = @expanded.swap_remove(pixels[0]) }
    if @planes_in(pixels) > 7 { @expanded.add(pixels[0]) }
  }

  @traffic_since(before)
}

pub fn holds(scissor: Scissor, x: Int, y: Int) -> Bool {
  scissor.left <= x < scissor.right and scissor.top <= y < scissor.bottom
}

// This follows the rules for counting bytes in README.md.
fn PlainTarget.traffic_since(self, before: PlainTarget) -> Traffic {
  var traffic = Traffic {}
  for pixels in @tiles() {
    samples = @samples_in(pixels)
    old_size = if before.samples_in(pixels).any(each => each.depth is not none) { 512 } else { 0 }
    if samples.any(each => each.is_covered) {
      traffic.depth.read += before.depth_form(pixels).bytes
      traffic.uncompressed_depth.read += old_size
    }

    if not samples.any(each => each.is_painted) { continue }

    traffic.depth.written += @depth_form(pixels).bytes
    traffic.uncompressed_depth.written += 512
    traffic.color.written += @smallest_form(pixels).bytes
    traffic.uncompressed_color.written += 512
    if not samples.all(each => each.is_painted) {
      traffic.color.read += before.smallest_form(pixels).bytes
      traffic.uncompressed_color.read += old_size
    }
  }

  traffic
}

fn PlainTarget.samples_in(self, pixels: [(Int, Int)]) -> List<Sample> {
  pixels.flat_map(((x, y)) => @samples.chunk(y * @width + x, 8).list())
}

fn snapped(vertex: Vertex) -> Corner {
  Corner {
    x: nearest(vertex.x * 256.0),
    y: nearest(vertex.y * 256.0),
    z: nearest(vertex.z * 16_777_216.0),
  }
}

fn nearest(value: F64) -> Int {
  below = value.floor().to_int() else panic("not a number")
  if value >= F64(below) + 0.5 { below + 1 } else { below }
}

fn pixels_near(positions: [Int], size: Int) -> List<Int> {
  sorted = positions.sorted()
  (first, end) = (max(sorted[0] / 256 - 1, 0), min(sorted[2] / 256 + 2, size))
  List.filled_by(max(end - first, 0), i => first + i)
}

fn cross(a: Corner, b: Corner, c: Corner) -> Int {
  (a.x - c.x) * (b.y - c.y) - (a.y - c.y) * (b.x - c.x)
}

// Returns none if the triangle has no area.
fn equation_of(corners: [Corner]) -> Equation? {
  c = cross(corners[0], corners[1], corners[2])
  if c == 0 { return none }

  from_side = corners.map(corner => Corner { x: corner.y, y: corner.z })
  from_above = corners.map(corner => Corner { x: corner.z, y: corner.x })
  a = cross(from_side[0], from_side[1], from_side[2])
  b = cross(from_above[0], from_above[1], from_above[2])
  d = i128(a) * corners[0].x + i128(b) * corners[0].y + i128(c) * corners[0].z
  factor = a.gcd(b).gcd(c) * c.sign()
  Equation { a: a / factor, b: b / factor, c: c / factor, d: d / factor }
}

// Returns none if the sample isn't covered.
fn depth_at(corners: [Corner], at: Corner) -> Int? {
  area = cross(corners[0], corners[1], corners[2])
  if area == 0 { return none }

  var weighted: i128 = 0
  for i in 0..3 {
    (from, to) = (corners[(i + 1) % 3], corners[(i + 2) % 3])
    weight = cross(from, to, at)

    // A sample on an edge is treated as if it were a little to the right, or else a little lower.
    var side = weight
    if side == 0 { side = cross(from, to, Corner { x: at.x + 1, y: at.y }) }
    if side == 0 { side = cross(from, to, Corner { x: at.x, y: at.y + 1 }) }
    if side.sign() != area.sign() { return none }
    weighted += i128(weight) * corners[i].z
  }

  Int(weighted / area)
}

pub fn PlainTarget.samples_at(self, x: Int, y: Int) -> List<u32> {
  @samples_in([(x, y)]).map(sample => sample.color)
}

pub fn PlainTarget.depths_at(self, x: Int, y: Int) -> List<Int?> {
  @samples_in([(x, y)]).map(sample => sample.depth)
}

pub fn PlainTarget.average_at(self, x: Int, y: Int) -> u32 {
  colors = @samples_at(x, y)
  u32([1, 0x100, 0x1_0000, 0x100_0000].sum(place => {
    (colors.sum(color => Int(color) / place % 256) + 4) / 8 * place
  }))
}

// Lists the pixels of each tile.
fn PlainTarget.tiles(self) -> List<List<(Int, Int)>> {
  pixels = List.filled_by(@width * @height, i => (i % @width, i / @width))
  pixels.group_by(((x, y)) => (x / 4, y / 4)).values()
}

pub fn PlainTarget.smallest_forms(self) -> List<TileInfo> {
  @tiles().map(pixels => @smallest_form(pixels))
}

// This follows the table of forms in README.md.
fn PlainTarget.smallest_form(self, pixels: [(Int, Int)]) -> TileInfo {
  lists = pixels.map(((x, y)) => Set.of(@samples_at(x, y)).keys())
  colors = Set.of(lists.flatten()).keys()
  if colors == [@background] { return TileInfo { form: :cleared, bytes: 0 } }
  if colors.size == 1 { return TileInfo { form: :single_color, bytes: 4 } }
  if lists.any(list => list.size > 4) { return TileInfo { form: :expanded, bytes: 512 } }

  overhang = 16 - pixels.size
  TileInfo { form: :indexed, bytes: 32 + 4 * (lists.sum(list => list.size) + overhang) }
}

fn PlainTarget.planes_in(self, pixels: [(Int, Int)]) -> Int {
  Set.of(@samples_in(pixels).filter_map(sample => sample.plane)).size
}

pub fn PlainTarget.depth_forms(self) -> List<DepthInfo> {
  @tiles().map(pixels => @depth_form(pixels))
}

// This follows the table of depth forms in README.md.
fn PlainTarget.depth_form(self, pixels: [(Int, Int)]) -> DepthInfo {
  if @expanded.has(pixels[0]) { return DepthInfo { form: :expanded, bytes: 512 } }

  planes = @planes_in(pixels)
  is_full = @samples_in(pixels).all(each => each.depth is not none)
  if planes == 0 { return DepthInfo { form: :cleared, bytes: 0 } }
  if planes == 1 and is_full { return DepthInfo { form: :single_plane, bytes: 36 } }
  DepthInfo { form: :indexed, bytes: 48 + 36 * planes }
}
