# multisample

This Stet package is for shader engineers who want to see what smooth edges cost in memory traffic. You give it triangles, and it draws them into a compressed image, much as a GPU does. You get back the picture, a map of how each part of it is stored, and the bytes that each draw read and wrote.

## Samples, tiles and squares

The image that you draw into is called a *target*. A *draw* is one call that gives it a list of triangles, and a *frame* is all the draws between two clears.

- A *sample* is one of eight points in a pixel, and has its own color and depth. A triangle *covers* the samples that are inside it, and *wins* those where it's nearer than what's there already. To *resolve* the target is to average each pixel's samples into a picture, which is what makes an edge look smooth.
- A *tile* is 4 by 4 pixels, and is what's compressed, read and written as a whole. Most of its 128 samples are usually alike, so it stores only each pixel's distinct colors, and the planes that its depths lie on. The way that it's stored at the moment is its *form*.
- A *square* is 32 by 32 pixels, or 8 by 8 tiles. The package divides its work and its memory by squares. They affect how long a draw takes and how much memory it needs, but never the picture or the bytes that are counted.

## A first program

In an empty folder, make a program and add this package to it. In place of `../multisample`, write the path of the folder that has this README.

```sh
stet new . tool empty
stet add ../multisample gfx/multisample
```

Replace src/main.stet with this, which draws one orange triangle on black:

```stet
import gfx/multisample { Target, Triangle, Vertex }

fn main() {
  var target = Target(48, 24, background: 0x000000ff)
  corners = [Vertex(1.0, 1.0, 0.5), Vertex(46.0, 6.0, 0.5), Vertex(9.0, 23.0, 0.5)]
  traffic = target.draw([Triangle { corners, color: 0xff8000ff }])

  Console.print("{traffic.color.written} bytes of color, not {traffic.uncompressed_color.written}")
  Console.print("a pixel on an edge is {target.resolve().at(5, 1).hex(8)}")
  Console.print("{target.tile_map()}")
}
```

Then `stet run` prints:

```text
3240 bytes of color, not 23552
a pixel on an edge is 804000ff
+++++++.....
+oooooo+++++
++oooooo+++.
.+oooo+++...
.+o+++......
.+++........
```

The first line says that the draw wrote 3,240 bytes of color, where an uncompressed target would have written 23,552. The second shows a pixel that's half orange and half black.

The rest is the map, which has a symbol for the form of each tile's colors. A `.` is a tile with only the background, and an `o` has one other color all over. A `+` has a short list of colors for each pixel, as a tile on an edge needs. There's also `#`, for a tile that's so crowded that it stores every sample, but one triangle doesn't cause that.

For a larger scene, run the demo from this package's folder. It prints what each draw cost and saves picture.bmp, with the maps of color and depth forms in tiles.bmp and depths.bmp.

```sh
stet build demo/main.stet -o tmp/demo && tmp/demo
```

## Calls

| Call | What it does |
|-|-|
| `Target(width, height, background)` | Makes a cleared target. Colors are 0xRRGGBBAA. |
| `draw(triangles)` | Draws them in order, and returns the bytes that moved, as a `Traffic`. The nearer triangle wins a sample, and the earlier one wins a tie. |
| `draw_shaded(triangles, fragment => color)` | Does the same, but your function, the *shader*, chooses the color for each pixel in which a triangle wins a sample. Its fragment has the pixel's `x` and `y`, the `triangle`'s number in the draw, and that triangle's `color`. |
| `draw(triangles, scissor)`, `draw_shaded(triangles, shader, scissor)` | Draws only inside a rectangle, which is called a `Scissor`. |
| `clear(background)` | Clears colors and depths, and frees the memory that the last frame didn't use. |
| `resolve()` | Returns the averaged `Picture`, with `pixels` and `at(x, y)`. |
| `tile_map()` | Returns the `form` and `bytes` of each tile's colors, with `at(column, row)`, `count(form)` and `bytes()`. |
| `depth_map()` | Returns the same for each tile's depths, as a `DepthMap` of `DepthInfo`, whose form is a `DepthForm`. |
| `samples_at(x, y)` | Returns one pixel's eight colors. |
| `depths_at(x, y)` | Returns their eight depths, in steps of 2^-24, with `none` for a sample that isn't drawn. |

A vertex's x and y are in pixels from the top left, within ±32,768, and its z runs from 0 (near) to 1 (far). Triangles may hang over the target's border, but clipping to those ranges is up to you: any other vertex fails the whole draw with `BadVertex`.

Before a triangle is drawn, its corners are *snapped*: x and y to a 256th of a pixel, and z to a multiple of 2^-24. A sample that's exactly on an edge is covered only if that's a top or a left edge. That rule, the precision of x and y, and the samples' positions are all Direct3D's.

## Tile forms

After each draw, a tile's colors are in the first of these forms that can hold them.

| Form | Map | Holds | Bytes |
|-|-|-|-|
| `cleared` | `.` | only the background | 0 |
| `single_color` | `o` | one color in the whole tile | 4 |
| `indexed` | `+` | a list of up to four colors for each pixel, and a 2-bit index for each sample | 32, and 4 for each listed color: 96 to 288 |
| `expanded` | `#` | anything | 512 |

Where a tile hangs over the target's border, the pixels outside never affect its form. If its colors are indexed, each of those pixels costs one color.

A tile's depths have a form of their own, which doesn't depend on that of its colors. A drawn sample belongs to the plane of the triangle that won it, and triangles whose snapped corners lie exactly in one plane share it, whatever their colors or draws. A plane is stored as three corners.

| Form | Map | Holds | Bytes |
|-|-|-|-|
| `cleared` | `.` | no drawn sample | 0 |
| `single_plane` | `o` | every sample drawn, all on one plane | 36 |
| `indexed` | `+` | up to seven planes, and a 3-bit index for each sample, which can also say "not drawn" | 48, and 36 for each plane: 84 to 300 |
| `expanded` | `#` | any depths | 512 |

When a draw that won a sample in a tile ends, the depths take the first form that holds them. A plane with no sample left doesn't count, and nor do pixels past the target's border. An expanded tile has forgotten its planes, so it stays expanded until a clear, or until one draw wins all of its samples.

## How bytes are counted

A draw works as a tile-based GPU does, and keeps a tile on the chip until it's done. So it reads a whole tile at most once, and writes it at most once. Nothing stays on the chip between draws. To see the cost with no such cache, draw one triangle at a time. `Traffic` has four parts, each with `read` and `written`. `add` sums the draws of a frame, and `total()` is what really moved, which is the first two.

- `color` counts the tiles' colors. A tile in which the draw wins a sample is written in its new form, even if no color changed. It's first read in its old form, unless the draw won every sample that the tile has in the target.
- `depth` counts their depths. Those are read in their old form if the draw covers a sample in the tile, even if it wins them all. They're written in their new form if it wins one.
- `uncompressed_color` and `uncompressed_depth` are what those two would be if every tile that's been drawn on took 512 bytes for each.

The few bits that name a tile's form are taken to be on chip, so they aren't counted, and a clear is free. A resolve reads `tile_map().bytes()`.

## Scissors

To draw into just a part of the target, or to see what one region of a scene costs, give the draw a `Scissor(left, top, right, bottom)`:

```stet
left_half = target.draw(triangles, scissor: Scissor(0, 0, 24, 24))
```

It holds the whole pixels with left ≤ x < right and top ≤ y < bottom, and lasts for that draw alone. No sample beyond it is covered, tested or shaded, and a tile beyond it costs nothing, in the uncompressed figures too. Nothing is shifted: vertices and a fragment's `x` and `y` are still measured from the target's top left, and triangles keep their numbers.

A scissor may hang over the target by any amount, or miss it. One with right ≤ left or bottom ≤ top holds no pixels. None of those is an error, but a vertex that's out of range still fails the whole draw, wherever the scissor is.

A tile that the scissor cuts through has to keep its other pixels. So if the draw wins a sample there, the tile's colors are read first, even if it wins all that it can reach. Sides that are multiples of 4 cut no tile.

## What's proved and what's tested

Stet's prover has shown that these hold for every target, and for every call that returns:
- **Compression loses nothing.** A new or cleared target holds only its background, and a clear keeps its size. After a draw, each sample has the color and depth that it would have if every sample were stored separately. That includes finding the samples that each triangle covers, comparing their depths, and compressing and reading back both colors and depths. `samples_at` and `depths_at` return those values.
- **A sample shows the nearest triangle that covers it,** by the rounded depths. The earlier one wins a tie, and a sample that's covered is never skipped.
- **A scissor keeps a draw inside it.** Inside it, each sample gets the color and depth that it would with no scissor. Beyond it, each keeps what it had, and the shader is never asked about a pixel.
- **Each pixel of a resolve is the average of that pixel's eight samples,** with each channel rounded to the nearest value.
- **Every tile's colors are always in the smallest form that holds them.** `tile_map` gives that form, and its bytes are those in the table above. Pixels past the target's border count as copies of the tile's first sample.
- **Two triangles on opposite sides of a shared edge never cover the same sample, and leave no crack between the edge's ends,** however their corners are ordered. A triangle covers all that's strictly inside it, and nothing that's strictly outside.
- **A depth is the exact value, rounded down** to a multiple of 2^-24, and it's never outside the range of its corners' depths. Triangles tie if their snapped corners lie in one plane. Two that fold over a shared edge tie on that edge, so the later one never takes a sample there from the earlier.
- **A draw is refused only if a vertex is out of range,** and always then. A refused draw leaves the target as it was.

These are proved of the step that stores one tile, but only tested of a whole draw:
- **A tile's depths take the first form that holds them,** at the table's price. They're expanded only if the tile shows more than seven planes, or was expanded already and the draw didn't win all of its samples.
- **A tile's bytes are counted by the rules above,** and it doesn't change unless it's counted as written.

The proofs have these limits:
- They're about corners once they're snapped. Snapping can move the triangles of one sloping surface onto slightly different planes. Then they may not tie, and their depths take more bytes.
- They cover any shader that doesn't panic, by letting an arbitrary table of colors stand in for it.
- The package calls a shader in one place, and it's proved that this never asks about a pixel beyond the scissor. That there's no other place isn't proved.
- They assume that Stet gives the same result on several cores as it would on one.

These are only tested:
- A whole draw reports the right bytes, with none for a tile beyond its scissor, and `depth_map` shows the right forms after it.
- A sample that's exactly on a corner, where several triangles of a mesh meet, goes to just one of them.
- Corners are snapped as described, the samples are in Direct3D's positions, and a sample on an edge goes to a top or a left one.
- `BadVertex` names the right corner, `Traffic` adds up correctly, and the two maps count and print their tiles correctly.
- A thin triangle takes time and memory for its length, and not for its bounding box. A draw takes no memory for the squares beyond its scissor, and compressed depths take less than a depth for each sample would.
- A clear keeps only the memory that's described below, and a program stays within the figures there.

The main test compares colors, depths, pictures, both kinds of form and byte counts with those of a plain target that stores every sample (tests/plain.tests), after each flat or shaded draw of random scenes, with scissors and without. On real threads, test/full_size.stet checks that a full-HD mesh has no cracks or overlaps, and is the same when it's shaded, drawn a triangle at a time, or drawn through four scissors. test/long_triangles.sh times long triangles on the largest target, and test/peak_memory.sh compares the memory figures with the real peaks of fixed and random scenes.

Making a target of an allowed size, `clear`, `tile_map` and `depth_map` are proved never to panic, unless memory runs out. That isn't proved of a draw, a resolve or `depths_at`, whose indexes and overflow are checked at run time. Asking for a pixel outside the target panics, and so does a side that isn't from 1 to 32,768.

To check all of this yourself, run `stet prove --thorough` and then `stet test --thorough --scripts` in this package's folder.

## Speed

bench/main.stet times frames of 1920 by 1080. These are the best of five runs on four cores with AVX2:

| Frame | Drawing | Resolving |
|-|-|-|
| 100 large triangles | 29 ms | 1.7 ms |
| 50,000 medium triangles | 107 ms | 7 ms |
| 1,000,000 small triangles | 341 ms | 9 ms |
| 100,000 draws of one small triangle | 300 ms | 9 ms |

Each draw unpacks the depths of every tile that it covers, so it pays to put many triangles in one draw.

A triangle takes time for its length, and for the squares that it touches in the target and the scissor. The rest of its bounding box costs nothing. On 32,768 by 32,768, 10,000 thin diagonals take about 10 s. As many level lines take 2.5 s, and as many huge triangles that miss the target take 0.2 s.

## Memory

A side can be up to 32,768 pixels. To get a figure that a program's peak doesn't exceed, add up these rows:

| For | Bytes |
|-|-|
| The program itself | 4,000,000, and 2,000,000 for each core |
| Each square of the target | 64 |
| Each square that a triangle has touched, in this frame or the one before | 7,500 |
| Each tile whose colors are `indexed` | its `bytes` in `tile_map()` |
| Each tile whose colors are `expanded` | 560 |
| Each tile whose depths are `indexed` | 450 |
| Each tile whose depths are `expanded` | 560 |
| Each triangle in a draw, even one that misses the target | 210 |
| Each square that each of a draw's triangles touches | 32 |
| Freed memory that's kept for reuse, if there's more than one draw | 50,000,000 |

- Only squares in the target and the scissor are touched. A triangle can touch one without covering a sample, which the maps don't show, so if in doubt, count every square as touched in the frame. One triangle touches at most area / 1,024 + (width + height) / 16 + 4 squares, and none outside its bounding box.
- The room that a tile leaves may only suit another of the same size. So in a frame of several draws, count a tile again after each draw that changes its `bytes`.
- Over several draws or frames, take each row at its largest.
- What you hold yourself is extra: 80 bytes for a `Triangle`, 4 for each pixel of a `Picture`, and about 9 for each tile of a map.

Here is that figure for three single draws, beside the peak that was measured on four cores. The figures are for an optimized native build on Linux.

| One draw | Figure | Measured |
|-|-|-|
| A shaded fill of 4,096 by 4,096, with every tile's colors indexed at 96 bytes | 237 MB | 186 MB |
| The same target, with five colors in every pixel and five planes in every tile | 1,337 MB | 1,162 MB |
| 5,000,000 triangles that miss a full-HD target | 1,062 MB | 1,002 MB |

A clear keeps the 7,500 bytes of each square that the frame just ended touched, ready for the next frame. It frees the other squares, and all that indexed and expanded tiles took. So after two clears in a row, a target holds no more than a new one.

For a sense of scale, this is what it takes to fill a large target with one plane of one color, which leaves no tile indexed or expanded:

| Target | Time | Memory |
|-|-|-|
| 8,192 by 8,192 | 0.4 s | 0.45 GB |
| 16,384 by 16,384, with a resolve | 1.7 s | 2.8 GB |
