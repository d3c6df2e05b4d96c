# multisample

A Stet package that shows what smooth edges cost in memory traffic. It draws depth-tested triangles at eight samples per pixel, stores only each pixel's distinct colors, and counts the bytes that each draw reads and writes.

Add it with `stet add DIR gfx/multisample`, where DIR is this folder.

```stet
import gfx/multisample { Target, Triangle, Vertex }

fn main() {
  var target = Target(48, 24, background: 0x000000ff)
  corners = [Vertex(1.0, 1.0, 0.5), Vertex(46.0, 6.0, 0.5), Vertex(9.0, 23.0, 0.5)]
  traffic = target.draw([Triangle { corners, color: 0xff8000ff }])

  Console.print("{traffic.color.written} bytes of color, not {traffic.uncompressed_color.written}")
  Console.print("a pixel on an edge is {target.resolve().at(5, 1).hex(8)}")
  Console.print("{target.tile_map()}")
}
```
```text
3240 bytes of color, not 23552
a pixel on an edge is 804000ff
+++++++.....
+oooooo+++++
++oooooo+++.
.+oooo+++...
.+o+++......
.+++........
```

The demo draws a larger scene, prints what each draw cost, and saves picture.bmp and tiles.bmp:

    stet build demo/main.stet -o tmp/demo && tmp/demo

## Calls

| Call | What it does |
|-|-|
| `Target(width, height, background)` | Makes a cleared target. Colors are 0xRRGGBBAA. |
| `draw(triangles)` | Draws them in order, and returns the `Traffic`. The nearer triangle wins a sample, and the earlier one wins a tie. |
| `draw_shaded(triangles, fragment => color)` | The same, with a color that you choose for each pixel from the fragment's `x`, `y`, `triangle` and `color`. |
| `clear(background)` | Clears colors and depths. |
| `resolve()` | Returns the averaged `Picture`, with `pixels` and `at(x, y)`. |
| `tile_map()` | Returns each tile's `form` and `bytes`, with `at(column, row)`, `count(form)` and `bytes()`. |
| `samples_at(x, y)` | Returns one pixel's eight colors. |

A vertex's x and y are in pixels from the top left, within ±32,768, and its z runs from 0 (near) to 1 (far). Triangles may hang over the target's border, but clipping to those ranges is up to you: any other vertex fails the whole draw with `BadVertex`. The 16.8 fixed-point positions, the sample pattern and the top-left rule are Direct3D's.

## Tile forms

A tile is 4 by 4 pixels. After each draw, it's in the first form that can hold its samples.

| Form | Map | Holds | Bytes |
|-|-|-|-|
| `cleared` | `.` | only the background | 0 |
| `single_color` | `o` | one color in the whole tile | 4 |
| `indexed` | `+` | a list of up to four colors for each pixel, and a 2-bit index for each sample | 32, and 4 for each listed color: 96 to 288 |
| `expanded` | `#` | anything | 512 |

## How bytes are counted

A draw works as a binning GPU does: it loads a whole tile at most once, and stores it at most once. To see the cost with no such cache, draw one triangle at a time. `Traffic` has three parts, each with `read` and `written`, and `add` sums the draws of a frame.

- `color`: a tile in which the draw wins a sample is written in its new form. It's first read in its old form, unless the draw won every sample.
- `depth`: a tile's 512 bytes are read if the draw covers a sample, and written if it wins one. Depths aren't compressed, but cleared ones cost nothing to read.
- `uncompressed_color`: what `color` would be if every tile that's been drawn on took 512 bytes.

The few bits that name a tile's form are taken to be on chip, so they aren't counted, and a clear is free. A resolve reads `tile_map().bytes()`.

## What's proved and what's tested

Proved, for every target and every call that returns:
- **Compression loses nothing.** A new or cleared target holds only its background, and a clear keeps its size. After a draw, each sample has the color and depth that it would have if every sample were stored separately. That covers sorting into bins, the vector rasterizer, the depth test, laying new samples over old ones, and packing.
- **A sample shows the nearest triangle that covers it,** by the rounded depths. The earlier one wins a tie, and a sample that's covered is never skipped.
- **Each pixel of a resolve is the average of that pixel's eight samples,** with each channel rounded to the nearest value.
- **Every tile is always in the smallest form that holds it.** `tile_map` gives that form, and its bytes are those in the table above. Pixels past the target's border count as copies of the tile's first sample.
- **Two triangles on opposite sides of a shared edge never claim the same sample,** however their corners are ordered. One of them claims each sample that's strictly inside their other four edges, so there's no crack. A triangle claims all that's strictly inside it, and nothing that's strictly outside.
- **A depth is the exact value, rounded down** to a multiple of 2^-24, and it's never outside the range of its corners' depths. Coplanar triangles always tie. Two that fold over a shared edge tie on that edge, so the later one never takes a sample there from the earlier.
- **A tile's load and store are priced by the rules above,** given which of its samples the draw won, and whether it had been drawn on. A tile's colors don't change unless it's counted as stored.
- **A draw is refused only if a vertex is out of range,** and always then. A refused draw leaves the target as it was.

Where those proofs stop:
- They're about corners once they're snapped, and they take the eight sample positions from the code.
- `draw_shaded` is proved with a shader that looks each fragment up in an arbitrary table (proved.stet), which stands for any shader that doesn't panic.
- They assume that Stet's parallel loops give a plain loop's result.

Only tested:
- The byte counts of a whole draw: that it opens each tile that it covers once and no others, knows which had been drawn on, and adds up their traffic.
- Snapping, the sample positions, and that it's the top-left rule which decides a sample on an edge.
- `BadVertex`'s fields and message, `Traffic`'s sums, and `TileMap`'s methods and text.
- That a thin triangle takes memory for its length, and not for its bounding box.

The main test compares samples, pictures, tile forms and byte counts with those of a plain target that stores every sample (tests/plain.tests), after each flat or shaded draw of random scenes. On real threads, test/full_size.stet checks that a full-HD mesh has no cracks or overlaps, and is the same when it's shaded, or drawn a triangle at a time.

Making a target of an allowed size, `clear` and `tile_map` are proved never to panic, unless memory runs out. That isn't proved of a draw or a resolve, whose indexes and overflow are checked at run time. Asking for a pixel outside the target panics, and so does a side that isn't from 1 to 32,768.

## Speed and memory

bench/main.stet times frames of 1920 by 1080. On four cores with AVX2:

| Frame | Drawing | Resolving |
|-|-|-|
| 100 large triangles | 19 ms | 1.5 ms |
| 50,000 medium triangles | 57 ms | 6 ms |
| 1,000,000 small triangles | 180 ms | 8 ms |
| 100,000 draws of one small triangle | 190 ms | 7 ms |

A side can be up to 32,768 pixels. A tile that's been drawn on takes 512 bytes besides its colors, and each square of 32 by 32 pixels that a triangle has touched takes under 5 KB. That's about 36 bytes a pixel where the picture is filled, and untouched squares take almost none. While a draw runs, each triangle also takes 8 to 16 bytes for each square that it touches. Filling and resolving 16,384 by 16,384 takes 6 seconds and 11 GB.
