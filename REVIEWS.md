# Reviews

## 2027-01-08, at 7dd6ea4
**No bug found.**

### What was tried
All of it was through optimized programs that import the package.
- 42,000 draws in 6,000 random scenes, against a new exact model of README.md's and NOTES.md's rules. Every sample's color and depth, every byte count and every refusal agreed. So did both maps and the picture, which were compared on the small targets. The scenes had flat and shaded draws, repeated and coplanar triangles, long slivers, crowded tiles, overhanging tiles, NaNs, windows far into targets of up to 32,768 squared, and scissors that were empty, cut tiles or ran to the ends of Int.
- A million tied triangles in one tile, and a million that each came nearer (0.2 s each). A full-HD fan of 20,000 triangles around one sample left no hole. Two triangles that fold over an edge tied on it.
- On 32,768 squared: a fill, both maps and a resolve (9 s, 11 GB), 200 thin diagonals (0.7 s), and 100,000 one-pixel scissors (0.1 s). 1,000 full-HD frames stayed within 19 MB.
- A shader that draws, a shader that panics, and copies of a target in eight tasks.
- README.md's example as a release, and the demo's three pictures.

### For the owner to decide
1. **A tile that a scissor cuts through has its colors read, though the ticket says it doesn't.** This is NOTES.md's open question. On 4 by 4 in one color, a nearer quad with the scissor (0, 0, 2, 4) reads 4 bytes of color and 512 uncompressed, where the ticket gives 0. README.md and NOTES.md both say what the program does, and the tile's other pixels do have to be kept.
2. **Snapping splits a sloping surface into many planes.** That follows the rules, but it can surprise a user in two ways.
   - Depth bytes can triple. A full-HD mesh of 6-pixel squares, all on z = 0.1 + x/3000 + y/7000, writes 15,132,468 bytes of depth and leaves 93% of its tiles indexed. One plane would write 4,665,600.
   - A later triangle on the same surface can win. On 4 by 4, draw (0, 0, 0), (100, 0, 1), (0, 100, 0), and then (0, 0, 0), (20, 0, 0.2), (0, 20, 0). Both are on z = x/100, but the second takes 4 of the 128 samples.
3. **README.md's memory figures leave out about 200 bytes for each triangle in a draw.** It gives only 8 to 16 bytes for each square that a triangle touches. A draw of 5,000,000 triangles that all miss the target takes 1 GB beyond the caller's own list.

## 2027-01-08, at 4a71e5e
**No bug found.** This review looked where the one above didn't: other builds, long frames, deadlines, and how time and memory grow.

### What was tried
- 13,212 draws against another new exact model, in runs of up to 200 on one target, with clears to new backgrounds between them. Tiles left the expanded depth form 724 times. Corners were on samples, at ±32,768, and one float either side of a snapping half. Some draws had 1,023 to 1,025 triangles, where preparing them goes parallel, and the shader read a captured texture. Every byte count agreed, and so did the samples, depths, maps and pictures, which were compared at every tenth draw and the last (samples and depths alone on 32,768 squared).
- The same draws gave the same output as a release of a program that used `stet add`, as plain and development builds, without AVX-512, on one core, as JavaScript and as WASI. Node 22 crashed partway through the WASI run. That seems to be Node's own fault, since the same module finishes with `--no-turbo-fast-api-calls`, or with another `fd_write`.
- 100,000 triangles through 1,080 one-row scissors gave the picture and both maps of one draw. Draws and resolves that ran past their task's deadline still gave the whole picture, and a CPU limit stopped a long draw on time.
- The ticket's "no slower", against e2fea0d. All four benchmark frames have the same checksums, and their times differ by no more than the noise.

### For the owner to decide
The three points above still stand. These are new, and none gives a wrong answer.
1. **A thin triangle takes time for its bounding box, though it takes memory only for its length.** That doesn't matter at full HD, where 10,000 diagonals take 0.7 s, but it does near the largest size. README.md doesn't mention it. All three of these are one draw on 32,768 squared:
   - 10,000 copies of (0, 0), (32768, 32768), (32768, 32767) take 86 s.
   - 10,000 copies of (-32768, 32000), (32000, -32768), (-32768, -32768) take 76 s, though they miss the target and move no bytes.
   - 16,000 diagonal hatch lines, a quarter of a pixel apart, take 123 s. Drawn through 32 scissors that follow them, they give the same bytes and maps in 35 s.
2. **README.md's memory figures leave out indexed and expanded colors.** It gives about 7 bytes a pixel, and adds only for depths. On 4,096 squared, a flat fill peaks at 124 MB, as it says. The same fill shaded by x takes 194 MB. With five colors in every pixel and five planes in every tile, it takes 1,135 MB, where README.md's figures allow at most about 570.
3. **A clear doesn't give memory back,** so a target keeps about 7 KB for every square that any frame has touched. On 16,384 squared, a frame that fills one 1,024-pixel scissor takes 24 MB. With a clear before each frame, 256 frames that move that scissor across the target take 1.7 GB. That is about the cost of filling the whole target once.
