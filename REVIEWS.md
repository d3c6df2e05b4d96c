# Reviews

## 2027-01-08, at 7dd6ea4
**No bug found.**

### What was tried
All of it was through optimized programs that import the package.
- 42,000 draws in 6,000 random scenes, against a new exact model of README.md's and NOTES.md's rules. Every sample's color and depth, every byte count and every refusal agreed. So did both maps and the picture, which were compared on the small targets. The scenes had flat and shaded draws, repeated and coplanar triangles, long slivers, crowded tiles, overhanging tiles, NaNs, windows far into targets of up to 32,768 squared, and scissors that were empty, cut tiles or ran to the ends of Int.
- A million tied triangles in one tile, and a million that each came nearer (0.2 s each). A full-HD fan of 20,000 triangles around one sample left no hole. Two triangles that fold over an edge tied on it.
- On 32,768 squared: a fill, both maps and a resolve (9 s, 11 GB), 200 thin diagonals (0.7 s), and 100,000 one-pixel scissors (0.1 s). 1,000 full-HD frames stayed within 19 MB.
- A shader that draws, a shader that panics, and copies of a target in eight tasks.
- README.md's example as a release, and the demo's three pictures.

### For the owner to decide
1. **A tile that a scissor cuts through has its colors read, though the ticket says it doesn't.** This is NOTES.md's open question. On 4 by 4 in one color, a nearer quad with the scissor (0, 0, 2, 4) reads 4 bytes of color and 512 uncompressed, where the ticket gives 0. README.md and NOTES.md both say what the program does, and the tile's other pixels do have to be kept.
2. **Snapping splits a sloping surface into many planes.** That follows the rules, but it can surprise a user in two ways.
   - Depth bytes can triple. A full-HD mesh of 6-pixel squares, all on z = 0.1 + x/3000 + y/7000, writes 15,132,468 bytes of depth and leaves 93% of its tiles indexed. One plane would write 4,665,600.
   - A later triangle on the same surface can win. On 4 by 4, draw (0, 0, 0), (100, 0, 1), (0, 100, 0), and then (0, 0, 0), (20, 0, 0.2), (0, 20, 0). Both are on z = x/100, but the second takes 4 of the 128 samples.
3. **README.md's memory figures leave out about 200 bytes for each triangle in a draw.** It gives only 8 to 16 bytes for each square that a triangle touches. A draw of 5,000,000 triangles that all miss the target takes 1 GB beyond the caller's own list.
