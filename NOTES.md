# Notes

## Rules that must always hold
1. My picture is exactly the one I'd get with every sample stored separately. So are each sample's depth and color, whatever forms its tile has been through.
2. A tile expands only when its current form can't hold its contents. Its depths become expanded only when a draw leaves more than seven planes in it.
3. Triangles that share an edge never both claim a sample along it, and leave no crack between them.
4. Each sample shows the nearest triangle that covers it.
5. The bytes that a draw reports are those of the forms that it loaded and stored, for depths as for colors.
6. A draw that's refused changes nothing.
7. Between draws, only a tile whose depths are expanded keeps a depth for each sample.
8. Inside its scissor, a draw gives each sample the color and depth that it would with no scissor. Beyond it, no sample changes.
9. A shader is never asked about a pixel beyond the scissor.
10. A triangle takes time for its length and for what it covers in the target and the scissor, and never for the rest of its bounding box.
11. Memory doesn't build up from frame to frame. After a clear, a target holds no more than a new one, except for the squares that the frame just ended touched.

## Other rules
- x and y snap to the nearest 256th of a pixel, and z to the nearest 2^-24. Halves go up.
- A sample's depth is worked out exactly from the snapped corners, and rounded down to a multiple of 2^-24. Triangles tie if those rounded depths are equal.
- A triangle at z = 1 still shows on a cleared target.
- Back faces are drawn. A triangle with no area draws nothing, and isn't an error.
- Nothing is blended. Alpha is averaged like the other channels, with no gamma, and halves go up.
- Triangles that fold over a shared edge may both test a sample on it, so both draws read the tile's depths. The later one never paints it.
- A tile stays on chip for one draw, and nothing stays between draws. A draw has no cap on its memory.
- Single-color means one color for the whole tile. A shaded tile with one color in each pixel is indexed, with lists of one.
- Colors take their smallest form after every draw.
- A tile's depth form is independent of its color form. One that's drawn entirely in the background color has cleared colors, and keeps its depths.
- A drawn sample belongs to the plane of the triangle that won it. Triangles share a plane just if their snapped corners lie exactly in one, whatever their colors or draws. Giving the same depths in a tile isn't enough.
- When a draw that won a sample in a tile ends, the tile's depths take the first form that holds them. Only the planes that still have a sample there count.
- Expanded depths have forgotten their planes. They stay expanded until a clear, or until one draw wins all of the tile's samples.
- A draw reads a tile's depths in their old form if it covers a sample there, even if it wins them all. It writes them in their new form if it wins one.
- The uncompressed figures add up over a frame, and are no part of the total.
- Winning a sample counts as a write even if its color stays the same.
- Where a tile overhangs the target, the pixels outside never affect its forms. Where its colors are indexed, each costs one color.
- Pixels beyond a scissor are still part of their tile, unlike those past the target's border. They count toward its forms, and a draw that can't reach them hasn't won all of the tile's samples.
- A tile that a scissor cuts through has its colors read and counted if the draw wins a sample there, in the uncompressed figure too.
