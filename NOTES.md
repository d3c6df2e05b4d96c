# Notes

## Rules that must always hold
1. The picture is exactly the one that storing every sample separately would give. So are each sample's depth and color, whatever forms its tile has been through, and each sample shows the nearest triangle that covers it.
2. A tile expands only when its current form can't hold its contents. Its depths become expanded only when a draw leaves more than seven planes in it, and between draws, only such a tile keeps a depth for each sample.
3. Triangles that share an edge never both claim a sample along it, and leave no crack between them. Two that fold over the edge may both test a sample on it, so both draws read the tile's depths, but the later one never paints it.
4. The bytes that a draw reports are those of the forms that it loaded and stored, for depths as for colors.
5. A draw that's refused changes nothing.
6. Inside its scissor, a draw gives each sample the color and depth that it would with no scissor. Beyond it, no sample changes, and a shader is never asked about a pixel.
7. A triangle takes time for its length and for what it covers in the target and the scissor, and never for the rest of its bounding box.
8. Memory doesn't build up from frame to frame. After a clear, a target holds no more than a new one, except for the squares that the frame just ended touched.

## Other rules
- When a vertex is snapped, x, y and z each go to the nearest step, and halves go up.
- A triangle at z = 1 still shows on a cleared target.
- Back faces are drawn. A triangle with no area draws nothing, and isn't an error.
- Nothing is blended. Alpha is averaged like the other channels, with no gamma, and halves go up.
- A draw has no cap on its memory.
- A tile that's drawn entirely in the background color has cleared colors, and keeps its depths.
- Two different planes count as two, even if they give every sample of a tile the same depth.
- Pixels beyond a scissor count toward their tile's forms, so a draw that can't reach them hasn't won all of the tile's samples. That goes for expanded depths and for the uncompressed figures too.
