# Notes

## Open questions
- **What does "single-color" cover?** Here it's one color for the whole tile. A shaded tile with one color in each pixel is indexed, with lists of one.
- **What cache do the byte counts assume?** Here a tile stays on chip for a whole draw, as in a binning GPU, and nothing stays between draws. To count with no cache, draw one triangle at a time.
- **May a tile shrink before the next clear?** The spec only says when it may expand. Here it takes the smallest form after every draw.
- **May triangles that fold over a shared edge both test a sample on it?** Here they do, as on a GPU, since they're on the same side of it. They tie, so the later one never paints it, but its draw still reads the tile's depths. To rule that out, callers would have to say which triangles are neighbors.

## Rules that must always hold
1. My picture is exactly the one I'd get with every sample stored separately.
2. A tile expands only when its current form can't hold its contents.
3. Triangles that share an edge never both claim a sample along it, and leave no crack between them.
4. Each sample shows the nearest triangle that covers it.
5. The bytes that a draw reports are those of the tiles that it loaded and stored.
6. A draw that's refused changes nothing.

## Other rules
- x and y snap to the nearest 256th of a pixel, and z to the nearest 2^-24. Halves go up.
- A sample's depth is worked out exactly from the snapped corners, and rounded down to a multiple of 2^-24. Triangles tie if those rounded depths are equal.
- A triangle at z = 1 still shows on a cleared target.
- Back faces are drawn. A triangle with no area draws nothing, and isn't an error.
- Nothing is blended. Alpha is averaged like the other channels, with no gamma, and halves go up.
- A tile that's drawn entirely in the background color is cleared, and keeps its depths.
- Winning a sample counts as a write even if its color stays the same.
- Where a tile overhangs the target, the pixels outside never affect its form. In an indexed tile, each costs one color.
