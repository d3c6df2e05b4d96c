// A render target with eight samples in each pixel, which stores only their distinct colors and
// counts the bytes that each draw moves.

pub module

import ./src/grid
import ./src/tile

pub type Color = grid.Color
pub type Form = tile.Form
