// Picks an outcome for each cell of a grid, from three-by-three patterns of its neighbors.

pub module

import ./src/orientation

pub type QuarterTurns = orientation.QuarterTurns

pub type Orientation = orientation.Orientation
pub type Symmetry = orientation.Symmetry
