// Picks an outcome for each cell of a grid, from three-by-three patterns of its neighbors.

pub module

import ./src/grid
import ./src/orientation
import ./src/pattern
import ./src/rules
import ./src/tiling

pub type QuarterTurns = orientation.QuarterTurns
pub type Orientation = orientation.Orientation
pub type Symmetry = orientation.Symmetry

pub type Want<Class: Key + Copy> = pattern.Want<Class>
pub type Legend<Class: Key + Copy> = pattern.Legend<Class>
pub type Neighborhood<Class: Key + Copy> = pattern.Neighborhood<Class>
pub type Pattern<Class: Key + Copy> = pattern.Pattern<Class>
pub type PatternError = pattern.PatternError

pub type Rule<Class: Key + Copy, Outcome: Owned + Equal + Copy> = rules.Rule<Class, Outcome>
pub type RuleSet<Class: Key + Copy, Outcome: Owned + Equal + Copy> = rules.RuleSet<Class, Outcome>
pub type Variant<Class: Key + Copy, Outcome: Owned + Equal + Copy> = rules.Variant<Class, Outcome>
pub type Pick<Outcome: Owned + Equal + Copy> = rules.Pick<Outcome>

pub type Grid<Class: Key + Copy> = grid.Grid<Class>
pub type GridError = grid.GridError
pub type Edge<Class: Key + Copy> = grid.Edge<Class>
pub type Edges<Class: Key + Copy> = grid.Edges<Class>

// Reads a picture that has a line for each row, and a character for each cell. Spaces are cells.
pub fn parse_grid(picture: Str) -> Grid<Char> fails GridError { grid.parse_grid(picture) }

pub type Tiling<Class: Key + Copy, Outcome: Owned + Equal + Copy> = tiling.Tiling<Class, Outcome>
