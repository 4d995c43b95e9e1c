// Picks an outcome for each cell of a grid, from three-by-three patterns of its neighbors.

pub module

import ./src/grid
import ./src/orientation
import ./src/pattern
import ./src/check/report
import ./src/rules
import ./src/tiling

// `stet doc` only follows an alias that's on one line, so some of these shorten Outcome to Out.

pub type QuarterTurns = orientation.QuarterTurns
pub type Orientation = orientation.Orientation
pub type Symmetry = orientation.Symmetry

pub type Want<Class: Owned + Key + Copy> = pattern.Want<Class>
pub type Legend<Class: Owned + Key + Copy> = pattern.Legend<Class>
pub type Neighborhood<Class: Owned + Key + Copy> = pattern.Neighborhood<Class>
pub type Pattern<Class: Owned + Key + Copy> = pattern.Pattern<Class>
pub type PatternError = pattern.PatternError

pub type Rule<Class: Owned + Key + Copy, Outcome: Owned + Equal + Copy> = rules.Rule<Class, Outcome>
pub type RuleSet<Class: Owned + Key + Copy, Out: Owned + Equal + Copy> = rules.RuleSet<Class, Out>
pub type Variant<Class: Owned + Key + Copy, Out: Owned + Equal + Copy> = rules.Variant<Class, Out>
pub type Pick<Outcome: Owned + Equal + Copy> = rules.Pick<Outcome>

pub type Report<Class: Owned + Key + Copy> = report.Report<Class>
pub type IdleRule = report.IdleRule
pub type Tie<Class: Owned + Key + Copy> = report.Tie<Class>
pub type CheckError = report.CheckError

pub type Grid<Class: Owned + Key + Copy> = grid.Grid<Class>
pub type GridError = grid.GridError
pub type Edge<Class: Owned + Key + Copy> = grid.Edge<Class>
pub type Edges<Class: Owned + Key + Copy> = grid.Edges<Class>

// Reads a picture that has a line for each row, and a character for each cell. Spaces are cells.
// A cell is one code point, so a character that's made of several, such as a flag, is refused. So
// is an invisible one, such as a tab or a zero-width space.
pub fn parse_grid(picture: Str) -> Grid<Char> fails GridError {
  claim same as grid.parse_grid

  grid.parse_grid(picture)
}

pub type Tiling<Class: Owned + Key + Copy, Out: Owned + Equal + Copy> = tiling.Tiling<Class, Out>
pub type Edit<Class: Owned + Key + Copy> = tiling.Edit<Class>
pub type Change<Outcome: Owned + Equal + Copy> = tiling.Change<Outcome>
