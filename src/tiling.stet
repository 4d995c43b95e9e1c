// A grid together with what the rules pick for each of its cells.

import ./grid { Edges, Grid }
import ./rules { Pick, RuleSet, Winner }

// The winners are in the same order as the grid's cells.
pub type Tiling<Class: Key + Copy, Outcome: Owned + Equal + Copy> {
  rules: RuleSet<Class, Outcome>,
  pub readonly grid: Grid<Class>,
  pub readonly edges: Edges<Class>,
  winners: List<Winner>,
}

// Processes the whole grid.
pub fn Tiling.new(
  take rules: RuleSet<Class, Outcome>,
  take grid: Grid<Class>,
  take edges: Edges<Class>,
) -> Tiling<Class, Outcome> {
  winners = List.filled_by(grid.cells.size, index => {
    rules.winner(grid.neighborhood(index % grid.width, index / grid.width, edges))
  })

  Tiling { rules, grid, edges, winners }
}

// Returns a cell's outcome and orientation, or none if no rule fits it.
pub fn Tiling.pick(self, x: Int, y: Int) -> read Pick<Outcome>? {
  require @grid.has(x, y)

  @rules.pick_of(@winners[@grid.index_of(x, y)])
}

// Returns every cell's pick, in reading order.
pub fn Tiling.picks(self) -> List<Pick<Outcome>?> {
  @winners.map(winner => copy @rules.pick_of(winner))
}
