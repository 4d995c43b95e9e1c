// A grid together with what the rules pick for each of its cells, which edits keep up to date.

import ./grid { Edges, Grid, GridError }
import ./orientation { steps_to }
import ./rules { Pick, RuleSet, Winner }

// The winners are in the same order as the grid's cells.
pub type Tiling<Class: Owned + Key + Copy, Outcome: Owned + Equal + Copy> {
  rules: RuleSet<Class, Outcome>,
  pub readonly grid: Grid<Class>,
  pub readonly edges: Edges<Class>,
  winners: List<Winner>,
}

// Processes the whole grid.
pub fn Tiling.new(
  take rules: RuleSet<Class, Outcome>,
  take grid: Grid<Class>,
  take edges: Edges<Class>,
) -> Tiling<Class, Outcome> {
  winners = rules.winners(grid, edges)
  Tiling { rules, grid, edges, winners }
}

// Returns a cell's outcome and orientation, or none if no rule fits it.
pub fn Tiling.pick(self, x: Int, y: Int) -> read Pick<Outcome>? {
  require @grid.has(x, y)

  @rules.pick_of(@winners[@grid.index_of(x, y)])
}

// Returns every cell's pick, in reading order.
pub fn Tiling.picks(self) -> List<Pick<Outcome>?> {
  @winners.map(winner => copy @rules.pick_of(winner))
}

pub data Edit<Class: Owned + Key + Copy> { x: Int, y: Int, class: Class }

// A cell whose outcome or orientation is no longer what it was.
pub data Change<Outcome: Owned + Equal + Copy> {
  x: Int,
  y: Int,
  before: Pick<Outcome>?,
  after: Pick<Outcome>?,
}

// Makes one edit, as `update` does.
pub fn Tiling.set(edit self, x: Int, y: Int, class: Class) -> List<Change<Outcome>>
    fails GridError {
  @update([Edit { x, y, class }])
}

// Makes the edits in order, and returns the cells whose picks are different after all of them, in
// reading order. If an edit is outside the grid, it fails and makes none.
pub fn Tiling.update(edit self, edits: [Edit<Class>]) -> List<Change<Outcome>> fails GridError {
  if edits.first_where(e => not @grid.has(e.x, e.y)) is some(stray) {
    fail :outside(stray.x, stray.y)
  }

  stale = stale_cells(@grid, @edges, edits)
  for e in edits { @grid.set(e.x, e.y, e.class) }

  var changes = List<Change<Outcome>>()
  for index in stale {
    (x, y) = @grid.position_of(index)
    winner = @rules.winner(@grid.neighborhood(x, y, @edges))

    // The picks are compared, and not the winners, since two rules may give the same one.
    before = @rules.pick_of(@winners[index])
    after = @rules.pick_of(winner)
    if before != after { changes.push(Change { x, y, before, after }) }
    @winners[index] = winner
  }

  changes
}

// Returns the index of each cell that can see an edited one, once and in order. Under every edge
// policy, the cells that can see a cell are the ones that it can see.
fn stale_cells<Class: Owned + Key + Copy>(
  grid: Grid<Class>,
  edges: Edges<Class>,
  edits: [Edit<Class>],
) -> List<Size> {
  var stale = List<Size>()
  for e in edits {
    for place in 0..9 {
      (dx, dy) = steps_to(place)
      :line(x) = edges.left_right.reach(e.x, dx, grid.width) else continue
      :line(y) = edges.top_bottom.reach(e.y, dy, grid.height) else continue
      stale.push(grid.index_of(x, y))
    }
  }

  stale.sort_by_int(index => index)
  stale.dedup()
  stale
}
