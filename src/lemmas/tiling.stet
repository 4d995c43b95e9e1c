// The lemmas that tiling.stet's proofs use.

part of tiling

proof fn far_cells_see_no_edit<Class: Owned + Key + Copy>(
  grid: Grid<Class>,
  before: Grid<Class>,
  edges: Edges<Class>,
  edits: [Edit<Class>],
  x: Int,
  y: Int,
) {
  require is_edited(grid, before, edits) and grid.has(x, y)
  claim if every e in edits { not is_near(grid, edges, e, x, y) } {
    grid.neighborhood(x, y, edges) == before.neighborhood(x, y, edges)
  }
}

proof fn inner_cells_see_no_refill<Class: Owned + Key + Copy>(
  grid: Grid<Class>,
  edges: Edges<Class>,
  before: Edges<Class>,
  old_class: Class,
  new_class: Class,
  x: Int,
  y: Int,
) {
  require are_refilled(edges, before, old_class, new_class) and grid.has(x, y)
  claim if not is_beside_fill(grid, before, old_class, x, y) {
    grid.neighborhood(x, y, edges) == grid.neighborhood(x, y, before)
  }
}
