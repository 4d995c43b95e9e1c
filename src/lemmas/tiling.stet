// The lemmas that tiling.stet's proofs use.

part of tiling

proof fn far_cells_see_no_edit<Class: Owned + Key + Copy>(
  grid: Grid<Class>,
  before: Grid<Class>,
  edges: Edges<Class>,
  edits: [Edit<Class>],
  x: Int,
  y: Int,
) {
  require is_edited(grid, before, edits) and grid.has(x, y)
  claim if every e in edits { not is_near(grid, edges, e, x, y) } {
    grid.neighborhood(x, y, edges) == before.neighborhood(x, y, edges)
  }
}

proof fn inner_cells_see_no_refill<Class: Owned + Key + Copy>(
  grid: Grid<Class>,
  edges: Edges<Class>,
  before: Edges<Class>,
  old_class: Class,
  new_class: Class,
) {
  require are_refilled(edges, before, old_class, new_class)
  claim every index in 0..grid.cells.size {
    is_beside_fill(grid, before, old_class, index % grid.width, index / grid.width)
      or grid.neighborhood_at(index, edges) == grid.neighborhood_at(index, before)
  }
}
