// A grid together with what the rules pick for each of its cells, which edits keep up to date.

part lemmas/tiling

import ./grid { Edge, Edges, Grid, GridError }
import ./orientation { square_of, steps_to }
import ./rules { Pick, RuleSet, Winner }

// The winners are in the same order as the grid's cells.
pub type Tiling<Class: Owned + Key + Copy, Outcome: Owned + Equal + Copy> {
  rules: RuleSet<Class, Outcome>,
  pub readonly grid: Grid<Class>,
  pub readonly edges: Edges<Class>,
  winners: List<Winner>,
} where winners.size == grid.cells.size
  // No cell's winner is ever out of date.
  claim every pub method {
    if (old self).is_sound() { @is_sound() }
  }

// Processes the whole grid.
pub fn Tiling.new(
  take rules: RuleSet<Class, Outcome>,
  take grid: Grid<Class>,
  take edges: Edges<Class>,
) -> Tiling<Class, Outcome> {
  claim identical((result.rules, result.grid, result.edges), (old rules, old grid, old edges))
  claim if (old rules).is_sound() { result.is_sound() }

  winners = rules.winners(grid, edges)
  Tiling { rules, grid, edges, winners }
}

// Returns a cell's outcome and orientation, or none if no rule fits it.
pub fn Tiling.pick(self, x: Int, y: Int) -> read Pick<Outcome>? {
  require @grid.has(x, y)
  claim if @is_sound() {
    identical(result, @rules.plain_pick(@grid.neighborhood(x, y, @edges)))
  }

  @rules.pick_of(@winners[@grid.index_of(x, y)])
}

// Returns every cell's pick, in reading order.
pub fn Tiling.picks(self) -> List<Pick<Outcome>?> {
  claim result.size == @grid.cells.size
  claim every index, pick in result {
    if @is_sound() {
      identical(pick, @rules.plain_pick(@grid.neighborhood_at(index, @edges)))
    }
  }

  @winners.map(winner => copy @rules.pick_of(winner))
}

pub data Edit<Class: Owned + Key + Copy> { x: Int, y: Int, class: Class }

// A cell whose outcome or orientation is no longer what it was.
pub data Change<Outcome: Owned + Equal + Copy> {
  x: Int,
  y: Int,
  before: Pick<Outcome>?,
  after: Pick<Outcome>?,
}

// Makes one edit, as `update` does.
pub fn Tiling.set(edit self, x: Int, y: Int, class: Class) -> List<Change<Outcome>>
    fails GridError {
  claim if (old @grid).has(x, y) { succeeds } else { fails :outside(x, y) }
  claim if fails { identical(self, old self) }
  claim identical(@rules, old @rules) and @edges == old @edges
  claim @grid.width == old @grid.width and @grid.height == old @grid.height
  claim if succeeds {
    @grid.cells == (old @grid.cells).with_item_at(y * @grid.width + x, class)
  }

  claim if succeeds { are_changes(result, @rules, @grid, old @winners, @winners) }

  @update([Edit { x, y, class }])
}

// Makes the edits in order, and returns the cells whose picks are different after all of them, in
// reading order. If an edit is outside the grid, it fails and makes none.
pub fn Tiling.update(edit self, edits: [Edit<Class>]) -> List<Change<Outcome>> fails GridError {
  claim fails == edits.any(e => not (old @grid).has(e.x, e.y))
  claim if edits.first_where(e => not (old @grid).has(e.x, e.y)) is some(stray) {
    fails :outside(stray.x, stray.y)
  }

  claim if fails { identical(self, old self) }
  claim identical(@rules, old @rules) and @edges == old @edges
  claim if succeeds { is_edited(@grid, old @grid, edits) }
  claim if succeeds { are_changes(result, @rules, @grid, old @winners, @winners) }

  if edits.first_where(e => not @grid.has(e.x, e.y)) is some(stray) {
    fail :outside(stray.x, stray.y)
  }

  // allow(slow-guard): testing each stale index costs far less than picking for it.
  @apply(edits, in_order(cells_near_edits(@grid, @edges, edits)))
}

// Gives the new class to every cell and filled edge that has the old one, and returns the cells
// whose picks are different after that, in reading order.
pub fn Tiling.replace(edit self, old_class: Class, new_class: Class) -> List<Change<Outcome>> {
  claim identical(@rules, old @rules)
  claim is_replaced(@grid, old @grid, old_class, new_class)
  claim are_refilled(@edges, old @edges, old_class, new_class)
  claim are_changes(result, @rules, @grid, old @winners, @winners)
  claim if old_class == new_class { identical(self, old self) and result.is_empty() }

  if old_class == new_class { return [] }

  edits = edits_replacing(@grid, old_class, new_class)
  stale = stale_after_replacing(@grid, @edges, edits, old_class)

  spec old_edges = @edges
  @edges = @edges.map(class => if class == old_class { new_class } else { class })
  proof inner_cells_see_no_refill(@grid, @edges, old_edges, old_class, new_class)

  // allow(slow-guard): testing each stale index costs far less than picking for it.
  @apply(edits, stale)
}

// Makes the edits, picks again for the stale cells, and returns those that changed. Every other
// cell that was up to date still is.
fn Tiling.apply(edit self, edits: [Edit<Class>], stale: [Size]) -> List<Change<Outcome>> {
  require every e in edits { @grid.has(e.x, e.y) }
  require every index in stale { index < @grid.cells.size }

  // Both callers see to this. See `RuleSet.is_sound`.
  spec is_sound = is_in_order(stale)
    and every e in edits { has_cells_near(stale, old @grid, old @edges, e) }
  claim identical(@rules, old @rules) and @edges == old @edges
  claim is_edited(@grid, old @grid, edits)
  claim if is_sound { are_changes(result, @rules, @grid, old @winners, @winners) }
  claim if is_sound and @rules.is_sound() {
    every index in 0..@grid.cells.size {
      if stale.has(index) or (old self).is_up_to_date(index) { @is_up_to_date(index) }
    }
  }

  spec unedited = @grid
  apply_edits(edit @grid, edits)
  prove every index in 0..@grid.cells.size {
    if is_sound and not stale.has(index) {
      @grid.neighborhood_at(index, @edges) == unedited.neighborhood_at(index, @edges)
    }
  } by {
    far_cells_see_no_edit(@grid, unedited, @edges, edits, index % @grid.width, index / @grid.width)
  }

  refresh(edit @winners, stale, @rules, @grid, @edges)
}

fn apply_edits<Class: Owned + Key + Copy>(edit grid: Grid<Class>, edits: [Edit<Class>]) {
  require every e in edits { grid.has(e.x, e.y) }
  claim is_edited(grid, old grid, edits)

  for e in edits { grid.set(e.x, e.y, e.class) }
}

// Returns an edit for each cell that has the old class.
fn edits_replacing<Class: Owned + Key + Copy>(
  grid: Grid<Class>,
  old_class: Class,
  new_class: Class,
) -> List<Edit<Class>> {
  claim every e in result { grid.has(e.x, e.y) }
  claim every index, class in grid.cells {
    class_after(result, index % grid.width, index / grid.width, class)
      == if class == old_class { new_class } else { class }
  }

  grid.indexes_of(old_class).map(index => {
    (x, y) = grid.position_of(index)
    Edit { x, y, class: new_class }
  })
}

// Returns the indexes of at least the cells that can see an edit, or an edge that's filled with the
// old class.
fn stale_after_replacing<Class: Owned + Key + Copy>(
  grid: Grid<Class>,
  edges: Edges<Class>,
  edits: [Edit<Class>],
  old_class: Class,
) -> List<Size> {
  require every e in edits { grid.has(e.x, e.y) }
  claim is_in_order(result) and every index in result { index < grid.cells.size }
  claim every e in edits { has_cells_near(result, grid, edges, e) }
  claim has_cells_beside_fill(result, grid, edges, old_class)

  // With this many edits, it's cheaper to pick again for every cell than to sort their neighbors.
  if edits.size > grid.cells.size / 4 {
    return List.filled_by(grid.cells.size, index => Size(index))
  }

  in_order(cells_near_edits(grid, edges, edits) + cells_beside_fill(grid, edges, old_class))
}

// Sorts the indexes, and drops repeats.
fn in_order(take indexes: List<Size>) -> List<Size> {
  claim is_in_order(result)
  claim every index: Size { result.has(index) == (old indexes).has(index) }

  var sorted = indexes
  sorted.sort_by_int(index => index)
  sorted.dedup()
  sorted
}

// Returns the indexes of the cells that can see an edited one, with repeats. Under every edge
// policy, the cells that can see a cell are the ones that it can see.
fn cells_near_edits<Class: Owned + Key + Copy>(
  grid: Grid<Class>,
  edges: Edges<Class>,
  edits: [Edit<Class>],
) -> List<Size> {
  require every e in edits { grid.has(e.x, e.y) }
  claim every index in result { index < grid.cells.size }
  claim every e in edits { has_cells_near(result, grid, edges, e) }

  var near = List<Size>()
  for done, e in edits {
    invariant every earlier in edits[..done] { has_cells_near(near, grid, edges, earlier) }

    near.extend(cells_near(grid, edges, e))
  }

  near
}

// Returns the indexes of the edited cell and its neighbors, with repeats at an edge that's filled
// or extended.
fn cells_near<Class: Owned + Key + Copy>(
  grid: Grid<Class>,
  edges: Edges<Class>,
  e: Edit<Class>,
) -> [Size; 9] {
  require grid.has(e.x, e.y)
  claim every index in result { index < grid.cells.size }
  claim has_cells_near(result, grid, edges, e)

  square_of(place => {
    (dx, dy) = steps_to(place)
    x = if edges.left_right.reach(e.x, dx, grid.width) is :line(column) { column } else { e.x }
    y = if edges.top_bottom.reach(e.y, dy, grid.height) is :line(row) { row } else { e.y }
    grid.index_of(x, y)
  })
}

// Returns the indexes of the cells along each edge that's filled with this class, with repeats.
fn cells_beside_fill<Class: Owned + Key + Copy>(
  grid: Grid<Class>,
  edges: Edges<Class>,
  class: Class,
) -> List<Size> {
  claim every index in result { index < grid.cells.size }
  claim has_cells_beside_fill(result, grid, edges, class)

  // A grid with no cells may still have one very long side.
  if grid.cells.is_empty() { return [] }

  var beside = List<Size>()
  if edges.left_right == :fill(class) {
    for y in 0..grid.height {
      invariant every index in 0..grid.cells.size {
        if index / grid.width < y and is_outermost(index % grid.width, grid.width) {
          beside.has(index)
        }
      }

      beside.extend([grid.index_of(0, y), grid.index_of(grid.width - 1, y)])
    }
  }

  if edges.top_bottom == :fill(class) {
    spec sides = beside
    for x in 0..grid.width {
      invariant every index in sides { beside.has(index) }
      invariant every index in 0..grid.cells.size {
        if index % grid.width < x and is_outermost(index / grid.width, grid.height) {
          beside.has(index)
        }
      }

      beside.extend([grid.index_of(x, 0), grid.index_of(x, grid.height - 1)])
    }
  }

  beside
}

// Picks again for the stale cells, and returns those that changed.
fn refresh<Class: Owned + Key + Copy, Outcome: Owned + Equal + Copy>(
  edit winners: List<Winner>,
  stale: [Size],
  rules: RuleSet<Class, Outcome>,
  grid: Grid<Class>,
  edges: Edges<Class>,
) -> List<Change<Outcome>> {
  require winners.size == grid.cells.size
  require every index in stale { index < grid.cells.size }

  // `Tiling.apply` passes this on from its callers.
  spec is_sound = is_in_order(stale)
  claim winners.size == grid.cells.size
  claim every i, winner in winners {
    if stale.has(i) {
      not rules.is_sound() or rules.is_winner(winner, grid.neighborhood_at(i, edges))
    } else {
      winner == (old winners)[i]
    }
  }

  claim if is_sound { are_changes(result, rules, grid, old winners, winners) }

  var changes = List<Change<Outcome>>()
  for done, index in stale {
    invariant every i, winner in winners {
      if stale[..done].has(i) {
        not rules.is_sound() or rules.is_winner(winner, grid.neighborhood_at(i, edges))
      } else {
        winner == (old winners)[i]
      }
    }

    invariant if is_sound { are_changes(changes, rules, grid, old winners, winners) }
    invariant every change in changes { stale[..done].has(change.y * grid.width + change.x) }

    (x, y) = grid.position_of(index)
    winner = rules.winner(grid.neighborhood(x, y, edges))
    if winner == winners[index] { continue }

    // A different winner isn't enough, since two rules may give the same pick.
    before = rules.pick_of(winners[index])
    after = rules.pick_of(winner)
    if before != after { changes.push(Change { x, y, before, after }) }
    winners[index] = winner
  }

  changes
}

// The claims above are written in terms of these definitions.

// Whether each cell's winner is up to date, as `new` claims and each method keeps it. See
// `RuleSet.is_sound`.
pub spec fn Tiling.is_sound(self) -> Bool {
  @rules.is_sound() and @rules.are_winners(@winners, @grid, @edges)
}

spec fn Tiling.is_up_to_date(self, index: Int) -> Bool {
  0 <= index < @grid.cells.size
    and @rules.is_winner(@winners[index], @grid.neighborhood_at(index, @edges))
}

spec fn is_in_order(indexes: [Size]) -> Bool {
  every j in 0..indexes.size {
    every i in 0..j { indexes[i] < indexes[j] }
  }
}

// Whether each cell has the class of its last edit, or else the one that it had before.
spec fn is_edited<Class: Owned + Key + Copy>(
  grid: Grid<Class>,
  before: Grid<Class>,
  edits: [Edit<Class>],
) -> Bool {
  grid.width == before.width and grid.height == before.height and every index, class in grid.cells {
    class == class_after(edits, index % grid.width, index / grid.width, before.cells[index])
  }
}

spec fn class_after<Class: Owned + Key + Copy>(
  edits: [Edit<Class>],
  x: Int,
  y: Int,
  before: Class,
) -> Class {
  claim result == before or any e in edits { e.x == x and e.y == y }
  claim (every e in edits { e.x != x or e.y != y })
    or any e in edits { e.x == x and e.y == y and e.class == result }

  last = edits.last() else return before
  if last.x == x and last.y == y {
    last.class
  } else {
    class_after(edits[..edits.size - 1], x, y, before)
  }
}

// Whether the cells that had the old class have the new one, and the others are as they were.
spec fn is_replaced<Class: Owned + Key + Copy>(
  grid: Grid<Class>,
  before: Grid<Class>,
  old_class: Class,
  new_class: Class,
) -> Bool {
  grid.width == before.width
    and grid.height == before.height
    and every index, class in before.cells {
      grid.cells[index] == if class == old_class { new_class } else { class }
    }
}

// Whether that's so of the edges too.
spec fn are_refilled<Class: Owned + Key + Copy>(
  edges: Edges<Class>,
  before: Edges<Class>,
  old_class: Class,
  new_class: Class,
) -> Bool {
  is_refilled(edges.left_right, before.left_right, old_class, new_class)
    and is_refilled(edges.top_bottom, before.top_bottom, old_class, new_class)
}

spec fn is_refilled<Class: Owned + Key + Copy>(
  edge: Edge<Class>,
  before: Edge<Class>,
  old_class: Class,
  new_class: Class,
) -> Bool {
  if before == :fill(old_class) { edge == :fill(new_class) } else { edge == before }
}

spec fn is_beside_fill<Class: Owned + Key + Copy>(
  grid: Grid<Class>,
  edges: Edges<Class>,
  class: Class,
  x: Int,
  y: Int,
) -> Bool {
  edges.left_right == :fill(class) and is_outermost(x, grid.width)
    or edges.top_bottom == :fill(class) and is_outermost(y, grid.height)
}

spec fn has_cells_beside_fill<Class: Owned + Key + Copy>(
  indexes: [Size],
  grid: Grid<Class>,
  edges: Edges<Class>,
  class: Class,
) -> Bool {
  every index in 0..grid.cells.size {
    if is_beside_fill(grid, edges, class, index % grid.width, index / grid.width) {
      indexes.has(index)
    }
  }
}

spec fn is_outermost(at: Int, size: Int) -> Bool { at == 0 or at == size - 1 }

spec fn is_near<Class: Owned + Key + Copy>(
  grid: Grid<Class>,
  edges: Edges<Class>,
  e: Edit<Class>,
  x: Int,
  y: Int,
) -> Bool {
  edges.left_right.are_near(x, e.x, grid.width) and edges.top_bottom.are_near(y, e.y, grid.height)
}

spec fn has_cells_near<Class: Owned + Key + Copy>(
  indexes: [Size],
  grid: Grid<Class>,
  edges: Edges<Class>,
  e: Edit<Class>,
) -> Bool {
  every index in 0..grid.cells.size {
    if is_near(grid, edges, e, index % grid.width, index / grid.width) { indexes.has(index) }
  }
}

// Whether the changes are just the cells whose picks differ, each once and in reading order. A cell
// that keeps its winner hasn't changed, even if its outcome is NaN.
spec fn are_changes<Class: Owned + Key + Copy, Outcome: Owned + Equal + Copy>(
  changes: [Change<Outcome>],
  rules: RuleSet<Class, Outcome>,
  grid: Grid<Class>,
  before: [Winner],
  after: [Winner],
) -> Bool {
  are_right_changes(changes, rules, grid, before, after)
    and (every index in 0..grid.cells.size {
      before[index] == after[index]
        or rules.plain_pick_of(before[index]) == rules.plain_pick_of(after[index])
        or any change in changes { change.y * grid.width + change.x == index }
    })
    and every j, later in changes {
      every earlier in changes[..j] {
        earlier.y * grid.width + earlier.x < later.y * grid.width + later.x
      }
    }
}

// Whether each change has its cell's picks, and they differ.
spec fn are_right_changes<Class: Owned + Key + Copy, Outcome: Owned + Equal + Copy>(
  changes: [Change<Outcome>],
  rules: RuleSet<Class, Outcome>,
  grid: Grid<Class>,
  before: [Winner],
  after: [Winner],
) -> Bool {
  before.size == grid.cells.size and after.size == grid.cells.size and every change in changes {
    grid.has(change.x, change.y)
      and identical(change.before, rules.plain_pick_of(before[grid.index_of(change.x, change.y)]))
      and identical(change.after, rules.plain_pick_of(after[grid.index_of(change.x, change.y)]))
      and change.before != change.after
  }
}
