// Tiles a grid of four million cells with hundreds of variants, edits it, and checks that the
// result is what processing the edited grid gives, and agrees with the unhandled neighborhoods. It
// also reads a picture of that size, replaces classes in such grids, and prints how long each part
// took.

import gridrules {
  Edges, Edit, Grid, GridError, Neighborhood, Pattern, Pick, Rule, RuleSet, Tiling, Want,
}
import random
import ./support/script { ensure, ensure_equal, timed }

const side = 2048
const class_count = 8

fn random_rule(edit rng: random.Rng, outcome: Int) -> Rule<Int, Int> {
  var wants = [Want<Int>.anything; 9]
  for edit want in wants {
    named = List.filled_by(3, _ => rng.below(class_count))
    want = if rng.below(2) == 0 { :one_of(named) } else { :none_of(named) }
  }

  Rule { pattern: Pattern { wants }, outcome, symmetry: :turn_and_mirror, priority: rng.below(5) }
}

fn random_edit(edit rng: random.Rng) -> Edit<Int> {
  Edit { x: rng.below(side), y: rng.below(side), class: rng.below(class_count) }
}

// The cells of a two-class grid that get no pick have to be just those whose neighborhoods are
// listed. The grid is large enough to have each neighborhood.
fn compare_with_unhandled(edit rng: random.Rng, rules: RuleSet<Int, Int>, a: Int, b: Int) {
  cells = List.filled_by(128 * 128, _ => if rng.below(2) == 0 { a } else { b })
  tiling = Tiling.new(rules, Grid.new(128, 128, cells), Edges<Int>.all(:wrap))
  var unpicked = Set<Neighborhood<Int>>()
  for y in 0..128 {
    for x in 0..128 {
      if tiling.pick(x, y) is none { unpicked.add(tiling.grid.neighborhood(x, y, tiling.edges)) }
    }
  }

  unhandled = rules.unhandled(a, b)
  Console.print("{unhandled.size} neighborhoods of {a} and {b} are unhandled")
  ensure_equal("the number that are unhandled", unhandled.size, unpicked.size)
  ensure(Set.of(unhandled) == unpicked, "just the unhandled neighborhoods to get no pick")
}

// A picture has to be read whole, and refused once its very last character has an accent.
fn read_picture() {
  picture = List.filled(side, "#é┼🌲".repeat(side / 4)).join("\n")
  (grid, _) = timed("the picture", () => gridrules.parse_grid(picture))
  ensure_equal("the picture's size", (grid.width, grid.height), (side, side))

  _ = gridrules.parse_grid("{picture}\u{301}") catch refusal {
    ensure_equal("the refusal", refusal, GridError.compound_character(side - 1, side - 1))
    return
  }

  ensure(false, "the picture with an accent to be refused")
}

// Replacing a hundred doors, and the edges that are filled with them, has to cost far less than
// processing the map does. That, and replacing more and more of the map, have to list the right
// cells.
fn replace_classes(edit rng: random.Rng, rules: RuleSet<Int, Int>, width: Int) {
  (locked, unlocked) = (class_count, class_count + 1)
  var cells = List.filled_by(side * side, _ => rng.below(class_count))
  for _ in 0..100 { cells[rng.below(cells.size)] = locked }
  grid = Grid.new(width, cells.size / width, cells)
  edges = Edges<Int> { left_right: :fill(locked), top_bottom: :wrap }
  (tiled, whole) = timed("a grid {width} wide", () => Tiling.new(rules, grid, edges))

  // The best of several tries isn't upset by a busy machine.
  var tiling = tiled, best = whole
  for _ in 0..10 {
    (_, elapsed) = timed("100 doors", () => tiling.replace(locked, unlocked))
    best = min(best, elapsed)
    _ = tiling.replace(unlocked, locked)
  }

  ensure(best <= whole / 10, "100 doors to take at most a tenth as long as the whole grid")

  var screen = tiling.picks()
  for (old_class, new_class) in [(locked, 0), (0, 1), (1, 2), (2, 3)] {
    (changes, _) = timed("replacing {old_class}", () => tiling.replace(old_class, new_class))
    for change in changes {
      edit shown = screen[change.y * width + change.x]
      ensure(shown == change.before, "each change to start from the cell's old pick")
      ensure(shown != change.after, "each change to give another pick")
      shown = change.after
    }

    ensure(not tiling.grid.cells.has(old_class), "no cell to keep the old class")
    compare_with_starting_over(tiling, screen, rules, tiling.edges)
  }
}

// The screen is that of a caller who redraws only the cells that they're told about.
fn compare_with_starting_over(
  tiling: Tiling<Int, Int>,
  screen: List<Pick<Int>?>,
  rules: RuleSet<Int, Int>,
  edges: Edges<Int>,
) {
  expected = Tiling.new(rules, tiling.grid, edges).picks()
  Console.print("{expected.count(pick => pick is none)} of {expected.size} cells have no pick")
  ensure(tiling.picks() == expected, "the picks to be what processing the grid again gives")
  ensure(screen == expected, "every cell that changed to be listed")
}

fn edit_cells(edit rng: random.Rng, rules: RuleSet<Int, Int>) {
  grid = Grid.new(side, side, List.filled_by(side * side, _ => rng.below(class_count)))
  edges = Edges<Int> { left_right: :wrap, top_bottom: :fill(0) }
  var tiling = timed("the whole grid", () => Tiling.new(rules, grid, edges)).0
  var screen = tiling.picks()
  for (batch_count, batch_size) in [(100_000, 1), (1, 100_000)] {
    _ = timed("{batch_count} batches of {batch_size}", () => {
      for _ in 0..batch_count {
        for change in tiling.update(List.filled_by(batch_size, _ => random_edit(edit rng))) {
          screen[change.y * side + change.x] = change.after
        }
      }
    })
  }

  compare_with_starting_over(tiling, screen, rules, edges)
}

fn main() {
  read_picture()

  var rng = random.new(1)
  rules = RuleSet.new(List.filled_by(50, outcome => random_rule(edit rng, outcome)))
  edit_cells(edit rng, rules)
  for class in 1..class_count { compare_with_unhandled(edit rng, rules, 0, class) }
  for width in [side, side * side] { replace_classes(edit rng, rules, width) }
}
