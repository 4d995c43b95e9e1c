// Tiles a grid of four million cells with hundreds of variants, edits it, and checks that the
// result is what processing the edited grid gives, and agrees with the unhandled neighborhoods. It
// also reads a picture of that size, replaces classes in such grids, and prints how long each part
// took.

import gridrules { Edges, Edit, Grid, Neighborhood, Pattern, Rule, RuleSet, Tiling, Want }
import random

const side = 2048
const class_count = 8

fn random_rule(edit rng: random.Rng, outcome: Int) -> Rule<Int, Int> {
  var wants = [Want<Int>.anything; 9]
  for edit want in wants {
    named = List.filled_by(3, _ => rng.below(class_count))
    want = if rng.below(2) == 0 { :one_of(named) } else { :none_of(named) }
  }

  Rule { pattern: Pattern { wants }, outcome, symmetry: :turn_and_mirror, priority: rng.below(5) }
}

fn random_edit(edit rng: random.Rng) -> Edit<Int> {
  Edit { x: rng.below(side), y: rng.below(side), class: rng.below(class_count) }
}

// Whether the cells of a two-class grid that get no pick are just those whose neighborhoods are
// listed. The grid is large enough to have each neighborhood.
fn cells_without_picks_are_unhandled(
  edit rng: random.Rng,
  rules: RuleSet<Int, Int>,
  a: Int,
  b: Int,
) -> Bool {
  cells = List.filled_by(128 * 128, _ => if rng.below(2) == 0 { a } else { b })
  tiling = Tiling.new(rules, Grid.new(128, 128, cells), Edges<Int>.all(:wrap))
  var unpicked = Set<Neighborhood<Int>>()
  for y in 0..128 {
    for x in 0..128 {
      if tiling.pick(x, y) is none { unpicked.add(tiling.grid.neighborhood(x, y, tiling.edges)) }
    }
  }

  unhandled = rules.unhandled(a, b)
  Console.print("{unhandled.size} neighborhoods of {a} and {b} are unhandled")
  unhandled.size == unpicked.size and Set.of(unhandled) == unpicked
}

fn timed<T, E>(what: Str, work: fn() -> T fails E) -> T fails E {
  start = Clock.monotonic()
  answer = work()
  Console.print("{what}: {Clock.monotonic() - start}")
  answer
}

// Whether a picture is read whole, and is refused once its very last character has an accent.
fn large_picture_is_read() -> Bool {
  picture = List.filled(side, "#é┼🌲".repeat(side / 4)).join("\n")
  grid = timed("the picture", () => gridrules.parse_grid(picture))
  if grid.width != side or grid.height != side { return false }

  _ = gridrules.parse_grid("{picture}\u{301}") catch refusal {
    return refusal == :compound_character(side - 1, side - 1)
  }

  false
}

fn time_of(work: fn()) -> Duration {
  start = Clock.monotonic()
  work()
  Clock.monotonic() - start
}

// Whether replacing a hundred doors, and the edges that are filled with them, costs far less than
// processing the map does, and whether that and replacing more and more of the map list the right
// cells.
fn classes_are_replaced(edit rng: random.Rng, rules: RuleSet<Int, Int>, width: Int) -> Bool {
  (locked, unlocked) = (class_count, class_count + 1)
  var cells = List.filled_by(side * side, _ => rng.below(class_count))
  for _ in 0..100 { cells[rng.below(cells.size)] = locked }
  grid = Grid.new(width, cells.size / width, cells)

  start = Clock.monotonic()
  var tiling = Tiling.new(rules, grid, Edges<Int> { left_right: :fill(locked), top_bottom: :wrap })
  whole = Clock.monotonic() - start

  // The best of several tries isn't upset by a busy machine.
  var best = whole
  for _ in 0..10 {
    best = min(best, time_of(() => { _ = tiling.replace(locked, unlocked) }))
    _ = tiling.replace(unlocked, locked)
  }

  Console.print("100 doors in a grid {width} wide: {best}, against {whole} for all of it")
  if best > whole / 10 { return false }

  var screen = tiling.picks()
  for (old_class, new_class) in [(locked, 0), (0, 1), (1, 2), (2, 3)] {
    for change in timed("replacing {old_class}", () => tiling.replace(old_class, new_class)) {
      edit shown = screen[change.y * width + change.x]
      if shown != change.before or shown == change.after { return false }
      shown = change.after
    }

    expected = Tiling.new(rules, copy tiling.grid, tiling.edges).picks()
    if tiling.grid.cells.has(old_class) or tiling.picks() != expected or screen != expected {
      return false
    }
  }

  true
}

fn main() -> u8 {
  if not large_picture_is_read() { return 1 }

  var rng = random.new(1)
  rules = RuleSet.new(List.filled_by(50, outcome => random_rule(edit rng, outcome)))
  grid = Grid.new(side, side, List.filled_by(side * side, _ => rng.below(class_count)))
  edges = Edges<Int> { left_right: :wrap, top_bottom: :fill(0) }
  var tiling = timed("the whole grid", () => Tiling.new(rules, grid, edges))

  // This is the screen of a caller that redraws only the cells that it's told about.
  var screen = tiling.picks()
  for (batch_count, batch_size) in [(100_000, 1), (1, 100_000)] {
    timed("{batch_count} batches of {batch_size}", () => {
      for _ in 0..batch_count {
        for change in tiling.update(List.filled_by(batch_size, _ => random_edit(edit rng))) {
          screen[change.y * side + change.x] = change.after
        }
      }
    })
  }

  expected = Tiling.new(rules, tiling.grid, edges).picks()
  Console.print("{expected.count(pick => pick is none)} of {expected.size} cells have no pick")
  if tiling.picks() != expected or screen != expected { return 1 }

  for class in 1..class_count {
    if not cells_without_picks_are_unhandled(edit rng, rules, 0, class) { return 1 }
  }

  for width in [side, side * side] {
    if not classes_are_replaced(edit rng, rules, width) { return 1 }
  }

  0
}
