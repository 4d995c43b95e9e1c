// Tiles a grid of four million cells with hundreds of variants, edits it, and checks that the
// result is what processing the edited grid gives. It also prints how long each part took.

import gridrules { Edges, Edit, Grid, Pattern, Rule, RuleSet, Tiling, Want }
import random

const side = 2048
const class_count = 8

fn random_rule(edit rng: random.Rng, outcome: Int) -> Rule<Int, Int> {
  var wants = [Want<Int>.anything; 9]
  for edit want in wants {
    named = List.filled_by(3, _ => rng.below(class_count))
    want = if rng.below(2) == 0 { :one_of(named) } else { :none_of(named) }
  }

  Rule { pattern: Pattern { wants }, outcome, symmetry: :turn_and_mirror, priority: rng.below(5) }
}

fn random_edit(edit rng: random.Rng) -> Edit<Int> {
  Edit { x: rng.below(side), y: rng.below(side), class: rng.below(class_count) }
}

fn timed<T, E>(what: Str, work: fn() -> T fails E) -> T fails E {
  start = Clock.monotonic()
  answer = work()
  Console.print("{what}: {Clock.monotonic() - start}")
  answer
}

fn main() -> u8 {
  var rng = random.new(1)
  rules = RuleSet.new(List.filled_by(50, outcome => random_rule(edit rng, outcome)))
  grid = Grid.new(side, side, List.filled_by(side * side, _ => rng.below(class_count)))
  edges = Edges<Int> { left_right: :wrap, top_bottom: :fill(0) }
  var tiling = timed("the whole grid", () => Tiling.new(rules, grid, edges))

  // This is the screen of a caller that redraws only the cells that it's told about.
  var screen = tiling.picks()
  for (batch_count, batch_size) in [(100_000, 1), (1, 100_000)] {
    timed("{batch_count} batches of {batch_size}", () => {
      for _ in 0..batch_count {
        for change in tiling.update(List.filled_by(batch_size, _ => random_edit(edit rng))) {
          screen[change.y * side + change.x] = change.after
        }
      }
    })
  }

  expected = Tiling.new(rules, tiling.grid, edges).picks()
  Console.print("{expected.count(pick => pick is none)} of {expected.size} cells have no pick")
  if tiling.picks() == expected and screen == expected { 0 } else { 1 }
}
