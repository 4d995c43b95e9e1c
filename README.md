# gridrules
A Stet package that picks an outcome for each cell of a grid from three-by-three patterns of its neighbors, as tile maps, floor plans and stitch charts do. Patterns can be turned and mirrored, edits report the cells that changed, and it finds the neighborhoods that no rule handles.

Add it to your program with `stet add PATH/TO/THIS/FOLDER local/gridrules`.

```stet
import local/gridrules { Edges, Legend, Pattern, Rule, RuleSet, Tiling }

type Tile = sea | field | shore

fn main() {
  var legend = Legend<Char>()
  legend['~'] = :one_of(['~'])   // requires water
  legend['L'] = :none_of(['~'])  // forbids it
  legend['?'] = :anything

  shore = Pattern.parse("?~? ?L? ???", legend)  // land, with water above it
  rules = RuleSet<Char, Tile>.new([
    Rule { pattern: Pattern.parse("??? ?~? ???", legend), outcome: :sea },
    Rule { pattern: Pattern.parse("??? ?L? ???", legend), outcome: :field },
    Rule { pattern: shore, outcome: :shore, symmetry: :turn, priority: 1 },
  ])

  Console.print("{rules.unhandled('~', '.').size} unhandled")  // 0 unhandled

  grid = gridrules.parse_grid("~...\n~...")
  var tiling = Tiling.new(rules, grid, Edges<Char>.all(:extend))
  if tiling.pick(1, 0) is some(pick) {
    Console.print("{pick.outcome}, {pick.orientation.turns} turns")  // shore, 3 turns
  }

  for change in tiling.set(3, 0, '~') {
    Console.print("redraw {change.x},{change.y}")  // 2,0 and 3,0 and 3,1
  }
}
```

demo/main.stet draws a floor plan with box-drawing characters. Run it with `stet run demo/main.stet`.

## Using it
Classes and outcomes are your own types, such as variants, numbers or texts. A class can be anything that a Map's key can. x grows to the right and y downward, from (0, 0).

| Call | What it does |
|-|-|
| `Pattern.parse(picture, legend)` | Reads three rows of three symbols, separated by spaces or line breaks. You can also write `Pattern { wants }`, with nine wants in reading order. |
| `RuleSet.new(rules)` | Expands the symmetries. Do it once, since tilings share it. |
| `rules.variants()` | Lists each rule in each orientation that gives a different pattern. |
| `rules.pick(neighborhood)` | Returns the outcome and orientation for nine classes in reading order, or none. |
| `rules.unhandled(a, b)` | Lists the neighborhoods of those two classes that no rule fits. |
| `Grid.new(width, height, cells)`, `Grid.of_rows`, `Grid.filled`, `parse_grid` | Make a grid. `grid.map(f)` turns its cells into other classes. |
| `Tiling.new(rules, grid, edges)` | Processes a whole grid, and keeps its own copy as `tiling.grid`. |
| `tiling.pick(x, y)`, `tiling.picks()` | Return one cell's outcome and orientation, or every cell's. A cell that no rule fits has none. |
| `tiling.set(x, y, class)`, `tiling.update(edits)` | Edit cells, and list those whose outcome or orientation changed, with the old and the new. |

**Priority.** Of the rules that fit, the highest `priority` wins, and then the one that's listed first. If that rule fits in several orientations, one that isn't mirrored wins, and then the one with the fewest turns.

**Symmetry** is `:fixed` (the default), `:half_turn`, `:turn`, `:mirror_left_right`, `:mirror_top_bottom`, `:mirror_both` or `:turn_and_mirror`.

**Orientation** says what to do to your tile: swap its left and right if `is_mirrored`, and then give it `turns` quarter turns clockwise. So a top-to-bottom mirror image is mirrored with two turns. `orientation.move(dx, dy)` does that to a point.

**Edges.** Past an edge, a pattern sees a class of your choice (`:fill(class)`), the nearest cell (`:extend`) or the opposite side (`:wrap`). The axes can differ, so a chart that's knitted in the round has `Edges<Stitch> { left_right: :wrap, top_bottom: :extend }`.

**Cost.** With 400 variants, four million cells take about 0.3 s, and an edit about 3 µs. Both grow with the number of variants. A rule set's lookup tables take nine bits for each pair of a variant and a named class.

## What's proved
- A neighborhood gets the outcome of the highest-priority rule that fits it, or of the earliest in a tie, in an allowed orientation in which that rule fits. It gets none only if no rule fits in any allowed orientation.
- A rule has a variant for each pattern that its symmetry gives, and no two of them are the same pattern.
- Each cell of a tiling has what the rules give its neighborhood in the input grid, under the edge policy. So scanning order doesn't matter.
- After any edits, every cell has what processing the whole grid again would give it.
- An update lists just the cells whose outcome or orientation changed, once each, in reading order. It fails only if an edit is outside the grid, and then changes nothing.
- `unhandled` lists just the neighborhoods of its two classes that no rule fits, once each. If it lists none, every cell of a grid of those classes gets an outcome, provided that no edge is filled with a third class.

The proofs are checked with Int as the class and the outcome, and are about calls that return.

## What's only tested
- That turns go clockwise, that each symmetry allows what its name says, and which orientation wins when one rule fits in several.
- That a want requires, forbids or ignores what it names. The proofs take that, and the meaning of a turn, as definitions.
- Reading pictures, making and converting grids, the order of the unhandled list, and that a tiling's `set` is an update with one edit.

The tests also compare the package with a separate plain version on random rules, grids and edits. It's checked at run time that a position given to `pick`, `at`, `neighborhood` or a grid's `set` is inside the grid. One that isn't panics, so ask `grid.has(x, y)` if you aren't sure.
