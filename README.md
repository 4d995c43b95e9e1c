# gridrules
This Stet package chooses the look of each cell in a grid from the cells around it, as tile maps, floor plans and stitch charts do. You write rules as three-by-three patterns, and say which may be turned or mirrored. The package gives each cell an outcome and an orientation, tells you which cells change after an edit, and finds what your rules leave unhandled.

## A first program
Add the package to your project with `stet add PATH/TO/THIS/FOLDER local/gridrules`. Then put this in src/main.stet, and run `stet run`. The comments show what it prints.

```stet
import local/gridrules { Edges, Legend, Pattern, Rule, RuleSet, Tiling }

type Tile = sea | field | shore

fn main() {
  var legend = Legend<Char>()
  legend['~'] = :one_of(['~'])   // requires water
  legend['L'] = :none_of(['~'])  // forbids it
  legend['?'] = :anything

  shore = Pattern.parse("?~? ?L? ???", legend)  // land, with water above it
  rules = RuleSet<Char, Tile>.new([
    Rule { pattern: Pattern.parse("??? ?~? ???", legend), outcome: :sea },
    Rule { pattern: Pattern.parse("??? ?L? ???", legend), outcome: :field },
    Rule { pattern: shore, outcome: :shore, symmetry: :turn, priority: 1 },
  ])

  Console.print("{rules.unhandled('~', '.').size} unhandled")  // 0 unhandled

  grid = gridrules.parse_grid("~...\n~...")
  var tiling = Tiling.new(rules, grid, Edges<Char>.all(:extend))
  if tiling.pick(1, 0) is some(pick) {
    Console.print("{pick.outcome}, {pick.orientation.turns} turns")  // shore, 3 turns
  }

  for change in tiling.set(3, 0, '~') {
    Console.print("redraw {change.x},{change.y}")  // 2,0 and 3,0 and 3,1
  }
}
```

Each cell has a *class*, such as `'~'`, and each rule gives an *outcome*, such as `:shore`. Both are your own types, though a class has to be able to be a Map's key, so it can't be a float. A cell and the eight around it are its *neighborhood*, and the outcome and orientation that it gets are its *pick*. x grows to the right and y downward, from (0, 0).

If your program says `must only panic explicitly`, a release has to prove that each position is inside the grid. This example then needs `if tiling.grid.has(1, 0) and tiling.pick(1, 0) is some(pick)`.

For a larger example, `stet run demo/main.stet` draws a floor plan.

## How a cell gets its pick
**Priority.** Of the rules that fit, the highest `priority` (0 by default) wins, and then the one that's listed first. A cell that no rule fits has no pick.

**Symmetry** is `:fixed` (the default), `:half_turn`, `:turn`, `:mirror_left_right`, `:mirror_top_bottom`, `:mirror_both` or `:turn_and_mirror`. If a rule fits in several orientations, one that isn't mirrored comes first, and then the one with the fewest turns. But `:mirror_both` keeps a tile upright if it can, so its order is as written, mirrored left to right, mirrored top to bottom, and last the half turn.

**Orientation** says what to do to your tile. Swap its left and right if `is_mirrored`, and then give it `turns` quarter turns clockwise. So a top-to-bottom mirror image is mirrored with two turns. `orientation.move(dx, dy)` moves a point in the same way.

**Edges.** Past an edge, a pattern sees a class of your choice (`:fill(class)`), the nearest cell (`:extend`) or the opposite side (`:wrap`). The axes can differ, as in `Edges<Stitch> { left_right: :wrap, top_bottom: :extend }`.

## Checking a rule set
`rules.check(classes)` reports on every neighborhood that's made of those classes, and on no other. They needn't be the classes that your rules name. **If an edge is filled, list the class that fills it too,** since the cells along that edge see it.

```stet
import local/gridrules { Legend, Pattern, Rule, RuleSet }

type Tile = sea | field | shore | placeholder

fn main() {
  var legend = Legend<Char>()
  legend['~'] = :one_of(['~'])
  legend['.'] = :one_of(['.'])
  legend['?'] = :anything

  var rules: List<Rule<Char, Tile>> = [
    Rule { pattern: Pattern.parse("??? ?~? ???", legend), outcome: :sea },
    Rule { pattern: Pattern.parse("??? ?.? ???", legend), outcome: :field },
    Rule { pattern: Pattern.parse("?~? ?.? ???", legend), outcome: :shore, symmetry: :turn },
  ]

  classes = ['~', '.', '#']
  report = RuleSet.new(rules).check(classes)
  Console.print("wins {report.wins}")  // wins [6561, 6561, 0]
  for idle in report.idle_rules {
    Console.print("{idle.rule} is hidden by {idle.hidden_by}")  // 2 is hidden by [1]
  }

  for tie in report.ties {
    Console.print("{tie.earlier} ties with {tie.later}")  // 1 ties with 2
  }

  rules[2].priority = 1  // This settles the tie, so that shores are drawn.

  Console.print("{report.unhandled_count} unhandled")  // 6561 unhandled
  for gap in report.gaps {  // There's one, which requires '#' at the center.
    rules.push(Rule { pattern: gap, outcome: :placeholder })
  }

  mended = RuleSet.new(rules).check(classes)
  Console.print("{mended.unhandled_count} unhandled, {mended.ties.size} ties")  // 0 unhandled, 0 ties
}
```

| In the `Report` | What it is |
|-|-|
| `unhandled_count` | The number of neighborhoods that no rule fits. |
| `gaps` | Patterns that fit only those, largest first, which you can use in rules. They may overlap, and a shorter list may exist. A place that takes all your classes is `:anything`, so it accepts unchecked ones too. Any other is `:one_of` those that it takes, in your list's order. |
| `gaps_cover_all` | Whether every unhandled neighborhood fits a gap. |
| `wins` | The number of neighborhoods that each rule wins. Rules are numbered from 0, as you listed them. |
| `idle_rules` | Each `rule` that wins none, with the rules that win what it fits in `hidden_by`. |
| `ties` | Each pair of rules of equal priority where the `earlier` wins a neighborhood to which the `later` alone would give another pick. The `example` is the first one in dictionary order, by your list of classes. Ties are in order of `earlier`, and then `later`. |

A half-written set can have tens of thousands of gaps. To get just a few quickly, write `rules.check(classes, max_gaps: 20)`. Those needn't be the largest that exist, and the counts, idle rules and ties stay the same.

## The calls
`stet doc local/gridrules -v` has their signatures.

| Call | What it does |
|-|-|
| `Pattern.parse(picture, legend)` | Reads three rows of three symbols, separated by spaces or line breaks. You can also write `Pattern { wants }`, with nine wants in reading order. A *want* is what a pattern asks of one place, as in the legends above. |
| `RuleSet.new(rules)` | Expands the symmetries. Do it once, since tilings share it. |
| `rules.variants()` | Lists each rule in each orientation that gives a different pattern. |
| `rules.pick(neighborhood)` | Returns the pick for nine classes in reading order, or none. |
| `rules.unhandled(a, b)` | Lists the neighborhoods of those two classes that no rule fits. |
| `rules.check(classes)` | Reports the gaps, wins, idle rules and ties. |
| `Grid.new(width, height, cells)`, `Grid.of_rows`, `Grid.filled`, `parse_grid` | Make a grid. `grid.map(f)` turns its cells into other classes. |
| `Tiling.new(rules, grid, edges)` | Processes a whole grid, and keeps its own copy as `tiling.grid`. |
| `tiling.pick(x, y)`, `tiling.picks()` | Return one cell's pick, or every cell's. |
| `tiling.set(x, y, class)`, `tiling.update(edits)` | Edit cells, and list those whose picks changed, with the old and the new. |
| `tiling.replace(old_class, new_class)` | Gives the new class to every cell and filled edge that has the old one. It lists the changes, including any along a refilled edge, and never fails. |

## Limits
**These requirements panic if you break them.**
- A position that you give to a tiling's `pick`, or to a grid's `at`, `neighborhood` or `set`, has to be inside the grid. A tiling's `set` and `update` fail with `:outside` instead.
- The sides that you give to `Grid.filled`, and `max_gaps`, have to be from 0 to 2^56.
- An orientation's `turns` has to be from 0 to 3, and `orientation.move` can't be given `Int.min_value()`.
- `RuleSet.new` takes at most 2^29 rules.

**Sizes.** `Grid.filled` fails with `:too_many_cells` above 2^48 cells. A check fails with `:no_classes` for an empty list, and with `:too_many_classes` for more than 64 different ones. A repeated class counts once, in its first position. Nothing limits time or memory, and a grid or a check that runs out of memory stops your program.

**Pictures.** In `parse_grid`, a cell is one Unicode code point, and spaces of any kind are cells. Rows end with LF or CR LF, and a byte order mark at the very start is dropped. It fails at the first of these, or else with `:uneven_row` if the rows differ in length:
- `:compound_character(x, y)` is a character that's made of several code points, such as a flag, a letter with a combining accent, or an emoji with a variation selector or a skin tone. To use those, `import unicode` and give `Grid<Text>.of_rows` the rows `picture.lines().map(line => unicode.graphemes(line).map(c => "{c}"))`.
- `:invisible_character(x, y, code_point)` is a control character (a tab or a lone CR too), U+2028, U+2029, or one that Unicode calls default ignorable, such as a zero-width space, unless it's part of a compound character.

`parse_grid` adds about 180 KB of Unicode tables to a program, and `stet release` then writes a licenses.txt to ship with it.

**Equal picks.** Changes and ties compare outcomes by `==`. So 0.0 and -0.0 count as the same, and two rules' NaNs count as different.

**The cost of tiling** grows with the number of variants. With 400, four million cells take about 0.3 s, and an edit about 3 µs. On that grid, `replace` takes from 2 ms to a second, by how many cells have the class, and `parse_grid` takes 5 to 20 ms, or four times that for rows with something like half a flag. A rule set takes nine bits for each pair of a variant and a named class, so 16,000 turning rules that each name their own class take over a gigabyte.

**The cost of a check** is paid only when you ask for one, and is low when your rules treat many classes alike. 64 terrains with a 47-tile set each take about 20 ms, and transition tiles for 64 take up to seven seconds. These are slow:
- Listing many gaps is slow, and their number can grow exponentially. Fifteen shore rules for sixteen terrains leave 172,000, which take half a minute and 300 MB. With `max_gaps: 20` they take a millisecond.
- Overlapping rules that treat many classes differently are slow, and `max_gaps` doesn't help. Edges and corners for 64 terrains take 20 seconds if each is drawn only over the lower ones, and eight turning rules with wide random wants over 64 classes take half a minute. The time rises steeply with more classes or rules.
- Many variants are slow, since each pair is compared. Checking again after adding 21,000 gaps as rules takes seven seconds.

**Your own claims.** Your release repeats none of the package's proofs unless a claim of yours rests on one. That one is then proved again for your types, which can take a minute. A claim about the picks of a rule set or a tiling that's a parameter has to suppose `is_sound()`, which is true of every one that you can make. Write `claim if tiling.is_sound() { … }`, or give your function a `proved require`. Claims about cells, changes and checks don't need it.

**Guards.** `stet add` says that the package has "29 unproved guards that could panic", and five loops that may not terminate. Its quick check doesn't use the package's claims, which rule those out. Nor does `must not panic` in your program, so that refuses a call of `check`. `must only panic explicitly` allows it.

## What's proved
- **Panics.** Nothing panics unless you break a requirement above.
- **Patterns.** A pattern fits just when each place's want is met. It's mirrored and turned as described above, and each symmetry allows just the moves that its name says.
- **Variants.** A rule has one variant for each different pattern that its symmetry gives, in the first orientation that gives it, and they're listed in the symmetry's order. Requiring one class and forbidding another count as different, even if there are only two.
- **Picks.** A neighborhood gets the rule and the orientation that are described above, and gets none only if no rule fits. Each cell of a tiling has what the rules give its neighborhood in the input grid, so scanning order doesn't matter.
- **Reading.** `Pattern.parse` and the calls that make a grid put each want or cell in its place. They fail just when a shape or a size is wrong, the legend lacks a symbol, or a compound or invisible character is found. `parse_grid` reports the first row in which it finds one, gives an invisible one's column and code point, and never finds a compound one in ASCII.
- **Edits.** `set` and `update` give each cell the class of its last edit, and `replace` changes just the cells and filled edges that had the old class. Afterward, every cell has what processing the whole grid again would give it. They list just the cells whose picks changed, once each, in reading order. `set` and `update` fail just when an edit is outside the grid, and then name the first such edit and change nothing.
- **Unhandled neighborhoods.** `unhandled` lists just those that no rule fits, once each. If it lists none, every cell gets a pick in a grid whose cells and filled edges have only those two classes.
- **Reports.** A check fails just as "Sizes" says. Its counts and `gaps_cover_all` are exact, and it lists just the idle rules and ties that are described above, in order. Each gap fits only unhandled neighborhoods, is as wide as it can be, and fits one that no other gap does. There are never more than `max_gaps`. If there are fewer, or you gave no limit, they cover everything.
- **Acting on a report.** Adding all the gaps as rules gives every cell a pick, in a grid whose cells and filled edges have only the checked classes. Deleting all the idle rules changes no pick among those classes, and nor does reordering the rules if there are no ties.

The proofs are for Int as the class and the outcome, and Char for `parse_grid`. What each call does by itself is also proved for Bool and Text, and for outcomes that are F64s or have an F32. `grid.map` is proved only for the functions that this project passes to it. The proofs are about calls that return, and they take the claims of Stet's standard library as given, including how it splits text.

## What's only tested
- Other types of class and outcome are only tested, though their code is the same.
- It's only tested that `parse_grid` finds just the compound and invisible characters, reports the first, and names a compound one's column. It's compared with Stet's own Unicode functions on random pictures and on every code point.
- So are the order of the gaps and how their places are written, the order of the unhandled list, a rule's defaults and the wording of errors.
- Scripts in test/ run the examples above from another project, and release programs that have claims of their own. They also time grids of four million cells and checks of 64 terrains. Memory was only measured by hand.

The tests also compare the package with a separate, plain version on random rules, grids, edits and checks. Run them with `stet test --scripts`, and the proofs with `stet prove`. AGENTS.md says where things are in the code.
