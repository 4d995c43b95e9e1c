# gridrules
A Stet package that picks an outcome for each cell of a grid from three-by-three patterns of its neighbors, as tile maps, floor plans and stitch charts do. Patterns can be turned and mirrored, edits report the cells that changed, and a check finds the gaps, idle rules and ties in a rule set.

Add it to your program with `stet add PATH/TO/THIS/FOLDER local/gridrules`.

```stet
import local/gridrules { Edges, Legend, Pattern, Rule, RuleSet, Tiling }

type Tile = sea | field | shore

fn main() {
  var legend = Legend<Char>()
  legend['~'] = :one_of(['~'])   // requires water
  legend['L'] = :none_of(['~'])  // forbids it
  legend['?'] = :anything

  shore = Pattern.parse("?~? ?L? ???", legend)  // land, with water above it
  rules = RuleSet<Char, Tile>.new([
    Rule { pattern: Pattern.parse("??? ?~? ???", legend), outcome: :sea },
    Rule { pattern: Pattern.parse("??? ?L? ???", legend), outcome: :field },
    Rule { pattern: shore, outcome: :shore, symmetry: :turn, priority: 1 },
  ])

  Console.print("{rules.unhandled('~', '.').size} unhandled")  // 0 unhandled

  grid = gridrules.parse_grid("~...\n~...")
  var tiling = Tiling.new(rules, grid, Edges<Char>.all(:extend))
  if tiling.pick(1, 0) is some(pick) {
    Console.print("{pick.outcome}, {pick.orientation.turns} turns")  // shore, 3 turns
  }

  for change in tiling.set(3, 0, '~') {
    Console.print("redraw {change.x},{change.y}")  // 2,0 and 3,0 and 3,1
  }
}
```

demo/main.stet draws a floor plan with box-drawing characters. Run it with `stet run demo/main.stet`.

## Using it
Classes and outcomes are your own types, such as variants, numbers or texts. A class can be anything that a Map's key can, so not a float. x grows to the right and y downward, from (0, 0).

| Call | What it does |
|-|-|
| `Pattern.parse(picture, legend)` | Reads three rows of three symbols, separated by spaces or line breaks. You can also write `Pattern { wants }`, with nine wants in reading order. |
| `RuleSet.new(rules)` | Expands the symmetries. Do it once, since tilings share it. |
| `rules.variants()` | Lists each rule in each orientation that gives a different pattern. |
| `rules.pick(neighborhood)` | Returns the outcome and orientation for nine classes in reading order, or none. |
| `rules.unhandled(a, b)` | Lists the neighborhoods of those two classes that no rule fits. |
| `rules.check(classes)`, `rules.check(classes, max_gaps: 20)` | Reports the gaps, wins, idle rules and ties among up to 64 classes. See "Checking a rule set". |
| `Grid.new(width, height, cells)`, `Grid.of_rows`, `Grid.filled`, `parse_grid` | Make a grid. `grid.map(f)` turns its cells into other classes. |
| `Tiling.new(rules, grid, edges)` | Processes a whole grid, and keeps its own copy as `tiling.grid`. |
| `tiling.pick(x, y)`, `tiling.picks()` | Return one cell's outcome and orientation, or every cell's. A cell that no rule fits has none. |
| `tiling.set(x, y, class)`, `tiling.update(edits)` | Edit cells, and list those whose outcome or orientation changed, with the old and the new. |
| `tiling.replace(old_class, new_class)` | Gives the new class to every cell and filled edge that has the old one, and lists the cells that changed, as `update` does. That includes any along a refilled edge. It never fails. |

**Priority.** Of the rules that fit, the highest `priority` (0 by default) wins, and then the one that's listed first. If that rule fits in several orientations, the first in its symmetry's order wins.

**Symmetry** is `:fixed` (the default), `:half_turn`, `:turn`, `:mirror_left_right`, `:mirror_top_bottom`, `:mirror_both` or `:turn_and_mirror`. The order for `:mirror_both` is as written, mirrored left to right, mirrored top to bottom, and last the half turn, so a tile stays upright if it can. For the others, an orientation that isn't mirrored comes first, and then the one with the fewest turns. `variants()` lists a rule's orientations in that order, and a symmetric pattern keeps the first that gives it.

**Orientation** says what to do to your tile: swap its left and right if `is_mirrored`, and then give it `turns` quarter turns clockwise. So a top-to-bottom mirror image is mirrored with two turns. `orientation.move(dx, dy)` does that to a point.

**Edges.** Past an edge, a pattern sees a class of your choice (`:fill(class)`), the nearest cell (`:extend`) or the opposite side (`:wrap`). The axes can differ, so a chart that's knitted in the round has `Edges<Stitch> { left_right: :wrap, top_bottom: :extend }`.

**Pictures.** In `parse_grid`, a cell is one Unicode code point. A compound character is one that a person sees as one (a grapheme) but that's made of several, such as a flag, a letter with a combining accent, or an emoji with a variation selector or a skin tone. A picture that has one fails with `:compound_character(x, y)`, which gives the column and row of the first in reading order, counted from 0.

A row can't have an invisible character either: a control character (a tab or a lone CR too), U+2028, U+2029, or a code point that Unicode calls default ignorable, such as a direction mark or a zero-width space. That fails with `:invisible_character(x, y, code_point)`, unless it's part of a compound character. Of the two kinds, the first in reading order is reported, ahead of any `:uneven_row`. Rows end with LF or CR LF, and a byte order mark at the very start is dropped. Spaces are cells, including no-break and wide ones.

To use compound characters, make each cell a Text, as in `Grid<Text>.of_rows([["🇫🇷", "🌊"], ["🌊", "👍🏽"]])`. To get those rows from a picture, `import unicode` and write `picture.lines().map(line => unicode.graphemes(line).map(c => "{c}"))`.

**Cost.** With 400 variants, four million cells take about 0.3 s, and an edit about 3 µs. Both grow with the number of variants. `replace` searches the grid once, so on four million cells it takes about 2 ms if a hundred have the class, and up to a second if many do. A rule set's lookup tables take nine bits for each pair of a variant and a named class, so 16,000 rules that turn and each name a class of their own take over a gigabyte. `parse_grid` reads four million cells in 5 to 20 ms. A row with a code point that could join another but doesn't, such as half a flag, takes about four times as long as others. Its Unicode tables add about 180 KB to a program, and `stet release` then writes a licenses.txt to ship with it.

## Checking a rule set
`rules.check(classes)` covers every neighborhood that's made of those classes, with symmetries, priorities and ties working as they do for a pick. **If an edge is filled, list the class that fills it too,** since the cells along that edge see it.

```stet
import local/gridrules { Legend, Pattern, Rule, RuleSet }

type Tile = sea | field | shore | placeholder

fn main() {
  var legend = Legend<Char>()
  legend['~'] = :one_of(['~'])
  legend['.'] = :one_of(['.'])
  legend['?'] = :anything

  var rules: List<Rule<Char, Tile>> = [
    Rule { pattern: Pattern.parse("??? ?~? ???", legend), outcome: :sea },
    Rule { pattern: Pattern.parse("??? ?.? ???", legend), outcome: :field },
    Rule { pattern: Pattern.parse("?~? ?.? ???", legend), outcome: :shore, symmetry: :turn },
  ]

  classes = ['~', '.', '#']
  report = RuleSet.new(rules).check(classes)
  Console.print("wins {report.wins}")  // wins [6561, 6561, 0]
  for idle in report.idle_rules {
    Console.print("{idle.rule} is hidden by {idle.hidden_by}")  // 2 is hidden by [1]
  }

  for tie in report.ties {
    Console.print("{tie.earlier} ties with {tie.later}")  // 1 ties with 2
  }

  rules[2].priority = 1  // This settles the tie, so that shores are drawn.

  Console.print("{report.unhandled_count} unhandled")  // 6561 unhandled
  for gap in report.gaps {  // There's one, which requires '#' at the center.
    rules.push(Rule { pattern: gap, outcome: :placeholder })
  }

  mended = RuleSet.new(rules).check(classes)
  Console.print("{mended.unhandled_count} unhandled, {mended.ties.size} ties")  // 0 unhandled, 0 ties
}
```

A repeated class counts once, in its first position. The check fails with `:no_classes` for an empty list, and with `:too_many_classes` for more than 64 different ones. Rules may name classes that you don't list, and you may list classes that no rule names. Rules are numbered from 0, as you listed them.

| In the `Report` | What it is |
|-|-|
| `unhandled_count` | The exact number of neighborhoods that no rule fits. |
| `gaps` | Patterns that fit only those, and that you can use in rules as they are. Each is as wide as it can be, and none is spare, though they may overlap and a shorter list may exist. Those that fit the most come first. A place that takes all your classes is `:anything`, and any other is `:one_of` those that it takes, in your list's order. |
| `gaps_cover_all` | Whether every unhandled neighborhood fits one of the gaps. It's always true if you gave no limit. |
| `wins` | For each rule, the exact number of neighborhoods that it wins, in any orientation. |
| `idle_rules` | An `IdleRule { rule, hidden_by }` for each rule that wins none, in order. `hidden_by` has the rules that win a neighborhood that it fits, in order. |
| `ties` | A `Tie { earlier, later, example }` for each pair of rules of equal priority where the earlier wins a neighborhood to which the later alone would give a different outcome or orientation. They're in order of `earlier`, and then `later`. The example is the first such neighborhood in dictionary order, by your list of classes. |

A half-written set can have tens of thousands of gaps. To get just a few, and not wait for the rest, give `max_gaps`, from 0 up. You get fewer than that only if they cover everything. They still come largest first, but needn't be the largest that exist. The rest of the report is the same whatever the limit.

The report says nothing about a neighborhood that has any other class. A gap's ignored places accept such classes too, so a rule that you make from it may win some of those.

**What makes a check slow.** It doesn't visit each neighborhood, and what it counts for one class serves for all those that your rules treat alike. 64 terrains with a 47-tile set each take about 20 ms, finished or half written. Transition tiles that draw each of 64 terrains over any other take under a second with a few rules each, and from one to seven seconds with 46 tiles each. None of those needs 100 MB. These are still slow:
- **Listing many gaps.** Rules that overlap, and that name different classes at many places, can leave a number of gaps that grows exponentially. Eleven shore rules for twelve terrains leave 48,000, in six seconds. Fifteen for sixteen leave 172,000, in half a minute and 300 MB. With `max_gaps: 20`, each takes about a millisecond.
- **Many classes that are all treated differently,** by rules that overlap and that link most of the nine places. Those 46-tile transitions for 24 terrains take 40 seconds if each terrain lacks a different quarter of its rules. Whole edges and corners for 64 terrains take 20 seconds if each is drawn only over the lower ones. Eight turning rules with wide random wants over 64 classes take half a minute. They need little memory, but the time rises steeply with more classes or rules, and `max_gaps` doesn't help.
- **Many variants.** Each pair of them is compared, and that's slowest for those that overlap. A 47-tile set for each ordered pair of twelve terrains has 6,204, and takes a quarter of a second. Checking again after adding 21,000 gaps as rules takes seven seconds.

A check has no limit on its time or memory. Nothing is worked out for one until you ask for it.

## What can panic
These are checked at run time:
- A position that's given to a tiling's `pick`, or to a grid's `at`, `neighborhood` or `set`, has to be inside the grid. Ask `grid.has(x, y)` if you aren't sure. A tiling's `set` and `update` fail with `:outside` instead.
- The sides that are given to `Grid.filled` have to be `Size`s, from 0 to 2^56. If they make more than 2^48 cells, it fails with `:too_many_cells`. A smaller grid can still be too large for your memory.
- An orientation's `turns` has to be from 0 to 3, and `orientation.move` can't be given `Int.min_value()`, which has no negative.
- `RuleSet.new` takes at most 2^29 rules.
- A check's `max_gaps` has to be a `Size`, so it can't be negative.

`stet add` also says that the package has "29 unproved guards that could panic", and five loops that may not terminate. Its quick check doesn't use the package's claims, which prove that none of those guards can fail, and that those loops end. Nor does a `must not panic` line in your program, so it refuses a call of `check`. `must only panic explicitly` allows it.

## What's proved
Nothing panics, apart from what's listed under "What can panic". That and the rules below are proved, within the limits under "Where the proofs stop".

**Picks**
- A neighborhood gets the outcome of the highest-priority rule that fits it, or of the earliest in a tie. It gets none only if no rule fits in any allowed orientation.
- Its orientation is an allowed one in which that rule fits. If there are several, it's the first in the order that's given under "Symmetry". So `:mirror_both` puts a tile upside down only if its rule fits in no upright way.
- A pattern fits just when each place has one of the classes that it requires, or none of those that it forbids, or is ignored.
- A pattern is mirrored left to right and then turned clockwise, `orientation.move` does the same to a point, and each symmetry allows just the moves that its name says.
- A rule has a variant for each pattern that its symmetry gives, and no two of them are the same pattern. They're listed in the symmetry's order, each in the first orientation that gives its pattern. Requiring one class and forbidding another count as different, even if there are only two.

**Reading patterns and grids**
- `Pattern.parse` puts each symbol's want in that symbol's place. It fails just when the picture isn't three by three, or has a symbol that the legend doesn't.
- `Grid.new`, `Grid.of_rows`, `Grid.filled` and `parse_grid` put each cell in its place. They fail just when the sides don't match the cells, the rows are uneven, a size is out of range, or a compound or invisible character is found in a picture.
- `parse_grid` reports the first row in which it finds such a character, ahead of any uneven row. An invisible one that it reports is the first in its row, with the right column and code point, and it never finds a compound one in a row of ASCII. That it finds them all is only tested.

**Tilings and edits**
- Each cell of a tiling has what the rules give its neighborhood in the input grid, under the edge policy. So scanning order doesn't matter.
- A tiling's `set` gives that cell its class, and `update` gives each cell the class of its last edit. Other cells keep theirs.
- `replace` gives the new class to just the cells and filled edges that had the old one. Every other cell and edge is as it was. Replacing a class with itself changes nothing, and lists nothing.
- After any edits, including `replace`, every cell has what processing the whole grid again would give it.
- `set`, `update` and `replace` list just the cells whose outcome or orientation changed, once each, in reading order. `set` and `update` fail just when an edit is outside the grid, and then name the first such edit and change nothing.

**Checks**
- `unhandled` lists just the neighborhoods of its two classes that no rule fits, once each. If it lists none, every cell of a grid of those classes gets an outcome, provided that no edge is filled with a third class.
- A check's `unhandled_count` and `wins` are exact. It fails just when it has no classes, or more than 64 different ones.
- A neighborhood of the checked classes fits a gap only if no rule fits it, and `gaps_cover_all` is true just when each such neighborhood fits one. There are never more gaps than `max_gaps`. If there are fewer, or you gave no limit, they cover everything.
- No gap could take another of those classes at any place without overlapping a rule. No gap is spare: each fits a neighborhood that no other gap does.
- A check lists just the idle rules, with just the rules that hide each, and just the ties, with the first example of each. They're all in order, once each.
- With no limit, adding the gaps as rules leaves no cell without an outcome, if the grid's cells and filled edges have only the checked classes. Deleting all the idle rules changes no pick among those classes, and nor does reordering the rules if there are no ties.

## Where the proofs stop
- They're for Int as the class and the outcome, and Char for `parse_grid`. What each call does by itself is also proved for Bool and Text, and for outcomes that are F64s or have an F32. The code is the same for your types.
- Changes and ties compare outcomes by `==`. So going from 0.0 to -0.0 isn't listed as a change, and those two don't tie. Going from one rule's NaN to another's is listed, and those do tie.
- Your release repeats none of them, unless a claim of yours rests on one. Then it's proved again for your types, which can take a minute.
- The claims about picks hold if `rules.is_sound()` or `tiling.is_sound()`. That's proved of every rule set and tiling that you can make, but a proof of yours doesn't know it of a parameter. There, write `claim if tiling.is_sound() { … }`, or give your function a `proved require`. Claims about cells, changes and checks don't need it.
- They take the claims of Stet's standard library as given, including how it splits a picture into lines, words and characters.
- They're about calls that return, and say nothing about time or memory. A grid or a check that runs out of memory stops your program.
- `grid.map` is proved to keep each cell in its place only for the functions that this project passes to it.

## What's only tested
- Other types of class and outcome.
- That `parse_grid` finds just the compound and invisible characters, reports the first, and names a compound one's column. It's compared with Stet's `unicode.graphemes` and Unicode's categories on random pictures, and on every code point beside each kind of neighbor. So each character that you see in an accepted picture is one cell, in its place.
- That the gaps that fit the most come first, and how their places are written: as `:anything`, or with their classes in your list's order.
- A rule's default symmetry and priority, the order of the unhandled list, and the wording of errors.
- That another project can run the examples above, release a program without repeating any of these proofs, release a claim about a tiling's cells and look up each method. Scripts in test/ try those.

The tests also compare the package with a separate plain version on random rules, grids, edits, replacements and checks. test/tile_large_grids.stet reads and edits grids of four million cells, and tests that replacing a few of them takes under a tenth as long as processing them all. test/check_tile_sets.stet checks 47-tile sets for twelve terrains and 64, and times a limit on gaps. test/check_transitions.stet times several styles of transition tile for up to 64 terrains. Memory was only measured by hand.
