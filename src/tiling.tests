import random
import ./grid { parse_grid }
import ./model
import ./orientation { Orientation, Symmetry }
import ./rules { Rule }
import ./samples { pattern_of, random_class, random_edges, random_grid, random_rules, rule_of }

// Tiles a picture with one rule, whose outcome is 1 for the end of a wall.
fn wall_ends(picture: Str, edges: Edges<Char>) -> Tiling<Char, Int> {
  Tiling.new(RuleSet.new([rule_of("?#? x#x ?x?", 1, :turn)]), parse_grid(picture), edges)
}

// Shows each cell's number of turns, or a dash if it has no pick.
fn turns(tiling: Tiling<Char, Int>) -> Text {
  marks = tiling.picks().map(pick => if pick is some(p) { "{p.orientation.turns}" } else { "-" })
  marks.chunks(tiling.grid.width).map(row => row.join("")).join(" ")
}

test "each cell gets its outcome and orientation" {
  tiling = wall_ends(".#.\n###\n.#.", Edges.all(:fill('.')))
  expect turns(tiling) == "-2- 1-3 -0-"
  expect tiling.pick(2, 1)?.outcome == 1 and tiling.pick(2, 1)?.orientation.turns == 3
  expect tiling.pick(1, 1) is none
}

test "the edge policy decides whether a wall ends at the edge" {
  expect turns(wall_ends("....\n##.#\n....", Edges.all(:fill('.')))) == "---- 13-- ----"
  expect turns(wall_ends("....\n##.#\n....", Edges.all(:extend))) == "---- -3-1 ----"
  expect turns(wall_ends("....\n##.#\n....", Edges.all(:wrap))) == "---- -3-1 ----"
  expect turns(wall_ends("....\n##..\n....", Edges.all(:wrap))) == "---- 13-- ----"
}

test "a wall's other end is mirrored where its symmetry prefers that, and else is turned" {
  (symmetry, orientation) = each(
    (Symmetry.mirror_both, Orientation { is_mirrored: true }),
    (Symmetry.half_turn, Orientation { turns: 2 }),
    (Symmetry.turn_and_mirror, Orientation { turns: 2 }),
  )

  rules = RuleSet.new([rule_of("??? .## ???", 1, symmetry)])
  tiling = Tiling.new(rules, parse_grid(".###."), Edges<Char>.all(:extend))
  expect tiling.picks().map(pick => pick?.orientation)
    == [none, Orientation {}, none, orientation, none]
}

test "an outcome doesn't feed the next cell's rule, even if it's a class" {
  spread = Rule { pattern: rule_of("??? #?? ???", 0).pattern, outcome: '#', symmetry: :turn }
  tiling = Tiling.new(RuleSet.new([spread]), parse_grid("..#.."), Edges.all(:fill('.')))
  expect tiling.picks().map(pick => pick?.outcome else '.') == ".#.#.".char_list()
}

test "a grid with no cells has no picks, however long its other side is" {
  (width, height) = each((0, 0), (0, 1 << 50), (1 << 50, 0))
  grid = Grid<Char>.new(width, height, [])
  expect Tiling<Char, Int>.new(RuleSet.new([]), grid, Edges.all(:wrap)).picks().is_empty()
}

test "a whole grid gets what the model gives it" (seed: u64) {
  var rng = random.new(seed)
  rules = random_rules(edit rng, rng.below(40))
  (grid, edges) = (random_grid(edit rng), random_edges(edit rng))
  expect Tiling.new(RuleSet.new(rules), grid, edges).picks()
    == model.picks(rules, grid.cells, grid.width, edges)
}

fn positions(changes: [Change<Int>]) -> List<(Int, Int)> {
  changes.map(change => (change.x, change.y))
}

test "an edit lists the cells whose picks changed, with the old and the new" {
  var tiling = wall_ends(".....\n.##..\n.....", Edges.all(:fill('.')))
  end = Pick { outcome: 1, orientation: Orientation { turns: 3 } }
  expect tiling.set(3, 1, '#') == [
    Change<Int> { x: 2, y: 1, before: end, after: none },
    Change<Int> { x: 3, y: 1, before: none, after: end },
  ]

  expect tiling.grid.at(3, 1) == '#' and turns(tiling) == "----- -1-3- -----"
}

test "a cell that only turns has changed" {
  var tiling = wall_ends("##.", Edges.all(:fill('.')))
  changes = tiling.update([Edit { x: 2, y: 0, class: '#' }, Edit { x: 0, y: 0, class: '.' }])
  expect positions(changes) == [(0, 0), (1, 0), (2, 0)]
  expect changes[1].before?.outcome == changes[1].after?.outcome
}

test "an edit reaches across a wrapped corner" {
  rules = RuleSet.new([rule_of("#?? ??? ???", 1, :turn)])
  var tiling = Tiling.new(rules, Grid.filled(5, 4, '.'), Edges<Char>.all(:wrap))
  expect positions(tiling.set(0, 0, '#')) == [(1, 1), (4, 1), (1, 3), (4, 3)]
}

test "edits that cancel out, or change no pick, list nothing" {
  var tiling = wall_ends("##..", Edges.all(:fill('.')))
  expect tiling.update([Edit { x: 2, y: 0, class: '#' }, Edit { x: 2, y: 0, class: '.' }]) == []
  expect tiling.set(0, 0, '#') == [] and tiling.set(3, 0, '~') == [] and tiling.update([]) == []
  expect tiling.grid.cells == "##.~".char_list()
}

test "a cell that gets the same pick from another rule hasn't changed" {
  rules = RuleSet.new([rule_of("??? ?#? ???", 1), rule_of("??? ?.? ???", 1)])
  var tiling = Tiling.new(rules, parse_grid("#"), Edges<Char>.all(:extend))
  expect tiling.set(0, 0, '.') == []
}

test "changes compare outcomes by `==`" {
  (a, b, count) = each((0.0, -0.0, 0), (0.0 / 0.0, 0.0 / 0.0, 1))
  rules = RuleSet.new([
    Rule { pattern: pattern_of("??? ?#? ???"), outcome: a },
    Rule { pattern: pattern_of("??? ?.? ???"), outcome: b },
  ])

  var tiling = Tiling.new(rules, parse_grid("#"), Edges<Char>.all(:extend))
  expect tiling.set(0, 0, '.').map(change => (change.x, change.y)) == List.filled(count, (0, 0))
}

test "an edit outside the grid is refused, along with its batch" {
  var tiling = wall_ends("##..", Edges.all(:fill('.')))
  (x, y) = each((4, 0), (0, 1), (-1, 0), (Int.min_value(), Int.max_value()))
  expect tiling.update([Edit { x: 2, y: 0, class: '#' }, Edit { x, y, class: '#' }]) fails :outside(
    x, y,
  )
  expect tiling.grid.cells == "##..".char_list() and turns(tiling) == "13--"
}

test "a `set` outside the grid is refused, even where its index would be inside" {
  var tiling = wall_ends("##.\n...", Edges.all(:wrap))
  (x, y) = each((3, 0), (-1, 1), (0, 2), (Int.max_value(), Int.max_value()))
  expect tiling.set(x, y, '#') fails :outside(x, y)
  expect tiling.grid.cells == "##....".char_list()
}

fn differences(before: [Pick<Int>?], after: [Pick<Int>?], width: Int) -> List<Change<Int>> {
  var changes = List<Change<Int>>()
  for i in 0..before.size {
    if before[i] == after[i] { continue }
    changes.push(Change { x: i % width, y: i / width, before: before[i], after: after[i] })
  }

  changes
}

test "after each batch of edits, the picks and the changes are the model's" (seed: u64) {
  var rng = random.new(seed)
  rules = random_rules(edit rng, rng.below(16))
  (grid, edges) = (random_grid(edit rng), random_edges(edit rng))
  if grid.cells.is_empty() { return }

  var tiling = Tiling.new(RuleSet.new(rules), grid, edges), cells = copy grid.cells
  for _ in 0..4 {
    edits = List.filled_by(rng.below(5), _ => {
      Edit { x: rng.below(grid.width), y: rng.below(grid.height), class: random_class(edit rng) }
    })

    before = tiling.picks()
    for e in edits { cells[e.y * grid.width + e.x] = e.class }
    after = model.picks(rules, cells, grid.width, edges)

    expect tiling.update(edits) == differences(before, after, grid.width)
    expect tiling.grid.cells == cells and tiling.picks() == after
  }
}

const sea = 0
const ice = 1
const field = 2
const shore = 3

// Tiles a picture whose rows are separated by spaces.
fn coast(picture: Str, edges: Edges<Char>) -> Tiling<Char, Int> {
  rules = RuleSet.new([
    rule_of("??? ?~? ???", sea),
    rule_of("??? ?*? ???", ice),
    rule_of("??? ?.? ???", field),
    rule_of("??? ?g? ???", field),
    rule_of("?~? ?.? ???", shore, :turn, 1),
  ])

  Tiling.new(rules, parse_grid(picture.replace(" ", "\n")), edges)
}

fn tile(outcome: Int, turns: Int = 0) -> Pick<Int> {
  Pick { outcome, orientation: Orientation { turns } }
}

test "replacing a class lists its cells and their neighbors, with the old picks and the new" {
  var tiling = coast("~.. ...", Edges.all(:extend))
  expect tiling.replace('~', '*') == [
    Change<Int> { x: 0, y: 0, before: tile(sea), after: tile(ice) },
    Change<Int> { x: 1, y: 0, before: tile(shore, 3), after: tile(field) },
    Change<Int> { x: 0, y: 1, before: tile(shore), after: tile(field) },
  ]

  expect tiling.grid.cells == "*.....".char_list()
}

test "a replacement reaches across a wrapped edge, which still wraps" {
  edges = Edges<Char> { left_right: :wrap, top_bottom: :extend }
  var tiling = coast("*...", edges)
  expect tiling.replace('*', '~') == [
    Change<Int> { x: 0, y: 0, before: tile(ice), after: tile(sea) },
    Change<Int> { x: 1, y: 0, before: tile(field), after: tile(shore, 3) },
    Change<Int> { x: 3, y: 0, before: tile(field), after: tile(shore, 1) },
  ]

  expect tiling.edges == edges
}

test "a replaced cell that keeps its pick isn't listed" {
  var tiling = coast("~gg", Edges.all(:extend))
  expect tiling.replace('g', '.')
    == [Change<Int> { x: 1, y: 0, before: tile(field), after: tile(shore, 3) }]
  expect tiling.grid.cells == "~..".char_list()
}

test "the sea around an island freezes too, and later edits see the ice" {
  var tiling = coast("~~~ ~.~ ~~~", Edges.all(:fill('~')))
  expect tiling.replace('~', '*') == List.filled_by(9, i => {
    Change<Int> {
      x: i % 3,
      y: i / 3,
      before: tile(if i == 4 { shore } else { sea }),
      after: tile(if i == 4 { field } else { ice }),
    }
  })

  expect tiling.edges == Edges.all(:fill('*'))
  expect tiling.set(0, 0, '.')
    == [Change<Int> { x: 0, y: 0, before: tile(ice), after: tile(field) }]
}

test "an edge that's filled with another class keeps it, and no rule has to name the new class" {
  var tiling = coast("~*", Edges<Char> { left_right: :fill('~'), top_bottom: :fill('.') })
  expect tiling.replace('~', '#') == [Change<Int> { x: 0, y: 0, before: tile(sea), after: none }]
  expect tiling.grid.cells == "#*".char_list()
  expect tiling.edges == Edges<Char> { left_right: :fill('#'), top_bottom: :fill('.') }
}

test "replacing a class with itself, or one that isn't there, changes nothing" {
  var tiling = coast("~.. ...", Edges.all(:extend))
  before = tiling.picks()
  expect tiling.replace(each('~', '*'), '~') == []
  expect tiling.grid.cells == "~.....".char_list() and tiling.picks() == before
  expect tiling.edges == Edges<Char>.all(:extend)
}

test "the cells along a refilled edge are listed, though none of them was replaced" {
  var tiling = coast("... ...", Edges<Char> { left_right: :fill('~'), top_bottom: :wrap })
  expect positions(tiling.replace('~', '*')) == [(0, 0), (2, 0), (0, 1), (2, 1)]
  expect tiling.picks().all(pick => pick == tile(field))
}

test "a grid with no cells lists nothing, however long its other side is, but is refilled" {
  (width, height) = each((0, 0), (0, 1 << 50), (1 << 50, 0))
  (before, after) =
    each((Edge<Char>.wrap, Edge<Char>.wrap), (Edge<Char>.fill('~'), Edge<Char>.fill('*')))
  grid = Grid<Char>.new(width, height, [])
  var tiling = Tiling<Char, Int>.new(RuleSet.new([]), grid, Edges.all(before))
  expect tiling.replace('~', '*') == [] and tiling.edges == Edges.all(after)
}

fn outcomes(tiling: Tiling<Char, Int>) -> List<Int?> { tiling.picks().map(pick => pick?.outcome) }

test "a gap that's added as a rule gives nothing to a cell whose class wasn't checked" {
  wall = rule_of("??? ?#? ???", 1)
  gaps = RuleSet.new([wall]).check(['#', '.']).gaps
  expect gaps == [pattern_of("??? ?.? ???")]

  rules = RuleSet.new([wall, Rule { pattern: gaps[0], outcome: 2 }])
  expect outcomes(Tiling.new(rules, parse_grid("#.~"), Edges.all(:fill('~')))) == [1, 2, none]
}

test "a tiling and a copy that's kept for undo don't see each other's edits" {
  rules = RuleSet.new([rule_of("??? ?#? ???", 1), rule_of("??? ?.? ???", 2)])
  var tiling = Tiling.new(rules, parse_grid("#."), Edges.all(:fill('#'))), kept = copy tiling
  expect tiling.replace('#', '.') == [Change<Int> { x: 0, y: 0, before: tile(1), after: tile(2) }]
  expect kept.grid.cells == ['#', '.'] and kept.edges == Edges.all(:fill('#'))
  expect outcomes(kept) == [1, 2]

  expect positions(kept.set(1, 0, '#')) == [(1, 0)]
  expect tiling.grid.cells == ['.', '.'] and outcomes(tiling) == [2, 2]
}

test "after each replacement, the cells, edges, picks and changes are the model's" (seed: u64) {
  var rng = random.new(seed)
  rules = random_rules(edit rng, rng.below(16))
  grid = random_grid(edit rng)
  var tiling = Tiling.new(RuleSet.new(rules), grid, random_edges(edit rng))
  for _ in 0..6 {
    (old_class, new_class) = (random_class(edit rng), random_class(edit rng))

    // This leaves the old class in few cells or none, while an edge may still have it.
    if rng.below(2) == 0 {
      for i in 0..grid.cells.size {
        if tiling.grid.cells[i] != old_class { continue }
        _ = tiling.set(i % grid.width, i / grid.width, random_class(edit rng))
      }
    }

    before = tiling.picks()
    (cells, edges) = model.replaced(tiling.grid.cells, tiling.edges, old_class, new_class)
    after = model.picks(rules, cells, grid.width, edges)
    expect tiling.replace(old_class, new_class) == differences(before, after, grid.width)
    expect tiling.grid.cells == cells and tiling.edges == edges and tiling.picks() == after
  }
}
