import random
import ./grid { parse_grid }
import ./model
import ./rules { Rule }
import ./samples { random_edges, random_grid, random_rules, rule_of }

// Tiles a picture with one rule, whose outcome is 1 for the end of a wall.
fn wall_ends(picture: Str, edges: Edges<Char>) -> Tiling<Char, Int> {
  Tiling.new(RuleSet.new([rule_of("?#? x#x ?x?", 1, :turn)]), parse_grid(picture), edges)
}

// Shows each cell's number of turns, or a dash if it has no pick.
fn turns(tiling: Tiling<Char, Int>) -> Text {
  marks = tiling.picks().map(pick => if pick is some(p) { "{p.orientation.turns}" } else { "-" })
  marks.chunks(tiling.grid.width).map(row => row.join("")).join(" ")
}

test "each cell gets its outcome and orientation" {
  tiling = wall_ends(".#.\n###\n.#.", Edges.all(:fill('.')))
  expect turns(tiling) == "-2- 1-3 -0-"
  expect tiling.pick(2, 1)?.outcome == 1 and tiling.pick(2, 1)?.orientation.turns == 3
  expect tiling.pick(1, 1) is none
}

test "the edge policy decides whether a wall ends at the edge" {
  expect turns(wall_ends("....\n##.#\n....", Edges.all(:fill('.')))) == "---- 13-- ----"
  expect turns(wall_ends("....\n##.#\n....", Edges.all(:extend))) == "---- -3-1 ----"
  expect turns(wall_ends("....\n##.#\n....", Edges.all(:wrap))) == "---- -3-1 ----"
  expect turns(wall_ends("....\n##..\n....", Edges.all(:wrap))) == "---- 13-- ----"
}

test "an outcome doesn't feed the next cell's rule, even if it's a class" {
  spread = Rule { pattern: rule_of("??? #?? ???", 0).pattern, outcome: '#', symmetry: :turn }
  tiling = Tiling.new(RuleSet.new([spread]), parse_grid("..#.."), Edges.all(:fill('.')))
  expect tiling.picks().map(pick => pick?.outcome else '.') == ".#.#.".char_list()
}

test "a grid with no cells has no picks, however long its other side is" {
  (width, height) = each((0, 0), (0, 1 << 50), (1 << 50, 0))
  grid = Grid<Char>.new(width, height, [])
  expect Tiling<Char, Int>.new(RuleSet.new([]), grid, Edges.all(:wrap)).picks().is_empty()
}

test "a whole grid gets what the model gives it" (seed: u64) {
  var rng = random.new(seed)
  rules = random_rules(edit rng, rng.below(40))
  (grid, edges) = (random_grid(edit rng), random_edges(edit rng))
  expect Tiling.new(RuleSet.new(rules), grid, edges).picks()
    == model.picks(rules, grid.cells, grid.width, edges)
}
