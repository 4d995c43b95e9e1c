// These use the package as a caller does, with other types than the modules' own tests have.

import unicode

fn around_water(outcome: Text) -> Rule<Text, Text> {
  var legend = Legend<Text>()
  legend['~'] = :one_of(["sea", "lake"])
  legend['.'] = :none_of(["sea", "lake"])
  legend['?'] = :anything
  Rule { pattern: Pattern.parse("?~? ?.? ???", legend), outcome, symmetry: :turn }
}

test "classes and outcomes can be texts" {
  grid = Grid<Text>.of_rows([["sea", "sand", "rock"]])
  var tiling = Tiling.new(RuleSet.new([around_water("shore")]), grid, Edges<Text>.all(:extend))
  expect tiling.pick(1, 0) == Pick<Text> { outcome: "shore", orientation: Orientation { turns: 3 } }
  expect tiling.set(2, 0, "lake").map(change => change.after?.orientation.turns) == [1]
}

test "characters that `parse_grid` refuses can be cells that are texts, as README.md says" {
  picture = "\u{1f1eb}\u{1f1f7}e\u{301}\n\u{2b1c}\u{fe0f}."
  expect parse_grid(picture) fails :compound_character(0, 0)

  grid = Grid<Text>.of_rows(picture.lines().map(line => unicode.graphemes(line).map(c => "{c}")))
  expect grid.width == 2
  expect grid.cells == ["\u{1f1eb}\u{1f1f7}", "e\u{301}", "\u{2b1c}\u{fe0f}", "."]
}

test "tilings that share a rule set are edited separately" {
  rule_set = RuleSet.new([around_water("shore")])
  sand = Grid<Text>.filled(2, 1, "sand")
  var edited = Tiling.new(rule_set, sand, Edges<Text>.all(:extend))
  untouched = Tiling.new(rule_set, sand, Edges<Text>.all(:extend))
  expect edited.set(0, 0, "sea").size == 1
  expect untouched.pick(1, 0) is none and sand.at(0, 0) == "sand"
}

test "the class that's replaced can be read from the tiling's own grid" {
  grid = Grid<Text>.of_rows([["sea", "sand", "sea"]])
  var tiling = Tiling.new(RuleSet.new([around_water("shore")]), grid, Edges<Text>.all(:fill("sea")))
  expect tiling.replace(tiling.grid.at(0, 0), "ice").map(change => change.x) == [1]
  expect tiling.grid.cells == ["ice", "sand", "ice"]
    and tiling.edges == Edges<Text>.all(:fill("ice"))
}

test "a cell that keeps its rule hasn't changed, even if its outcome is NaN" {
  always = Rule { pattern: Pattern { wants: [Want<Bool>.anything; 9] }, outcome: 0.0 / 0.0 }
  var tiling = Tiling.new(RuleSet.new([always]), Grid.filled(2, 2, false), Edges<Bool>.all(:wrap))
  expect tiling.set(0, 0, true).is_empty()
  expect tiling.replace(false, true).is_empty()
}

test "unless it says otherwise, a rule isn't turned or mirrored, and has priority 0" {
  plain = Rule { pattern: around_water("shore").pattern, outcome: 1 }
  expect plain.symmetry == :fixed and plain.priority == 0
}
