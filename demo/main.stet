// Draws a floor plan's walls with box-drawing characters, and then knocks a doorway through one.

import gridrules { Edges, Legend, Pattern, Pick, Rule, RuleSet, Tiling }

type Ground = floor | wall

// Each shape has a character for every quarter turn.
table Shape | glyphs: Str {
  open      | "    "
  pillar    | "▪▪▪▪"
  end       | "╵╶╷╴"
  straight  | "│─│─"
  corner    | "└┌┐┘"
  tee       | "├┬┤┴"
  cross     | "┼┼┼┼"
}

const plan = """
  #################
  #.....#.........#
  #.....#..#...#..#
  #.....#.........#
  ###########..####
  #.....#.........#
  #...............#
  #########..######
  """

fn rule(picture: Str, outcome: Shape) -> Rule<Ground, Shape> {
  var legend = Legend<Ground>()
  legend['#'] = :one_of([:wall])
  legend['.'] = :none_of([:wall])
  legend['?'] = :anything
  Rule { pattern: Pattern.parse(picture, legend), outcome, symmetry: :turn }
}

fn glyph(pick: Pick<Shape>?) -> Char {
  Pick { outcome, orientation } = pick else return '?'
  outcome.glyphs.char_list()[orientation.turns]
}

fn draw(tiling: Tiling<Ground, Shape>) {
  for y in 0..tiling.grid.height {
    var line = ""
    for x in 0..tiling.grid.width { line.push_char(glyph(tiling.pick(x, y))) }
    Console.print(line)
  }
}

fn main() {
  var rules: List<Rule<Ground, Shape>> = [
    rule("??? ?.? ???", :open),
    rule("?.? .#. ?.?", :pillar),
    rule("?#? .#. ?.?", :end),
    rule("?#? .#. ?#?", :straight),
    rule("?#? .## ?.?", :corner),
    rule("?#? .## ?#?", :tee),
  ]

  // These rules leave something unhandled, which shows before there's any grid to try them on.
  unhandled = RuleSet.new(rules).unhandled(:floor, :wall)
  example = unhandled[0].map(ground => if ground is :wall { "#" } else { "." })
  picture = example.chunks(3).map(row => row.join("")).join(" ")
  Console.print("{unhandled.size} neighborhoods have no rule, such as {picture}")

  rules.push(rule("?#? ### ?#?", :cross))
  rule_set = RuleSet.new(rules)
  Console.print("With a rule for crossings, {rule_set.unhandled(:floor, :wall).size} have none.")

  grid = gridrules.parse_grid(plan).map(c => if c == '#' { Ground.wall } else { Ground.floor })
  var tiling = Tiling.new(rule_set, grid, Edges<Ground>.all(:fill(:floor)))
  draw(tiling)

  Console.print("A doorway at (6, 3) changes these cells:")
  for change in tiling.set(6, 3, :floor) {
    Console.print("({change.x}, {change.y}) '{glyph(change.before)}' to '{glyph(change.after)}'")
  }

  draw(tiling)
}
