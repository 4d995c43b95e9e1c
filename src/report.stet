// Checks a rule set against every neighborhood that's made of some classes.

import ./cube { Cube, cube_of, max_classes, pattern_for }
import ./diagram { Diagram, Region }
import ./gaps { gaps_in }
import ./pattern { Pattern }
import ./rules { RuleSet }

// What a check found. It only covers the neighborhoods that are made of the classes it was given.
pub data Report<Class: Owned + Key + Copy> {
  // How many neighborhoods no rule fits.
  unhandled_count: Int,
  // Patterns that together fit just those. Each is as wide as it can be, none is spare, and those
  // that fit the most come first.
  gaps: List<Pattern<Class>>,
  // How many neighborhoods each rule wins, in the order that the rules were listed.
  wins: List<Int>,
}

pub type CheckError = no_classes | too_many_classes

CheckError is Shown {
  fn text(self) -> Text {
    match self {
      :no_classes => "a check needs at least one class"
      :too_many_classes => "a check takes at most {max_classes} different classes"
    }
  }
}

internal fn report_on<Class: Owned + Key + Copy, Outcome: Owned + Equal + Copy>(
  rules: RuleSet<Class, Outcome>,
  listed: [Class],
) -> Report<Class> fails CheckError {
  classes = Set.of(listed).keys()
  if classes.is_empty() { fail :no_classes }
  if classes.size > max_classes { fail :too_many_classes }

  variants = rules.variants()
  cubes = variants.map(variant => cube_of(variant.pattern, classes))
  var diagram = Diagram.new(classes.size)
  Shares { won, unhandled } = share_out(edit diagram, cubes)

  var wins = List.filled(rules.rule_count, 0)
  for index, variant in variants { wins[variant.rule] += diagram.count(won[index]) }

  Report {
    unhandled_count: diagram.count(unhandled),
    gaps: gaps_in(edit diagram, unhandled, cubes).map(gap => pattern_for(gap, classes)),
    wins,
  }
}

// The neighborhoods that each variant wins, and those that are left.
data Shares { won: List<Region>, unhandled: Region }

// Gives each neighborhood to the first cube that it fits.
fn share_out(edit diagram: Diagram, cubes: [Cube]) -> Shares {
  var won = List<Region>(), unhandled = diagram.everything()
  for cube in cubes {
    parts = diagram.split(unhandled, cube)
    won.push(parts.inside)
    unhandled = parts.outside
  }

  Shares { won, unhandled }
}
