// Checks a rule set against every neighborhood that's made of some classes.

import ./cube { max_classes, pattern_for }
import ./diagram { Diagram }
import ./gaps { gaps_in }
import ./orientation { square_of }
import ./pattern { Neighborhood, Pattern }
import ./rules { RuleSet }
import ./shares { Share, Shares, first_tie, hides, share_out }

// What a check found. It only covers the neighborhoods that are made of the classes it was given.
pub data Report<Class: Owned + Key + Copy> {
  // How many neighborhoods no rule fits.
  unhandled_count: Int,
  // Patterns that together fit just those. Each is as wide as it can be, none is spare, and those
  // that fit the most come first.
  gaps: List<Pattern<Class>>,
  // How many neighborhoods each rule wins, in the order that the rules were listed.
  wins: List<Int>,
  idle_rules: List<IdleRule>,
  // In order of the earlier rule, and then of the later.
  ties: List<Tie<Class>>,
}

// A rule that wins no neighborhood, and the rules that win those that it fits, in order.
pub data IdleRule { rule: Size, hidden_by: List<Size> }

// Two rules of equal priority, of which the earlier wins a neighborhood that the later alone would
// give another outcome or orientation. The example is the first such one in dictionary order.
pub data Tie<Class: Owned + Key + Copy> { earlier: Size, later: Size, example: Neighborhood<Class> }

pub type CheckError = no_classes | too_many_classes

CheckError is Shown {
  fn text(self) -> Text {
    match self {
      :no_classes => "a check needs at least one class"
      :too_many_classes => "a check takes at most {max_classes} different classes"
    }
  }
}

internal fn report_on<Class: Owned + Key + Copy, Outcome: Owned + Equal + Copy>(
  rules: RuleSet<Class, Outcome>,
  listed: [Class],
) -> Report<Class> fails CheckError {
  classes = Set.of(listed).keys()
  if classes.is_empty() { fail :no_classes }
  if classes.size > max_classes { fail :too_many_classes }

  var diagram = Diagram.new(classes.size)
  Shares { by_rule, unhandled } = share_out(edit diagram, rules, classes)
  handled = by_rule.flat_map(shares => shares.map(share => share.cube))
  wins = by_rule.map(shares => shares.sum(share => share.won.count))
  Report {
    unhandled_count: unhandled.count,
    gaps: gaps_in(edit diagram, unhandled, handled).map(gap => pattern_for(gap, classes)),
    wins,
    idle_rules: idle_rules(edit diagram, by_rule, wins),
    ties: ties(edit diagram, by_rule, wins, classes),
  }
}

fn idle_rules<Outcome: Owned + Equal + Copy>(
  edit diagram: Diagram,
  by_rule: [List<Share<Outcome>>],
  wins: [Int],
) -> List<IdleRule> {
  var idle = List<IdleRule>()
  for rule, losers in by_rule {
    if wins[rule] > 0 { continue }

    var hidden_by = List<Size>()
    for other, winners in by_rule {
      if wins[other] > 0 and hides(edit diagram, winners, losers) { hidden_by.push(other) }
    }

    idle.push(IdleRule { rule, hidden_by })
  }

  idle
}

fn ties<Class: Owned + Key + Copy, Outcome: Owned + Equal + Copy>(
  edit diagram: Diagram,
  by_rule: [List<Share<Outcome>>],
  wins: [Int],
  classes: [Class],
) -> List<Tie<Class>> {
  var found = List<Tie<Class>>()
  for earlier, winners in by_rule {
    if wins[earlier] == 0 { continue }
    for later in earlier + 1..by_rule.size {
      point = first_tie(edit diagram, winners, by_rule[later]) else continue
      found.push(Tie { earlier, later, example: square_of(place => copy classes[point[place]]) })
    }
  }

  found
}
