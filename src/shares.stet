// Shares the neighborhoods out among a rule set's variants, and finds where they compete.

import ./cube { Cube, Point, cube_of, earlier_of }
import ./diagram { Diagram, Region }
import ./rules { Pick, RuleSet }

// A variant, with the neighborhoods that it fits and those that it wins.
pub data Share<Outcome: Owned + Equal + Copy> {
  priority: Int,
  pick: Pick<Outcome>,
  cube: Cube,
  won: Region,
}

// Each rule's variants are in the order that they're tried.
pub data Shares<Outcome: Owned + Equal + Copy> {
  by_rule: List<List<Share<Outcome>>>,
  unhandled: Region,
}

// Gives each neighborhood to the first variant that it fits, as a pick does.
pub fn share_out<Class: Owned + Key + Copy, Outcome: Owned + Equal + Copy>(
  edit diagram: Diagram,
  rules: RuleSet<Class, Outcome>,
  classes: [Class],
) -> Shares<Outcome> {
  var by_rule = List.filled(rules.rule_count, List<Share<Outcome>>())
  var unhandled = diagram.everything()
  for variant in rules.variants() {
    cube = cube_of(variant.pattern, classes)
    parts = diagram.split(unhandled, cube)
    share = Share { priority: variant.priority, pick: variant.pick, cube, won: parts.inside }
    by_rule[variant.rule].push(share)
    unhandled = parts.outside
  }

  Shares { by_rule, unhandled }
}

// Whether one rule wins a neighborhood that another fits. Each is given as its shares.
pub fn hides<Outcome: Owned + Equal + Copy>(
  edit diagram: Diagram,
  winners: [Share<Outcome>],
  losers: [Share<Outcome>],
) -> Bool {
  for winner in winners {
    for loser in losers {
      if not winner.cube.meets(loser.cube) { continue }
      if diagram.split(winner.won, loser.cube).inside.count > 0 { return true }
    }
  }

  false
}

// Returns the first neighborhood that one rule wins, and to which another of the same priority
// would alone give a different pick.
pub fn first_tie<Outcome: Owned + Equal + Copy>(
  edit diagram: Diagram,
  winners: [Share<Outcome>],
  rivals: [Share<Outcome>],
) -> Point? {
  var first: Point? = none
  for winner in winners {
    if not rivals.any(rival => winner.cube.meets(rival.cube) and winner.vies_with(rival)) {
      continue
    }

    // Alone, the rival rule would give each neighborhood to the first of its variants that fits.
    var left = winner.won
    for rival in rivals {
      parts = diagram.split(left, rival.cube)
      if winner.vies_with(rival) { first = earlier_of(first, parts.inside.first) }
      left = parts.outside
    }
  }

  first
}

fn Share.vies_with(self, other: Share<Outcome>) -> Bool {
  @priority == other.priority and @pick != other.pick
}
