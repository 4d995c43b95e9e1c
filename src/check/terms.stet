// What it means for a rule to win, to hide another and to tie with another. A check's claims are
// written in these terms. They're methods of RuleSet, which is why this file is a part of rules.

part of rules

import ../pattern { is_among }
import ./enumeration { neighborhoods_of }
import ./point { max_classes }
import ./translation { comes_no_later }

// The position of the first variant that fits, and the rule that it came from.
pub spec fn RuleSet.winning_variant(self, around: Neighborhood<Class>) -> Int? {
  @variants.find_where(variant => variant.pattern.fits(around))
}

pub spec fn RuleSet.winning_rule(self, around: Neighborhood<Class>) -> Int? {
  Int(@variants[try @winning_variant(around)].rule)
}

// The position of the variant that would win if this were the only rule.
pub spec fn RuleSet.variant_alone(self, rule: Int, around: Neighborhood<Class>) -> Int? {
  @variants.find_where(variant => variant.rule == rule and variant.pattern.fits(around))
}

// How many neighborhoods of these classes the rule wins, or for none, how many no rule fits.
pub spec fn RuleSet.count_won_by(self, rule: Int?, classes: [Class]) -> Int {
  require 1 <= classes.size <= max_classes

  neighborhoods_of(classes).count(around => @winning_rule(around) == rule)
}

pub spec fn RuleSet.ever_wins(self, rule: Int, classes: [Class]) -> Bool {
  any around: Neighborhood<Class> { is_among(around, classes) and @winning_rule(around) == rule }
}

// Whether one rule wins this neighborhood, and the other fits it.
pub spec fn RuleSet.hides_at(self, around: Neighborhood<Class>, rule: Int, hidden: Int) -> Bool {
  opaque

  @winning_rule(around) == rule and @variant_alone(hidden, around) is not none
}

// Whether one rule wins it, and the other has the same priority and would alone give another pick.
pub spec fn RuleSet.ties_at(self, around: Neighborhood<Class>, earlier: Int, later: Int) -> Bool {
  opaque

  @winning_variant(around) is some(winner)
    and @variant_alone(later, around) is some(rival)
    and @variants[winner].rule == earlier
    and @variants[winner].priority == @variants[rival].priority
    and @variants[winner].pick != @variants[rival].pick
}

// Whether this is the first neighborhood of these classes where the two tie, or else is none and
// they never do.
pub spec fn RuleSet.is_first_tie(
  self,
  first: Neighborhood<Class>?,
  classes: [Class],
  earlier: Int,
  later: Int,
) -> Bool {
  (if first is some(least) {
    is_among(least, classes) and @ties_at(least, earlier, later)
  } else {
    true
  })
    and every around: Neighborhood<Class> {
      if is_among(around, classes) and @ties_at(around, earlier, later) {
        first is some(least) and comes_no_later(least, around, classes)
      }
    }
}
