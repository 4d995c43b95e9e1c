// Checks a rule set against every neighborhood that's made of some classes. This is the way into
// the check, and `RuleSet.check` is its only caller.
//
// There are up to 64^9 neighborhoods, so a check never visits them. It numbers the classes, which
// makes each neighborhood a *point* and each pattern a *cube*, and then counts and searches by
// dividing cubes. terms.stet says what its answers mean. Each other module in this folder builds on
// those that are listed below it:
//
//   report       Puts the answer together, from a survey and the gaps.
//   survey       Counts what each rule wins, and finds where one hides another or ties with it.
//   gaps         Widens unhandled points into *gaps*, which are the patterns that a report lists.
//   counting     Counts the points of a region.
//   twins        Finds the classes that a region treats alike, so that one is counted for all.
//   region       Simplifies, divides and searches a *region*, which is what's left of one cube once
//                some others, its *holes*, are taken away.
//   cube_index   Finds which of many cubes fit a point, for dropping the gaps that are spare.
//   enumeration  Lists every point, to say what a count means. Only proofs use it.
//   translation  Turns a user's patterns into cubes, and cubes and points back into their classes.
//   cube, point  Define the two, and what can be asked of them.

part lemmas/report

import ../pattern { Neighborhood, Pattern, is_among }
import ../rules { RuleSet }
import ./gaps { Found, gaps_in }
import ./point { max_classes }
import ./survey { Survey }
import ./translation { are_checkable, pattern_for }

// What a check found. It only covers the neighborhoods that are made of the classes it was given.
pub data Report<Class: Owned + Key + Copy> {
  // How many neighborhoods no rule fits.
  unhandled_count: Int,
  // Patterns that fit only those. Each is as wide as it can be, none is spare, and those that fit
  // the most come first.
  gaps: List<Pattern<Class>>,
  // Whether every unhandled neighborhood fits one of the gaps. Only a limit can make it false.
  gaps_cover_all: Bool,
  // How many neighborhoods each rule wins, in the order that the rules were listed.
  wins: List<Int>,
  idle_rules: List<IdleRule>,
  // In order of the earlier rule, and then of the later.
  ties: List<Tie<Class>>,
}

// A rule that wins no neighborhood, and the rules that win those that it fits, in order.
pub data IdleRule { rule: Size, hidden_by: List<Size> }

// Two rules of equal priority, of which the earlier wins a neighborhood that the later alone would
// give another outcome or orientation. The example is the first such one in dictionary order.
pub data Tie<Class: Owned + Key + Copy> { earlier: Size, later: Size, example: Neighborhood<Class> }

pub type CheckError = no_classes | too_many_classes

CheckError is Shown {
  fn text(self) -> Text {
    match self {
      :no_classes => "a check needs at least one class"
      :too_many_classes => "a check takes at most {max_classes} different classes"
    }
  }
}

pub fn report_on<Class: Owned + Key + Copy, Outcome: Owned + Equal + Copy>(
  rules: RuleSet<Class, Outcome>,
  listed: [Class],
  max_gaps: Size?,
) -> Report<Class> fails CheckError {
  spec different = Set.of(listed).keys()
  claim (fails :no_classes) == listed.is_empty()
  claim (fails :too_many_classes) == (different.size > max_classes)
  claim if succeeds {
    result.is_right_for(rules, different) and result.keeps_to(max_gaps)
  }

  classes = Set.of(listed)
  if classes.is_empty() { fail :no_classes }
  if classes.size > max_classes { fail :too_many_classes }

  survey = Survey.new(rules, classes)
  (gaps, gaps_cover_all) = gaps_of(survey, max_gaps else Size.largest())
  Report {
    unhandled_count: survey.unhandled_count,
    gaps,
    gaps_cover_all,
    wins: survey.wins,
    idle_rules: idle_rules(survey),
    ties: ties(survey),
  }
}

// Returns the gaps, and whether they cover everything that's unhandled.
fn gaps_of<Class: Owned + Key + Copy, Outcome: Owned + Equal + Copy>(
  survey: Survey<Class, Outcome>,
  max_gaps: Size,
) -> (List<Pattern<Class>>, Bool) {
  claim result.0.size <= max_gaps and (result.1 or result.0.size == max_gaps)
  claim if survey.is_sound() { are_gaps(result.0, result.1, survey.rules, survey.classes) }

  // A search that finds nothing could take far longer than the count did.
  if survey.is_all_handled() { return ([], true) }

  Found { gaps, is_complete } = gaps_in(survey.cubes, survey.classes.size, max_gaps)
  patterns = gaps.map(gap => pattern_for(gap, survey.classes))
  proof if survey.is_sound() { cubes_give_gaps(gaps, is_complete, patterns, survey) }
  (patterns, is_complete)
}

fn idle_rules<Class: Owned + Key + Copy, Outcome: Owned + Equal + Copy>(
  survey: Survey<Class, Outcome>,
) -> List<IdleRule> {
  claim if survey.is_sound() {
    are_idle_rules(result, survey.rules, survey.classes, survey.rules.rule_count)
  }

  var idle = List<IdleRule>()
  for rule in 0..survey.rules.rule_count {
    invariant if survey.is_sound() { are_idle_rules(idle, survey.rules, survey.classes, rule) }

    if not survey.is_idle(rule) { continue }
    idle.push(IdleRule { rule, hidden_by: hiders(survey, rule) })
  }

  idle
}

fn hiders<Class: Owned + Key + Copy, Outcome: Owned + Equal + Copy>(
  survey: Survey<Class, Outcome>,
  hidden: Size,
) -> List<Size> {
  require hidden < survey.rules.rule_count
  claim if survey.is_sound() {
    are_hiders(result, hidden, survey.rules, survey.classes, survey.rules.rule_count)
  }

  var found = List<Size>()
  for rule in 0..survey.rules.rule_count {
    invariant if survey.is_sound() {
      are_hiders(found, hidden, survey.rules, survey.classes, rule)
    }

    if not survey.is_idle(rule) and survey.hides(rule, hidden) { found.push(rule) }
  }

  found
}

fn ties<Class: Owned + Key + Copy, Outcome: Owned + Equal + Copy>(
  survey: Survey<Class, Outcome>,
) -> List<Tie<Class>> {
  claim if survey.is_sound() {
    are_ties(result, survey.rules, survey.classes, survey.rules.rule_count, 0)
  }

  var found = List<Tie<Class>>()
  for earlier in 0..survey.rules.rule_count {
    invariant if survey.is_sound() { are_ties(found, survey.rules, survey.classes, earlier, 0) }

    if survey.is_idle(earlier) { continue }
    for later in earlier + 1..survey.rules.rule_count {
      invariant if survey.is_sound() {
        are_ties(found, survey.rules, survey.classes, earlier, later)
      }

      example = survey.first_tie(earlier, later) else continue
      found.push(Tie { earlier, later, example })
    }
  }

  found
}

// The claims above are written in terms of these definitions.

pub spec fn Report.is_right_for<Class: Owned + Key + Copy, Outcome: Owned + Equal + Copy>(
  self,
  rules: RuleSet<Class, Outcome>,
  classes: [Class],
) -> Bool {
  are_checkable(classes)
    and @unhandled_count == rules.count_won_by(none, classes)
    and are_gaps(@gaps, @gaps_cover_all, rules, classes)
    and @wins.size == rules.rule_count
    and (every rule, count in @wins { count == rules.count_won_by(rule, classes) })
    and are_idle_rules(@idle_rules, rules, classes, rules.rule_count)
    and are_ties(@ties, rules, classes, rules.rule_count, 0)
}

// Whether it has no more gaps than are allowed, and fewer only if they cover everything.
pub spec fn Report.keeps_to(self, max_gaps: Size?) -> Bool {
  @gaps.size <= (max_gaps else @gaps.size) and (@gaps_cover_all or @gaps.size == max_gaps)
}

// Whether they fit only what's unhandled, `cover_all` says if they fit all of it, each is as wide
// as it can be, and none is spare.
spec fn are_gaps<Class: Owned + Key + Copy, Outcome: Owned + Equal + Copy>(
  patterns: [Pattern<Class>],
  cover_all: Bool,
  rules: RuleSet<Class, Outcome>,
  classes: [Class],
) -> Bool {
  (every around: Neighborhood<Class> {
    if is_among(around, classes) and patterns.any(gap => gap.fits(around)) {
      rules.plain_pick(around) is none
    }
  })
    and cover_all == (every around: Neighborhood<Class> {
      if is_among(around, classes) and rules.plain_pick(around) is none {
        patterns.any(gap => gap.fits(around))
      }
    })
    and (every gap in patterns { is_widest(gap, rules, classes) })
    and every index in 0..patterns.size { is_needed(index, patterns, classes) }
}

// Whether each class that a place lacks would make the gap fit a handled neighborhood.
spec fn is_widest<Class: Owned + Key + Copy, Outcome: Owned + Equal + Copy>(
  gap: Pattern<Class>,
  rules: RuleSet<Class, Outcome>,
  classes: [Class],
) -> Bool {
  every place, want in gap.wants {
    every class in classes {
      want.accepts(class) or is_refused(class, place, gap, rules, classes)
    }
  }
}

spec fn is_refused<Class: Owned + Key + Copy, Outcome: Owned + Equal + Copy>(
  class: Class,
  place: Int,
  gap: Pattern<Class>,
  rules: RuleSet<Class, Outcome>,
  classes: [Class],
) -> Bool {
  opaque

  any around: Neighborhood<Class> {
    is_among(around, classes) and rules.plain_pick(around) is not none and every p in 0..9 {
      if p == place { around[p] == class } else { gap.wants[p].accepts(around[p]) }
    }
  }
}

spec fn is_needed<Class: Owned + Key + Copy>(
  index: Int,
  patterns: [Pattern<Class>],
  classes: [Class],
) -> Bool {
  any around: Neighborhood<Class> {
    is_among(around, classes)
      and every other, gap in patterns { gap.fits(around) == (other == index) }
  }
}

// Whether these are the idle rules that come before `end`, in order.
spec fn are_idle_rules<Class: Owned + Key + Copy, Outcome: Owned + Equal + Copy>(
  idle: [IdleRule],
  rules: RuleSet<Class, Outcome>,
  classes: [Class],
  end: Int,
) -> Bool {
  (every rule in 0..end {
    rules.ever_wins(rule, classes) or any listed in idle { listed.rule == rule }
  })
    and every j, listed in idle {
      listed.rule < end
        and not rules.ever_wins(listed.rule, classes)
        and are_hiders(listed.hidden_by, listed.rule, rules, classes, rules.rule_count)
        and every i in 0..j { idle[i].rule < listed.rule }
    }
}

// Whether these are the rules before `end` that win a neighborhood which the hidden one fits, in
// order.
spec fn are_hiders<Class: Owned + Key + Copy, Outcome: Owned + Equal + Copy>(
  found: [Size],
  hidden: Int,
  rules: RuleSet<Class, Outcome>,
  classes: [Class],
  end: Int,
) -> Bool {
  (every rule in 0..end {
    found.has(rule) == any around: Neighborhood<Class> {
      is_among(around, classes) and rules.hides_at(around, rule, hidden)
    }
  })
    and every j, rule in found {
      rule < end and every i in 0..j { found[i] < rule }
    }
}

// Whether these are the ties that come before the pair `(end, later_end)`, in order.
spec fn are_ties<Class: Owned + Key + Copy, Outcome: Owned + Equal + Copy>(
  found: [Tie<Class>],
  rules: RuleSet<Class, Outcome>,
  classes: [Class],
  end: Int,
  later_end: Int,
) -> Bool {
  (every earlier in 0..rules.rule_count {
    every later in earlier + 1..rules.rule_count {
      if earlier < end or earlier == end and later < later_end {
        rules.is_first_tie(none, classes, earlier, later)
          or any tie in found { tie.earlier == earlier and tie.later == later }
      }
    }
  })
    and every j, tie in found {
      tie.earlier < tie.later < rules.rule_count
        and (tie.earlier < end or tie.earlier == end and tie.later < later_end)
        and rules.is_first_tie(tie.example, classes, tie.earlier, tie.later)
        and every i in 0..j {
          found[i].earlier < tie.earlier
            or found[i].earlier == tie.earlier and found[i].later < tie.later
        }
    }
}
