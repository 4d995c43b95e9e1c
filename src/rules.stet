// Rules, the variants that their symmetries give, and the choice among those that fit.

part check/terms, lemmas/rules

import ./check/report { CheckError, Report, report_on }
import ./grid { Edges, Grid }
import ./matcher { Matcher, max_patterns }
import ./orientation { Orientation, Symmetry, square_of }
import ./pattern { Neighborhood, Pattern, all_neighborhoods, has_only }

// Of the rules that fit a cell, the one with the highest priority wins, and then the earliest.
pub data Rule<Class: Owned + Key + Copy, Outcome: Owned + Equal + Copy> {
  pattern: Pattern<Class>,
  outcome: Outcome,
  symmetry: Symmetry = :fixed,
  priority: Int = 0,
}

// What a cell gets: a rule's outcome, and the orientation in which the rule's pattern fits.
pub data Pick<Outcome: Owned + Equal + Copy> { outcome: Outcome, orientation: Orientation }

// A rule in one orientation. `rule` is its index in the list that the RuleSet was made from.
pub data Variant<Class: Owned + Key + Copy, Outcome: Owned + Equal + Copy> {
  rule: Size,
  priority: Int,
  pattern: Pattern<Class>,
  pick: Pick<Outcome>,
}

// Rules that are ready to use. A copy shares their memory, so many tilings can each have one.
pub type RuleSet<Class: Owned + Key + Copy, Outcome: Owned + Equal + Copy> {
  variants: Frozen<List<Variant<Class, Outcome>>>,
  matcher: Frozen<Matcher<Class>>,
  internal readonly rule_count: Size,
} where rule_count <= max_rules and variants.value.all(variant => variant.rule < rule_count)

// A rule has up to eight variants.
pub const max_rules = max_patterns / 8

pub fn RuleSet.new(rules: [Rule<Class, Outcome>]) -> RuleSet<Class, Outcome> {
  require rules.size <= max_rules
  claim result.is_sound()
  claim every variant in result.variants() {
    variant.rule < rules.size and rules[variant.rule].gives(variant)
  }

  claim every index, rule in rules { rule.is_covered_by(result.variants(), index) }
  claim result.rule_count == rules.size and has_no_repeats(result.variants())
  claim every j, later in result.variants() {
    every earlier in result.variants()[..j] {
      earlier.priority > later.priority
        or earlier.priority == later.priority
          and earlier.wins_tie_with(later, rules[later.rule].symmetry)
    }
  }

  var variants = List<Variant<Class, Outcome>>()
  for index, rule in rules {
    // This keeps the variants within the matcher's limit.
    invariant variants.size <= 8 * index
    invariant every variant in variants {
      variant.rule < index and rules[variant.rule].gives(variant)
    }

    invariant every done in 0..index { rules[done].is_covered_by(variants, done) }
    invariant every j in 0..variants.size {
      every i in 0..j {
        variants[i].wins_tie_with(variants[j], rules[variants[j].rule].symmetry)
      }
    }

    variants.append(rule.variants(index))
  }

  // The sort is stable, which is what settles ties.
  variants.sort_with((a, b) => a.priority > b.priority)
  matcher = Matcher.new(variants.map(variant => variant.pattern))

  // allow(slow-guard): it's tested once for each rule set.
  RuleSet { variants: Frozen.of(variants), matcher: Frozen.of(matcher), rule_count: rules.size }
}

// Returns what the rules were expanded to, in order of precedence.
pub fn RuleSet.variants(self) -> [Variant<Class, Outcome>] { @variants.value[..] }

// Returns a variant for each different pattern that the symmetry gives, in the first orientation
// that gives it.
fn Rule.variants(self, index: Size) -> List<Variant<Class, Outcome>> {
  claim every variant in result { variant.rule == index and @gives(variant) }
  claim result.size <= 8
  claim @is_covered_by(result, index)
  claim has_no_repeats(result)
  claim every j in 0..result.size {
    every i in 0..j { result[i].wins_tie_with(result[j], @symmetry) }
  }

  var variants = List<Variant<Class, Outcome>>()
  orientations = @symmetry.orientations()
  for done, orientation in orientations {
    invariant every earlier in orientations[..done] {
      any variant in variants { @is_stood_for(earlier, variant) }
    }

    invariant every variant in variants { orientations[..done].has(variant.pick.orientation) }

    pattern = @pattern.oriented(orientation)
    if variants.any(earlier => earlier.pattern.is_same_as(pattern)) { continue }

    pick = Pick { outcome: @outcome, orientation }
    variants.push(Variant { rule: index, priority: @priority, pattern, pick })
  }

  variants
}

// Returns what the cell at the center of a neighborhood gets, or none if no rule fits.
pub fn RuleSet.pick(self, neighborhood: Neighborhood<Class>) -> read Pick<Outcome>? {
  from self
  claim if @is_sound() { identical(result, @plain_pick(neighborhood)) }

  @pick_of(@winner(neighborhood))
}

// Returns each neighborhood of these two classes that no rule fits, once. They're in the order of a
// dictionary in which `a` comes before `b`.
pub fn RuleSet.unhandled(self, a: Class, b: Class) -> List<Neighborhood<Class>> {
  claim every around in result { has_only(around, a, b) }
  claim every around: Neighborhood<Class> {
    if @is_sound() and has_only(around, a, b) {
      result.has(around) == (@plain_pick(around) is none)
    }
  }

  claim every j in 0..result.size {
    every i in 0..j { result[i] != result[j] }
  }

  all_neighborhoods(a, b).filter(neighborhood => @winner(neighborhood) is none)
}

// Checks the rules against every neighborhood that's made of these classes. A repeated class counts
// once, and there have to be from 1 to 64 different ones. The report lists at most `max_gaps` gaps,
// if that's given.
pub fn RuleSet.check(self, classes: [Class], max_gaps: Size? = none) -> Report<Class>
    fails CheckError {
  spec different = Set.of(classes).keys()
  claim (fails :no_classes) == classes.is_empty()
  claim (fails :too_many_classes) == (different.size > 64)
  claim if succeeds {
    result.is_right_for(self, different) and result.keeps_to(max_gaps)
  }

  report_on(self, classes, max_gaps)
}

// The index of the variant that wins, or none. It's kept for each cell, so it's narrow.
internal type Winner = u32?

internal fn RuleSet.winner(self, neighborhood: Neighborhood<Class>) -> Winner {
  claim if @is_sound() { @is_winner(result, neighborhood) }

  codes = square_of(place => @matcher.code_of(neighborhood[place]))
  proof @codes_find_the_winner(neighborhood, codes)
  @matcher.first_fit(codes)
}

// Returns each cell's winner, in reading order. It looks up each cell's code once, where calling
// `winner` for each would do so nine times.
internal fn RuleSet.winners(self, grid: Grid<Class>, edges: Edges<Class>) -> List<Winner> {
  claim result.size == grid.cells.size
  claim if @is_sound() { @are_winners(result, grid, edges) }

  codes = grid.map(class => @matcher.code_of(class))
  code_edges = edges.map(class => @matcher.code_of(class))
  List.filled_by(codes.cells.size, index => {
    around = codes.neighborhood_at(index, code_edges)
    proof @codes_find_the_winner(grid.neighborhood_at(index, edges), around)

    // allow(slow-guard): testing nine codes once saves testing them in each block.
    @matcher.first_fit(around)
  })
}

// A sound rule set's winners are all among its variants, so this is none only if there's no winner.
internal fn RuleSet.pick_of(self, winner: Winner) -> read Pick<Outcome>? {
  (try @variants.get(try winner)).pick
}

// The claims above are written in terms of these definitions.

// Whether the matcher stands for the variants, as `new` claims.
//
// Throughout this package, `is_sound` names something that's always true, of a value or of a call's
// arguments. The package proves it wherever it makes such a value or call, so no user can break it.
// It's still written as a condition, `claim if is_sound { … }`, since each way of requiring it has
// a price. A `require` or a `where` would be tested at run time. A `proved require`, or a claim on
// a type, would be proved again for their own types by every user whose program has any claim, and
// that search can be slow or give up. test/release.sh keeps those two out.
pub spec fn RuleSet.is_sound(self) -> Bool {
  opaque

  @matcher.is_for(@variants.map(variant => variant.pattern))
}

// What a search of the variants from the start finds.
pub spec fn RuleSet.plain_pick(self, neighborhood: Neighborhood<Class>) -> Pick<Outcome>? {
  @variants[try @variants.find_where(variant => variant.pattern.fits(neighborhood))].pick
}

internal spec fn RuleSet.plain_pick_of(self, winner: Winner) -> Pick<Outcome>? {
  (try @variants.get(try winner)).pick
}

// Whether this is the first variant that fits, or else is none and no variant does.
internal spec fn RuleSet.is_winner(
  self,
  winner: Winner,
  neighborhood: Neighborhood<Class>,
) -> Bool {
  if winner is some(first) {
    first < @variants.size
      and @variants[first].pattern.fits(neighborhood)
      and every n in 0..Int(first) { not @variants[n].pattern.fits(neighborhood) }
  } else {
    every variant in @variants.value { not variant.pattern.fits(neighborhood) }
  }
}

// Whether these are the winners of the grid's cells, in reading order.
internal spec fn RuleSet.are_winners(
  self,
  winners: [Winner],
  grid: Grid<Class>,
  edges: Edges<Class>,
) -> Bool {
  winners.size == grid.cells.size
    and every index, winner in winners { @is_winner(winner, grid.neighborhood_at(index, edges)) }
}

// Whether the variant is this rule, in an orientation that it allows.
pub spec fn Rule.gives(self, variant: Variant<Class, Outcome>) -> Bool {
  @symmetry.allows(variant.pick.orientation)
    and variant.pattern == @pattern.oriented(variant.pick.orientation)
    and identical(variant.pick.outcome, @outcome)
    and variant.priority == @priority
}

// Whether the rule at this index has a variant for each pattern that its symmetry gives.
internal spec fn Rule.is_covered_by(self, variants: [Variant<Class, Outcome>], index: Int) -> Bool {
  every orientation: Orientation {
    if @symmetry.allows(orientation) {
      any variant in variants {
        variant.rule == index and @is_stood_for(orientation, variant)
      }
    }
  }
}

// Whether the variant has the pattern that this orientation gives, in it or in a preferred one.
spec fn Rule.is_stood_for(
  self,
  orientation: Orientation,
  variant: Variant<Class, Outcome>,
) -> Bool {
  variant.pattern.is_like(@pattern.oriented(orientation))
    and not @symmetry.prefers(orientation, variant.pick.orientation)
}

// Between equal priorities the earlier rule wins, and within a rule the orientation that its
// symmetry prefers does.
pub spec fn Variant.wins_tie_with(
  self,
  other: Variant<Class, Outcome>,
  symmetry: Symmetry,
) -> Bool {
  @rule < other.rule
    or @rule == other.rule and symmetry.prefers(@pick.orientation, other.pick.orientation)
}

spec fn has_no_repeats<Class: Owned + Key + Copy, Outcome: Owned + Equal + Copy>(
  variants: [Variant<Class, Outcome>],
) -> Bool {
  every i, a in variants {
    every j, b in variants {
      i == j or a.rule != b.rule or not a.pattern.is_like(b.pattern)
    }
  }
}
