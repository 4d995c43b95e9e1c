// Rules, the variants that their symmetries give, and the choice among those that fit.

import ./orientation { Orientation, Symmetry, square_of }
import ./pattern { Neighborhood, Pattern }

// Of the rules that fit a cell, the one with the highest priority wins, and then the earliest.
pub data Rule<Class: Owned + Key + Copy, Outcome: Owned + Equal + Copy> {
  pattern: Pattern<Class>,
  outcome: Outcome,
  symmetry: Symmetry = :fixed,
  priority: Int = 0,
}

// What a cell gets: a rule's outcome, and the orientation in which the rule's pattern fits.
pub data Pick<Outcome: Owned + Equal + Copy> { outcome: Outcome, orientation: Orientation }

// A rule in one orientation. `rule` is its index in the list that the RuleSet was made from.
pub data Variant<Class: Owned + Key + Copy, Outcome: Owned + Equal + Copy> {
  rule: Size,
  priority: Int,
  pattern: Pattern<Class>,
  pick: Pick<Outcome>,
}

// The variants are in the order in which they're tried.
pub type RuleSet<Class: Owned + Key + Copy, Outcome: Owned + Equal + Copy> {
  pub readonly variants: List<Variant<Class, Outcome>>,
}

pub fn RuleSet.new(rules: [Rule<Class, Outcome>]) -> RuleSet<Class, Outcome> {
  var variants = List<Variant<Class, Outcome>>()
  for index, rule in rules { variants.append(rule.variants(index)) }

  // The sort is stable, which is what settles ties.
  variants.sort_with((a, b) => a.priority > b.priority)
  RuleSet { variants }
}

// Returns a variant for each different pattern that the symmetry gives, in the first orientation
// that gives it.
fn Rule.variants(self, index: Size) -> List<Variant<Class, Outcome>> {
  var variants = List<Variant<Class, Outcome>>()
  for orientation in @symmetry.orientations() {
    pattern = @pattern.oriented(orientation)
    if variants.any(earlier => earlier.pattern.is_same_as(pattern)) { continue }

    pick = Pick { outcome: @outcome, orientation }
    variants.push(Variant { rule: index, priority: @priority, pattern, pick })
  }

  variants
}

// Returns what the cell at the center of a neighborhood gets, or none if no rule fits.
pub fn RuleSet.pick(self, neighborhood: Neighborhood<Class>) -> read Pick<Outcome>? {
  from self

  @pick_of(@winner(neighborhood))
}

// Returns each neighborhood of these two classes that no rule fits, once. They're in the order of a
// dictionary in which `a` comes before `b`.
pub fn RuleSet.unhandled(self, a: Class, b: Class) -> List<Neighborhood<Class>> {
  count = if a == b { 1 } else { 512 }
  all = List.filled_by(count, bits => neighborhood_from_bits(bits, a, b))
  all.filter(neighborhood => @winner(neighborhood) is none)
}

fn neighborhood_from_bits<Class: Owned + Key + Copy>(
  bits: Int,
  zero: Class,
  one: Class,
) -> Neighborhood<Class> {
  square_of(place => if ((bits >> (8 - place)) & 1) == 0 { copy zero } else { copy one })
}

// The index of the variant that wins, or none. It's kept for each cell, so it's narrow.
internal type Winner = u32?

internal fn RuleSet.winner(self, neighborhood: Neighborhood<Class>) -> Winner {
  u32(try @variants.find_where(variant => variant.pattern.fits(neighborhood)))
}

internal fn RuleSet.pick_of(self, winner: Winner) -> read Pick<Outcome>? {
  @variants[try winner].pick
}
