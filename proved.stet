// Laws about several calls. This file is only here for its proofs, and users can't import it.

// This covers the whole package. It isn't in gridrules.stet, because each user would then have to
// repeat the proofs for their own types, and `stet add` refuses the package.
must not panic

import ./gridrules
import ./src/grid { Edges, Grid }
import ./src/orientation { Orientation }
import ./src/pattern { Legend, Neighborhood, Pattern, is_among }
import ./src/rules { Pick, Rule, RuleSet, Variant, max_rules }
import ./src/tiling { Change, Edit, Tiling }

// A pattern moves as its picture would. A mirror swaps its left and right columns, and then each
// turn makes the top row the right column, and the left column the top row.
pub proof fn patterns_move_as_pictures(pattern: Pattern<Int>, orientation: Orientation) {
  spec w = pattern.wants
  claim pattern.oriented(Orientation {}).wants == w
  claim pattern.oriented(Orientation { is_mirrored: true }).wants
    == [w[2], w[1], w[0], w[5], w[4], w[3], w[8], w[7], w[6]]

  spec o = pattern.oriented(orientation).wants
  claim pattern.oriented(Orientation { ..orientation, turns: (orientation.turns + 1) % 4 }).wants
    == [o[6], o[3], o[0], o[7], o[4], o[1], o[8], o[5], o[2]]
}

spec fn fits_as(rule: Rule<Int, Int>, orientation: Orientation, around: Neighborhood<Int>) -> Bool {
  rule.symmetry.allows(orientation) and rule.pattern.oriented(orientation).fits(around)
}

spec fn fits_somehow(rule: Rule<Int, Int>, around: Neighborhood<Int>) -> Bool {
  any orientation: Orientation { fits_as(rule, orientation, around) }
}

// Whether no rule that fits has a higher priority than this one, or the same and is listed earlier.
spec fn is_unbeaten(rules: [Rule<Int, Int>], index: Int, around: Neighborhood<Int>) -> Bool {
  0 <= index < rules.size and every other, rule in rules {
    if fits_somehow(rule, around) {
      rule.priority < rules[index].priority
        or rule.priority == rules[index].priority and other >= index
    }
  }
}

// Whether the rule fits in this orientation, and in none that's preferred to it.
spec fn fits_best_as(
  rule: Rule<Int, Int>,
  orientation: Orientation,
  around: Neighborhood<Int>,
) -> Bool {
  fits_as(rule, orientation, around) and every other: Orientation {
    if fits_as(rule, other, around) { not rule.symmetry.prefers(other, orientation) }
  }
}

// Whether this is the best rule that fits, in the best orientation in which it does, or else is
// none and no rule fits. Just one answer meets this.
spec fn is_right_pick(
  answer: Pick<Int>?,
  rules: [Rule<Int, Int>],
  around: Neighborhood<Int>,
) -> Bool {
  if answer is some(pick) {
    any index, rule in rules {
      rule.outcome == pick.outcome
        and fits_best_as(rule, pick.orientation, around)
        and is_unbeaten(rules, index, around)
    }
  } else {
    every rule in rules { not fits_somehow(rule, around) }
  }
}

// This is in terms of the rules as they were written, so it covers expanding, sorting and matching.
pub fn pick_by_rules(rules: [Rule<Int, Int>], around: Neighborhood<Int>) -> Pick<Int>? {
  require rules.size <= max_rules
  claim is_right_pick(result, rules, around)

  copy rule_set_for(rules, around).pick(around)
}

// Returns the rule set, and says what its variants do with one neighborhood in terms of the rules
// as they were written. A check's claims name the rules in these two ways.
fn rule_set_for(rules: [Rule<Int, Int>], around: Neighborhood<Int>) -> RuleSet<Int, Int> {
  require rules.size <= max_rules
  claim result.is_sound()
  claim if result.winning_variant(around) is some(first) {
    is_best_of(result.variants()[first], rules, around)
      and is_unbeaten(rules, result.variants()[first].rule, around)
  } else {
    every rule in rules { not fits_somehow(rule, around) }
  }

  claim every index, rule in rules {
    if result.variant_alone(index, around) is some(first) {
      is_best_of(result.variants()[first], rules, around)
    } else {
      not fits_somehow(rule, around)
    }
  }

  rule_set = RuleSet.new(rules)
  spec variants = rule_set.variants()
  prove every index, rule in rules {
    every orientation: Orientation {
      if fits_as(rule, orientation, around) {
        any variant in variants {
          variant.rule == index
            and variant.pattern.fits(around)
            and not rule.symmetry.prefers(orientation, variant.pick.orientation)
        }
      }
    }
  }

  prove if variants.find_where(variant => variant.pattern.fits(around)) is some(first) {
    fits_best_as(rules[variants[first].rule], variants[first].pick.orientation, around)
      and is_unbeaten(rules, variants[first].rule, around)
  }

  // Without this step the search for the second claim is long.
  prove every index in 0..rules.size {
    every first, variant in variants {
      if rule_set.variant_alone(index, around) == first { is_best_of(variant, rules, around) }
    }
  } by {
    prove variant.rule == index and fits_as(rules[index], variant.pick.orientation, around)
    prove every other in variants {
      if other.rule == index and other.pattern.fits(around) {
        not rules[index].symmetry.prefers(other.pick.orientation, variant.pick.orientation)
      }
    }
  }

  rule_set
}

// Whether this is what its rule would give the neighborhood alone.
spec fn is_best_of(
  variant: Variant<Int, Int>,
  rules: [Rule<Int, Int>],
  around: Neighborhood<Int>,
) -> Bool {
  variant.rule < rules.size
    and variant.priority == rules[variant.rule].priority
    and variant.pick.outcome == rules[variant.rule].outcome
    and fits_best_as(rules[variant.rule], variant.pick.orientation, around)
}

// With both mirrors, a tile is only put upside down if its rule fits in no way that's upright.
pub fn mirrored_tile_stays_upright(rule: Rule<Int, Int>, around: Neighborhood<Int>) -> Pick<Int>? {
  require rule.symmetry is :mirror_both
  claim if rule.pattern.fits(around)
      or rule.pattern.oriented(Orientation { is_mirrored: true }).fits(around) {
    result is some(pick) and pick.orientation.move(0, -1) == (0, -1)
  }

  pick_by_rules([rule], around)
}

// After any batches of edits, each cell has what processing the whole grid again would give it.
pub fn updating_matches_starting_over(
  rules: RuleSet<Int, Int>,
  grid: Grid<Int>,
  edges: Edges<Int>,
  batches: [List<Edit<Int>>],
) -> Bool {
  claim if rules.is_sound() { result }

  var tiling = Tiling.new(rules, grid, edges)
  for edits in batches {
    _ = tiling.update(edits) catch _ { continue }
  }

  tiling.picks() == Tiling.new(rules, tiling.grid, edges).picks()
}

// A caller who redraws only the cells that are listed misses nothing, and redraws nothing in vain.
pub fn change_is_listed(edit tiling: Tiling<Int, Int>, edits: [Edit<Int>], x: Int, y: Int) -> Bool {
  require tiling.grid.has(x, y)
  claim if edits.all(e => (old tiling.grid).has(e.x, e.y)) { succeeds and result } else { fails }

  before = copy tiling.pick(x, y)
  changes = tiling.update(edits)
  tells_of(changes, x, y, before, copy tiling.pick(x, y))
}

// After a `set`, that cell has the new class, every other keeps its own, and a cell is listed just
// if its pick changed.
pub fn set_edits_one_cell(edit tiling: Tiling<Int, Int>, e: Edit<Int>, x: Int, y: Int) -> Bool {
  require tiling.grid.has(e.x, e.y) and tiling.grid.has(x, y)
  claim succeeds and result

  class = if x == e.x and y == e.y { e.class } else { copy tiling.grid.at(x, y) }
  before = copy tiling.pick(x, y)
  changes = tiling.set(e.x, e.y, e.class)
  tiling.grid.at(x, y) == class and tells_of(changes, x, y, before, copy tiling.pick(x, y))
}

// After a `replace`, a cell is listed just if its pick changed, and it has what processing the
// whole grid again would give it.
pub fn replacing_matches_starting_over(
  rules: RuleSet<Int, Int>,
  grid: Grid<Int>,
  edges: Edges<Int>,
  old_class: Int,
  new_class: Int,
  x: Int,
  y: Int,
) -> Bool {
  require grid.has(x, y)
  claim if rules.is_sound() { result }

  var tiling = Tiling.new(rules, grid, edges)
  before = copy tiling.pick(x, y)
  changes = tiling.replace(old_class, new_class)
  after = copy Tiling.new(rules, tiling.grid, tiling.edges).pick(x, y)
  tiling.pick(x, y) == after and tells_of(changes, x, y, before, after)
}

// Once a class is replaced, a cell sees the new one just where it saw the old or the new, whether
// that's inside the grid or past an edge. So no water is left to draw a shore against.
pub fn replacing_changes_only_that_class(
  edit tiling: Tiling<Int, Int>,
  old_class: Int,
  new_class: Int,
  x: Int,
  y: Int,
) -> Bool {
  require tiling.grid.has(x, y)
  claim result

  before = tiling.grid.neighborhood(x, y, tiling.edges)
  _ = tiling.replace(old_class, new_class)
  after = tiling.grid.neighborhood(x, y, tiling.edges)
  every place in 0..9 {
    after[place] == if before[place] == old_class { new_class } else { before[place] }
  }
}

fn tells_of(changes: [Change<Int>], x: Int, y: Int, before: Pick<Int>?, after: Pick<Int>?) -> Bool {
  match changes.first_where(change => change.x == x and change.y == y) {
    some(change) => change.before == before and change.after == after and before != after
    none => before == after
  }
}

// If nothing is unhandled, no cell of a two-class grid is left without an outcome.
pub fn nothing_unhandled_leaves_no_cell_without_a_pick(
  rules: RuleSet<Int, Int>,
  grid: Grid<Int>,
  edges: Edges<Int>,
  a: Int,
  b: Int,
) -> Bool {
  require grid.cells.all(class => class == a or class == b)
  require if edges.left_right is :fill(class) { class == a or class == b } else { true }
  require if edges.top_bottom is :fill(class) { class == a or class == b } else { true }
  claim if rules.is_sound() { result }

  rules.unhandled(a, b).size > 0
    or Tiling.new(rules, grid, edges).picks().all(pick => pick is not none)
}

// Once the gaps are added as rules, no cell of a grid of the checked classes is without an outcome.
pub fn added_gaps_leave_no_cell_without_a_pick(
  rules: [Rule<Int, Int>],
  classes: [Int],
  grid: Grid<Int>,
  edges: Edges<Int>,
  x: Int,
  y: Int,
) -> Bool {
  require rules.size <= max_rules and grid.has(x, y)
  require grid.cells.all(class => classes.has(class))
  require if edges.left_right is :fill(class) { classes.has(class) } else { true }
  require if edges.top_bottom is :fill(class) { classes.has(class) } else { true }
  claim if succeeds { result }

  around = grid.neighborhood(x, y, edges)
  gaps = rule_set_for(rules, around).check(classes).gaps
  if gaps.size > max_rules - rules.size { return true }

  prove is_among(around, Set.of(classes).keys())
  filled = copy rules + gaps.map(pattern => Rule { pattern, outcome: 0 })
  prove every index, gap in gaps {
    if gap.fits(around) { fits_as(filled[rules.size + index], Orientation {}, around) }
  }

  prove any rule in filled { fits_somehow(rule, around) }
  Tiling.new(rule_set_for(filled, around), grid, edges).pick(x, y) is not none
}

// Deleting all the idle rules changes no pick among the checked classes.
pub fn idle_rules_can_be_deleted(
  rules: [Rule<Int, Int>],
  classes: [Int],
  around: Neighborhood<Int>,
) -> Bool {
  require rules.size <= max_rules and around.all(class => classes.has(class))
  claim if succeeds { result }

  rule_set = rule_set_for(rules, around)
  idle = rule_set.check(classes).idle_rules
  numbers = List.filled_by(rules.size, number => number)
  kept = numbers.filter(number => idle.all(listed => listed.rule != number))
  busy = kept.map(number => rules[number])
  after = pick_by_rules(busy, around)
  prove is_among(around, Set.of(classes).keys())
  prove every j in 0..kept.size {
    0 <= kept[j] < rules.size and every i in 0..j { kept[i] < kept[j] }
  }

  prove every first, winner in rule_set.variants() {
    if rule_set.winning_variant(around) == first { after == winner.pick }
  } by {
    prove rule_set.ever_wins(winner.rule, Set.of(classes).keys())
    prove numbers[winner.rule] == winner.rule and kept.has(winner.rule)
    prove every j, number in kept {
      if number == winner.rule { after == winner.pick }
    } by {
      prove is_unbeaten(busy, j, around)
      only_one_pick_is_right(after, busy, j, winner.pick.orientation, around)
    }
  }

  after == rule_set.pick(around)
}

proof fn only_one_pick_is_right(
  answer: Pick<Int>?,
  rules: [Rule<Int, Int>],
  index: Int,
  orientation: Orientation,
  around: Neighborhood<Int>,
) {
  require is_right_pick(answer, rules, around)
  require is_unbeaten(rules, index, around) and fits_best_as(rules[index], orientation, around)
  claim answer is some(pick)
    and pick.outcome == rules[index].outcome
    and pick.orientation == orientation
}

// If there are no ties, listing the rules in another order changes no pick among those classes.
pub fn order_only_matters_in_ties(
  rules: [Rule<Int, Int>],
  reordered: [Rule<Int, Int>],
  classes: [Int],
  around: Neighborhood<Int>,
) -> Bool {
  require rules.size <= max_rules and around.all(class => classes.has(class))
  require reordered.size == rules.size
  require rules.all(rule => reordered.has(rule)) and reordered.all(rule => rules.has(rule))
  claim if succeeds { result }

  rule_set = rule_set_for(rules, around)
  if not rule_set.check(classes).ties.is_empty() { return true }

  prove is_among(around, Set.of(classes).keys())
  prove every earlier in 0..rules.size {
    every later in earlier + 1..rules.size { not rule_set.ties_at(around, earlier, later) }
  }

  after = pick_by_rules(reordered, around)
  prove every first, winner in rule_set.variants() {
    if rule_set.winning_variant(around) == first { after == winner.pick }
  } by {
    prove reordered.has(rules[winner.rule]) and after is not none
    prove every index, rule in rules {
      every orientation: Orientation {
        if fits_best_as(rule, orientation, around) and rule.priority >= winner.priority {
          rule.outcome == winner.pick.outcome and orientation == winner.pick.orientation
        }
      }
    } by {
      prove fits_somehow(rule, around) and rule.priority == winner.priority and index >= winner.rule
      if rule_set.variant_alone(index, around) is some(own) {
        prove rule_set.variants()[own].rule == index
          and rule_set.variants()[own].pick.orientation == orientation
        prove index == winner.rule or not rule_set.ties_at(around, winner.rule, index)
      }
    }
  }

  after == rule_set.pick(around)
}

// A user whose claim rests on one of ours proves it again for their own types, and a search that
// succeeds for one type may give up for another. So each call's claims are proved for several. The
// floats show that none relies on an outcome being equal to itself, which NaN isn't.
pub fn make_every_call_with_several_types(picture: Str, float: F64, tile: Tile) {
  make_every_call(picture, Int(0), Int(1), Int(0))
  make_every_call(picture, false, true, false)
  make_every_call<Text, Text>(picture, "floor", "wall", "floor")
  make_every_call(picture, false, true, float)
  make_every_call(picture, false, true, tile)
}

pub data Tile { sprite: Int, friction: F32 }

fn make_every_call<T: Owned + Key + Copy, Outcome: Owned + Equal + Copy>(
  picture: Str,
  a: T,
  b: T,
  outcome: Outcome,
) {
  pattern = Pattern.parse(picture, Legend<T>())
  rules = RuleSet<T, Outcome>.new([Rule { pattern, outcome }])
  edges = Edges<T>.all(:wrap)
  _ = rules.pick(Grid<T>.filled(1, 1, a).neighborhood(0, 0, edges))
  _ = rules.unhandled(a, b)
  _ = rules.check([a, b])

  var tiling = Tiling.new(rules, Grid<T>.of_rows([[a, b]]), edges)
  _ = tiling.set(0, 0, b)
  _ = tiling.replace(b, a)
  _ = tiling.pick(0, 0)
  _ = tiling.picks()
}
