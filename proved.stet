// Laws about several calls. This file is only here for its proofs, and users can't import it.

// This covers the whole package. It isn't in gridrules.stet, because each user would then have to
// repeat the proofs for their own types, and `stet add` refuses the package.
must not panic

import ./gridrules
import ./src/grid { Edges, Grid }
import ./src/orientation { Orientation }
import ./src/pattern { Legend, Neighborhood, Pattern }
import ./src/rules { Pick, Rule, RuleSet, max_rules }
import ./src/tiling { Change, Edit, Tiling }

// A pattern moves as its picture would. A mirror swaps its left and right columns, and then each
// turn makes the top row the right column, and the left column the top row.
pub proof fn patterns_move_as_pictures(pattern: Pattern<Int>, orientation: Orientation) {
  spec w = pattern.wants
  claim pattern.oriented(Orientation {}).wants == w
  claim pattern.oriented(Orientation { is_mirrored: true }).wants
    == [w[2], w[1], w[0], w[5], w[4], w[3], w[8], w[7], w[6]]

  spec o = pattern.oriented(orientation).wants
  claim pattern.oriented(Orientation { ..orientation, turns: (orientation.turns + 1) % 4 }).wants
    == [o[6], o[3], o[0], o[7], o[4], o[1], o[8], o[5], o[2]]
}

spec fn fits_as(rule: Rule<Int, Int>, orientation: Orientation, around: Neighborhood<Int>) -> Bool {
  rule.symmetry.allows(orientation) and rule.pattern.oriented(orientation).fits(around)
}

spec fn fits_somehow(rule: Rule<Int, Int>, around: Neighborhood<Int>) -> Bool {
  any orientation: Orientation { fits_as(rule, orientation, around) }
}

// Whether no rule that fits has a higher priority than this one, or the same and is listed earlier.
spec fn is_unbeaten(rules: [Rule<Int, Int>], index: Int, around: Neighborhood<Int>) -> Bool {
  0 <= index < rules.size and every other, rule in rules {
    if fits_somehow(rule, around) {
      rule.priority < rules[index].priority
        or rule.priority == rules[index].priority and other >= index
    }
  }
}

// Whether the rule fits in this orientation, and in none that's preferred to it.
spec fn fits_best_as(
  rule: Rule<Int, Int>,
  orientation: Orientation,
  around: Neighborhood<Int>,
) -> Bool {
  fits_as(rule, orientation, around) and every other: Orientation {
    if fits_as(rule, other, around) { not rule.symmetry.prefers(other, orientation) }
  }
}

// Whether this is the best rule that fits, in the best orientation in which it does, or else is
// none and no rule fits. Just one answer meets this.
spec fn is_right_pick(
  answer: Pick<Int>?,
  rules: [Rule<Int, Int>],
  around: Neighborhood<Int>,
) -> Bool {
  if answer is some(pick) {
    any index, rule in rules {
      rule.outcome == pick.outcome
        and fits_best_as(rule, pick.orientation, around)
        and is_unbeaten(rules, index, around)
    }
  } else {
    every rule in rules { not fits_somehow(rule, around) }
  }
}

// This is in terms of the rules as they were written, so it covers expanding, sorting and matching.
pub fn pick_by_rules(rules: [Rule<Int, Int>], around: Neighborhood<Int>) -> Pick<Int>? {
  require rules.size <= max_rules
  claim is_right_pick(result, rules, around)

  rule_set = RuleSet.new(rules)
  spec variants = rule_set.variants()
  prove every index, rule in rules {
    every orientation: Orientation {
      if fits_as(rule, orientation, around) {
        any variant in variants {
          variant.rule == index
            and variant.pattern.fits(around)
            and not rule.symmetry.prefers(orientation, variant.pick.orientation)
        }
      }
    }
  }

  prove if variants.find_where(variant => variant.pattern.fits(around)) is some(first) {
    fits_best_as(rules[variants[first].rule], variants[first].pick.orientation, around)
      and is_unbeaten(rules, variants[first].rule, around)
  }

  copy rule_set.pick(around)
}

// With both mirrors, a tile is only put upside down if its rule fits in no way that's upright.
pub fn mirrored_tile_stays_upright(rule: Rule<Int, Int>, around: Neighborhood<Int>) -> Pick<Int>? {
  require rule.symmetry is :mirror_both
  claim if rule.pattern.fits(around)
      or rule.pattern.oriented(Orientation { is_mirrored: true }).fits(around) {
    result is some(pick) and pick.orientation.move(0, -1) == (0, -1)
  }

  pick_by_rules([rule], around)
}

// After any batches of edits, each cell has what processing the whole grid again would give it.
pub fn updating_matches_starting_over(
  rules: RuleSet<Int, Int>,
  grid: Grid<Int>,
  edges: Edges<Int>,
  batches: [List<Edit<Int>>],
) -> Bool {
  claim result

  var tiling = Tiling.new(rules, grid, edges)
  for edits in batches {
    _ = tiling.update(edits) catch _ { continue }
  }

  tiling.picks() == Tiling.new(rules, tiling.grid, edges).picks()
}

// A caller who redraws only the cells that are listed misses nothing, and redraws nothing in vain.
pub fn change_is_listed(edit tiling: Tiling<Int, Int>, edits: [Edit<Int>], x: Int, y: Int) -> Bool {
  require tiling.grid.has(x, y)
  claim if edits.all(e => (old tiling.grid).has(e.x, e.y)) { succeeds and result } else { fails }

  before = copy tiling.pick(x, y)
  changes = tiling.update(edits)
  tells_of(changes, x, y, before, copy tiling.pick(x, y))
}

// After a `set`, that cell has the new class, every other keeps its own, and a cell is listed just
// if its pick changed.
pub fn set_edits_one_cell(edit tiling: Tiling<Int, Int>, e: Edit<Int>, x: Int, y: Int) -> Bool {
  require tiling.grid.has(e.x, e.y) and tiling.grid.has(x, y)
  claim succeeds and result

  class = if x == e.x and y == e.y { e.class } else { copy tiling.grid.at(x, y) }
  before = copy tiling.pick(x, y)
  changes = tiling.set(e.x, e.y, e.class)
  tiling.grid.at(x, y) == class and tells_of(changes, x, y, before, copy tiling.pick(x, y))
}

fn tells_of(changes: [Change<Int>], x: Int, y: Int, before: Pick<Int>?, after: Pick<Int>?) -> Bool {
  match changes.first_where(change => change.x == x and change.y == y) {
    some(change) => change.before == before and change.after == after and before != after
    none => before == after
  }
}

// If nothing is unhandled, no cell of a two-class grid is left without an outcome.
pub fn no_gaps_means_no_holes(
  rules: RuleSet<Int, Int>,
  grid: Grid<Int>,
  edges: Edges<Int>,
  a: Int,
  b: Int,
) -> Bool {
  require grid.cells.all(class => class == a or class == b)
  require if edges.left_right is :fill(class) { class == a or class == b } else { true }
  require if edges.top_bottom is :fill(class) { class == a or class == b } else { true }
  claim result

  rules.unhandled(a, b).size > 0
    or Tiling.new(rules, grid, edges).picks().all(pick => pick is not none)
}

// A user whose claim rests on one of ours proves it again for their own types, and a search that
// succeeds for one type may give up for another. So each call's claims are proved for three.
pub fn make_every_call_with_three_types(picture: Str) {
  make_every_call(picture, Int(0), Int(1))
  make_every_call(picture, false, true)
  make_every_call<Text>(picture, "floor", "wall")
}

fn make_every_call<T: Owned + Key + Copy>(picture: Str, a: T, b: T) {
  pattern = Pattern.parse(picture, Legend<T>())
  rules = RuleSet<T, T>.new([Rule { pattern, outcome: a }])
  edges = Edges<T>.all(:wrap)
  _ = rules.pick(Grid<T>.filled(1, 1, a).neighborhood(0, 0, edges))
  _ = rules.unhandled(a, b)
  _ = rules.check([a, b])

  var tiling = Tiling.new(rules, Grid<T>.of_rows([[a, b]]), edges)
  _ = tiling.set(0, 0, b)
  _ = tiling.pick(0, 0)
  _ = tiling.picks()
}
