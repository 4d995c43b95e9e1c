import random
import ./model
import ./pattern { Legend }
import ./samples { neighborhood_of, random_class, random_rules, rule_of }

fn outcome_for(rules: [Rule<Char, Int>], picture: Str) -> Int? {
  RuleSet.new(rules).pick(neighborhood_of(picture))?.outcome
}

fn orientation_for(rule: Rule<Char, Int>, picture: Str) -> Orientation? {
  RuleSet.new([rule]).pick(neighborhood_of(picture))?.orientation
}

fn variant_count(picture: Str, symmetry: Symmetry) -> Int {
  RuleSet.new([rule_of(picture, 0, symmetry)]).variants().size
}

fn variant_orientations(rule: Rule<Char, Int>) -> List<Orientation> {
  RuleSet.new([rule]).variants().map(variant => variant.pick.orientation)
}

test "the highest priority wins, wherever it's listed" {
  low = rule_of("??? ??? ???", 1, priority: Int.min_value())
  high = rule_of("??? ?#? ???", 2, priority: Int.max_value())
  rules = each([low, high], [high, low])
  expect outcome_for(rules, "... .#. ...") == 2
  expect outcome_for(rules, "... ... ...") == 1
}

test "the earlier rule wins a tie, even if it has to be turned" {
  turned = rule_of("?#? ??? ???", 1, :turn)
  upright = rule_of("??? #?? ???", 2)
  expect outcome_for([turned, upright], "... #.. ...") == 1
  expect outcome_for([upright, turned], "... #.. ...") == 2
}

test "a cell that no rule fits gets nothing" {
  expect outcome_for([], "... ... ...") is none
  expect outcome_for([rule_of("?#? ??? ???", 1)], "... ..# ...") is none
}

test "the orientation says how the pattern was moved to fit" {
  hook = rule_of("##x xxx xxx", 1, :turn_and_mirror)
  expect orientation_for(hook, "##. ... ...") == Orientation {}
  expect orientation_for(hook, "..# ..# ...") == Orientation { turns: 1 }
  expect orientation_for(hook, ".## ... ...") == Orientation { is_mirrored: true }
  expect orientation_for(hook, "... ..# ..#") == Orientation { is_mirrored: true, turns: 1 }
  expect orientation_for(Rule { ..hook, symmetry: :turn }, ".## ... ...") is none
}

test "a turn is preferred to a mirror image" {
  end = rule_of("?x? #?x ?x?", 1, :turn_and_mirror)
  expect orientation_for(end, "... ..# ...") == Orientation { turns: 2 }
}

test "a rule that fits in several orientations gets the preferred one" {
  corner = rule_of("#?? ??? ???", 1, :turn_and_mirror)
  expect orientation_for(corner, "..# ... #.#") == Orientation { turns: 1 }

  // The first also fits when it's only mirrored, and the second when it's mirrored with three
  // turns.
  hook = rule_of("##? ??? ???", 1, :turn_and_mirror)
  expect orientation_for(hook, ".## #.. #..") == Orientation { turns: 3 }
  expect orientation_for(hook, "#.. #.# ..#") == Orientation { is_mirrored: true, turns: 1 }
}

const left_right = Orientation { is_mirrored: true }
const top_bottom = Orientation { is_mirrored: true, turns: 2 }
const half_turn = Orientation { turns: 2 }

test "with both mirrors, left to right is preferred, then top to bottom, and last the half turn" {
  corner = rule_of(".?? ?#? ???", 1, :mirror_both)
  expect orientation_for(corner, "##. ### ##.") == left_right
  expect orientation_for(corner, "##. ### .##") == left_right
  expect orientation_for(corner, "### ### .#.") == top_bottom
  expect orientation_for(corner, "### ### ##.") == half_turn
}

test "with both mirrors, the variants are listed in that order" {
  expect variant_orientations(rule_of("?.? .## ?#?", 1, :mirror_both))
    == [Orientation {}, left_right, top_bottom, half_turn]
}

test "with both mirrors, a symmetric pattern keeps the first orientation that gives it" {
  top = rule_of("?.? ?#? ?#?", 1, :mirror_both)
  expect variant_orientations(top) == [Orientation {}, top_bottom]
  expect orientation_for(top, ".#. .#. ...") == top_bottom
}

test "a symmetric pattern counts once" {
  expect variant_count("?#? ### ?#?", :turn_and_mirror) == 1
  expect variant_count("?#? x#x ?#?", :turn_and_mirror) == 2
  expect variant_count("?#? x## ?x?", :turn_and_mirror) == 4
  expect variant_count("##? ??? ?##", :turn) == 2
  expect variant_count("##? ??? ?##", :turn_and_mirror) == 4
  expect variant_count("##? ??? ???", :turn_and_mirror) == 8
  expect variant_count("?#? ??? ???", :mirror_left_right) == 1
  expect variant_count("?#? ??? ???", :mirror_top_bottom) == 2
}

test "a pattern is symmetric however its classes were written" {
  var rule = rule_of("??? ??? ???", 1, :half_turn)
  rule.pattern.wants[1] = :one_of(['#', '.'])
  rule.pattern.wants[7] = :one_of(['.', '#', '.'])
  rule.pattern.wants[3] = :none_of([])
  expect RuleSet.new([rule]).variants().size == 1
}

test "requiring one Bool isn't the same as forbidding the other, but gives the same picks" {
  var legend = Legend<Bool>()
  legend['#'] = :one_of([true])
  legend['x'] = :none_of([false])
  legend['?'] = :anything
  pattern = Pattern.parse("?#? x#x ?#?", legend)
  rules = RuleSet.new([Rule { pattern, outcome: 1, symmetry: :turn }])
  expect rules.variants().map(variant => variant.pick.orientation.turns) == [0, 1]
  expect rules.pick([true; 9])?.orientation.turns == 0
  expect rules.check([false, true]).wins == [16]
}

test "variants are listed in the order that they're tried" {
  rules = RuleSet.new([rule_of("?#? ??? ???", 7, :half_turn), rule_of("??? ??? ???", 8, :turn, 1)])
  expect rules.variants().map(variant => (variant.rule, variant.pick.orientation.turns))
    == [(1, 0), (0, 0), (0, 2)]
}

test "a rule set picks what the model does" (seed: u64) {
  var rng = random.new(seed)
  rules = random_rules(edit rng, rng.below(60))
  rule_set = RuleSet.new(rules)
  for _ in 0..20 {
    around = square_of(_ => random_class(edit rng))
    expect rule_set.pick(around) == model.pick(rules, around)
  }
}

test "a neighborhood that no rule fits is found" {
  rules = RuleSet.new([
    rule_of("??? ?.? ???", 0),
    rule_of("?#? ?#? ???", 1, :turn),
    rule_of("#?? ?#? ???", 2, :turn),
  ])

  expect rules.unhandled('.', '#') == [neighborhood_of("... .#. ...")]
}

test "no rules leave everything unhandled, and a rule that asks for nothing leaves nothing" {
  all = RuleSet<Char, Int>.new([]).unhandled('.', '#')
  expect all.size == 512 and Set.of(all).size == 512
  expect all[1] == neighborhood_of("... ... ..#") and all[256] == neighborhood_of("#.. ... ...")
  expect RuleSet.new([rule_of("??? ??? ???", 0)]).unhandled('.', '#') == []
}

test "one class given twice has just one neighborhood" {
  expect RuleSet<Char, Int>.new([]).unhandled('#', '#') == [neighborhood_of("### ### ###")]
}

test "the unhandled neighborhoods are the model's" (seed: u64) {
  var rng = random.new(seed)
  rules = random_rules(edit rng, rng.below(5))
  (a, b) = (random_class(edit rng), random_class(edit rng))
  expect RuleSet.new(rules).unhandled(a, b).map(around => copy around[..])
    == model.unhandled(rules, a, b)
}
