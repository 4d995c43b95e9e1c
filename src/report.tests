import random
import ./model
import ./rules { Rule }
import ./samples { random_class, random_rules, rule_of, tile_set }

fn report_for(rules: [Rule<Char, Int>], classes: Str) -> Report<Char> {
  RuleSet.new(rules).check(classes.char_list())
}

fn different_classes(count: Int) -> Text {
  List.filled_by(count, index => "{Char(u8(48 + index))}").join("")
}

test "with no rules, everything is unhandled, and a repeated class counts once" {
  (classes, count) = each(
    ("#", 1),
    ("##.", 512),
    (different_classes(64), 18_014_398_509_481_984),
    (different_classes(64).repeat(2), 18_014_398_509_481_984),
  )

  report = report_for([], classes)
  expect report.unhandled_count == count
  expect report.wins == []
}

test "a check of no classes, or of more than 64, is refused" {
  expect report_for([], "") fails :no_classes
  expect report_for([], different_classes(65)) fails :too_many_classes
}

test "one rule leaves two gaps" {
  report = report_for([rule_of("?#? ?#? ???", 0)], "#.")
  expect report.wins == [128] and report.unhandled_count == 384
}

test "a rule that may turn wins in any orientation" {
  report = report_for([rule_of("?#? ?#? ???", 0, :turn)], "#.")
  expect report.wins == [240] and report.unhandled_count == 272
}

fn layered_rules() -> List<Rule<Char, Int>> {
  [
    rule_of("?#? ?#? ???", 0, priority: 1),
    rule_of("?.? ?#? ???", 1, priority: 1),
    rule_of("??? ?#? ???", 2),
    rule_of("??? ?~? ???", 3),
  ]
}

test "two rules hide a third together, and one for a class that isn't listed is hidden by none" {
  report = report_for(layered_rules(), "#.")
  expect report.wins == [128, 128, 0, 0]
}

test "with a third class, those rules aren't idle" {
  report = report_for(layered_rules(), "#.~")
  expect report.wins == [2187, 2187, 2187, 6561]
}

fn shore_rules(priority: Int) -> List<Rule<Char, Int>> {
  [rule_of("??? ?~? ???", 0), rule_of("??? ?.? ???", 1), rule_of("?~? ?.? ???", 2, :turn, priority)]
}

test "rules are numbered as they were listed, whatever their priorities" {
  report = report_for(shore_rules(1), "~.")
  expect report.wins == [256, 16, 240] and report.unhandled_count == 0
}

test "a class that no rule names can be listed" {
  report = report_for(shore_rules(1), "~.#")
  expect report.wins == [6561, 1296, 5265] and report.unhandled_count == 6561
}

test "a rule that loses only because it's listed later is a tie" {
  report = report_for(shore_rules(0), "~.")
  expect report.wins == [256, 256, 0]
}

fn wall_rules() -> List<Rule<Char, Int>> {
  [rule_of("?#? ?#? ???", 0, :turn), rule_of("??? ?## ???", 0)]
}

test "rules that have the same outcome tie if they give it different orientations" {
  report = report_for(wall_rules(), "#.")
  expect report.wins == [240, 0]
}

test "there's no tie where a rule of higher priority wins" {
  report = report_for(wall_rules() + [rule_of("?.? ?#? ???", 2, priority: 1)], "#.")
  expect report.wins == [128, 0, 128]
}

test "a whole 47-tile set has nothing wrong" {
  report = report_for(tile_set('#') + [rule_of("??? ?x? ???", 0)], "#.")
  expect report.wins == [16, 64, 32, 32, 32, 16, 16, 16, 16, 1, 4, 4, 2, 4, 1, 256]
  expect report.unhandled_count == 0
}

test "a 47-tile set that lacks a rule has a gap for each of its turns" {
  var rules = tile_set('#') + [rule_of("??? ?x? ???", 0)]
  rules.remove(1)
  report = report_for(rules, "#.")
  expect report.unhandled_count == 64
}

test "a rule that one of twelve terrains lacks is found" {
  terrains = "abcdefghijkl"
  var rules = terrains.char_list().flat_map(tile_set)
  rules.remove(11 * 15 + 1)
  report = report_for(rules, terrains)
  expect report.unhandled_count == 110_398_464
}

fn expect_as_model(rules: [Rule<Char, Int>], classes: [Char]) {
  report = RuleSet.new(rules).check(classes)
  contests = model.contests(rules, classes)
  expect report.unhandled_count == contests.count(contest => contest.winner is none)
  expect report.wins == model.wins(rules, contests)
}

test "a check of one or two classes finds what the model does" (seed: u64) {
  var rng = random.new(seed)
  (a, b) = (random_class(edit rng), random_class(edit rng))
  expect_as_model(random_rules(edit rng, rng.below(8)), [a, b, a])
}

test "a check of three classes finds what the model does" {
  var rng = random.new(u64(each(0..8)))
  var classes = "#.~z".char_list()
  rng.shuffle(edit classes)
  expect_as_model(random_rules(edit rng, 2 + rng.below(5)), classes[..3])
}
