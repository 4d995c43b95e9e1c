import random
import ../model
import ../pattern { Want, all_neighborhoods }
import ../rules { Pick, Rule }
import ../samples { neighborhood_of, pattern_of, random_class, random_rules, rule_of }
import ../terrains { tile_sets }

fn report_for(rules: [Rule<Char, Int>], classes: Str, max_gaps: Size? = none) -> Report<Char> {
  RuleSet.new(rules).check(classes.char_list(), max_gaps)
}

// Whether the gaps are just these, in any order.
fn has_gaps(report: Report<Char>, pictures: [Str]) -> Bool {
  report.gaps.size == pictures.size
    and pictures.all(picture => report.gaps.has(pattern_of(picture)))
}

fn tie(earlier: Size, later: Size, example: Str) -> Tie<Char> {
  Tie { earlier, later, example: neighborhood_of(example) }
}

fn different_classes(count: Int) -> Text {
  List.filled_by(count, index => "{Char(u8(48 + index))}").join("")
}

test "with no rules, everything is unhandled, and a repeated class counts once" {
  (classes, count) = each(
    ("#", 1),
    ("##.", 512),
    (different_classes(64), 18_014_398_509_481_984),
    (different_classes(64).repeat(2), 18_014_398_509_481_984),
  )

  report = report_for([], classes)
  expect report.unhandled_count == count and has_gaps(report, ["??? ??? ???"])
  expect report.wins == []
}

test "a check of no classes, or of more than 64, is refused" {
  expect report_for([], "") fails :no_classes
  expect report_for([], different_classes(65)) fails :too_many_classes
  expect "{CheckError.no_classes}" == "a check needs at least one class"
  expect "{CheckError.too_many_classes}" == "a check takes at most 64 different classes"
}

test "one rule leaves two gaps, which cover everything if there's room for both" {
  report =
    report_for([rule_of("?#? ?#? ???", 0)], "#.", each(none, Size(2), Size(5), Size.largest()))
  expect report.wins == [128] and report.unhandled_count == 384
  expect has_gaps(report, ["?.? ??? ???", "??? ?.? ???"]) and report.gaps_cover_all
}

test "a lower limit gives that many of them, and the same counts" {
  max_gaps = each(0, 1)
  report = report_for([rule_of("?#? ?#? ???", 0)], "#.", max_gaps)
  expect report.wins == [128] and report.unhandled_count == 384
  expect report.gaps.size == max_gaps and not report.gaps_cover_all
  expect report.gaps.all(gap => [pattern_of("?.? ??? ???"), pattern_of("??? ?.? ???")].has(gap))
}

test "if nothing is unhandled, no gaps cover everything" {
  report = report_for([rule_of("?#? ?#? ???", 0), rule_of("??? ??? ???", 1)], "#.", 0)
  expect report.gaps == [] and report.gaps_cover_all
}

test "a rule that may turn wins in any orientation" {
  report = report_for([rule_of("?#? ?#? ???", 0, :turn)], "#.")
  expect report.wins == [240] and report.unhandled_count == 272
  expect report.gaps == [pattern_of("??? ?.? ???"), pattern_of("?.? .?. ?.?")]
}

test "a gap requires its classes in the order that they were first listed" {
  [gap] = report_for([rule_of("??? ?#? ???", 0)], "~#.~z").gaps else panic("one gap")
  expect gap.wants[4] == :one_of(['~', '.', 'z'])
}

test "the first and last of 64 classes can each be a gap, or be left out of one" {
  classes = different_classes(64).char_list()
  class = classes[each(0, 63)]
  others = classes.filter(other => other != class)
  (handled, missed) = each((List.filled(1, class), others), (others, List.filled(1, class)))
  var rule = rule_of("??? ??? ???", 0), gap = pattern_of("??? ??? ???")
  rule.pattern.wants[8] = :one_of(handled)
  gap.wants[8] = :one_of(missed)
  expect RuleSet.new([rule]).check(classes).gaps == [gap]
}

fn layered_rules() -> List<Rule<Char, Int>> {
  [
    rule_of("?#? ?#? ???", 0, priority: 1),
    rule_of("?.? ?#? ???", 1, priority: 1),
    rule_of("??? ?#? ???", 2),
    rule_of("??? ?~? ???", 3),
  ]
}

test "two rules hide a third together, and one for a class that isn't listed is hidden by none" {
  report = report_for(layered_rules(), "#.")
  expect report.wins == [128, 128, 0, 0] and has_gaps(report, ["??? ?.? ???"])
  expect report.idle_rules
    == [IdleRule { rule: 2, hidden_by: [0, 1] }, IdleRule { rule: 3, hidden_by: [] }]
  expect report.ties == []
}

test "with a third class, those rules aren't idle" {
  report = report_for(layered_rules(), "#.~")
  expect report.wins == [2187, 2187, 2187, 6561] and has_gaps(report, ["??? ?.? ???"])
  expect report.idle_rules == [] and report.ties == []
}

fn shore_rules(priority: Int) -> List<Rule<Char, Int>> {
  [rule_of("??? ?~? ???", 0), rule_of("??? ?.? ???", 1), rule_of("?~? ?.? ???", 2, :turn, priority)]
}

test "rules are numbered as they were listed, whatever their priorities" {
  report = report_for(shore_rules(1), "~.")
  expect report.wins == [256, 16, 240] and report.unhandled_count == 0
  expect report.gaps == [] and report.idle_rules == [] and report.ties == []
}

test "a class that no rule names can be listed" {
  report = report_for(shore_rules(1), "~.#")
  expect report.wins == [6561, 1296, 5265] and report.unhandled_count == 6561
  expect has_gaps(report, ["??? ?#? ???"])
}

test "a rule that loses only because it's listed later is a tie" {
  report = report_for(shore_rules(0), "~.")
  expect report.wins == [256, 256, 0]
  expect report.idle_rules == [IdleRule { rule: 2, hidden_by: [1] }]
  expect report.ties == [tie(1, 2, "~~~ ~.~ ~~~")]
}

test "a tie's example is the first by the order of the classes" {
  expect report_for(shore_rules(0), ".~").ties == [tie(1, 2, "... ... .~.")]
}

fn wall_rules() -> List<Rule<Char, Int>> {
  [rule_of("?#? ?#? ???", 0, :turn), rule_of("??? ?## ???", 0)]
}

test "rules that have the same outcome tie if they give it different orientations" {
  report = report_for(wall_rules(), "#.")
  expect report.wins == [240, 0]
  expect report.ties == [tie(0, 1, "#.# ### ###")]
}

test "rules don't tie where the later one also fits in another orientation, but wouldn't take it" {
  rules = [rule_of("?#? ?#? ???", 0), rule_of("?#? ?#? ???", 0, :turn)]
  expect report_for(rules, "#.").ties == []
}

test "ties compare outcomes by `==`" {
  (a, b, count) = each((0.0, -0.0, 0), (0.0 / 0.0, 0.0 / 0.0, 1))
  rules = [a, b].map(outcome => Rule { pattern: pattern_of("??? ??? ???"), outcome })
  expect RuleSet.new(rules).check(['#']).ties.size == count
}

test "two rules with one pattern are both kept, and the later is idle and ties" {
  rules = [rule_of("??? ?#? ???", 1), rule_of("??? ?#? ???", 2)]
  expect RuleSet.new(rules).variants().size == 2

  report = report_for(rules, ".#", max_gaps: 0)
  expect report.wins == [256, 0] and report.unhandled_count == 256
  expect report.gaps == [] and not report.gaps_cover_all
  expect report.idle_rules == [IdleRule { rule: 1, hidden_by: [0] }]
  expect report.ties == [tie(0, 1, "... .#. ...")]
}

test "there's no tie where a rule of higher priority wins" {
  report = report_for(wall_rules() + [rule_of("?.? ?#? ???", 2, priority: 1)], "#.")
  expect report.wins == [128, 0, 128]
  expect report.idle_rules == [IdleRule { rule: 1, hidden_by: [0, 2] }]
  expect report.ties == []
}

test "a whole 47-tile set has nothing wrong" {
  report = report_for(tile_sets(['#']) + [rule_of("??? ?x? ???", 0)], "#.")
  expect report.wins == [16, 64, 32, 32, 32, 16, 16, 16, 16, 1, 4, 4, 2, 4, 1, 256]
  expect report.unhandled_count == 0 and report.gaps == []
  expect report.idle_rules == [] and report.ties == []
}

test "a 47-tile set that lacks a rule has a gap for each of its turns" {
  var rules = tile_sets(['#']) + [rule_of("??? ?x? ???", 0)]
  rules.remove(1)
  report = report_for(rules, "#.")
  expect report.unhandled_count == 64
  expect has_gaps(report, ["?#? .#. ?.?", "?.? .## ?.?", "?.? .#. ?#?", "?.? ##. ?.?"])
}

test "a rule that one of twelve terrains lacks is found" {
  terrains = "abcdefghijkl"
  var rules = tile_sets(terrains.char_list())
  rules.remove(11 * 15 + 1)
  report = report_for(rules, terrains)
  expect report.unhandled_count == 110_398_464 and report.gaps.size == 4
  expect report.idle_rules == [] and report.ties == []
  for joined in [1, 3, 5, 7] {
    var wants = [Want<Char>.anything; 9]
    for side in [1, 3, 5, 7] { wants[side] = :one_of(terrains[..11].char_list()) }
    wants[joined] = :one_of(['l'])
    wants[4] = :one_of(['l'])
    expect report.gaps.has(Pattern { wants })
  }

  rules.append(report.gaps.map(pattern => Rule { pattern, outcome: 0 }))
  expect report_for(rules, terrains).unhandled_count == 0
}

// Several lists of gaps may do, so this tests each thing that's asked of them.
fn expect_right_gaps(report: Report<Char>, contests: [model.Contest], listed: [Char]) {
  gaps = report.gaps
  classes = model.different(listed)
  var sizes = List.filled(gaps.size, 0), is_needed = List.filled(gaps.size, false)
  var blocked = Set<(Int, Int, Char)>(), are_all_covered = true
  for contest in contests {
    var fitting = List<Int>()
    for index, gap in gaps {
      match model.misfits(gap.wants, contest.around)[..] {
        [] => fitting.push(index)
        [place] if contest.winner is not none => blocked.add((index, place, contest.around[place]))
        else => {}
      }
    }

    expect fitting.is_empty() or contest.winner is none
    if fitting.is_empty() and contest.winner is none { are_all_covered = false }
    for index in fitting { sizes[index] += 1 }
    if fitting is [only] { is_needed[only] = true }
  }

  expect report.gaps_cover_all == are_all_covered
  expect not is_needed.has(false) and sizes.reversed().is_sorted()
  for index, gap in gaps {
    for place, want in gap.wants {
      widest = classes.filter(class => not blocked.has((index, place, class)))
      expect want == if widest == classes { :anything } else { :one_of(widest) }
    }
  }
}

fn expect_as_model(rules: [Rule<Char, Int>], classes: [Char], max_gaps: Size) {
  report = RuleSet.new(rules).check(classes)
  contests = model.contests(rules, classes)
  expect report.unhandled_count == contests.count(contest => contest.winner is none)
  expect report.gaps_cover_all
  expect_right_gaps(report, contests, classes)
  expect report.wins == model.wins(rules, contests)
  expect report.idle_rules == model.idle_rules(rules, contests)
  expect report.ties == model.ties(rules, contests)

  limited = RuleSet.new(rules).check(classes, max_gaps)
  expect_right_gaps(limited, contests, classes)
  expect limited.gaps.size == max_gaps or limited.gaps.size < max_gaps and limited.gaps_cover_all
  expect Report { ..limited, gaps: report.gaps, gaps_cover_all: true } == report
}

test "a check of one or two classes finds what the model does" (seed: u64) {
  var rng = random.new(seed)
  (a, b) = (random_class(edit rng), random_class(edit rng))
  expect_as_model(random_rules(edit rng, rng.below(8)), [a, b, a], rng.below(8))
}

test "a check of three classes finds what the model does" {
  var rng = random.new(u64(each(0..8)))
  var classes = "#.~z".char_list()
  rng.shuffle(edit classes)
  expect_as_model(random_rules(edit rng, 2 + rng.below(5)), classes[..3], rng.below(12))
}

test "deleting the idle rules changes no pick" (seed: u64) {
  var rng = random.new(seed)
  rules = random_rules(edit rng, rng.below(20))
  var busy = copy rules
  for idle in reverse report_for(rules, "#z").idle_rules { busy.remove(idle.rule) }
  expect picks_of_two_classes(busy) == picks_of_two_classes(rules)
}

test "if there are no ties, the order of the rules changes no pick" (seed: u64) {
  var rng = random.new(seed)
  var rules = random_rules(edit rng, rng.below(20))
  while report_for(rules, "#z").ties.first() is some(first) { rules.remove(first.later) }

  picks = picks_of_two_classes(rules)
  expect picks_of_two_classes(rules.reversed()) == picks
  rng.shuffle(edit rules)
  expect picks_of_two_classes(rules) == picks
}

fn picks_of_two_classes(rules: [Rule<Char, Int>]) -> List<Pick<Int>?> {
  rule_set = RuleSet.new(rules)
  all_neighborhoods('#', 'z').map(around => copy rule_set.pick(around))
}
