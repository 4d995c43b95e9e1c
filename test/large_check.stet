// Checks 47-tile sets for twelve terrains and for 64, both finished and half written, and compares
// each report with picks. It also asks for a few of the very many gaps that some shores leave. It
// prints how long each check took.

import gridrules { Legend, Pattern, Report, Rule, RuleSet }
import random

// Twelve terrains should take about a second at most. This leaves room for a slow or busy machine.
const time_limit = 10s

const tile_pictures: List<Text> = [
  "?x? x#x ?x?", "?#? x#x ?x?", "?#? x#x ?#?", "?#x x## ?x?", "?## x## ?x?",
  "?#x x## ?#x", "?## x## ?#x", "?#x x## ?##", "?## x## ?##", "x#x ### x#x",
  "x## ### x#x", "x## ### x##", "x## ### ##x", "x## ### ###", "### ### ###",
]

fn tile_set(terrain: Int) -> List<Rule<Int, Int>> {
  var legend = Legend<Int>()
  legend['#'] = :one_of([terrain])
  legend['x'] = :none_of([terrain])
  legend['?'] = :anything
  List.filled_by(tile_pictures.size, index => Rule {
    pattern: Pattern.parse(tile_pictures[index], legend),
    outcome: terrain * tile_pictures.size + index,
    symmetry: :turn,
  })
}

// Whether the counts add up, and some neighborhoods fit a gap just when they get no pick. Half of
// their places have the center's class, since few would reach the stricter tiles by chance.
fn agrees_with_picks(report: Report<Int>, rules: RuleSet<Int, Int>, terrains: [Int]) -> Bool {
  var rng = random.new(1)
  for _ in 0..10_000 {
    var around = [rng.below(terrains.size); 9]
    for place in [0, 1, 2, 3, 5, 6, 7, 8] {
      if rng.below(2) == 0 { around[place] = rng.below(terrains.size) }
    }

    if report.gaps.any(gap => gap.fits(around)) != (rules.pick(around) is none) { return false }
  }

  report.unhandled_count + report.wins.sum() == terrains.size.pow(9)
}

fn is_checked(name: Str, rules: List<Rule<Int, Int>>, terrains: [Int]) -> Bool {
  rule_set = RuleSet.new(rules)
  start = Clock.monotonic()
  report = rule_set.check(terrains)
  elapsed = Clock.monotonic() - start
  Console.print("{terrains.size} terrains, {name}: {report.gaps.size} gaps in {elapsed}")

  filled = RuleSet.new(rules + report.gaps.map(pattern => Rule { pattern, outcome: -1 }))
  elapsed < time_limit
    and agrees_with_picks(report, rule_set, terrains)
    and report.idle_rules.is_empty()
    and report.ties.is_empty()
    and filled.check(terrains).unhandled_count == 0
}

fn few_gaps_are_quick(count: Size, unhandled_count: Int, tie_count: Int, first_wins: Int) -> Bool {
  terrains = List.filled_by(count, terrain => terrain)
  rules = terrains[1..].map(terrain => {
    var legend = Legend<Int>()
    legend['#'] = :one_of([terrain])
    legend['o'] = :one_of([0])
    legend['?'] = :anything
    Rule { pattern: Pattern.parse("### ?o? ???", legend), outcome: terrain, symmetry: :turn }
  })

  start = Clock.monotonic()
  report = RuleSet.new(rules).check(terrains, max_gaps: 20)
  elapsed = Clock.monotonic() - start
  Console.print("{count} terrains, shores: {report.gaps.size} gaps in {elapsed}")

  elapsed < 1s
    and report.gaps.size == 20
    and not report.gaps_cover_all
    and (report.unhandled_count, report.ties.size, report.wins[0])
      == (unhandled_count, tie_count, first_wins)
}

fn main() -> u8 {
  if not few_gaps_are_quick(12, 5_148_942_107, 55, 988_175) { return 1 }
  if not few_gaps_are_quick(16, 68_656_922_191, 105, 4_177_471) { return 1 }

  var rng = random.new(1)
  for count in [12, 64] {
    terrains = List.filled_by(count, terrain => terrain)
    var rules = terrains.flat_map(tile_set)
    if not is_checked("finished", rules, terrains) { return 1 }

    rng.shuffle(edit rules)
    rules.truncate(rules.size / 2)
    if not is_checked("half written", rules, terrains) { return 1 }
  }

  0
}
