// Checks 47-tile sets for twelve terrains and for 64, both finished and half written, and compares
// each report with picks. It also asks for a few of the very many gaps that some shores leave. It
// prints how long each check took.

import gridrules { Pattern, Report, Rule, RuleSet }
import random
import ./support/script { ensure, ensure_equal, timed }
import /src/terrains { legend_for, tile_sets }

// Twelve terrains should take about a second at most. This leaves room for a slow or busy machine.
const time_limit = 10s

// The counts have to add up, and some neighborhoods have to fit a gap just when they get no pick.
// Half of their places have the center's class, since few would reach the stricter tiles by chance.
fn compare_with_picks(report: Report<Int>, rules: RuleSet<Int, Int>, terrains: [Int]) {
  var rng = random.new(1)
  for _ in 0..10_000 {
    var around = [rng.below(terrains.size); 9]
    for place in [0, 1, 2, 3, 5, 6, 7, 8] {
      if rng.below(2) == 0 { around[place] = rng.below(terrains.size) }
    }

    is_in_gap = report.gaps.any(gap => gap.fits(around))
    ensure_equal("whether {around} fits a gap", is_in_gap, rules.pick(around) is none)
  }

  ensure_equal("the total count", report.unhandled_count + report.wins.sum(), terrains.size.pow(9))
}

fn check_tiles(name: Str, rules: List<Rule<Int, Int>>, terrains: [Int]) {
  rule_set = RuleSet.new(rules)
  (report, elapsed) = timed("{terrains.size} terrains, {name}", () => rule_set.check(terrains))
  ensure(elapsed < time_limit, "the check to take under {time_limit}")
  compare_with_picks(report, rule_set, terrains)
  ensure_equal("the number of idle rules", report.idle_rules.size, 0)
  ensure_equal("the number of ties", report.ties.size, 0)

  filled = RuleSet.new(rules + report.gaps.map(pattern => Rule { pattern, outcome: -1 }))
  ensure_equal("the count that the gaps leave", filled.check(terrains).unhandled_count, 0)
}

fn check_shores(count: Size, unhandled_count: Int, tie_count: Int, first_wins: Int) {
  terrains = List.filled_by(count, terrain => terrain)
  rules = terrains[1..].map(terrain => {
    var legend = legend_for<Int>(terrain)
    legend['o'] = :one_of([0])
    Rule { pattern: Pattern.parse("### ?o? ???", legend), outcome: terrain, symmetry: :turn }
  })

  (report, elapsed) =
    timed("{count} terrains, shores", () => { RuleSet.new(rules).check(terrains, max_gaps: 20) })

  ensure(elapsed < 1s, "a few gaps to take under a second")
  ensure_equal("the number of gaps", report.gaps.size, 20)
  ensure(not report.gaps_cover_all, "the gaps not to cover everything")
  ensure_equal("the unhandled count", report.unhandled_count, unhandled_count)
  ensure_equal("the number of ties", report.ties.size, tie_count)
  ensure_equal("the first rule's wins", report.wins[0], first_wins)
}

fn main() {
  check_shores(12, 5_148_942_107, 55, 988_175)
  check_shores(16, 68_656_922_191, 105, 4_177_471)

  var rng = random.new(1)
  for count in [12, 64] {
    terrains = List.filled_by(count, terrain => terrain)
    var rules = tile_sets(terrains)
    check_tiles("finished", rules, terrains)

    rng.shuffle(edit rules)
    rules.truncate(rules.size / 2)
    check_tiles("half written", rules, terrains)
  }
}
