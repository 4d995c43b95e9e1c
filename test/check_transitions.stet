// Checks transition tiles, which draw one terrain over the edge of any other, for up to 64
// terrains. It prints how long each check took.

import gridrules { Pattern, Report, Rule, RuleSet }
import ./support/script { ensure, ensure_equal, timed }
import /src/terrains { legend_for }

const time_limit = 10s

fn add_rule(edit rules: List<Rule<Int, Int>>, terrain: Int, picture: Str, priority: Int) {
  pattern = Pattern.parse(picture, legend_for(terrain))
  rules.push(Rule { pattern, outcome: rules.size, symmetry: :turn, priority })
}

// Returns the report on a finished set, which has to come in time and have no gap.
fn finished_report(name: Str, rules: [Rule<Int, Int>], terrains: Size) -> Report<Int> {
  (report, elapsed) = timed("{terrains} terrains, {name}", () => {
    RuleSet.new(rules).check(List.filled_by(terrains, terrain => terrain))
  })

  ensure(elapsed <= time_limit, "the check to take at most {time_limit}")
  ensure_equal("the unhandled count", report.unhandled_count, 0)
  ensure_equal("the number of gaps", report.gaps.size, 0)
  report
}

fn check_edges(terrains: Size, lowest_wins: Int, highest_wins: Int, plain_wins: Int) {
  var rules = List<Rule<Int, Int>>()
  for terrain in 0..terrains { add_rule(edit rules, terrain, "### ?x? ???", terrain + 1) }
  for terrain in 0..terrains { add_rule(edit rules, terrain, "??? ?#? ???", 0) }

  report = finished_report("whole edges", rules, terrains)
  ensure_equal("the lowest edge's wins", report.wins[0], lowest_wins)
  ensure_equal("the highest edge's wins", report.wins[terrains - 1], highest_wins)
  for wins in report.wins[terrains..] { ensure_equal("a plain tile's wins", wins, plain_wins) }
  ensure_equal("the number of idle rules", report.idle_rules.size, 0)
  ensure_equal("the number of ties", report.ties.size, 0)
}

fn check_corners(terrains: Size, first_wins: Int, tie_count: Int) {
  var rules = List<Rule<Int, Int>>()
  for terrain in 0..terrains {
    for index, picture in ["##? #x? ???", "?#? ?x? ???", "#x? xx? ???", "??? ?#? ???"] {
      add_rule(edit rules, terrain, picture, 3 - index)
    }
  }

  report = finished_report("sides and corners", rules, terrains)
  ensure_equal("the first rule's wins", report.wins[0], first_wins)
  for wins in report.wins.chunks(4) { ensure_equal("a plain tile's wins", wins[3], 1) }
  ensure_equal("the number of idle rules", report.idle_rules.size, 0)
  ensure_equal("the number of ties", report.ties.size, tie_count)
}

// Each of these is one terrain's transitions, with the most particular first.
const styles: List<(Text, List<Text>)> = [
  ("half edges", ["##? ?x? ???", "?## ?x? ???"]),
  ("edges and corners", ["### #x? #??", "### ?x? ???", "#x? xx? ???"]),
  ("bridges", ["?#? ?x? ?#?", "#?? ?x? ??#"]),
  ("15 tiles", ["?#? #x# ?#?", "?#? #x# ?x?", "?#? xxx ?#?", "?#? #xx ?x?", "?#? xxx ?x?"]),
  (
    "19 loose tiles",
    ["?#? #x# ?#?", "?#? #x# ???", "?#? #x? ???", "?#? ?x? ?#?", "?#? ?x? ???", "#?? ?x? ???"],
  ),
]

// What decides between two transitions that both fit.
type Ranking = terrain | shape | order

fn check_style(name: Str, pictures: [Text], ranking: Ranking, terrains: Size) {
  var rules = List<Rule<Int, Int>>()
  for terrain in 0..terrains {
    add_rule(edit rules, terrain, "??? ?#? ???", 0)
    for index, picture in pictures {
      priority = match ranking {
        :terrain => terrain + 1
        :shape => pictures.size - index
        :order => 1
      }

      add_rule(edit rules, terrain, picture, priority)
    }
  }

  _ = finished_report("{name} by {ranking}", rules, terrains)
}

fn main() {
  // A check that has become costly should fail on a smaller set, before it runs out of memory.
  for terrains in [24, 32, 64] {
    for (name, pictures) in styles {
      for ranking in Ranking.all { check_style(name, pictures, ranking, terrains) }
    }
  }

  check_edges(32, 4_152_817_505, 4_156_626_785, 1_095_356_905_631)
  check_edges(64, 270_452_383_425, 270_516_379_329, 281_204_492_329_279)
  check_corners(32, 4_156_626_785, 1_488)
  check_corners(64, 270_516_379_329, 6_048)
}
