// Checks transition tiles, which draw one terrain over the edge of any other, for up to 64
// terrains. It prints how long each check took.

import gridrules { Legend, Pattern, Report, Rule, RuleSet }

const time_limit = 10s

fn add_rule(edit rules: List<Rule<Int, Int>>, terrain: Int, picture: Str, priority: Int) {
  var legend = Legend<Int>()
  legend['#'] = :one_of([terrain])
  legend['x'] = :none_of([terrain])
  legend['?'] = :anything
  pattern = Pattern.parse(picture, legend)
  rules.push(Rule { pattern, outcome: rules.size, symmetry: :turn, priority })
}

// Returns the report on a finished set, or none if it's late or has a gap.
fn finished_report(name: Str, rules: [Rule<Int, Int>], terrains: Size) -> Report<Int>? {
  start = Clock.monotonic()
  report = RuleSet.new(rules).check(List.filled_by(terrains, terrain => terrain))
  elapsed = Clock.monotonic() - start
  Console.print("{terrains} terrains, {name}: {elapsed}")

  if elapsed > time_limit or report.unhandled_count != 0 or report.gaps.size > 0 { return none }
  report
}

fn edges_are_checked(terrains: Size, lowest_wins: Int, highest_wins: Int, plain_wins: Int) -> Bool {
  var rules = List<Rule<Int, Int>>()
  for terrain in 0..terrains { add_rule(edit rules, terrain, "### ?x? ???", terrain + 1) }
  for terrain in 0..terrains { add_rule(edit rules, terrain, "??? ?#? ???", 0) }

  report = finished_report("whole edges", rules, terrains) else return false
  report.wins[0] == lowest_wins
    and report.wins[terrains - 1] == highest_wins
    and report.wins[terrains..].all(wins => wins == plain_wins)
    and report.idle_rules.is_empty()
    and report.ties.is_empty()
}

fn corners_are_checked(terrains: Size, first_wins: Int, tie_count: Int) -> Bool {
  var rules = List<Rule<Int, Int>>()
  for terrain in 0..terrains {
    for index, picture in ["##? #x? ???", "?#? ?x? ???", "#x? xx? ???", "??? ?#? ???"] {
      add_rule(edit rules, terrain, picture, 3 - index)
    }
  }

  report = finished_report("sides and corners", rules, terrains) else return false
  report.wins[0] == first_wins
    and report.wins.chunks(4).all(wins => wins[3] == 1)
    and report.idle_rules.is_empty()
    and report.ties.size == tie_count
}

// Each of these is one terrain's transitions, with the most particular first.
const styles: List<(Text, List<Text>)> = [
  ("half edges", ["##? ?x? ???", "?## ?x? ???"]),
  ("edges and corners", ["### #x? #??", "### ?x? ???", "#x? xx? ???"]),
  ("bridges", ["?#? ?x? ?#?", "#?? ?x? ??#"]),
  ("15 tiles", ["?#? #x# ?#?", "?#? #x# ?x?", "?#? xxx ?#?", "?#? #xx ?x?", "?#? xxx ?x?"]),
  (
    "19 loose tiles",
    ["?#? #x# ?#?", "?#? #x# ???", "?#? #x? ???", "?#? ?x? ?#?", "?#? ?x? ???", "#?? ?x? ???"],
  ),
]

// What decides between two transitions that both fit.
type Ranking = terrain | shape | order

fn style_is_checked(name: Str, pictures: [Text], ranking: Ranking, terrains: Size) -> Bool {
  var rules = List<Rule<Int, Int>>()
  for terrain in 0..terrains {
    add_rule(edit rules, terrain, "??? ?#? ???", 0)
    for index, picture in pictures {
      priority = match ranking {
        :terrain => terrain + 1
        :shape => pictures.size - index
        :order => 1
      }

      add_rule(edit rules, terrain, picture, priority)
    }
  }

  finished_report("{name} by {ranking}", rules, terrains) is not none
}

fn main() -> u8 {
  // A check that has become costly should fail on a smaller set, before it runs out of memory.
  for terrains in [24, 32, 64] {
    for (name, pictures) in styles {
      for ranking in Ranking.all {
        if not style_is_checked(name, pictures, ranking, terrains) { return 1 }
      }
    }
  }

  if not edges_are_checked(32, 4_152_817_505, 4_156_626_785, 1_095_356_905_631) { return 1 }
  if not edges_are_checked(64, 270_452_383_425, 270_516_379_329, 281_204_492_329_279) { return 1 }
  if not corners_are_checked(32, 4_156_626_785, 1_488) { return 1 }
  if not corners_are_checked(64, 270_516_379_329, 6_048) { return 1 }

  0
}
