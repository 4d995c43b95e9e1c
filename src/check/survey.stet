// Shares the neighborhoods of some classes out among a rule set's variants, and finds where its
// rules compete.

part lemmas/survey

import ../pattern { Neighborhood, is_among }
import ../rules { RuleSet, Variant }
import ./counting { count_left, size_of }
import ./cube { Cube, everything, is_covered }
import ./enumeration { all_points, all_points_are_made_of }
import ./point { ClassCount, Point, earlier_of, is_made_of, max_classes }
import ./region { any_left, first_left, is_left }
import ./translation {
  are_checkable, cube_of, neighborhood_for, points_are_neighborhoods, stands_for,
}

// Who wins each neighborhood of some classes.
pub type Survey<Class: Owned + Key + Copy, Outcome: Owned + Equal + Copy> {
  pub readonly rules: RuleSet<Class, Outcome>,
  pub readonly classes: List<Class>,
  // What each variant fits. It wins what no earlier one does.
  pub readonly cubes: List<Cube>,
  pub readonly unhandled_count: Int,
  // Each rule's variants, in the order that they're tried, and how many neighborhoods they win.
  by_rule: List<List<Size>>,
  pub readonly wins: List<Int>,
}
  where 1 <= classes.size <= max_classes
    and cubes.size == rules.variants().size
    and by_rule.size == rules.rule_count
    and wins.size == rules.rule_count
    and by_rule.all(group => group.all(index => index < cubes.size))

// Gives each neighborhood to the first variant that it fits, as a pick does.
pub fn Survey.new(rules: RuleSet<Class, Outcome>, checked: Set<Class>) -> Survey<Class, Outcome> {
  require 1 <= checked.size <= max_classes
  claim identical(result.rules, rules) and result.classes == checked.keys()
  claim result.is_sound()

  classes = checked.keys()
  cubes = rules.variants().map(variant => cube_of(variant.pattern, classes))
  (wins, unhandled_count) = share_out(rules, cubes, classes.size)
  proof counts_agree(rules, classes, cubes)

  // allow(slow-guard): it's tested once for each check.
  Survey { rules, classes, cubes, unhandled_count, by_rule: grouped(rules), wins }
}

// Returns how many neighborhoods each rule wins, and how many are left.
fn share_out<Class: Owned + Key + Copy, Outcome: Owned + Equal + Copy>(
  rules: RuleSet<Class, Outcome>,
  cubes: [Cube],
  class_count: ClassCount,
) -> (List<Int>, Int) {
  require cubes.size == rules.variants().size

  spec all = all_points(class_count, 0)
  claim result.0.size == rules.rule_count
  claim every rule, count in result.0 {
    count == wins_so_far(all, rule, cubes, rules.variants(), cubes.size)
  }

  claim result.1 == all.filter(point => winning_cube(point, cubes) == none).size

  whole = everything(class_count)
  var wins = List.filled(rules.rule_count, 0), left = count_left(whole, [])
  proof all_points_are_made_of(class_count)
  for done, variant in rules.variants() {
    invariant wins.size == rules.rule_count and left == size_of(whole, cubes[..done])
    invariant every rule, count in wins {
      count == wins_so_far(all, rule, cubes, rules.variants(), done)
    }

    proof one_more_cube(class_count, cubes, done)
    proof one_more_share(all, cubes, rules.variants(), done)
    won = count_left(cubes[done].overlap(whole), cubes[..done])
    wins[variant.rule] += won
    left -= won
  }

  proof what_no_cube_fits(class_count, cubes)
  (wins, left)
}

fn grouped<Class: Owned + Key + Copy, Outcome: Owned + Equal + Copy>(
  rules: RuleSet<Class, Outcome>,
) -> List<List<Size>> {
  claim result.size == rules.rule_count and are_grouped(result, rules.variants())

  var by_rule = List.filled(rules.rule_count, List<Size>())
  for index, variant in rules.variants() {
    invariant by_rule.size == rules.rule_count and are_grouped(by_rule, rules.variants()[..index])

    by_rule[variant.rule].push(index)
  }

  by_rule
}

pub fn Survey.is_all_handled(self) -> Bool {
  claim if @is_sound() and result {
    every around: Neighborhood<Class> {
      if is_among(around, @classes) { @rules.winning_rule(around) is not none }
    }
  }

  proof if @is_sound() { @say_what_is_counted() }
  @unhandled_count == 0
}

pub fn Survey.is_idle(self, rule: Size) -> Bool {
  require rule < @rules.rule_count
  claim if @is_sound() { result == not @rules.ever_wins(rule, @classes) }

  proof if @is_sound() { @say_what_is_counted() }
  @wins[rule] == 0
}

// Whether one rule wins a neighborhood that another fits.
pub fn Survey.hides(self, rule: Size, hidden: Size) -> Bool {
  require rule < @rules.rule_count and hidden < @rules.rule_count
  claim if @is_sound() {
    result == any around: Neighborhood<Class> {
      is_among(around, @classes) and @rules.hides_at(around, rule, hidden)
    }
  }

  proof if @is_sound() { @say_what_hides(rule, hidden) }
  for i, winner in @by_rule[rule] {
    for j, loser in @by_rule[hidden] {
      invariant every a in @by_rule[rule][..i] {
        every b in @by_rule[hidden] { not takes_from(@cubes, a, b) }
      }

      invariant every b in @by_rule[hidden][..j] { not takes_from(@cubes, winner, b) }

      if wins_any_of(@cubes, winner, loser) { return true }
    }
  }

  false
}

fn wins_any_of(cubes: [Cube], winner: Size, loser: Size) -> Bool {
  require winner < cubes.size and loser < cubes.size
  claim result == takes_from(cubes, winner, loser)

  cubes[winner].meets(cubes[loser])
    and any_left(cubes[winner].overlap(cubes[loser]), cubes[..winner]) is not none
}

// Returns the first neighborhood that the earlier rule wins, and to which the later, having the
// same priority, would alone give a different pick.
pub fn Survey.first_tie(self, earlier: Size, later: Size) -> Neighborhood<Class>? {
  require earlier < later < @rules.rule_count
  claim if @is_sound() { @rules.is_first_tie(result, @classes, earlier, later) }

  var first: Point? = none
  for done, winner in @by_rule[earlier] {
    invariant if first is some(least) {
      is_made_of(least, @classes.size)
        and any w in @by_rule[earlier] { @is_lost_to(w, @by_rule[later], least) }
    }

    invariant every w in @by_rule[earlier][..done] {
      every point: Point {
        if @is_lost_to(w, @by_rule[later], point) { first is some(least) and least <= point }
      }
    }

    first = earlier_of(first, @first_lost_to(winner, later))
  }

  prove every point: Point {
    if @is_sound() {
      (is_made_of(point, @classes.size)
          and @rules.ties_at(neighborhood_for(point, @classes), earlier, later))
        == any w in @by_rule[earlier] { @is_lost_to(w, @by_rule[later], point) }
    }
  } by {
    @say_what_ties(point, earlier, later)
  }

  proof if @is_sound() { points_are_neighborhoods(@classes) }

  // allow(slow-guard): it tests nine classes, once for each tie.
  neighborhood_for(try first, @classes)
}

// The rivals are one rule's variants, and alone it would give each neighborhood to the first that
// fits. This returns the first neighborhood that the winner takes from a rival that it vies with.
fn Survey.first_lost_to(self, winner: Size, rule: Size) -> Point? {
  require winner < @cubes.size and rule < @rules.rule_count
  claim if result is some(least) {
    is_made_of(least, @classes.size) and @is_lost_to(winner, @by_rule[rule], least)
  }

  claim every point: Point {
    if @is_lost_to(winner, @by_rule[rule], point) { result is some(least) and least <= point }
  }

  // Most pairs of rules never meet, and this spares them the search.
  rivals = @by_rule[rule]
  if not rivals.any(rival => @cubes[winner].meets(@cubes[rival]) and @vie(winner, rival)) {
    return none
  }

  proof what_a_cube_wins(@cubes, winner)
  bounds = @cubes[winner].overlap(everything(@classes.size))
  var first: Point? = none, holes = copy @cubes[..winner]
  for done, rival in rivals {
    invariant every point: Point {
      is_covered(point, holes)
        == (is_covered(point, @cubes[..winner])
          or any i in 0..done { @cubes[rivals[i]].fits(point) })
    }

    invariant if first is some(least) { @is_lost_to(winner, rivals, least) }
    invariant every point: Point {
      if @is_lost_to(winner, rivals, point) and is_covered(point, holes) {
        first is some(least) and least <= point
      }
    }

    shared = bounds.overlap(@cubes[rival])
    prove every point: Point {
      if @cubes[rival].fits(point) and not is_covered(point, holes) {
        @is_lost_to(winner, rivals, point)
          == (is_left(point, shared, holes) and @vie(winner, rival))
      }
    }

    spec before = first
    if @vie(winner, rival) { first = first_left(shared, holes, first) }
    prove every point: Point {
      if before is some(was) and was <= point { first is some(least) and least <= point }
    }

    holes.push(@cubes[rival])
  }

  first
}

// Whether only their order decides between two variants, and it makes a difference.
fn Survey.vie(self, a: Size, b: Size) -> Bool {
  require a < @cubes.size and b < @cubes.size

  variants = @rules.variants()
  variants[a].priority == variants[b].priority and variants[a].pick != variants[b].pick
}

// The claims above are written in terms of these definitions.

// Whether the cubes, groups and counts stand for the rules, as `new` claims. See
// `RuleSet.is_sound`.
pub spec fn Survey.is_sound(self) -> Bool {
  are_checkable(@classes)
    and stand_for(@cubes, @rules, @classes)
    and are_grouped(@by_rule, @rules.variants())
    and @unhandled_count == @rules.count_won_by(none, @classes)
    and every rule, count in @wins { count == @rules.count_won_by(rule, @classes) }
}

// Whether there's a cube for each variant, which fits just what that does.
spec fn stand_for<Class: Owned + Key + Copy, Outcome: Owned + Equal + Copy>(
  cubes: [Cube],
  rules: RuleSet<Class, Outcome>,
  classes: [Class],
) -> Bool {
  cubes.size == rules.variants().size
    and every index, cube in cubes { stands_for(cube, rules.variants()[index].pattern, classes) }
}

spec fn winning_cube(point: Point, cubes: [Cube]) -> Int? {
  cubes.find_where(cube => cube.fits(point))
}

spec fn are_grouped<Class: Owned + Key + Copy, Outcome: Owned + Equal + Copy>(
  by_rule: [List<Size>],
  variants: [Variant<Class, Outcome>],
) -> Bool {
  every rule, group in by_rule {
    (every index in group { index < variants.size and variants[index].rule == rule })
      and (every index, variant in variants {
        if variant.rule == rule { group.has(index) }
      })
      and every j in 0..group.size {
        every i in 0..j { group[i] < group[j] }
      }
  }
}

// How many of the points a rule wins by its variants that come before `done`.
spec fn wins_so_far<Class: Owned + Key + Copy, Outcome: Owned + Equal + Copy>(
  points: [Point],
  rule: Int,
  cubes: [Cube],
  variants: [Variant<Class, Outcome>],
  done: Int,
) -> Int {
  claim 0 <= result <= points.size
  claim if done == 0 { result == 0 }

  points.count(
    point => winning_cube(point, cubes) is some(index)
      and index < done
      and variants.get(index)?.rule == rule
  )
}

spec fn takes_from(cubes: [Cube], winner: Size, loser: Size) -> Bool {
  loser < cubes.size and any point: Point {
    winning_cube(point, cubes) == winner and cubes[loser].fits(point)
  }
}

// Whether the winner wins it, and vies with the first of the rivals that fits it.
spec fn Survey.is_lost_to(self, winner: Size, rivals: [Size], point: Point) -> Bool {
  opaque

  winner < @cubes.size
    and (every rival in rivals { rival < @cubes.size })
    and is_made_of(point, @classes.size)
    and winning_cube(point, @cubes) == winner
    and any j, rival in rivals {
      @cubes[rival].fits(point)
        and @vie(winner, rival)
        and every i in 0..j { not @cubes[rivals[i]].fits(point) }
    }
}
