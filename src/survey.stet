// Shares the neighborhoods of some classes out among a rule set's variants, and finds where its
// rules compete.

part lemmas/survey

import ./cube {
  Cube, Point, are_checkable, cube_of, earlier_of, is_made_of, max_classes, neighborhood_for,
  points_are_neighborhoods,
}
import ./diagram { Diagram, Region }
import ./gaps { is_unhandled }
import ./pattern { Neighborhood, is_among }
import ./points {
  all_points, all_points_are_made_of, neighborhoods_are_complete, neighborhoods_for,
}
import ./rules { RuleSet, Variant }

// Who wins each neighborhood of some classes. Its regions belong to the diagram that it was made
// with.
pub type Survey<Class: Owned + Key + Copy, Outcome: Owned + Equal + Copy> {
  pub readonly rules: RuleSet<Class, Outcome>,
  pub readonly classes: List<Class>,
  // What each variant fits, and what it wins.
  pub readonly cubes: List<Cube>,
  won: List<Region>,
  pub readonly unhandled: Region,
  // Each rule's variants, in the order that they're tried, and how many neighborhoods they win.
  by_rule: List<List<Size>>,
  pub readonly wins: List<Int>,
}
  claim are_checkable(@classes)
  claim @cubes.size == @rules.variants().size and @won.size == @cubes.size
  claim every index, cube in @cubes { cube.stands_for(@rules.variants()[index].pattern, @classes) }
  claim every index, region in @won { is_won_by(index, region, @cubes, @classes.size) }
  claim is_won_by(none, @unhandled, @cubes, @classes.size)
  claim @by_rule.size == @rules.rule_count and @wins.size == @rules.rule_count
  claim are_grouped(@by_rule, @rules.variants())

// Gives each neighborhood to the first variant that it fits, as a pick does.
internal fn Survey.new(
  edit diagram: Diagram,
  rules: RuleSet<Class, Outcome>,
  classes: [Class],
) -> Survey<Class, Outcome> {
  proved require are_checkable(classes) and diagram.class_count == classes.size
  claim diagram.keeps(old diagram) and result.is_in(diagram)
  claim identical(result.rules, rules) and result.classes == classes
  claim result.unhandled.count == rules.count_won_by(none, classes)
  claim every rule, count in result.wins { count == rules.count_won_by(rule, classes) }

  variants = rules.variants()
  cubes = variants.map(variant => cube_of(variant.pattern, classes))
  (won, unhandled) = share_out(edit diagram, cubes)
  wins = wins_by_rule(won, rules, proof_only(cubes), proof_only(classes.size))
  proof counts_agree(rules, classes, cubes)
  Survey { rules, classes, cubes, won, unhandled, by_rule: grouped(rules), wins }
}

// Returns the neighborhoods that fit each cube and no earlier one, and those that fit none.
fn share_out(edit diagram: Diagram, cubes: [Cube]) -> (List<Region>, Region) {
  spec class_count = old diagram.class_count
  claim diagram.keeps(old diagram) and result.0.size == cubes.size
  claim every index, region in result.0 {
    diagram.holds(region) and is_won_by(index, region, cubes, class_count)
  }

  claim diagram.holds(result.1) and is_won_by(none, result.1, cubes, class_count)

  var won = List<Region>(), left = diagram.everything()
  spec all = all_points(class_count, 0)
  proof filter_all(all, point => is_left(point, cubes, 0))
  for done, cube in cubes {
    invariant diagram.keeps(old diagram) and diagram.holds(left) and won.size == done
    invariant left.points == all.filter(point => is_left(point, cubes, done))
    invariant every index, region in won {
      diagram.holds(region) and is_won_by(index, region, cubes, class_count)
    }

    proof one_more_cube(all, cubes, done)
    parts = diagram.split(left, cube)
    won.push(parts.inside)
    left = parts.outside
  }

  proof filter_same(
    all,
    point => is_left(point, cubes, cubes.size),
    point => first_fit(point, cubes) == none,
  )
  (won, left)
}

fn wins_by_rule<Class: Owned + Key + Copy, Outcome: Owned + Equal + Copy>(
  won: [Region],
  rules: RuleSet<Class, Outcome>,
  cubes: ProofOnly<List<Cube>>,
  class_count: ProofOnly<Int>,
) -> List<Int> {
  proved require 1 <= class_count <= max_classes
    and won.size == rules.variants().size
    and cubes.size == won.size
  proved require every index, region in won { is_won_by(index, region, cubes, class_count) }
  claim result.size == rules.rule_count
  claim every rule, count in result {
    count == wins_so_far(all_points(class_count, 0), rule, cubes, rules.variants(), won.size)
  }

  var wins = List.filled(rules.rule_count, 0)
  spec all = all_points(class_count, 0)
  proof all_points_are_made_of(class_count)
  for done, variant in rules.variants() {
    invariant wins.size == rules.rule_count
    invariant every rule, count in wins {
      count == wins_so_far(all, rule, cubes, rules.variants(), done)
    }

    proof one_more_share(all, cubes, rules.variants(), done)
    wins[variant.rule] += won[done].count
  }

  wins
}

fn grouped<Class: Owned + Key + Copy, Outcome: Owned + Equal + Copy>(
  rules: RuleSet<Class, Outcome>,
) -> List<List<Size>> {
  claim result.size == rules.rule_count and are_grouped(result, rules.variants())

  var by_rule = List.filled(rules.rule_count, List<Size>())
  for index, variant in rules.variants() {
    invariant by_rule.size == rules.rule_count and are_grouped(by_rule, rules.variants()[..index])

    by_rule[variant.rule].push(index)
  }

  by_rule
}

// Whether one rule wins a neighborhood that another fits.
internal fn Survey.hides(self, edit diagram: Diagram, rule: Size, hidden: Size) -> Bool {
  proved require @is_in(diagram) and rule < @rules.rule_count and hidden < @rules.rule_count
  claim diagram.keeps(old diagram)
  claim result == any around: Neighborhood<Class> {
    is_among(around, @classes) and @rules.hides_at(around, rule, hidden)
  }

  proof @say_what_hides(rule, hidden)
  for i, winner in @by_rule[rule] {
    for j, loser in @by_rule[hidden] {
      invariant diagram.keeps(old diagram)
      invariant every a in @by_rule[rule][..i] {
        every b in @by_rule[hidden] { not @takes_from(a, b) }
      }

      invariant every b in @by_rule[hidden][..j] { not @takes_from(winner, b) }

      if not @cubes[winner].meets(@cubes[loser]) { continue }
      if diagram.split(@won[winner], @cubes[loser]).inside.count > 0 { return true }
    }
  }

  false
}

// Returns the first neighborhood that the earlier rule wins, and to which the later, having the
// same priority, would alone give a different pick.
internal fn Survey.first_tie(
  self,
  edit diagram: Diagram,
  earlier: Size,
  later: Size,
) -> Neighborhood<Class>? {
  proved require @is_in(diagram) and earlier < later < @rules.rule_count
  claim diagram.keeps(old diagram)
  claim @rules.is_first_tie(result, @classes, earlier, later)

  var first: Point? = none
  for done, winner in @by_rule[earlier] {
    invariant diagram.keeps(old diagram)
    invariant if first is some(least) {
      any w in @by_rule[earlier] { @is_lost_to(w, @by_rule[later], least) }
    }

    invariant every w in @by_rule[earlier][..done] {
      every point: Point {
        if @is_lost_to(w, @by_rule[later], point) { first is some(least) and least <= point }
      }
    }

    first = earlier_of(first, @first_lost_to(edit diagram, winner, @by_rule[later]))
  }

  prove every point: Point {
    (is_made_of(point, @classes.size)
        and @rules.ties_at(neighborhood_for(point, @classes), earlier, later))
      == any w in @by_rule[earlier] { @is_lost_to(w, @by_rule[later], point) }
  } by {
    @say_what_ties(point, earlier, later)
  }

  proof points_are_neighborhoods(@classes)
  neighborhood_for(try first, @classes)
}

// The rivals are one rule's variants, and alone it would give each neighborhood to the first that
// fits. This returns the first neighborhood that the winner takes from a rival that it vies with.
fn Survey.first_lost_to(self, edit diagram: Diagram, winner: Size, rivals: [Size]) -> Point? {
  proved require @is_in(diagram)
    and winner < @cubes.size
    and every rival in rivals { rival < @cubes.size }
  claim diagram.keeps(old diagram)
  claim if result is some(least) { @is_lost_to(winner, rivals, least) }
  claim every point: Point {
    if @is_lost_to(winner, rivals, point) { result is some(least) and least <= point }
  }

  proof @say_who_wins()

  // Most pairs of rules never meet, and this spares them the diagram.
  if not rivals.any(rival => @cubes[winner].meets(@cubes[rival]) and @vie(winner, rival)) {
    return none
  }

  var first: Point? = none, left = @won[winner]
  for done, rival in rivals {
    invariant diagram.keeps(old diagram) and diagram.holds(left)
    invariant every point: Point {
      left.points.has(point)
        == (@won[winner].points.has(point)
          and every i in 0..done { not @cubes[rivals[i]].fits(point) })
    }

    invariant if first is some(least) { @is_lost_to(winner, rivals, least) }
    invariant every point: Point {
      if @is_lost_to(winner, rivals, point) and not left.points.has(point) {
        first is some(least) and least <= point
      }
    }

    parts = diagram.split(left, @cubes[rival])
    prove every point in parts.inside.points {
      @is_lost_to(winner, rivals, point) == @vie(winner, rival)
    }

    prove every point in left.points {
      parts.inside.points.has(point) or parts.outside.points.has(point)
    }

    spec before = first
    if @vie(winner, rival) { first = earlier_of(first, parts.inside.first) }
    prove every point in parts.inside.points {
      if @vie(winner, rival) { first is some(least) and least <= point }
    }

    prove every point: Point {
      if before is some(was) and was <= point { first is some(least) and least <= point }
    }

    left = parts.outside
  }

  first
}

// Whether only their order decides between two variants, and it makes a difference.
fn Survey.vie(self, a: Size, b: Size) -> Bool {
  proved require a < @cubes.size and b < @cubes.size

  variants = @rules.variants()
  variants[a].priority == variants[b].priority and variants[a].pick != variants[b].pick
}

// The claims above are written in terms of these definitions.

pub spec fn Survey.is_in(self, diagram: Diagram) -> Bool {
  diagram.class_count == @classes.size
    and diagram.holds(@unhandled)
    and every region in @won { diagram.holds(region) }
}

spec fn first_fit(point: Point, cubes: [Cube]) -> Int? {
  cubes.find_where(cube => cube.fits(point))
}

// Whether it fits none of the first `done` cubes.
spec fn is_left(point: Point, cubes: [Cube], done: Int) -> Bool {
  not (first_fit(point, cubes) is some(index) and index < done)
}

spec fn is_won_by(winner: Int?, region: Region, cubes: [Cube], class_count: Int) -> Bool {
  opaque

  1 <= class_count <= max_classes
    and region.points
      == all_points(class_count, 0).filter(point => first_fit(point, cubes) == winner)
}

spec fn are_grouped<Class: Owned + Key + Copy, Outcome: Owned + Equal + Copy>(
  by_rule: [List<Size>],
  variants: [Variant<Class, Outcome>],
) -> Bool {
  every rule, group in by_rule {
    (every index in group { index < variants.size and variants[index].rule == rule })
      and (every index, variant in variants {
        if variant.rule == rule { group.has(index) }
      })
      and every j in 0..group.size {
        every i in 0..j { group[i] < group[j] }
      }
  }
}

// How many of the points a rule wins by its variants that come before `done`.
spec fn wins_so_far<Class: Owned + Key + Copy, Outcome: Owned + Equal + Copy>(
  points: [Point],
  rule: Int,
  cubes: [Cube],
  variants: [Variant<Class, Outcome>],
  done: Int,
) -> Int {
  claim 0 <= result <= points.size
  claim if done == 0 { result == 0 }

  points.count(
    point => first_fit(point, cubes) is some(index)
      and index < done
      and variants.get(index)?.rule == rule
  )
}

spec fn Survey.takes_from(self, winner: Size, loser: Size) -> Bool {
  winner < @won.size
    and loser < @cubes.size
    and any point in @won[winner].points { @cubes[loser].fits(point) }
}

// Whether the winner wins it, and vies with the first of the rivals that fits it.
spec fn Survey.is_lost_to(self, winner: Size, rivals: [Size], point: Point) -> Bool {
  opaque

  winner < @won.size
    and (every rival in rivals { rival < @cubes.size })
    and @won[winner].points.has(point)
    and any j, rival in rivals {
      @cubes[rival].fits(point)
        and @vie(winner, rival)
        and every i in 0..j { not @cubes[rivals[i]].fits(point) }
    }
}
