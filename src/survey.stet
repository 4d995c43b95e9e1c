// Shares the neighborhoods of some classes out among a rule set's variants, and finds where its
// rules compete.

import ./cube {
  Cube, Point, are_checkable, point_for, points_are_neighborhoods, cube_of, earlier_of, is_made_of,
  max_classes, neighborhood_for,
}
import ./diagram { Diagram, Region }
import ./gaps { is_unhandled }
import ./pattern { Neighborhood, is_among }
import ./points {
  all_points, all_points_are_made_of, neighborhoods_for, neighborhoods_are_complete,
}
import ./rules { RuleSet, Variant }

// Its regions belong to the diagram that it was made with.
pub type Survey<Class: Owned + Key + Copy, Outcome: Owned + Equal + Copy> {
  pub readonly rules: RuleSet<Class, Outcome>,
  pub readonly classes: List<Class>,
  // What each variant fits, and what it wins.
  pub readonly cubes: List<Cube>,
  won: List<Region>,
  pub readonly unhandled: Region,
  // Each rule's variants, in the order that they're tried, and how many neighborhoods they win.
  by_rule: List<List<Size>>,
  pub readonly wins: List<Int>,
}
  claim are_checkable(@classes)
  claim @cubes.size == @rules.variants().size and @won.size == @cubes.size
  claim every index, cube in @cubes { cube.stands_for(@rules.variants()[index].pattern, @classes) }
  claim every index, region in @won { is_won_by(index, region, @cubes, @classes.size) }
  claim is_won_by(none, @unhandled, @cubes, @classes.size)
  claim @by_rule.size == @rules.rule_count and @wins.size == @rules.rule_count
  claim are_grouped(@by_rule, @rules.variants())

// Gives each neighborhood to the first variant that it fits, as a pick does.
internal fn Survey.new(
  edit diagram: Diagram,
  rules: RuleSet<Class, Outcome>,
  classes: [Class],
) -> Survey<Class, Outcome> {
  proved require are_checkable(classes) and diagram.class_count == classes.size
  claim diagram.keeps(old diagram) and result.is_in(diagram)
  claim identical(result.rules, rules) and result.classes == classes
  claim result.unhandled.count == rules.count_won_by(none, classes)
  claim every rule, count in result.wins { count == rules.count_won_by(rule, classes) }

  variants = rules.variants()
  cubes = variants.map(variant => cube_of(variant.pattern, classes))
  (won, unhandled) = share_out(edit diagram, cubes)
  wins = wins_by_rule(won, rules, proof_only(cubes), proof_only(classes.size))
  proof counts_agree(rules, classes, cubes)
  Survey { rules, classes, cubes, won, unhandled, by_rule: grouped(rules), wins }
}

// Returns the neighborhoods that fit each cube and no earlier one, and those that fit none.
fn share_out(edit diagram: Diagram, cubes: [Cube]) -> (List<Region>, Region) {
  spec class_count = old diagram.class_count
  claim diagram.keeps(old diagram) and result.0.size == cubes.size
  claim every index, region in result.0 {
    diagram.holds(region) and is_won_by(index, region, cubes, class_count)
  }

  claim diagram.holds(result.1) and is_won_by(none, result.1, cubes, class_count)

  var won = List<Region>(), left = diagram.everything()
  spec all = all_points(class_count, 0)
  proof filter_all(all, point => is_left(point, cubes, 0))
  for done, cube in cubes {
    invariant diagram.keeps(old diagram) and diagram.holds(left) and won.size == done
    invariant left.points == all.filter(point => is_left(point, cubes, done))
    invariant every index, region in won {
      diagram.holds(region) and is_won_by(index, region, cubes, class_count)
    }

    proof one_more_cube(all, cubes, done)
    parts = diagram.split(left, cube)
    won.push(parts.inside)
    left = parts.outside
  }

  proof filter_same(
    all,
    point => is_left(point, cubes, cubes.size),
    point => first_fit(point, cubes) == none,
  )
  (won, left)
}

fn wins_by_rule<Class: Owned + Key + Copy, Outcome: Owned + Equal + Copy>(
  won: [Region],
  rules: RuleSet<Class, Outcome>,
  cubes: ProofOnly<List<Cube>>,
  class_count: ProofOnly<Int>,
) -> List<Int> {
  proved require 1 <= class_count <= max_classes
    and won.size == rules.variants().size
    and cubes.size == won.size
  proved require every index, region in won { is_won_by(index, region, cubes, class_count) }
  claim result.size == rules.rule_count
  claim every rule, count in result {
    count == wins_so_far(all_points(class_count, 0), rule, cubes, rules.variants(), won.size)
  }

  var wins = List.filled(rules.rule_count, 0)
  spec all = all_points(class_count, 0)
  proof all_points_are_made_of(class_count)
  for done, variant in rules.variants() {
    invariant wins.size == rules.rule_count
    invariant every rule, count in wins {
      count == wins_so_far(all, rule, cubes, rules.variants(), done)
    }

    proof one_more_share(all, cubes, rules.variants(), done)
    wins[variant.rule] += won[done].count
  }

  wins
}

fn grouped<Class: Owned + Key + Copy, Outcome: Owned + Equal + Copy>(
  rules: RuleSet<Class, Outcome>,
) -> List<List<Size>> {
  claim result.size == rules.rule_count and are_grouped(result, rules.variants())

  var by_rule = List.filled(rules.rule_count, List<Size>())
  for index, variant in rules.variants() {
    invariant by_rule.size == rules.rule_count and are_grouped(by_rule, rules.variants()[..index])

    by_rule[variant.rule].push(index)
  }

  by_rule
}

// Whether one rule wins a neighborhood that another fits.
internal fn Survey.hides(self, edit diagram: Diagram, rule: Size, hidden: Size) -> Bool {
  proved require @is_in(diagram) and rule < @rules.rule_count and hidden < @rules.rule_count
  claim diagram.keeps(old diagram)
  claim result == any around: Neighborhood<Class> {
    is_among(around, @classes) and @rules.hides_at(around, rule, hidden)
  }

  proof @say_what_hides(rule, hidden)
  for i, winner in @by_rule[rule] {
    for j, loser in @by_rule[hidden] {
      invariant diagram.keeps(old diagram)
      invariant every a in @by_rule[rule][..i] {
        every b in @by_rule[hidden] { not @takes_from(a, b) }
      }

      invariant every b in @by_rule[hidden][..j] { not @takes_from(winner, b) }

      if not @cubes[winner].meets(@cubes[loser]) { continue }
      if diagram.split(@won[winner], @cubes[loser]).inside.count > 0 { return true }
    }
  }

  false
}

// Returns the first neighborhood that the earlier rule wins, and to which the later, having the
// same priority, would alone give a different pick.
internal fn Survey.first_tie(
  self,
  edit diagram: Diagram,
  earlier: Size,
  later: Size,
) -> Neighborhood<Class>? {
  proved require @is_in(diagram) and earlier < later < @rules.rule_count
  claim diagram.keeps(old diagram)
  claim @rules.is_first_tie(result, @classes, earlier, later)

  var first: Point? = none
  for done, winner in @by_rule[earlier] {
    invariant diagram.keeps(old diagram)
    invariant if first is some(least) {
      any w in @by_rule[earlier] { @is_lost_to(w, @by_rule[later], least) }
    }

    invariant every w in @by_rule[earlier][..done] {
      every point: Point {
        if @is_lost_to(w, @by_rule[later], point) { first is some(least) and least <= point }
      }
    }

    first = earlier_of(first, @first_lost_to(edit diagram, winner, @by_rule[later]))
  }

  prove every point: Point {
    (is_made_of(point, @classes.size)
        and @rules.ties_at(neighborhood_for(point, @classes), earlier, later))
      == any w in @by_rule[earlier] { @is_lost_to(w, @by_rule[later], point) }
  } by {
    @say_what_ties(point, earlier, later)
  }

  proof points_are_neighborhoods(@classes)
  neighborhood_for(try first, @classes)
}

// Alone, a rule would give each neighborhood to the first of its variants that fits. This returns
// the first that the winner takes from one that vies with it.
fn Survey.first_lost_to(self, edit diagram: Diagram, winner: Size, rivals: [Size]) -> Point? {
  proved require @is_in(diagram)
    and winner < @cubes.size
    and every rival in rivals { rival < @cubes.size }
  claim diagram.keeps(old diagram)
  claim if result is some(least) { @is_lost_to(winner, rivals, least) }
  claim every point: Point {
    if @is_lost_to(winner, rivals, point) { result is some(least) and least <= point }
  }

  proof @say_who_wins()
  if not rivals.any(rival => @cubes[winner].meets(@cubes[rival]) and @vie(winner, rival)) {
    return none
  }

  var first: Point? = none, left = @won[winner]
  for done, rival in rivals {
    invariant diagram.keeps(old diagram) and diagram.holds(left)
    invariant every point: Point {
      left.points.has(point)
        == (@won[winner].points.has(point)
          and every i in 0..done { not @cubes[rivals[i]].fits(point) })
    }

    invariant if first is some(least) { @is_lost_to(winner, rivals, least) }
    invariant every point: Point {
      if @is_lost_to(winner, rivals, point) and not left.points.has(point) {
        first is some(least) and least <= point
      }
    }

    parts = diagram.split(left, @cubes[rival])
    prove every point in parts.inside.points {
      @is_lost_to(winner, rivals, point) == @vie(winner, rival)
    }

    prove every point in left.points {
      parts.inside.points.has(point) or parts.outside.points.has(point)
    }

    spec before = first
    if @vie(winner, rival) { first = earlier_of(first, parts.inside.first) }
    prove every point in parts.inside.points {
      if @vie(winner, rival) { first is some(least) and least <= point }
    }

    prove every point: Point {
      if before is some(was) and was <= point { first is some(least) and least <= point }
    }

    left = parts.outside
  }

  first
}

// Whether only their order decides between two variants, and it makes a difference.
fn Survey.vie(self, a: Size, b: Size) -> Bool {
  proved require a < @cubes.size and b < @cubes.size

  variants = @rules.variants()
  variants[a].priority == variants[b].priority and variants[a].pick != variants[b].pick
}

// The claims above are written in terms of these definitions.

pub spec fn Survey.is_in(self, diagram: Diagram) -> Bool {
  diagram.class_count == @classes.size
    and diagram.holds(@unhandled)
    and every region in @won { diagram.holds(region) }
}

spec fn first_fit(point: Point, cubes: [Cube]) -> Int? {
  cubes.find_where(cube => cube.fits(point))
}

spec fn is_left(point: Point, cubes: [Cube], done: Int) -> Bool {
  not (first_fit(point, cubes) is some(index) and index < done)
}

spec fn is_won_by(winner: Int?, region: Region, cubes: [Cube], class_count: Int) -> Bool {
  opaque

  1 <= class_count <= max_classes
    and region.points
      == all_points(class_count, 0).filter(point => first_fit(point, cubes) == winner)
}

spec fn are_grouped<Class: Owned + Key + Copy, Outcome: Owned + Equal + Copy>(
  by_rule: [List<Size>],
  variants: [Variant<Class, Outcome>],
) -> Bool {
  every rule, group in by_rule {
    (every index in group { index < variants.size and variants[index].rule == rule })
      and (every index, variant in variants {
        if variant.rule == rule { group.has(index) }
      })
      and every j in 0..group.size {
        every i in 0..j { group[i] < group[j] }
      }
  }
}

spec fn wins_so_far<Class: Owned + Key + Copy, Outcome: Owned + Equal + Copy>(
  points: [Point],
  rule: Int,
  cubes: [Cube],
  variants: [Variant<Class, Outcome>],
  done: Int,
) -> Int {
  claim 0 <= result <= points.size
  claim if done == 0 { result == 0 }

  points.count(
    point => first_fit(point, cubes) is some(index)
      and index < done
      and variants.get(index)?.rule == rule
  )
}

spec fn Survey.takes_from(self, winner: Size, loser: Size) -> Bool {
  winner < @won.size
    and loser < @cubes.size
    and any point in @won[winner].points { @cubes[loser].fits(point) }
}

// Whether the winner wins it, and vies with the first of the rivals that fits it.
spec fn Survey.is_lost_to(self, winner: Size, rivals: [Size], point: Point) -> Bool {
  opaque

  winner < @won.size
    and (every rival in rivals { rival < @cubes.size })
    and @won[winner].points.has(point)
    and any j, rival in rivals {
      @cubes[rival].fits(point)
        and @vie(winner, rival)
        and every i in 0..j { not @cubes[rivals[i]].fits(point) }
    }
}

proof fn one_more_cube(points: [Point], cubes: [Cube], done: Int) {
  require 0 <= done < cubes.size

  spec left = points.filter(point => is_left(point, cubes, done))
  claim left.filter(point => cubes[done].fits(point))
    == points.filter(point => first_fit(point, cubes) == done)
  claim left.filter(point => not cubes[done].fits(point))
    == points.filter(point => is_left(point, cubes, done + 1))

  if points.last() is some(last) {
    one_more_cube(points[..points.size - 1], cubes, done)
    prove points == points[..points.size - 1] + [last]
  }
}

proof fn one_more_share<Class: Owned + Key + Copy, Outcome: Owned + Equal + Copy>(
  points: [Point],
  cubes: [Cube],
  variants: [Variant<Class, Outcome>],
  done: Int,
) {
  require 0 <= done < variants.size
  claim every rule: Int {
    wins_so_far(points, rule, cubes, variants, done + 1)
      == wins_so_far(points, rule, cubes, variants, done)
        + if variants[done].rule == rule {
          points.filter(point => first_fit(point, cubes) == done).size
        } else {
          0
        }
  }

  if points.last() is some(last) {
    one_more_share(points[..points.size - 1], cubes, variants, done)
  }
}

spec fn stand_for<Class: Owned + Key + Copy, Outcome: Owned + Equal + Copy>(
  cubes: [Cube],
  rules: RuleSet<Class, Outcome>,
  classes: [Class],
) -> Bool {
  cubes.size == rules.variants().size
    and every index, cube in cubes { cube.stands_for(rules.variants()[index].pattern, classes) }
}

proof fn first_fits_agree<Class: Owned + Key + Copy, Outcome: Owned + Equal + Copy>(
  rules: RuleSet<Class, Outcome>,
  classes: [Class],
  cubes: [Cube],
) {
  require stand_for(cubes, rules, classes)
  claim every point: Point {
    first_fit(point, cubes)
      == if is_made_of(point, classes.size) {
        rules.winning_variant(neighborhood_for(point, classes))
      } else {
        none
      }
  }
}

proof fn counts_agree<Class: Owned + Key + Copy, Outcome: Owned + Equal + Copy>(
  rules: RuleSet<Class, Outcome>,
  classes: [Class],
  cubes: [Cube],
) {
  require 1 <= classes.size <= max_classes and stand_for(cubes, rules, classes)

  spec all = all_points(classes.size, 0)
  claim rules.count_won_by(none, classes)
    == all.filter(point => first_fit(point, cubes) == none).size
  claim every rule in 0..rules.rule_count {
    rules.count_won_by(rule, classes) == wins_so_far(all, rule, cubes, rules.variants(), cubes.size)
  }

  all_points_are_made_of(classes.size)
  first_fits_agree(rules, classes, cubes)
  counts_agree_on(all, rules, classes, cubes, none)
  prove every rule in 0..rules.rule_count {
    rules.count_won_by(rule, classes) == wins_so_far(all, rule, cubes, rules.variants(), cubes.size)
  } by {
    counts_agree_on(all, rules, classes, cubes, rule)
  }
}

proof fn counts_agree_on<Class: Owned + Key + Copy, Outcome: Owned + Equal + Copy>(
  points: [Point],
  rules: RuleSet<Class, Outcome>,
  classes: [Class],
  cubes: [Cube],
  rule: Int?,
) {
  require classes.size > 0 and every point in points {
    is_made_of(point, classes.size)
      and first_fit(point, cubes) == rules.winning_variant(neighborhood_for(point, classes))
  }

  claim neighborhoods_for(points, classes).count(around => rules.winning_rule(around) == rule)
    == if rule is some(number) {
      wins_so_far(points, number, cubes, rules.variants(), cubes.size)
    } else {
      points.filter(point => first_fit(point, cubes) == none).size
    }

  if points.last() is some(last) {
    counts_agree_on(points[..points.size - 1], rules, classes, cubes, rule)
  }
}

pub proof fn Survey.say_who_wins(self) {
  claim every index, region in @won {
    every point: Point {
      region.points.has(point) == (first_fit(point, @cubes) == index)
    }
  }

  claim every point: Point {
    @unhandled.points.has(point) == is_unhandled(point, @cubes, @classes.size)
  }

  all_points_are_made_of(@classes.size)
}

proof fn Survey.say_what_hides(self, rule: Size, hidden: Size) {
  require rule < @rules.rule_count and hidden < @rules.rule_count
  claim (any a in @by_rule[rule] {
    any b in @by_rule[hidden] { @takes_from(a, b) }
  })
    == any around: Neighborhood<Class> {
      is_among(around, @classes) and @rules.hides_at(around, rule, hidden)
    }

  claim every a in 0..@cubes.size {
    every b in 0..@cubes.size {
      if @takes_from(a, b) { @cubes[a].meets(@cubes[b]) }
    }
  }

  @say_who_wins()
  points_are_neighborhoods(@classes)
  prove every point: Point {
    (is_made_of(point, @classes.size)
        and @rules.hides_at(neighborhood_for(point, @classes), rule, hidden))
      == ((any a in @by_rule[rule] { @won[a].points.has(point) })
        and any b in @by_rule[hidden] { @cubes[b].fits(point) })
  } by {
    @say_what_happens_at(point, rule, hidden)
  }
}

// Puts what the rules do with one neighborhood in the survey's terms.
proof fn Survey.say_what_happens_at(self, point: Point, rule: Size, other: Size) {
  require rule < @rules.rule_count and other < @rules.rule_count

  spec is_listed = is_made_of(point, @classes.size)
  spec winner = if is_listed {
    @rules.winning_variant(neighborhood_for(point, @classes))
  } else {
    none
  }

  spec alone = if is_listed {
    @rules.variant_alone(other, neighborhood_for(point, @classes))
  } else {
    none
  }

  claim every index, region in @won { region.points.has(point) == (winner == index) }
  claim if winner is some(index) {
    @won[index].points.has(point)
      and @by_rule[rule].has(index) == (@rules.variants()[index].rule == rule)
  }

  claim if alone is some(index) {
    any j, rival in @by_rule[other] {
      rival == index
        and @cubes[rival].fits(point)
        and every i in 0..j { not @cubes[@by_rule[other][i]].fits(point) }
    }
  } else {
    every rival in @by_rule[other] { not @cubes[rival].fits(point) }
  }

  @say_who_wins()
  first_fits_agree(@rules, @classes, @cubes)

  if alone is some(index) { prove @by_rule[other].has(index) }
}

proof fn Survey.say_what_ties(self, point: Point, earlier: Size, later: Size) {
  require earlier < later < @rules.rule_count
  claim (is_made_of(point, @classes.size)
      and @rules.ties_at(neighborhood_for(point, @classes), earlier, later))
    == any w in @by_rule[earlier] { @is_lost_to(w, @by_rule[later], point) }

  @say_what_happens_at(point, earlier, later)
  if is_made_of(point, @classes.size) {
    around = neighborhood_for(point, @classes)
    if @rules.winning_variant(around) is some(winner)
        and @rules.variant_alone(later, around) is some(rival) {
      prove @is_lost_to(winner, @by_rule[later], point) == @vie(winner, rival)
    }
  }
}

pub proof fn Survey.say_who_is_idle(self) {
  claim every rule in 0..@rules.rule_count {
    (@rules.count_won_by(rule, @classes) > 0) == @rules.ever_wins(rule, @classes)
  }

  neighborhoods_are_complete(@classes)
}
