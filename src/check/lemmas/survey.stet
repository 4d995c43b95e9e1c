// The lemmas that survey.stet's proofs use.

part of survey

import ../counting { one_more_hole, size_among_fewer_classes }
import ../enumeration { neighborhoods_are_complete, neighborhoods_for }

proof fn what_a_cube_wins(cubes: [Cube], index: Int) {
  require 0 <= index < cubes.size
  claim every point: Point {
    (winning_cube(point, cubes) == index) == is_left(point, cubes[index], cubes[..index])
  }
}

proof fn one_more_cube(class_count: ClassCount, cubes: [Cube], done: Int) {
  require 0 <= done < cubes.size

  spec all = all_points(class_count, 0)
  spec whole = everything(class_count)
  spec bounds = cubes[done].overlap(whole)
  spec won = size_of(bounds, cubes[..done])
  claim won == all.filter(point => winning_cube(point, cubes) == done).size
  claim won == size_of(whole, cubes[..done]) - size_of(whole, cubes[..done + 1])

  all_points_are_made_of(class_count)
  what_a_cube_wins(cubes, done)
  one_more_hole(whole, cubes, done)
  size_among_fewer_classes(class_count, bounds, cubes[..done])
  count_same(
    all,
    point => is_left(point, bounds, cubes[..done]),
    point => winning_cube(point, cubes) == done,
  )
}

proof fn what_no_cube_fits(class_count: ClassCount, cubes: [Cube]) {
  spec all = all_points(class_count, 0)
  spec whole = everything(class_count)
  claim size_of(whole, cubes) == all.filter(point => winning_cube(point, cubes) == none).size

  all_points_are_made_of(class_count)
  size_among_fewer_classes(class_count, whole, cubes)
  count_same(
    all,
    point => is_left(point, whole, cubes),
    point => winning_cube(point, cubes) == none,
  )
}

proof fn one_more_share<Class: Owned + Key + Copy, Outcome: Owned + Equal + Copy>(
  points: [Point],
  cubes: [Cube],
  variants: [Variant<Class, Outcome>],
  done: Int,
) {
  require 0 <= done < variants.size
  claim every rule: Int {
    wins_so_far(points, rule, cubes, variants, done + 1)
      == wins_so_far(points, rule, cubes, variants, done)
        + if variants[done].rule == rule {
          points.filter(point => winning_cube(point, cubes) == done).size
        } else {
          0
        }
  }

  if points.last() is some(last) {
    one_more_share(points[..points.size - 1], cubes, variants, done)
  }
}

proof fn winners_agree<Class: Owned + Key + Copy, Outcome: Owned + Equal + Copy>(
  rules: RuleSet<Class, Outcome>,
  classes: [Class],
  cubes: [Cube],
) {
  require stand_for(cubes, rules, classes)
  claim every point: Point {
    winning_cube(point, cubes)
      == if is_made_of(point, classes.size) {
        rules.winning_variant(neighborhood_for(point, classes))
      } else {
        none
      }
  }
}

// Counting the points by their cubes is counting the neighborhoods by their picks.
proof fn counts_agree<Class: Owned + Key + Copy, Outcome: Owned + Equal + Copy>(
  rules: RuleSet<Class, Outcome>,
  classes: [Class],
  cubes: [Cube],
) {
  require 1 <= classes.size <= max_classes and stand_for(cubes, rules, classes)

  spec all = all_points(classes.size, 0)
  claim rules.count_won_by(none, classes)
    == all.filter(point => winning_cube(point, cubes) == none).size
  claim every rule in 0..rules.rule_count {
    rules.count_won_by(rule, classes) == wins_so_far(all, rule, cubes, rules.variants(), cubes.size)
  }

  all_points_are_made_of(classes.size)
  winners_agree(rules, classes, cubes)
  counts_agree_on(all, rules, classes, cubes, none)
  prove every rule in 0..rules.rule_count {
    rules.count_won_by(rule, classes) == wins_so_far(all, rule, cubes, rules.variants(), cubes.size)
  } by {
    counts_agree_on(all, rules, classes, cubes, rule)
  }
}

proof fn counts_agree_on<Class: Owned + Key + Copy, Outcome: Owned + Equal + Copy>(
  points: [Point],
  rules: RuleSet<Class, Outcome>,
  classes: [Class],
  cubes: [Cube],
  rule: Int?,
) {
  require classes.size > 0 and every point in points {
    is_made_of(point, classes.size)
      and winning_cube(point, cubes) == rules.winning_variant(neighborhood_for(point, classes))
  }

  claim neighborhoods_for(points, classes).count(around => rules.winning_rule(around) == rule)
    == if rule is some(number) {
      wins_so_far(points, number, cubes, rules.variants(), cubes.size)
    } else {
      points.filter(point => winning_cube(point, cubes) == none).size
    }

  if points.last() is some(last) {
    counts_agree_on(points[..points.size - 1], rules, classes, cubes, rule)
  }
}

proof fn Survey.say_what_hides(self, rule: Size, hidden: Size) {
  require @is_sound() and rule < @rules.rule_count and hidden < @rules.rule_count
  claim (any a in @by_rule[rule] {
    any b in @by_rule[hidden] { takes_from(@cubes, a, b) }
  })
    == any around: Neighborhood<Class> {
      is_among(around, @classes) and @rules.hides_at(around, rule, hidden)
    }

  points_are_neighborhoods(@classes)
  prove every point: Point {
    (is_made_of(point, @classes.size)
        and @rules.hides_at(neighborhood_for(point, @classes), rule, hidden))
      == ((any a in @by_rule[rule] { winning_cube(point, @cubes) == a })
        and any b in @by_rule[hidden] { @cubes[b].fits(point) })
  } by {
    @say_what_happens_at(point, rule, hidden)
  }
}

// Puts what the rules do with one neighborhood in the survey's terms.
proof fn Survey.say_what_happens_at(self, point: Point, rule: Size, other: Size) {
  require @is_sound() and rule < @rules.rule_count and other < @rules.rule_count

  spec is_listed = is_made_of(point, @classes.size)
  spec winner = if is_listed {
    @rules.winning_variant(neighborhood_for(point, @classes))
  } else {
    none
  }

  spec alone = if is_listed {
    @rules.variant_alone(other, neighborhood_for(point, @classes))
  } else {
    none
  }

  claim winning_cube(point, @cubes) == winner
  claim if winner is some(index) {
    @by_rule[rule].has(index) == (@rules.variants()[index].rule == rule)
  }

  claim if alone is some(index) {
    any j, rival in @by_rule[other] {
      rival == index
        and @cubes[rival].fits(point)
        and every i in 0..j { not @cubes[@by_rule[other][i]].fits(point) }
    }
  } else {
    every rival in @by_rule[other] { not @cubes[rival].fits(point) }
  }

  if alone is some(index) { prove @by_rule[other].has(index) }
}

proof fn Survey.say_what_ties(self, point: Point, earlier: Size, later: Size) {
  require @is_sound() and earlier < later < @rules.rule_count
  claim (is_made_of(point, @classes.size)
      and @rules.ties_at(neighborhood_for(point, @classes), earlier, later))
    == any w in @by_rule[earlier] { @is_lost_to(w, @by_rule[later], point) }

  @say_what_happens_at(point, earlier, later)
  if is_made_of(point, @classes.size) {
    around = neighborhood_for(point, @classes)
    if @rules.winning_variant(around) is some(winner)
        and @rules.variant_alone(later, around) is some(rival) {
      prove @is_lost_to(winner, @by_rule[later], point) == @vie(winner, rival)
    }
  }
}

proof fn Survey.say_what_is_counted(self) {
  require @is_sound()
  claim every rule in 0..@rules.rule_count {
    (@rules.count_won_by(rule, @classes) > 0) == @rules.ever_wins(rule, @classes)
  }

  claim @rules.count_won_by(none, @classes) > 0 or every around: Neighborhood<Class> {
    if is_among(around, @classes) { @rules.winning_rule(around) is not none }
  }

  neighborhoods_are_complete(@classes)
}
