// The lemmas that report.stet's proofs use.

part of report

import ../../orientation { Place }
import ../cube { Cube, is_covered }
import ../gaps {
  covers_unhandled, has_no_spares, is_blocked, is_unhandled, is_widest_gap, times_covered,
}
import ../point { Point, is_made_of }
import ../translation {
  is_written_as, neighborhood_for, points_are_neighborhoods, stands_for, written_places_match,
}

// What gaps.stet proves of cubes and points holds of their patterns and neighborhoods.
proof fn cubes_give_gaps<Class: Owned + Key + Copy, Outcome: Owned + Equal + Copy>(
  cubes: [Cube],
  cover_all: Bool,
  patterns: [Pattern<Class>],
  survey: Survey<Class, Outcome>,
) {
  spec classes = survey.classes

  require survey.is_sound()
    and patterns.size == cubes.size
    and every index, cube in cubes { is_written_as(cube, patterns[index], classes) }
  require cover_all == covers_unhandled(cubes, survey.cubes, classes.size) and has_no_spares(cubes)
  require every cube in cubes { is_widest_gap(cube, survey.cubes, classes.size) }

  claim are_gaps(patterns, cover_all, survey.rules, classes)

  points_are_neighborhoods(classes)

  prove every index, cube in cubes { stands_for(cube, patterns[index], classes) } by {
    written_places_match(cube, patterns[index], classes)
  }

  prove every point: Point {
    if is_made_of(point, classes.size) {
      around = neighborhood_for(point, classes)
      is_covered(point, cubes) == patterns.any(gap => gap.fits(around))
        and is_unhandled(point, survey.cubes, classes.size)
          == (survey.rules.plain_pick(around) is none)
    }
  }

  prove every index, cube in cubes { is_widest(patterns[index], survey.rules, classes) } by {
    prove every place in 0..9 {
      every k, class in classes {
        patterns[index].wants[place].accepts(class)
          or is_refused(class, place, patterns[index], survey.rules, classes)
      }
    } by {
      if not cube.takes(place, k) {
        blocked_class_is_refused(k, place, cube, patterns[index], survey)
      }
    }
  }

  prove every index, cube in cubes { is_needed(index, patterns, classes) } by {
    prove every point: Point {
      if cube.fits(point) and times_covered(point, cubes) == 1 {
        is_needed(index, patterns, classes)
      }
    }
  }
}

proof fn blocked_class_is_refused<Class: Owned + Key + Copy, Outcome: Owned + Equal + Copy>(
  k: Int,
  place: Place,
  cube: Cube,
  gap: Pattern<Class>,
  survey: Survey<Class, Outcome>,
) {
  spec classes = survey.classes

  require survey.is_sound()
    and 0 <= k < classes.size
    and is_written_as(cube, gap, classes)
    and is_blocked(k, place, cube, survey.cubes)

  claim is_refused(classes[k], place, gap, survey.rules, classes)

  prove every index, handled in survey.cubes {
    every point: Point {
      if handled.fits(point) and point[place] == k and cube.fits_apart_from(place, point) {
        is_refused(classes[k], place, gap, survey.rules, classes)
      }
    }
  } by {
    spec around = neighborhood_for(point, classes)
    prove survey.rules.variants()[index].pattern.fits(around)
  }
}
