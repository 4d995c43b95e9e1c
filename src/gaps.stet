// Describes the unhandled neighborhoods by patterns that are as wide as they can be.

part lemmas/gaps

import ./cube { ClassCount, Cube, Point, all_but, cube_at, is_covered, is_made_of, with_class }
import ./diagram { Diagram, Region, places }
import ./orientation { Place }

// A gap, and the neighborhoods that it fits and no earlier one does.
data Candidate { cube: Cube, fresh: Region }

// `unhandled` has the neighborhoods that fit none of the cubes in `handled`.
internal fn gaps_in(edit diagram: Diagram, unhandled: Region, handled: [Cube]) -> List<Cube> {
  spec class_count = old diagram.class_count
  proved require diagram.holds(unhandled)
  proved require every point: Point {
    unhandled.points.has(point) == is_unhandled(point, handled, diagram.class_count)
  }

  claim diagram.keeps(old diagram)
  claim every point in unhandled.points { is_covered(point, result) }
  claim every gap in result { is_widest_gap(gap, handled, class_count) }
  claim every gap in result {
    any point: Point { gap.fits(point) and times_covered(point, result) == 1 }
  }

  var candidates = List<Candidate>(), left = unhandled
  while left.first is some(point) {
    decreases left.count
    invariant every candidate in candidates {
      diagram.holds(candidate.fresh) and is_widest_gap(candidate.cube, handled, class_count)
    }

    invariant every other: Point {
      left.points.has(other)
        == (unhandled.points.has(other)
          and every candidate in candidates { not candidate.cube.fits(other) })
    }

    invariant every other in unhandled.points {
      left.points.has(other) or any candidate in candidates { candidate.fresh.points.has(other) }
    }

    cube = widened(point, handled, diagram.class_count)
    parts = diagram.split(left, cube)
    candidates.push(Candidate { cube, fresh: parts.inside })
    left = parts.outside
  }

  var gaps = without_spares(edit diagram, candidates)
  spec unsorted = gaps
  gaps.sort_by_int(gap => -gap.count())
  proof order_does_not_matter(gaps, unsorted)
  gaps
}

// Gives each place in turn all the classes that it can take. Widening one place never makes room at
// another, so one pass is enough. The center is last, which keeps a terrain's gaps few: if it took
// other terrains first, each combination of them could need a gap of its own.
fn widened(point: Point, handled: [Cube], class_count: ClassCount) -> Cube {
  proved require is_unhandled(point, handled, class_count)
  claim result.fits(point) and is_widest_gap(result, handled, class_count)

  var gap = cube_at(point)
  for depth, place in reverse places {
    // The gap never stops being one, and a place that can't widen now never can.
    invariant gap.fits(point) and is_gap(gap, handled, class_count)
    invariant every d in depth..9 { is_widest_at(places[d], gap, handled, class_count) }

    spec narrow = gap
    gap.masks[place] = all_but(blocked_at(place, gap, handled), class_count)
    proof widening_is_safe(narrow, gap, place, point, handled, class_count)
  }

  gap
}

// Returns the classes that would make the gap meet a handled cube, if this place took them.
fn blocked_at(place: Place, gap: Cube, handled: [Cube]) -> u64 {
  claim every class in 0..64 {
    has_bit(result, class) == is_blocked(class, place, gap, handled)
  }

  var opened = gap, blocked: u64 = 0
  opened.masks[place] = u64.max_value()
  for cube in handled {
    proof what_a_cube_blocks(cube, place, gap, opened)
    if cube.meets(opened) { blocked |= cube.masks[place] }
  }

  blocked
}

// Works back from the last candidate, and drops each one whose fresh neighborhoods all fit later
// ones that were kept.
fn without_spares(edit diagram: Diagram, candidates: [Candidate]) -> List<Cube> {
  proved require are_fresh(candidates)
  proved require every candidate in candidates { diagram.holds(candidate.fresh) }
  claim diagram.keeps(old diagram)
  claim every gap in result {
    any candidate in candidates { candidate.cube == gap }
  }

  claim every candidate in candidates {
    every point in candidate.fresh.points { is_covered(point, result) }
  }

  claim every gap in result {
    any point: Point { gap.fits(point) and times_covered(point, result) == 1 }
  }

  var kept = List<Cube>()
  for index, candidate in reverse candidates {
    invariant every i in index..candidates.size {
      every point in candidates[i].fresh.points { is_covered(point, kept) }
    }

    invariant every gap in kept {
      any point: Point {
        gap.fits(point)
          and times_covered(point, kept) == 1
          and every i in 0..index { not candidates[i].cube.fits(point) }
      }
    }

    spec before = kept
    if not covers(edit diagram, kept, candidate.fresh) {
      kept.push(candidate.cube)
      proof one_more_cover(before, candidate.cube)
    }
  }

  spec backward = kept
  kept.reverse()
  proof order_does_not_matter(kept, backward)
  kept
}

// Whether each neighborhood of the region fits one of the cubes. A cube is only taken out of the
// region when it fits the first that's left, since most never need to be.
fn covers(edit diagram: Diagram, cubes: [Cube], region: Region) -> Bool {
  proved require diagram.holds(region)
  claim diagram.keeps(old diagram)
  claim result == every point in region.points { is_covered(point, cubes) }

  var left = region
  while left.first is some(point) {
    decreases left.count
    invariant every other in left.points { region.points.has(other) }
    invariant every other in region.points { left.points.has(other) or is_covered(other, cubes) }

    cover = cubes.first_where(cube => cube.fits(point)) else return false
    left = diagram.split(left, cover).outside
  }

  true
}

// The claims above are written in terms of these definitions.

pub spec fn times_covered(point: Point, cubes: [Cube]) -> Int {
  opaque

  cubes.count(cube => cube.fits(point))
}

pub spec fn is_unhandled(point: Point, handled: [Cube], class_count: Int) -> Bool {
  is_made_of(point, class_count) and not is_covered(point, handled)
}

pub spec fn is_gap(gap: Cube, handled: [Cube], class_count: Int) -> Bool {
  every point: Point {
    if gap.fits(point) { is_unhandled(point, handled, class_count) }
  }
}

pub spec fn is_widest_gap(gap: Cube, handled: [Cube], class_count: ClassCount) -> Bool {
  is_gap(gap, handled, class_count)
    and every place in 0..9 { is_widest_at(place, gap, handled, class_count) }
}

pub spec fn is_widest_at(
  place: Place,
  gap: Cube,
  handled: [Cube],
  class_count: ClassCount,
) -> Bool {
  every class in 0..class_count {
    gap.takes(place, class) or is_blocked(class, place, gap, handled)
  }
}

pub spec fn is_blocked(class: Int, place: Place, gap: Cube, handled: [Cube]) -> Bool {
  any cube in handled { blocks(cube, class, place, gap) }
}

// Whether the cube fits a neighborhood that the gap would, if this place took that class.
pub spec fn blocks(cube: Cube, class: Int, place: Place, gap: Cube) -> Bool {
  opaque

  any point: Point {
    cube.fits(point) and point[place] == class and gap.fits_apart_from(place, point)
  }
}

spec fn are_fresh(candidates: [Candidate]) -> Bool {
  every j, candidate in candidates {
    every point in candidate.fresh.points {
      candidate.cube.fits(point) and every i in 0..j { not candidates[i].cube.fits(point) }
    }
  }
}
