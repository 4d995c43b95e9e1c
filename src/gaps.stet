// Describes the unhandled neighborhoods by patterns that are as wide as they can be.

part lemmas/gaps

import ./cube {
  Breadth, max_breadth, ClassCount, Cube, Point, all_but, cube_at, everything, is_covered,
  is_made_of, with_class,
}
import ./counting { more_holes_leave_less, size_of }
import ./cube_index { CubeIndex }
import ./orientation { Place }
import ./region { Region, any_left, divides, is_left, only_cut_places_matter }

// The unhandled neighborhoods are those that fit none of the cubes in `handled`.
pub fn gaps_in(handled: [Cube], class_count: ClassCount) -> List<Cube> {
  claim every point: Point {
    if is_unhandled(point, handled, class_count) { is_covered(point, result) }
  }

  claim every gap in result { is_widest_gap(gap, handled, class_count) }
  claim has_no_spares(result)

  var gaps = without_spares(gaps_within(everything(class_count), handled, handled, class_count))
  spec unsorted = gaps
  gaps.sort_by_int(gap => -gap.count())
  proof order_does_not_matter(gaps, unsorted)
  gaps
}

// Returns gaps that cover what's left of the bounds, which has to be unhandled. Each becomes a hole
// for the rest of the search.
fn gaps_within(
  bounds: Cube,
  holes: [Cube],
  handled: [Cube],
  class_count: ClassCount,
  levels: Breadth = max_breadth,
) -> List<Cube> {
  decreases levels
  require bounds.breadth() <= levels
  claim if leaves_only_unhandled(bounds, holes, handled, class_count) {
    (every gap in result { is_widest_gap(gap, handled, class_count) }) and every point: Point {
      not is_left(point, bounds, holes) or is_covered(point, result)
    }
  }

  var region = Region.of(bounds, holes) else return []
  var gaps = List<Cube>()
  first = region.bounds.first()
  if not region.holes.any(hole => hole.fits(first)) {
    gap = widened(first, handled, class_count)
    gaps.push(gap)
    if gap.cut_places(region.bounds) == 0 { return gaps }
    region.holes.push(gap)
  }

  halves = region.halves()
  for half in [halves.outside, halves.inside] {
    found = gaps_within(half, region.holes, handled, class_count, levels - 1)
    region.holes.extend(found)
    gaps.append(found)
  }

  gaps
}

const widening_order: [Place; 9] = [8, 6, 2, 0, 7, 5, 3, 1, 4]

// Gives each place in turn all the classes that it can take. Widening one place never makes room at
// another, so one pass is enough. The center is last, which keeps a terrain's gaps few: if it took
// other terrains first, each combination of them could need a gap of its own.
fn widened(point: Point, handled: [Cube], class_count: ClassCount) -> Cube {
  spec is_open = is_unhandled(point, handled, class_count)
  claim result.fits(point)
  claim if is_open { is_widest_gap(result, handled, class_count) }

  var gap = cube_at(point)
  for done, place in widening_order {
    // The gap never stops being one, and a place that can't widen now never can.
    invariant gap.fits(point)
    invariant if is_open {
      is_gap(gap, handled, class_count)
        and every d in 0..done { is_widest_at(widening_order[d], gap, handled, class_count) }
    }

    spec narrow = gap
    gap.masks[place] |= all_but(blocked_at(place, gap, handled), class_count)
    proof if is_open {
      widening_is_safe(narrow, gap, place, point, handled, class_count)
    }
  }

  gap
}

// Returns the classes that would make the gap meet a handled cube, if this place took them.
fn blocked_at(place: Place, gap: Cube, handled: [Cube]) -> u64 {
  claim every class in 0..64 {
    has_bit(result, class) == is_blocked(class, place, gap, handled)
  }

  var opened = gap, blocked: u64 = 0
  opened.masks[place] = u64.max_value()
  for cube in handled {
    proof what_a_cube_blocks(cube, place, gap, opened)
    if cube.meets(opened) { blocked |= cube.masks[place] }
  }

  blocked
}

// Works back from the last candidate, and drops each one that the remaining others cover.
fn without_spares(candidates: [Cube]) -> List<Cube> {
  claim every gap in result { candidates.has(gap) }
  claim every point: Point { is_covered(point, result) == is_covered(point, candidates) }
  claim has_no_spares(result)

  index = CubeIndex.new(candidates)
  var kept = List<Cube>(), remains = List.filled(candidates.size, true)
  for at, candidate in reverse candidates {
    invariant remains.size == candidates.size and every i in 0..at { remains[i] }
    invariant every gap in kept {
      any i in at..candidates.size { remains[i] and candidates[i] == gap }
    }

    invariant every i in at..candidates.size { not remains[i] or kept.has(candidates[i]) }
    invariant every point: Point {
      if is_covered(point, candidates) { is_covered_by_remains(point, candidates, remains) }
    }

    invariant every gap in kept {
      any point: Point {
        gap.fits(point)
          and times_covered(point, kept) == 1
          and every i in 0..at { not candidates[i].fits(point) }
      }
    }

    remains[at] = false
    own = own_point(candidate, index, remains)
    if own is none { continue }

    proof one_more_cover(kept, candidate)
    prove own is some(point) and not is_covered(point, kept)
    remains[at] = true
    kept.push(candidate)
  }

  spec backward = kept
  kept.reverse()
  proof order_does_not_matter(kept, backward)
  kept
}

// Returns a neighborhood that fits the gap and none of the others that remain. One of those only
// becomes a hole when it fits the last neighborhood that was tried, since most never need to be.
fn own_point(gap: Cube, index: CubeIndex, remains: [Bool]) -> Point? {
  spec others = index.cubes
  require remains.size == index.cubes.size
  claim terminates
  claim if index.is_sound() {
    if result is some(own) {
      gap.fits(own) and not is_covered_by_remains(own, others, remains)
    } else {
      every point: Point {
        not gap.fits(point) or is_covered_by_remains(point, others, remains)
      }
    }
  }

  var holes = List<Cube>()
  while any_left(gap, holes) is some(point) {
    decreases size_of(gap, holes)
    invariant every hole in holes {
      any i, other in others { remains[i] and other == hole }
    }

    cover = index.find(point, remains) else return point
    proof more_holes_leave_less(gap, holes, holes + [others[cover]], point)
    holes.push(index.cubes[cover])
  }

  none
}

// The claims above are written in terms of these definitions.

spec fn leaves_only_unhandled(
  bounds: Cube,
  holes: [Cube],
  handled: [Cube],
  class_count: Int,
) -> Bool {
  every point: Point {
    if is_left(point, bounds, holes) { is_unhandled(point, handled, class_count) }
  }
}

spec fn is_covered_by_remains(point: Point, cubes: [Cube], remains: [Bool]) -> Bool {
  remains.size == cubes.size and any i, cube in cubes { remains[i] and cube.fits(point) }
}

pub spec fn has_no_spares(gaps: [Cube]) -> Bool {
  every gap in gaps {
    any point: Point { gap.fits(point) and times_covered(point, gaps) == 1 }
  }
}

pub spec fn times_covered(point: Point, cubes: [Cube]) -> Int {
  opaque

  cubes.count(cube => cube.fits(point))
}

pub spec fn is_unhandled(point: Point, handled: [Cube], class_count: Int) -> Bool {
  is_made_of(point, class_count) and not is_covered(point, handled)
}

pub spec fn is_gap(gap: Cube, handled: [Cube], class_count: Int) -> Bool {
  every point: Point {
    if gap.fits(point) { is_unhandled(point, handled, class_count) }
  }
}

pub spec fn is_widest_gap(gap: Cube, handled: [Cube], class_count: ClassCount) -> Bool {
  is_gap(gap, handled, class_count)
    and every place in 0..9 { is_widest_at(place, gap, handled, class_count) }
}

pub spec fn is_widest_at(
  place: Place,
  gap: Cube,
  handled: [Cube],
  class_count: ClassCount,
) -> Bool {
  every class in 0..class_count {
    gap.takes(place, class) or is_blocked(class, place, gap, handled)
  }
}

pub spec fn is_blocked(class: Int, place: Place, gap: Cube, handled: [Cube]) -> Bool {
  any cube in handled { blocks(cube, class, place, gap) }
}

// Whether the cube fits a neighborhood that the gap would, if this place took that class.
pub spec fn blocks(cube: Cube, class: Int, place: Place, gap: Cube) -> Bool {
  opaque

  any point: Point {
    cube.fits(point) and point[place] == class and gap.fits_apart_from(place, point)
  }
}
