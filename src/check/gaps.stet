// Describes the unhandled neighborhoods by patterns that are as wide as they can be.

part lemmas/gaps

import ../bits { all_but }
import ../orientation { Place }
import ./counting { more_holes_leave_less, size_of }
import ./cube { Breadth, Cube, cube_at, everything, is_covered, max_breadth }
import ./cube_index { CubeIndex }
import ./point { ClassCount, Point, is_made_of }
import ./region { Region, any_left, is_left, only_cut_places_matter }

// Some gaps, and whether they cover all that they were sought for.
pub data Found { gaps: List<Cube>, is_complete: Bool }

// The unhandled neighborhoods are those that fit none of the cubes in `handled`.
pub fn gaps_in(handled: [Cube], class_count: ClassCount, max_gaps: Size) -> Found {
  claim terminates
  claim result.is_complete == covers_unhandled(result.gaps, handled, class_count)
  claim result.gaps.size <= max_gaps and (result.is_complete or result.gaps.size == max_gaps)
  claim every gap in result.gaps { is_widest_gap(gap, handled, class_count) }
  claim has_no_spares(result.gaps)

  var found = enough_gaps(handled, class_count, max_gaps)
  spec unsorted = found.gaps
  found.gaps.sort_by_int(gap => -gap.count())
  proof order_does_not_matter(found.gaps, unsorted)
  if found.gaps.size <= max_gaps { return found }

  proof fewer_gaps_miss_something(found.gaps, max_gaps)
  Found { gaps: found.gaps[..max_gaps], is_complete: false }
}

// Returns enough gaps to fill a list of `max_gaps`, unless fewer cover everything. Later gaps can
// make earlier ones spare, so that may take several rounds, and the last may overshoot.
fn enough_gaps(handled: [Cube], class_count: ClassCount, max_gaps: Size) -> Found {
  claim terminates
  claim result.is_complete == covers_unhandled(result.gaps, handled, class_count)
  claim result.is_complete or result.gaps.size >= max_gaps
  claim every gap in result.gaps { is_widest_gap(gap, handled, class_count) }
  claim has_no_spares(result.gaps)

  whole = everything(class_count)
  var gaps = List<Cube>()
  loop {
    decreases size_of(whole, handled + gaps)
    invariant every gap in gaps { is_widest_gap(gap, handled, class_count) }

    spec before = gaps

    // allow(repeated-copy): there are few rounds, and each does far more than this with every gap.
    more = gaps_within(whole, copy handled + gaps, handled, class_count, max_gaps)
    gaps.extend(more.gaps)
    gaps = without_spares(gaps)

    // Dropping spares uncovers nothing, so each round gains ground.
    prove every point: Point {
      is_covered(point, gaps) == (is_covered(point, before) or is_covered(point, more.gaps))
    }

    if more.is_complete or gaps.size >= max_gaps {
      return Found { gaps, is_complete: more.is_complete }
    }

    proof a_round_leaves_less(whole, handled, before, gaps, more.gaps)
  }
}

// Returns gaps that cover what's left of the bounds, which has to be unhandled, or else `max_gaps`
// of them. Each becomes a hole for the rest of the search.
fn gaps_within(
  bounds: Cube,
  holes: [Cube],
  handled: [Cube],
  class_count: ClassCount,
  max_gaps: Size,
  levels: Breadth = max_breadth,
) -> Found {
  decreases levels
  require bounds.breadth() <= levels

  // `enough_gaps` sees to this. See `RuleSet.is_sound`.
  spec is_sound = leaves_only_unhandled(bounds, holes, handled, class_count)
  claim result.gaps.size <= max_gaps and (result.is_complete or result.gaps.size == max_gaps)
  claim result.is_complete == covers_the_rest(result.gaps, bounds, holes)
  claim result.gaps.size == 0 or covers_more(result.gaps, bounds, holes)
  claim if is_sound {
    every gap in result.gaps { is_widest_gap(gap, handled, class_count) }
  }

  var region = Region.of(bounds, holes) else return Found { gaps: [], is_complete: true }
  var gaps = List<Cube>()
  spec start = region
  first = region.bounds.first()
  if not region.holes.any(hole => hole.fits(first)) {
    prove is_left(first, bounds, holes)
    if max_gaps == 0 { return Found { gaps, is_complete: false } }

    gap = widened(first, handled, class_count)
    gaps.push(gap)
    proof only_cut_places_matter(gap, region.bounds)
    if gap.cut_places(region.bounds) == 0 { return Found { gaps, is_complete: true } }
    region.holes.push(gap)
  }

  halves = region.halves()
  for done, half in [halves.outside, halves.inside] {
    invariant gaps.size <= max_gaps and region.holes == start.holes + gaps
    invariant done < 1 or covers_the_rest(gaps, halves.outside, start.holes)
    invariant done < 2 or covers_the_rest(gaps, halves.inside, start.holes)

    proof either_list_covers(start.holes, gaps)
    prove every point: Point {
      if is_left(point, half, region.holes) {
        is_left(point, bounds, holes) and not is_covered(point, gaps)
      }
    }

    found = gaps_within(half, region.holes, handled, class_count, max_gaps - gaps.size, levels - 1)
    region.holes.extend(found.gaps)
    gaps.extend(found.gaps)
    if not found.is_complete { return Found { gaps, is_complete: false } }
  }

  Found { gaps, is_complete: true }
}

const widening_order: [Place; 9] = [8, 6, 2, 0, 7, 5, 3, 1, 4]

// Gives each place in turn all the classes that it can take. Widening one place never makes room at
// another, so one pass is enough. The center is last, which keeps a terrain's gaps few: if it took
// other terrains first, each combination of them could need a gap of its own.
fn widened(point: Point, handled: [Cube], class_count: ClassCount) -> Cube {
  // `gaps_within` sees to this. See `RuleSet.is_sound`.
  spec is_sound = is_unhandled(point, handled, class_count)
  claim result.fits(point)
  claim if is_sound { is_widest_gap(result, handled, class_count) }

  var gap = cube_at(point)
  for done, place in widening_order {
    // The gap never stops being one, and a place that can't widen now never can.
    invariant gap.fits(point)
    invariant if is_sound {
      is_gap(gap, handled, class_count)
        and every d in 0..done { is_widest_at(widening_order[d], gap, handled, class_count) }
    }

    spec narrow = gap
    gap.masks[place] |= all_but(blocked_at(place, gap, handled), class_count)
    proof if is_sound {
      widening_is_safe(narrow, gap, place, point, handled, class_count)
    }
  }

  gap
}

// Returns the classes that would make the gap meet a handled cube, if this place took them.
fn blocked_at(place: Place, gap: Cube, handled: [Cube]) -> u64 {
  claim every class in 0..64 {
    has_bit(result, class) == is_blocked(class, place, gap, handled)
  }

  var opened = gap, blocked: u64 = 0
  opened.masks[place] = u64.max_value()
  for cube in handled {
    proof what_a_cube_blocks(cube, place, gap, opened)
    if cube.meets(opened) { blocked |= cube.masks[place] }
  }

  blocked
}

// Works back from the last candidate, and drops each one that the remaining others cover.
fn without_spares(candidates: [Cube]) -> List<Cube> {
  claim every gap in result { candidates.has(gap) }
  claim every point: Point { is_covered(point, result) == is_covered(point, candidates) }
  claim has_no_spares(result)

  index = CubeIndex.new(candidates)
  var kept = List<Cube>(), remains = List.filled(candidates.size, true)
  for at, candidate in reverse candidates {
    invariant remains.size == candidates.size and every i in 0..at { remains[i] }
    invariant every gap in kept {
      any i in at..candidates.size { remains[i] and candidates[i] == gap }
    }

    invariant every i in at..candidates.size { not remains[i] or kept.has(candidates[i]) }
    invariant every point: Point {
      if is_covered(point, candidates) { is_covered_by_remains(point, candidates, remains) }
    }

    invariant every gap in kept {
      any point: Point {
        gap.fits(point)
          and times_covered(point, kept) == 1
          and every i in 0..at { not candidates[i].fits(point) }
      }
    }

    remains[at] = false
    own = own_point(candidate, index, remains)
    if own is none { continue }

    proof one_more_cover(kept, candidate)
    remains[at] = true
    kept.push(candidate)
  }

  spec backward = kept
  kept.reverse()
  proof order_does_not_matter(kept, backward)
  kept
}

// Returns a neighborhood that fits the gap and none of the others that remain. One of those only
// becomes a hole when it fits the last neighborhood that was tried, since most never need to be.
fn own_point(gap: Cube, index: CubeIndex, remains: [Bool]) -> Point? {
  spec others = index.cubes
  require remains.size == index.cubes.size
  claim terminates
  claim if index.is_sound() {
    if result is some(own) {
      gap.fits(own) and not is_covered_by_remains(own, others, remains)
    } else {
      every point: Point {
        not gap.fits(point) or is_covered_by_remains(point, others, remains)
      }
    }
  }

  var holes = List<Cube>()
  while any_left(gap, holes) is some(point) {
    decreases size_of(gap, holes)
    invariant every hole in holes {
      any i, other in others { remains[i] and other == hole }
    }

    cover = index.find(point, remains) else return point
    proof more_holes_leave_less(gap, holes, holes + [others[cover]], point)
    holes.push(index.cubes[cover])
  }

  none
}

// The claims above are written in terms of these definitions.

pub spec fn covers_unhandled(gaps: [Cube], handled: [Cube], class_count: Int) -> Bool {
  every point: Point {
    is_covered(point, gaps) or not is_unhandled(point, handled, class_count)
  }
}

spec fn covers_the_rest(gaps: [Cube], bounds: Cube, holes: [Cube]) -> Bool {
  every point: Point { is_covered(point, gaps) or not is_left(point, bounds, holes) }
}

spec fn covers_more(gaps: [Cube], bounds: Cube, holes: [Cube]) -> Bool {
  any point: Point { is_covered(point, gaps) and is_left(point, bounds, holes) }
}

spec fn leaves_only_unhandled(
  bounds: Cube,
  holes: [Cube],
  handled: [Cube],
  class_count: Int,
) -> Bool {
  every point: Point {
    if is_left(point, bounds, holes) { is_unhandled(point, handled, class_count) }
  }
}

spec fn is_covered_by_remains(point: Point, cubes: [Cube], remains: [Bool]) -> Bool {
  remains.size == cubes.size and any i, cube in cubes { remains[i] and cube.fits(point) }
}

pub spec fn has_no_spares(gaps: [Cube]) -> Bool {
  every gap in gaps {
    any point: Point { gap.fits(point) and times_covered(point, gaps) == 1 }
  }
}

pub spec fn times_covered(point: Point, cubes: [Cube]) -> Int {
  opaque

  cubes.count(cube => cube.fits(point))
}

pub spec fn is_unhandled(point: Point, handled: [Cube], class_count: Int) -> Bool {
  is_made_of(point, class_count) and not is_covered(point, handled)
}

pub spec fn is_gap(gap: Cube, handled: [Cube], class_count: Int) -> Bool {
  every point: Point {
    if gap.fits(point) { is_unhandled(point, handled, class_count) }
  }
}

pub spec fn is_widest_gap(gap: Cube, handled: [Cube], class_count: ClassCount) -> Bool {
  is_gap(gap, handled, class_count)
    and every place in 0..9 { is_widest_at(place, gap, handled, class_count) }
}

pub spec fn is_widest_at(
  place: Place,
  gap: Cube,
  handled: [Cube],
  class_count: ClassCount,
) -> Bool {
  every class in 0..class_count {
    gap.takes(place, class) or is_blocked(class, place, gap, handled)
  }
}

pub spec fn is_blocked(class: Int, place: Place, gap: Cube, handled: [Cube]) -> Bool {
  any cube in handled { blocks(cube, class, place, gap) }
}

// Whether the cube fits a neighborhood that the gap would, if this place took that class.
pub spec fn blocks(cube: Cube, class: Int, place: Place, gap: Cube) -> Bool {
  opaque

  any point: Point {
    cube.fits(point) and point[place] == class and gap.fits_apart_from(place, point)
  }
}
