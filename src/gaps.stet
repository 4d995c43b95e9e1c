// Describes the unhandled neighborhoods by patterns that are as wide as they can be.

import ./cube { ClassCount, Cube, Point, cube_at, full_mask }
import ./diagram { Diagram, Region, places }
import ./orientation { Place }

// A gap, and the neighborhoods that it fits and no earlier one does.
data Candidate { cube: Cube, fresh: Region }

// `unhandled` has the neighborhoods that fit none of the cubes in `handled`.
pub fn gaps_in(edit diagram: Diagram, unhandled: Region, handled: [Cube]) -> List<Cube> {
  var candidates = List<Candidate>(), left = unhandled
  while diagram.first(left) is some(point) {
    cube = widened(point, handled, diagram.class_count)
    parts = diagram.split(left, cube)
    candidates.push(Candidate { cube, fresh: parts.inside })
    left = parts.outside
  }

  var gaps = without_spares(edit diagram, candidates)
  gaps.sort_by_int(gap => -gap.count())
  gaps
}

// Gives each place in turn all the classes that it can take. Widening one place never makes room at
// another, so one pass is enough. The center is last, which keeps a terrain's gaps few: if it took
// other terrains first, each combination of them could need a gap of its own.
fn widened(point: Point, handled: [Cube], class_count: ClassCount) -> Cube {
  var gap = cube_at(point)
  for place in reverse places {
    gap.masks[place] = full_mask(class_count) & ~blocked_at(place, gap, handled)
  }

  gap
}

// Returns the classes that would make the gap meet a handled cube, if this place took them.
fn blocked_at(place: Place, gap: Cube, handled: [Cube]) -> u64 {
  var opened = gap, blocked: u64 = 0
  opened.masks[place] = u64.max_value()
  for cube in handled {
    if cube.meets(opened) { blocked |= cube.masks[place] }
  }

  blocked
}

// Works back from the last candidate, and drops each one whose fresh neighborhoods all fit later
// ones that were kept.
fn without_spares(edit diagram: Diagram, candidates: [Candidate]) -> List<Cube> {
  var kept = List<Cube>()
  for candidate in reverse candidates {
    if uncovered(edit diagram, candidate.fresh, kept) is not none { kept.push(candidate.cube) }
  }

  kept.reverse()
  kept
}

// Returns a neighborhood of the region that fits none of the cubes, if there is one. A cube is only
// taken out of the region when it's in the way, since most never are.
fn uncovered(edit diagram: Diagram, region: Region, cubes: [Cube]) -> Point? {
  var left = region
  loop {
    point = try diagram.first(left)
    cover = cubes.first_where(cube => cube.fits(point)) else return point
    left = diagram.split(left, cover).outside
  }
}
