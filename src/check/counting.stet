// Counts the neighborhoods that fit one cube and none of some others, without visiting them.

part lemmas/counting

import ../bits { is_set, lowest_bit, only_bit }
import ../orientation { square_of }
import ./cube { Breadth, Cube, max_breadth }
import ./enumeration { all_points, all_points_are_made_of }
import ./point { Point, max_classes }
import ./region { Halves, Region, is_left }
import ./twins { twins_of }

// These only affect speed. Up to this many holes, trying each of their overlaps beats dividing.
const few_holes = 14

// With fewer holes than this, or fewer classes at a place, twins aren't worth looking for.
const many_holes = 16
const many_classes = 6

pub fn count_left(bounds: Cube, holes: [Cube], levels: Breadth = max_breadth) -> Int {
  decreases levels
  require bounds.breadth() <= levels
  claim terminates
  claim result == size_of(bounds, holes)

  proof same_points_same_size(bounds, holes, Region.of(bounds, holes))
  region = Region.of(bounds, holes) else return 0
  if region.holes.size <= few_holes { return count_by_overlaps(region.bounds, region.holes) }

  if factors_of(region) is some((one, other)) {
    return count_left(one.bounds, one.holes, levels - 1)
      * count_left(other.bounds, other.holes, levels - 1)
  }

  Parts { repeated, times, rest } = parts_of(region)
  times * count_left(repeated, region.holes, levels - 1)
    + count_left(rest, region.holes, levels - 1)
}

// Takes from the bounds what each hole covers and no earlier one does.
fn count_by_overlaps(bounds: Cube, holes: [Cube]) -> Int {
  decreases holes.size
  require holes.size <= few_holes
  claim result == size_of(bounds, holes)

  proof cubes_are_counted(bounds)
  var count = bounds.count()
  for done, hole in holes {
    // Overlaps aren't taken twice, since the count has already lost what earlier holes cover.
    invariant count == size_of(bounds, holes[..done])

    proof one_more_hole(bounds, holes, done)
    if hole.meets(bounds) {
      count -= count_by_overlaps(hole.overlap(bounds), holes[..done])
    }
  }

  count
}

// If no hole links some of the places to the others, the two groups can be filled in separately.
// This returns a region for each, in which the other group's places have a single class.
fn factors_of(region: Region) -> (Region, Region)? {
  claim if region.is_tidy() and result is some((one, other)) {
    size_of(region.bounds, region.holes)
        == size_of(one.bounds, one.holes) * size_of(other.bounds, other.holes)
      and max(one.bounds.breadth(), other.bounds.breadth()) < region.bounds.breadth()
  }

  places = try unlinked_places(region.holes.map(hole => hole.cut_places(region.bounds)))
  proof factors_multiply(region, places)
  (factor_at(places, region), factor_at(~places, region))
}

// Returns some places, such that each hole cuts only those or only others, and some do each.
fn unlinked_places(cuts: [u64]) -> u64? {
  claim if result is some(places) {
    cuts.all(cut => cut & places == 0 or cut & ~places == 0)
      and cuts.any(cut => cut & places == 0)
      and cuts.any(cut => cut & ~places == 0)
  }

  var linked = try cuts.first()
  while cuts.first_where(cut => cut & linked != 0 and cut & ~linked != 0) is some(link) {
    decreases u64.max_value() - linked
    invariant cuts[0] & ~linked == 0

    linked |= link
  }

  if cuts.any(cut => cut & linked == 0) { linked } else { none }
}

fn factor_at(places: u64, region: Region) -> Region {
  Region {
    bounds: pinned(region.bounds, places, region.bounds.first()),
    holes: region.holes.filter(hole => hole.cut_places(region.bounds) & ~places == 0),
  }
}

// Keeps these places of the cube, and gives the others just the anchor's classes.
fn pinned(cube: Cube, places: u64, anchor: Point) -> Cube {
  claim every place in 0..9 {
    result.masks[place]
      == if has_bit(places, place) { cube.masks[place] } else { only_bit(anchor[place]) }
  }

  Cube {
    masks: square_of(place => {
      if is_set(places, place) { cube.masks[place] } else { only_bit(anchor[place]) }
    }),
  }
}

// A region's bounds, as a part that stands for several of the same size, and what's left.
data Parts { repeated: Cube, times: Int, rest: Cube }

// Divides the bounds in two. If one half has a single class, it stands for that class's twins too.
fn parts_of(region: Region) -> Parts {
  require region.holes.size > 0
  claim size_of(region.bounds, region.holes)
    == result.times * size_of(result.repeated, region.holes) + size_of(result.rest, region.holes)
  claim if region.is_tidy() {
    max(result.repeated.breadth(), result.rest.breadth()) < region.bounds.breadth()
  }

  Halves { place, inside, outside } = region.halves()
  lone = if inside.masks[place].count_ones() == 1 {
    inside.masks[place]
  } else {
    outside.masks[place]
  }

  if lone.count_ones() != 1
      or region.holes.size < many_holes
      or region.bounds.masks[place].count_ones() < many_classes {
    proof sizes_add_up(region.bounds, region.holes, inside, outside)
    return Parts { repeated: inside, times: 1, rest: outside }
  }

  class = lowest_bit(lone)
  twins = twins_of(class, region)
  proof twins_divide(region.bounds, place, class, twins)
  proof twins_have_equal_shares(region.bounds, region.holes, place, class, twins)
  proof halves_add_up(region.bounds, region.holes, place, twins)
  Parts {
    repeated: region.bounds.only(place, only_bit(class)),
    times: twins.count_ones(),
    rest: region.bounds.only(place, ~twins),
  }
}

// The claims above are written in terms of these definitions.

// How many neighborhoods of any classes fit the bounds and none of the holes.
pub spec fn size_of(bounds: Cube, holes: [Cube]) -> Int {
  opaque

  claim 0 <= result <= 1 << 54 by { all_points_are_made_of(max_classes) }

  size_among(all_points(max_classes, 0), bounds, holes)
}

pub spec fn size_among(points: [Point], bounds: Cube, holes: [Cube]) -> Int {
  points.count(point => is_left(point, bounds, holes))
}
