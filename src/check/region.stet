// Searches the neighborhoods that fit one cube, the bounds, and none of some others, the holes.
// There are too many to list, so a search divides the bounds until few holes are left in each part.

part lemmas/region

import ../bits { is_set, lone_bit }
import ../orientation { Place }
import ./cube { Breadth, Cube, is_covered, max_breadth }
import ./point { Point, earlier_of }

pub data Region { bounds: Cube, holes: List<Cube> }

// Returns a simpler region that has the same neighborhoods, or none if it plainly has none.
pub fn Region.of(bounds: Cube, holes: [Cube]) -> Region? {
  claim has_just(result, bounds, holes)
  claim if result is some(region) {
    region.is_tidy() and region.bounds.breadth() <= bounds.breadth()
  }

  var before = bounds, region = try trimmed(bounds, holes)
  while region.bounds != before {
    decreases before.breadth()
    invariant has_just(region, bounds, holes) and before.breadth() <= bounds.breadth()
    invariant region.is_trimmed_from(before)

    before = region.bounds
    region = try trimmed(region.bounds, region.holes)
  }

  region
}

// Drops the holes that miss the bounds, and takes those that cut only one place out of the bounds.
fn trimmed(bounds: Cube, holes: [Cube]) -> Region? {
  claim has_just(result, bounds, holes)
  claim if result is some(region) { region.is_trimmed_from(bounds) }

  if bounds.is_empty() { return none }

  var narrow = bounds, kept = List<Cube>()
  for index, hole in reverse holes {
    invariant every point: Point {
      is_left(point, narrow, kept) == is_left(point, bounds, holes[index..])
    }

    invariant narrow.breadth() < bounds.breadth()
      or narrow == bounds and every other in kept { divides(other, bounds) }

    if not hole.meets(narrow) { continue }
    places = hole.cut_places(narrow)
    proof only_cut_places_matter(hole, narrow)
    if places == 0 { return none }
    if lone_bit(places) is some(place) {
      narrow = narrow.only(place, ~hole.masks[place])
    } else {
      kept.push(hole)
    }
  }

  Region { bounds: narrow, holes: kept }
}

// A region's bounds, divided at one place by whether a hole takes the class there.
pub data Halves { place: Place, inside: Cube, outside: Cube }

// Any hole and place would give the right answers. The largest hole is the nearest to covering a
// half, and the place that's cut the most leaves the least to do in both.
pub fn Region.halves(self) -> Halves {
  require @holes.size > 0
  claim every point: Point {
    Int(@bounds.fits(point)) == Int(result.inside.fits(point)) + Int(result.outside.fits(point))
  }

  claim result.inside.masks[result.place] | result.outside.masks[result.place]
    == @bounds.masks[result.place]
  claim if @is_tidy() {
    max(result.inside.breadth(), result.outside.breadth()) < @bounds.breadth()
  }

  var largest = @holes[0], most = 0, weights = [0.0; 9]
  for hole in @holes {
    invariant @holes.has(largest)

    size = hole.overlap(@bounds).count()
    if size > most { (largest, most) = (hole, size) }
    places = hole.cut_places(@bounds)
    for place in 0..9 {
      if is_set(places, place) { weights[place] += F64(size) }
    }
  }

  place = heaviest(largest.cut_places(@bounds), weights)
  mask = largest.masks[place]
  prove if @is_tidy() {
    largest.cuts(@bounds, place) and @bounds.masks[place] & ~(~mask) != 0
  }

  Halves { place, inside: @bounds.only(place, mask), outside: @bounds.only(place, ~mask) }
}

fn heaviest(places: u64, weights: [F64; 9]) -> Place {
  claim if any place in 0..9 { has_bit(places, place) } { has_bit(places, result) }

  var best: Place = 0
  for place in 0..9 {
    invariant if any done in 0..place { has_bit(places, done) } { has_bit(places, best) }

    if not is_set(places, place) { continue }
    if not is_set(places, best) or weights[place] > weights[best] { best = place }
  }

  best
}

// Returns some neighborhood that fits the bounds and none of the holes, if there is one.
pub fn any_left(bounds: Cube, holes: [Cube], levels: Breadth = max_breadth) -> Point? {
  decreases levels
  require bounds.breadth() <= levels
  claim if result is some(found) {
    is_left(found, bounds, holes)
  } else {
    every point: Point { not is_left(point, bounds, holes) }
  }

  region = try Region.of(bounds, holes)
  first = region.bounds.first()
  if not region.holes.any(hole => hole.fits(first)) { return first }

  halves = region.halves()

  any_left(halves.outside, region.holes, levels - 1)
    else any_left(halves.inside, region.holes, levels - 1)
}

// Returns the first such neighborhood in dictionary order, or `best` if none comes before that.
pub fn first_left(
  bounds: Cube,
  holes: [Cube],
  best: Point?,
  levels: Breadth = max_breadth,
) -> Point? {
  decreases levels
  require bounds.breadth() <= levels
  claim result == best or result is some(found) and is_left(found, bounds, holes)
  claim every point: Point {
    if is_left(point, bounds, holes) { result is some(least) and least <= point }
  }

  claim if best is some(known) { result is some(least) and least <= known }

  if best is some(known) and known <= bounds.first() { return best }
  region = Region.of(bounds, holes) else return best
  first = region.bounds.first()
  if not region.holes.any(hole => hole.fits(first)) { return earlier_of(best, first) }

  Halves { inside, outside, .. } = region.halves()
  (near, far) = if inside.fits(first) { (inside, outside) } else { (outside, inside) }

  first_left(far, region.holes, first_left(near, region.holes, best, levels - 1), levels - 1)
}

// The claims above are written in terms of these definitions.

pub spec fn is_left(point: Point, bounds: Cube, holes: [Cube]) -> Bool {
  bounds.fits(point) and not is_covered(point, holes)
}

pub spec fn has_just(found: Region?, bounds: Cube, holes: [Cube]) -> Bool {
  every point: Point {
    is_left(point, bounds, holes)
      == (found is some(region) and is_left(point, region.bounds, region.holes))
  }
}

// Whether the hole covers some of the bounds, but not all.
pub spec fn divides(hole: Cube, bounds: Cube) -> Bool {
  (every place in 0..9 { hole.masks[place] & bounds.masks[place] != 0 })
    and any place in 0..9 { hole.cuts(bounds, place) }
}

pub spec fn Region.is_tidy(self) -> Bool {
  @bounds.fits(@bounds.first()) and every hole in @holes { divides(hole, @bounds) }
}

spec fn Region.is_trimmed_from(self, before: Cube) -> Bool {
  @bounds.breadth() < before.breadth() or @bounds == before and @is_tidy()
}
