// Patterns as a check sees them, with a set of classes at each place.

part lemmas/cube

import ../bits { all_but, is_set, lowest_bit, only_bit }
import ../orientation { Place, square_of }
import ./point { ClassCount, Point, is_made_of, max_classes }

// A pattern. Bit k of a place's mask is set if it takes class k.
pub data Cube { masks: [u64; 9] }

pub fn Cube.takes(self, place: Place, class: Int) -> Bool {
  require 0 <= class < max_classes
  claim result == has_bit(@masks[place], class)

  is_set(@masks[place], class)
}

pub fn Cube.fits(self, point: Point) -> Bool {
  claim result == every place in 0..9 { has_bit(@masks[place], point[place]) }

  every place in 0..9 { @takes(place, point[place]) }
}

// Returns how many neighborhoods the cube fits.
pub fn Cube.count(self) -> Int {
  claim result >= 0 and result == @ways(9)

  var count = 1
  for place, mask in @masks {
    invariant 0 <= count <= 1 << (6 * place)
    invariant count == @ways(place)

    count *= mask.count_ones()
  }

  count
}

pub const max_breadth = 9 * max_classes

// How many classes a cube's places take between them. It falls whenever the cube is divided, so it
// limits how many levels deep a search can go.
pub type Breadth = Int where 0 <= it <= max_breadth

pub fn Cube.breadth(self) -> Breadth {
  // This has no loop, since each level of a search tests it.
  n = square_of(place => @masks[place].count_ones())
  n[0] + n[1] + n[2] + n[3] + n[4] + n[5] + n[6] + n[7] + n[8]
}

// Whether some neighborhood fits both.
pub fn Cube.meets(self, other: Cube) -> Bool {
  claim result == any point: Point { @fits(point) and other.fits(point) }

  proof when_cubes_meet(self, other)

  // Most cubes that are apart differ at the center. For the rest, a count is faster than branches.
  if @masks[4] & other.masks[4] == 0 { return false }
  var apart = 0
  for place in 0..9 { apart += Int(@masks[place] & other.masks[place] == 0) }
  apart == 0
}

pub fn Cube.is_empty(self) -> Bool {
  claim result == not any point: Point { @fits(point) }

  not @meets(self)
}

// Returns the first neighborhood that it fits, in dictionary order.
pub fn Cube.first(self) -> Point {
  claim every point: Point {
    if @fits(point) { @fits(result) and result <= point }
  }

  square_of(place => lowest_bit(@masks[place]))
}

pub fn Cube.overlap(self, other: Cube) -> Cube {
  claim every point: Point { result.fits(point) == (@fits(point) and other.fits(point)) }

  Cube { masks: square_of(place => @masks[place] & other.masks[place]) }
}

// Returns the part of the cube that has one of the mask's classes at this place.
pub fn Cube.only(self, place: Place, mask: u64) -> Cube {
  claim every point: Point {
    result.fits(point) == (@fits(point) and has_bit(mask, point[place]))
  }

  claim if @masks[place] & ~mask == 0 { result == self } else { result.breadth() < @breadth() }

  var part = self
  part.masks[place] &= mask
  proof fewer_classes_are_narrower(self, part, place)
  proof masking_counts_down(@masks[place], mask)
  part
}

// Returns a bit for each place at which the cube lacks a class that the other takes.
pub fn Cube.cut_places(self, other: Cube) -> u64 {
  claim every place in 0..64 {
    has_bit(result, place) == (place < 9 and @cuts(other, place))
  }

  var places: u64 = 0
  for place in 0..9 {
    places |= u64(other.masks[place] & ~@masks[place] != 0) << place
  }

  places
}

// Returns the cube that fits every neighborhood of this many classes.
pub fn everything(class_count: ClassCount) -> Cube {
  claim every point: Point { result.fits(point) == is_made_of(point, class_count) }

  Cube { masks: [all_but(0, class_count); 9] }
}

// Returns the cube that fits only this neighborhood.
pub fn cube_at(point: Point) -> Cube {
  claim every other: Point { result.fits(other) == (other == point) }

  Cube { masks: square_of(place => only_bit(point[place])) }
}

// The claims above are written in terms of these definitions.

pub spec fn is_covered(point: Point, cubes: [Cube]) -> Bool {
  any cube in cubes { cube.fits(point) }
}

pub spec fn Cube.cuts(self, other: Cube, place: Place) -> Bool {
  other.masks[place] & ~@masks[place] != 0
}

// How many ways there are to fill in the places before `end`.
pub spec fn Cube.ways(self, end: Int) -> Int {
  require 0 <= end <= 9

  if end == 0 { 1 } else { @ways(end - 1) * @masks[end - 1].count_ones() }
}

pub spec fn Cube.fits_apart_from(self, ignored: Place, point: Point) -> Bool {
  every place in 0..9 { place == ignored or has_bit(@masks[place], point[place]) }
}
