// Patterns and neighborhoods as a check sees them, with each class replaced by its position in the
// list that's being checked.

part lemmas/cube

import ../bits { Bit, all_but, is_set, lowest_bit, only_bit }
import ../orientation { Place, square_of }
import ../pattern { Neighborhood, Pattern, Want }

// A set of classes has to fit in a u64.
pub const max_classes = 64

pub type ClassCount = Int where 1 <= it <= max_classes
pub type ClassIndex = Bit

// A neighborhood. Comparing two with `<` gives their dictionary order.
pub type Point = [ClassIndex; 9]

pub fn with_class(point: Point, place: Place, class: ClassIndex) -> Point {
  claim every other in 0..9 {
    result[other] == if other == place { class } else { point[other] }
  }

  var changed = point
  changed[place] = class
  changed
}

// Returns whichever comes first in dictionary order, or none if both are.
pub fn earlier_of(a: Point?, b: Point?) -> Point? {
  claim result == a or result == b
  claim if a is some(one) { result is some(least) and least <= one }
  claim if b is some(other) { result is some(least) and least <= other }

  if a is some(one) and b is some(other) and other < one { b } else { a else b }
}

// A pattern. Bit k of a place's mask is set if it takes class k.
pub data Cube { masks: [u64; 9] }

pub fn Cube.takes(self, place: Place, class: Int) -> Bool {
  require 0 <= class < max_classes
  claim result == has_bit(@masks[place], class)

  is_set(@masks[place], class)
}

pub fn Cube.fits(self, point: Point) -> Bool {
  claim result == every place in 0..9 { has_bit(@masks[place], point[place]) }

  every place in 0..9 { @takes(place, point[place]) }
}

// Returns how many neighborhoods the cube fits.
pub fn Cube.count(self) -> Int {
  claim result >= 0 and result == @ways(9)

  var count = 1
  for place, mask in @masks {
    invariant 0 <= count <= 1 << (6 * place)
    invariant count == @ways(place)

    count *= mask.count_ones()
  }

  count
}

pub const max_breadth = 9 * max_classes

// How many classes a cube's places take between them. It falls whenever the cube is divided, so it
// limits how many levels deep a search can go.
pub type Breadth = Int where 0 <= it <= max_breadth

pub fn Cube.breadth(self) -> Breadth {
  // This has no loop, since each level of a search tests it.
  n = square_of(place => @masks[place].count_ones())
  n[0] + n[1] + n[2] + n[3] + n[4] + n[5] + n[6] + n[7] + n[8]
}

// Whether some neighborhood fits both.
pub fn Cube.meets(self, other: Cube) -> Bool {
  claim result == any point: Point { @fits(point) and other.fits(point) }

  proof when_cubes_meet(self, other)

  // Most cubes that are apart differ at the center. For the rest, a count is faster than branches.
  if @masks[4] & other.masks[4] == 0 { return false }
  var apart = 0
  for place in 0..9 { apart += Int(@masks[place] & other.masks[place] == 0) }
  apart == 0
}

pub fn Cube.is_empty(self) -> Bool {
  claim result == not any point: Point { @fits(point) }

  not @meets(self)
}

// Returns the first neighborhood that it fits, in dictionary order.
pub fn Cube.first(self) -> Point {
  claim every point: Point {
    if @fits(point) { @fits(result) and result <= point }
  }

  square_of(place => lowest_bit(@masks[place]))
}

pub fn Cube.overlap(self, other: Cube) -> Cube {
  claim every point: Point { result.fits(point) == (@fits(point) and other.fits(point)) }

  Cube { masks: square_of(place => @masks[place] & other.masks[place]) }
}

// Returns the part of the cube that has one of the mask's classes at this place.
pub fn Cube.only(self, place: Place, mask: u64) -> Cube {
  claim every point: Point {
    result.fits(point) == (@fits(point) and has_bit(mask, point[place]))
  }

  claim if @masks[place] & ~mask == 0 { result == self } else { result.breadth() < @breadth() }

  var part = self
  part.masks[place] &= mask
  proof fewer_classes_are_narrower(self, part, place)
  proof masking_counts_down(@masks[place], mask)
  part
}

// Returns a bit for each place at which the cube lacks a class that the other takes.
pub fn Cube.cut_places(self, other: Cube) -> u64 {
  claim every place in 0..64 {
    has_bit(result, place) == (place < 9 and @cuts(other, place))
  }

  var places: u64 = 0
  for place in 0..9 {
    places |= u64(other.masks[place] & ~@masks[place] != 0) << place
  }

  places
}

// Returns the cube that fits every neighborhood of this many classes.
pub fn everything(class_count: ClassCount) -> Cube {
  claim every point: Point { result.fits(point) == is_made_of(point, class_count) }

  Cube { masks: [all_but(0, class_count); 9] }
}

// Returns the cube that fits only this neighborhood.
pub fn cube_at(point: Point) -> Cube {
  claim every other: Point { result.fits(other) == (other == point) }

  Cube { masks: square_of(place => only_bit(point[place])) }
}

pub fn neighborhood_for<Class: Owned + Key + Copy>(
  point: Point,
  classes: [Class],
) -> Neighborhood<Class> {
  require is_made_of(point, classes.size)
  claim every place in 0..9 { result[place] == classes[point[place]] }

  square_of(place => copy classes[point[place]])
}

pub fn is_made_of(point: Point, class_count: Int) -> Bool {
  every place in 0..9 { point[place] < class_count }
}

pub fn cube_of<Class: Owned + Key + Copy>(pattern: Pattern<Class>, classes: [Class]) -> Cube {
  require classes.size <= max_classes
  claim result.stands_for(pattern, classes)

  Cube { masks: square_of(place => mask_of(pattern.wants[place], classes)) }
}

fn mask_of<Class: Owned + Key + Copy>(want: Want<Class>, classes: [Class]) -> u64 {
  require classes.size <= max_classes
  claim every k in 0..64 {
    has_bit(result, k) == (k < classes.size and want.accepts(classes[k]))
  }

  var mask: u64 = 0
  proof zero_has_no_bits()
  for k, class in classes {
    invariant every j in 0..64 { has_bit(mask, j) == (j < k and want.accepts(classes[j])) }

    if want.accepts(class) { mask |= only_bit(u8(k)) }
  }

  mask
}

// A place that takes every class is ignored, and any other requires the classes that it takes.
pub fn pattern_for<Class: Owned + Key + Copy>(cube: Cube, classes: [Class]) -> Pattern<Class> {
  require classes.size <= max_classes
  claim if are_checkable(classes) { cube.is_written_as(result, classes) }

  Pattern { wants: square_of(place => want_for(cube, place, classes)) }
}

fn want_for<Class: Owned + Key + Copy>(cube: Cube, place: Place, classes: [Class]) -> Want<Class> {
  require classes.size <= max_classes
  claim if are_checkable(classes) {
    every k, class in classes { result.accepts(class) == cube.takes(place, k) }
  }

  var taken = List<Class>()
  for k, class in classes {
    invariant if are_checkable(classes) {
      every j, other in classes { taken.has(other) == (j < k and cube.takes(place, j)) }
    }

    invariant taken.size <= k and (taken.size < k or every j in 0..k { cube.takes(place, j) })

    if cube.takes(place, k) { taken.push(class) }
  }

  if taken.size == classes.size { :anything } else { :one_of(taken) }
}

pub spec fn is_covered(point: Point, cubes: [Cube]) -> Bool {
  any cube in cubes { cube.fits(point) }
}

pub spec fn Cube.cuts(self, other: Cube, place: Place) -> Bool {
  other.masks[place] & ~@masks[place] != 0
}

// How many ways there are to fill in the places before `end`.
pub spec fn Cube.ways(self, end: Int) -> Int {
  require 0 <= end <= 9

  if end == 0 { 1 } else { @ways(end - 1) * @masks[end - 1].count_ones() }
}

pub spec fn Cube.fits_apart_from(self, ignored: Place, point: Point) -> Bool {
  every place in 0..9 { place == ignored or has_bit(@masks[place], point[place]) }
}

// Whether the cube fits just the neighborhoods of these classes that the pattern does.
pub spec fn Cube.stands_for<Class: Owned + Key + Copy>(
  self,
  pattern: Pattern<Class>,
  classes: [Class],
) -> Bool {
  every point: Point {
    @fits(point)
      == (is_made_of(point, classes.size) and pattern.fits(neighborhood_for(point, classes)))
  }
}

// Whether each place of the pattern accepts just those of these classes that the cube's takes.
pub spec fn Cube.is_written_as<Class: Owned + Key + Copy>(
  self,
  pattern: Pattern<Class>,
  classes: [Class],
) -> Bool {
  classes.size <= max_classes and every place in 0..9 {
    every k, class in classes { pattern.wants[place].accepts(class) == @takes(place, k) }
  }
}

// Whether a check can take these classes as they are.
pub spec fn are_checkable<Class: Owned + Key + Copy>(classes: [Class]) -> Bool {
  1 <= classes.size <= max_classes and classes.all_distinct(class => class)
}

pub spec fn point_for<Class: Owned + Key + Copy>(
  around: Neighborhood<Class>,
  classes: [Class],
) -> Point {
  opaque

  square_of(place => index_of(around[place], classes))
}

spec fn index_of<Class: Owned + Key + Copy>(class: Class, classes: [Class]) -> ClassIndex {
  if classes.find(class) is some(index) and index < max_classes { u8(index) } else { 0 }
}

// Whether `a` is no later than `b` in a dictionary whose alphabet is these classes.
pub spec fn comes_no_later<Class: Owned + Key + Copy>(
  a: Neighborhood<Class>,
  b: Neighborhood<Class>,
  classes: [Class],
) -> Bool {
  point_for(a, classes) <= point_for(b, classes)
}
