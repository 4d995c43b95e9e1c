// Patterns and neighborhoods as a check sees them, with each class replaced by its position in the
// list that's being checked.

import ./orientation { Place, square_of }
import ./pattern { Neighborhood, Pattern, Want }

// A set of classes has to fit in a u64.
pub const max_classes = 64

pub type ClassCount = Int where 1 <= it <= max_classes
pub type ClassIndex = u8 where it < max_classes

// A neighborhood. Comparing two with `<` gives their dictionary order.
pub type Point = [ClassIndex; 9]

// Returns whichever comes first in dictionary order, or none if both are.
pub fn earlier_of(a: Point?, b: Point?) -> Point? {
  if a is some(one) and b is some(other) and other < one { b } else { a else b }
}

// A pattern. Bit k of a place's mask is set if it takes class k.
pub data Cube { masks: [u64; 9] }

pub fn Cube.takes(self, place: Place, class: Int) -> Bool {
  require 0 <= class < max_classes

  (@masks[place] >> class) & 1 == 1
}

pub fn Cube.fits(self, point: Point) -> Bool {
  every place in 0..9 { @takes(place, point[place]) }
}

// Returns how many neighborhoods the cube fits.
pub fn Cube.count(self) -> Int {
  var count = 1
  for mask in @masks { count *= mask.count_ones() }
  count
}

// Whether some neighborhood fits both.
pub fn Cube.meets(self, other: Cube) -> Bool {
  every place in 0..9 { @masks[place] & other.masks[place] != 0 }
}

// Returns the cube that fits only this neighborhood.
pub fn cube_at(point: Point) -> Cube { Cube { masks: square_of(place => u64(1) << point[place]) } }

// Returns the mask that takes every class.
pub fn full_mask(class_count: ClassCount) -> u64 { u64.max_value() >> (max_classes - class_count) }

pub fn cube_of<Class: Owned + Key + Copy>(pattern: Pattern<Class>, classes: [Class]) -> Cube {
  require classes.size <= max_classes

  Cube { masks: square_of(place => mask_of(pattern.wants[place], classes)) }
}

fn mask_of<Class: Owned + Key + Copy>(want: Want<Class>, classes: [Class]) -> u64 {
  require classes.size <= max_classes

  var mask: u64 = 0
  for k, class in classes {
    if want.accepts(class) { mask |= u64(1) << k }
  }

  mask
}

// A place that takes every class is ignored, and any other requires the classes that it takes.
pub fn pattern_for<Class: Owned + Key + Copy>(cube: Cube, classes: [Class]) -> Pattern<Class> {
  require classes.size <= max_classes

  Pattern { wants: square_of(place => want_for(cube, place, classes)) }
}

fn want_for<Class: Owned + Key + Copy>(cube: Cube, place: Place, classes: [Class]) -> Want<Class> {
  require classes.size <= max_classes

  var taken = List<Class>()
  for k, class in classes {
    if cube.takes(place, k) { taken.push(class) }
  }

  if taken.size == classes.size { :anything } else { :one_of(taken) }
}
