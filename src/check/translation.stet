// Translates a user's patterns to cubes, and cubes and points back to patterns and neighborhoods.

part lemmas/translation

import ../bits { only_bit }
import ../orientation { Place, square_of }
import ../pattern { Neighborhood, Pattern, Want }
import ./cube { Cube }
import ./point { ClassIndex, Point, is_made_of, max_classes }

pub fn neighborhood_for<Class: Owned + Key + Copy>(
  point: Point,
  classes: [Class],
) -> Neighborhood<Class> {
  require is_made_of(point, classes.size)
  claim every place in 0..9 { result[place] == classes[point[place]] }

  square_of(place => copy classes[point[place]])
}

pub fn cube_of<Class: Owned + Key + Copy>(pattern: Pattern<Class>, classes: [Class]) -> Cube {
  require classes.size <= max_classes
  claim stands_for(result, pattern, classes)

  Cube { masks: square_of(place => mask_of(pattern.wants[place], classes)) }
}

fn mask_of<Class: Owned + Key + Copy>(want: Want<Class>, classes: [Class]) -> u64 {
  require classes.size <= max_classes
  claim every k in 0..64 {
    has_bit(result, k) == (k < classes.size and want.accepts(classes[k]))
  }

  var mask: u64 = 0
  proof zero_has_no_bits()
  for k, class in classes {
    invariant every j in 0..64 { has_bit(mask, j) == (j < k and want.accepts(classes[j])) }

    if want.accepts(class) { mask |= only_bit(u8(k)) }
  }

  mask
}

// A place that takes every class is ignored, and any other requires the classes that it takes.
pub fn pattern_for<Class: Owned + Key + Copy>(cube: Cube, classes: [Class]) -> Pattern<Class> {
  require classes.size <= max_classes
  claim is_written_as(cube, result, classes)

  Pattern { wants: square_of(place => want_for(cube, place, classes)) }
}

fn want_for<Class: Owned + Key + Copy>(cube: Cube, place: Place, classes: [Class]) -> Want<Class> {
  require classes.size <= max_classes
  claim accepts_just_taken(result, cube, place, classes)

  var taken = List<Class>()
  for k, class in classes {
    invariant every other: Class {
      taken.has(other) == any j in 0..k { classes[j] == other and cube.takes(place, j) }
    }

    invariant taken.size <= k and (taken.size < k or every j in 0..k { cube.takes(place, j) })

    if cube.takes(place, k) { taken.push(class) }
  }

  if taken.size == classes.size { :anything } else { :one_of(taken) }
}

// The claims above are written in terms of these definitions.

// Whether the cube fits just the neighborhoods of these classes that the pattern does.
pub spec fn stands_for<Class: Owned + Key + Copy>(
  cube: Cube,
  pattern: Pattern<Class>,
  classes: [Class],
) -> Bool {
  every point: Point {
    cube.fits(point)
      == (is_made_of(point, classes.size) and pattern.fits(neighborhood_for(point, classes)))
  }
}

// Whether the want accepts just those of these classes that the cube takes at this place.
spec fn accepts_just_taken<Class: Owned + Key + Copy>(
  want: Want<Class>,
  cube: Cube,
  place: Place,
  classes: [Class],
) -> Bool {
  classes.size <= max_classes and every class in classes {
    want.accepts(class) == any k, listed in classes { listed == class and cube.takes(place, k) }
  }
}

// Whether that's so at each place of the pattern.
pub spec fn is_written_as<Class: Owned + Key + Copy>(
  cube: Cube,
  pattern: Pattern<Class>,
  classes: [Class],
) -> Bool {
  every place in 0..9 {
    accepts_just_taken(pattern.wants[place], cube, place, classes)
  }
}

// Whether they're all different, and few enough to be numbered.
pub spec fn are_checkable<Class: Owned + Key + Copy>(classes: [Class]) -> Bool {
  1 <= classes.size <= max_classes and classes.all_distinct(class => class)
}

pub spec fn point_for<Class: Owned + Key + Copy>(
  around: Neighborhood<Class>,
  classes: [Class],
) -> Point {
  opaque

  square_of(place => class_index_for(around[place], classes))
}

spec fn class_index_for<Class: Owned + Key + Copy>(class: Class, classes: [Class]) -> ClassIndex {
  if classes.find(class) is some(index) and index < max_classes { u8(index) } else { 0 }
}

// Whether `a` is no later than `b` in a dictionary whose alphabet is these classes.
pub spec fn comes_no_later<Class: Owned + Key + Copy>(
  a: Neighborhood<Class>,
  b: Neighborhood<Class>,
  classes: [Class],
) -> Bool {
  point_for(a, classes) <= point_for(b, classes)
}
