// The lemmas that show that nothing is lost in translation.

part of translation

import ../../pattern { is_among }

pub proof fn points_are_neighborhoods<Class: Owned + Key + Copy>(classes: [Class]) {
  require are_checkable(classes)
  claim every point: Point {
    if is_made_of(point, classes.size) {
      is_among(neighborhood_for(point, classes), classes)
        and point_for(neighborhood_for(point, classes), classes) == point
    }
  }

  claim every around: Neighborhood<Class> {
    if is_among(around, classes) {
      is_made_of(point_for(around, classes), classes.size)
        and neighborhood_for(point_for(around, classes), classes) == around
    }
  }
}

pub proof fn written_places_match<Class: Owned + Key + Copy>(
  cube: Cube,
  pattern: Pattern<Class>,
  classes: [Class],
) {
  require are_checkable(classes) and is_written_as(cube, pattern, classes)
  claim every place in 0..9 {
    every k, class in classes { pattern.wants[place].accepts(class) == cube.takes(place, k) }
  }
}
