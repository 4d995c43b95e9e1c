// The lemma that shows that translating a point and translating a neighborhood undo each other.

part of translation

import ../../pattern { is_among }

pub proof fn points_are_neighborhoods<Class: Owned + Key + Copy>(classes: [Class]) {
  require are_checkable(classes)
  claim every point: Point {
    if is_made_of(point, classes.size) {
      is_among(neighborhood_for(point, classes), classes)
        and point_for(neighborhood_for(point, classes), classes) == point
    }
  }

  claim every around: Neighborhood<Class> {
    if is_among(around, classes) {
      is_made_of(point_for(around, classes), classes.size)
        and neighborhood_for(point_for(around, classes), classes) == around
    }
  }
}
