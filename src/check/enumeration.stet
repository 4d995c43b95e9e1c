// The list of every neighborhood of some classes, which says what a check's counts mean. Only
// proofs use it.

part lemmas/enumeration

import ../orientation { Place }
import ../pattern { Neighborhood }
import ./point { ClassCount, Point, is_made_of, max_classes, with_class }
import ./translation { neighborhood_for }

// How many places, in reading order, have been filled in.
pub type Depth = Int where 0 <= it <= 9

// Each neighborhood of these classes, once.
pub spec fn neighborhoods_of<Class: Owned + Key + Copy>(classes: [Class]) -> [Neighborhood<Class>] {
  require 1 <= classes.size <= max_classes

  neighborhoods_for(all_points(classes.size, 0), classes)
}

pub spec fn neighborhoods_for<Class: Owned + Key + Copy>(
  points: [Point],
  classes: [Class],
) -> [Neighborhood<Class>] {
  require classes.size > 0

  points.map(point => if is_made_of(point, classes.size) {
    neighborhood_for(point, classes)
  } else {
    [classes[0]; 9]
  })
}

// Each way to fill in the places that are left at this depth. The others have class 0.
pub spec fn all_points(class_count: ClassCount, depth: Depth) -> [Point] {
  decreases 9 - depth

  if depth == 9 { return [[0; 9]] }
  joined(depth, range_list(0, class_count).map(_ => all_points(class_count, depth + 1)))
}

pub spec fn is_filling(point: Point, class_count: Int, depth: Depth) -> Bool {
  every d in 0..9 {
    point[d] < if d < depth { 1 } else { class_count }
  }
}

// The points of each part in turn, with the part's index as their class at this place.
pub spec fn joined(place: Place, parts: [List<Point>]) -> [Point] {
  require parts.size <= max_classes
  claim result.size == parts.sum(part => part.size)
  claim every class, part in parts {
    every point in part { result.has(with_class(point, place, u8(class))) }
  }

  claim every point in result {
    point[place] < parts.size
      and any below in parts[point[place]] { point == with_class(below, place, point[place]) }
  }

  last = parts.last() else return []
  class = parts.size - 1
  joined(place, parts[..class]) + last.map(point => with_class(point, place, u8(class)))
}
