// The lemmas that show that enumeration.stet's list has each point once.

part of enumeration

import ../../pattern { is_among }
import ../translation { are_checkable, points_are_neighborhoods }

proof fn joined_are_fillings(depth: Place, class_count: ClassCount, parts: [List<Point>]) {
  require parts.size <= class_count
  require every part in parts {
    every point in part { is_filling(point, class_count, depth + 1) }
  }

  claim every point in joined(depth, parts) { is_filling(point, class_count, depth) }
}

proof fn all_points_are_the_fillings(class_count: ClassCount, depth: Depth) {
  decreases 9 - depth
  claim every point: Point {
    all_points(class_count, depth).has(point) == is_filling(point, class_count, depth)
  }

  if depth == 9 { return }

  all_points_are_the_fillings(class_count, depth + 1)
  spec parts = range_list(0, class_count).map(_ => all_points(class_count, depth + 1))
  joined_are_fillings(depth, class_count, parts)
  prove every point: Point {
    if is_filling(point, class_count, depth) { all_points(class_count, depth).has(point) }
  } by {
    spec below = with_class(point, depth, 0)
    prove parts[point[depth]].has(below)
  }
}

pub proof fn all_points_are_made_of(class_count: ClassCount) {
  claim every point: Point {
    all_points(class_count, 0).has(point) == is_made_of(point, class_count)
  }

  claim all_points(class_count, 0).size <= 1 << 54

  all_points_are_the_fillings(class_count, 0)
  all_points_are_few(class_count, 0)
}

pub proof fn all_points_are_different(class_count: ClassCount, depth: Depth, wanted: Point) {
  decreases 9 - depth
  claim all_points(class_count, depth).count(point => point == wanted)
    == Int(is_filling(wanted, class_count, depth))

  if depth == 9 { return }

  below = all_points(class_count, depth + 1)
  all_points_are_different(class_count, depth + 1, with_class(wanted, depth, 0))
  all_points_are_the_fillings(class_count, depth + 1)
  count_in_joined(
    depth,
    range_list(0, class_count).map(_ => all_points(class_count, depth + 1)),
    below,
    wanted,
  )
}

// Only the part for the wanted point's class can give it.
proof fn count_in_joined(place: Place, parts: [List<Point>], below: [Point], wanted: Point) {
  require parts.size <= max_classes and every part in parts { part == below }
  require every point in below { point[place] == 0 }
  claim joined(place, parts).count(point => point == wanted)
    == if wanted[place] < parts.size {
      below.count(point => point == with_class(wanted, place, 0))
    } else {
      0
    }

  if parts.size > 0 {
    count_in_joined(place, parts[..parts.size - 1], below, wanted)
  }
}

proof fn all_points_are_few(class_count: ClassCount, depth: Depth) {
  decreases 9 - depth
  claim all_points(class_count, depth).size <= 1 << (6 * (9 - depth))
  claim all_points(class_count, depth).size == class_count.power(9 - depth)

  if depth < 9 { all_points_are_few(class_count, depth + 1) }
}

// The list has every neighborhood of the classes, and is too short to have any of them twice. So
// what's counted in it is counted exactly.
pub proof fn neighborhoods_are_complete<Class: Owned + Key + Copy>(classes: [Class]) {
  require are_checkable(classes)
  claim every around: Neighborhood<Class> {
    neighborhoods_of(classes).has(around) == is_among(around, classes)
  }

  claim neighborhoods_of(classes).size == classes.size.power(9)

  all_points_are_made_of(classes.size)
  all_points_are_few(classes.size, 0)
  points_are_neighborhoods(classes)
}
