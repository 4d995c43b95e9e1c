// Neighborhoods as a check sees them, with each class replaced by its position in the list that's
// being checked.

import ../bits { Bit }
import ../orientation { Place }

// A set of classes has to fit in a u64.
pub const max_classes = 64

pub type ClassCount = Int where 1 <= it <= max_classes
pub type ClassIndex = Bit

// A neighborhood. Comparing two with `<` gives their dictionary order.
pub type Point = [ClassIndex; 9]

pub fn with_class(point: Point, place: Place, class: ClassIndex) -> Point {
  claim every other in 0..9 {
    result[other] == if other == place { class } else { point[other] }
  }

  var changed = point
  changed[place] = class
  changed
}

// Returns whichever comes first in dictionary order, or none if both are.
pub fn earlier_of(a: Point?, b: Point?) -> Point? {
  claim result == a or result == b
  claim if a is some(one) { result is some(least) and least <= one }
  claim if b is some(other) { result is some(least) and least <= other }

  if a is some(one) and b is some(other) and other < one { b } else { a else b }
}

pub fn is_made_of(point: Point, class_count: Int) -> Bool {
  every place in 0..9 { point[place] < class_count }
}
