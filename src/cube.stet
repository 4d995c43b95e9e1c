// Patterns and neighborhoods as a check sees them, with each class replaced by its position in the
// list that's being checked.

import ./orientation { Place, square_of }
import ./pattern { Neighborhood, Pattern, Want }

// A set of classes has to fit in a u64.
pub const max_classes = 64

pub type ClassCount = Int where 1 <= it <= max_classes
pub type ClassIndex = Int where 0 <= it < max_classes

// A neighborhood. Comparing two with `<` gives their dictionary order.
pub type Point = [ClassIndex; 9]

// A pattern. Bit k of a place's mask is set if it takes class k.
pub data Cube { masks: [u64; 9] }

pub fn Cube.takes(self, place: Place, class: ClassIndex) -> Bool {
  (@masks[place] >> class) & 1 == 1
}

pub fn cube_of<Class: Owned + Key + Copy>(pattern: Pattern<Class>, classes: [Class]) -> Cube {
  require classes.size <= max_classes

  Cube { masks: square_of(place => mask_of(pattern.wants[place], classes)) }
}

fn mask_of<Class: Owned + Key + Copy>(want: Want<Class>, classes: [Class]) -> u64 {
  require classes.size <= max_classes

  var mask: u64 = 0
  for k, class in classes {
    if want.accepts(class) { mask |= u64(1) << k }
  }

  mask
}
