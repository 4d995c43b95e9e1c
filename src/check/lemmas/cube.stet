// The lemmas that cube.stet's proofs use.

part of cube

import ../point { ClassIndex }

proof fn when_cubes_meet(a: Cube, b: Cube) {
  claim (every place in 0..9 { a.masks[place] & b.masks[place] != 0 })
    == any point: Point { a.fits(point) and b.fits(point) }

  spec common = square_of(place => common_class(a.masks[place], b.masks[place]))
  prove if every place in 0..9 { a.masks[place] & b.masks[place] != 0 } {
    a.fits(common) and b.fits(common)
  }
}

spec fn common_class(a: u64, b: u64) -> ClassIndex {
  claim if a & b != 0 { has_bit(a, result) and has_bit(b, result) }
  claim every k in 0..64 {
    if has_bit(a, k) and has_bit(b, k) { a & b != 0 }
  }

  if a & b == 0 { 0 } else { u8((a & b).trailing_zeros()) }
}

proof fn masking_counts_down(classes: u64, mask: u64) {
  claim if classes & ~mask == 0 {
    classes & mask == classes
  } else {
    (classes & mask).count_ones() < classes.count_ones()
  }
}

proof fn fewer_classes_are_narrower(cube: Cube, part: Cube, place: Place) {
  require every other in 0..9 { other == place or part.masks[other] == cube.masks[other] }
  claim part.breadth() - part.masks[place].count_ones()
    == cube.breadth() - cube.masks[place].count_ones()
}
