// The lemmas that twins.stet's proofs use.

part of twins

import ../cube { is_covered }

pub proof fn swapping_twice_changes_nothing(a: ClassIndex, b: ClassIndex) {
  claim every point: Point { swapped(swapped(point, a, b), a, b) == point }
}

proof fn images_make_twins(a: ClassIndex, b: ClassIndex, bounds: Cube, holes: [Cube]) {
  require are_alike(a, b, bounds) and every hole in holes { has_image(holes, hole, a, b) }
  claim are_twins(a, b, bounds, holes)

  prove every point: Point {
    every hole in holes {
      if hole.fits(point) { is_covered(swapped(point, a, b), holes) }
    }
  }

  swapping_twice_changes_nothing(a, b)
}
