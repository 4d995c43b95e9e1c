// The lemmas that gaps.stet's proofs use.

part of gaps

import ../point { with_class }

// A cube's places are independent, so it blocks either all the classes that it takes there or none.
proof fn what_a_cube_blocks(cube: Cube, place: Place, gap: Cube, opened: Cube) {
  require every p in 0..9 {
    opened.masks[p] == if p == place { u64.max_value() } else { gap.masks[p] }
  }

  claim every class in 0..64 {
    blocks(cube, class, place, gap) == (cube.meets(opened) and has_bit(cube.masks[place], class))
  }

  prove every point: Point {
    every class in 0..64 {
      if cube.fits(point) and opened.fits(point) and has_bit(cube.masks[place], class) {
        blocks(cube, class, place, gap)
      }
    }
  } by {
    spec moved = with_class(point, place, u8(class))
    prove cube.fits(moved) and gap.fits_apart_from(place, moved)
  }
}

// Giving a place every class that isn't blocked loses none that it had, and lets in nothing that's
// handled.
proof fn widening_is_safe(
  narrow: Cube,
  wide: Cube,
  place: Place,
  start: Point,
  handled: [Cube],
  class_count: ClassCount,
) {
  require narrow.fits(start) and is_gap(narrow, handled, class_count)
  require every p in 0..9 { p == place or wide.masks[p] == narrow.masks[p] }
  require every class in 0..64 {
    has_bit(wide.masks[place], class)
      == (has_bit(narrow.masks[place], class)
        or class < class_count and not is_blocked(class, place, narrow, handled))
  }

  claim wide.fits(start) and is_gap(wide, handled, class_count)
  claim every p in 0..9 {
    if p == place or is_widest_at(p, narrow, handled, class_count) {
      is_widest_at(p, wide, handled, class_count)
    }
  }

  prove every p in 0..9 {
    every point: Point {
      if narrow.fits_apart_from(p, point) { wide.fits_apart_from(p, point) }
    }
  }

  prove every p in 0..9 {
    every class in 0..64 {
      every cube in handled {
        if blocks(cube, class, p, narrow) { blocks(cube, class, p, wide) }
      }
    }
  }

  prove every point: Point {
    if wide.fits(point) { is_unhandled(point, handled, class_count) }
  } by {
    prove narrow.fits(with_class(point, place, start[place]))
  }
}

proof fn one_more_cover(cubes: [Cube], cube: Cube) {
  claim every point: Point {
    times_covered(point, cubes + [cube]) == times_covered(point, cubes) + Int(cube.fits(point))
  }

  claim every point: Point { is_covered(point, cubes) or times_covered(point, cubes) == 0 }
}

proof fn order_does_not_matter(a: [Cube], b: [Cube]) {
  require is_permutation(a, b)
  claim every point: Point { times_covered(point, a) == times_covered(point, b) }
  claim every point: Point { is_covered(point, a) == is_covered(point, b) }
}

proof fn either_list_covers(a: [Cube], b: [Cube]) {
  claim every point: Point {
    is_covered(point, a + b) == (is_covered(point, a) or is_covered(point, b))
  }
}

proof fn a_round_leaves_less(
  whole: Cube,
  handled: [Cube],
  before: [Cube],
  after: [Cube],
  added: [Cube],
) {
  require covers_more(added, whole, handled + before)
  require every point: Point {
    is_covered(point, after) == (is_covered(point, before) or is_covered(point, added))
  }

  claim size_of(whole, handled + after) < size_of(whole, handled + before)

  prove every point: Point {
    if is_covered(point, added) and is_left(point, whole, handled + before) {
      size_of(whole, handled + after) < size_of(whole, handled + before)
    }
  } by {
    more_holes_leave_less(whole, handled + before, handled + after, point)
  }
}

// The first gap that's left out had a neighborhood to itself.
proof fn fewer_gaps_miss_something(gaps: [Cube], end: Int) {
  require has_no_spares(gaps) and 0 <= end < gaps.size
  claim has_no_spares(gaps[..end])
  claim any point: Point { gaps[end].fits(point) and not is_covered(point, gaps[..end]) }
}
