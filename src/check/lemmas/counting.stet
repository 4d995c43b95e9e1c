// The lemmas that counting.stet's proofs use. Several go by induction on the bounds, which they
// divide until a single neighborhood is left.

part of counting

import ../../orientation { Place }
import ../cube { is_covered }
import ../enumeration { all_points_are_different }
import ../point { ClassCount, ClassIndex, is_made_of }
import ../region { divides, has_just }
import ../twins { are_twins, swapped, swapped_class, swapping_twice_changes_nothing }

proof fn counts_add_up(
  points: [Point],
  a: Cube,
  a_holes: [Cube],
  b: Cube,
  b_holes: [Cube],
  c: Cube,
  c_holes: [Cube],
) {
  require every point: Point {
    Int(is_left(point, a, a_holes))
      == Int(is_left(point, b, b_holes)) + Int(is_left(point, c, c_holes))
  }

  claim size_among(points, a, a_holes)
    == size_among(points, b, b_holes) + size_among(points, c, c_holes)

  if points.last() is some(last) {
    counts_add_up(points[..points.size - 1], a, a_holes, b, b_holes, c, c_holes)
  }
}

proof fn sizes_add_up(bounds: Cube, holes: [Cube], one: Cube, other: Cube) {
  require every point: Point {
    Int(bounds.fits(point)) == Int(one.fits(point)) + Int(other.fits(point))
  }

  claim size_of(bounds, holes) == size_of(one, holes) + size_of(other, holes)

  counts_add_up(all_points(max_classes, 0), bounds, holes, one, holes, other, holes)
}

proof fn halves_add_up(bounds: Cube, holes: [Cube], place: Place, mask: u64) {
  claim size_of(bounds, holes)
    == size_of(bounds.only(place, mask), holes) + size_of(bounds.only(place, ~mask), holes)

  sizes_add_up(bounds, holes, bounds.only(place, mask), bounds.only(place, ~mask))
}

pub proof fn one_more_hole(bounds: Cube, holes: [Cube], done: Int) {
  require 0 <= done < holes.size

  spec covered = holes[done].overlap(bounds)
  claim size_of(bounds, holes[..done])
    == size_of(bounds, holes[..done + 1]) + size_of(covered, holes[..done])
  claim holes[done].meets(bounds) or size_of(covered, holes[..done]) == 0

  counts_add_up(
    all_points(max_classes, 0),
    bounds,
    holes[..done],
    bounds,
    holes[..done + 1],
    covered,
    holes[..done],
  )
}

pub proof fn more_holes_leave_less(bounds: Cube, few: [Cube], many: [Cube], lost: Point) {
  require every point: Point { is_covered(point, many) or not is_covered(point, few) }
  require is_left(lost, bounds, few) and is_covered(lost, many)
  claim size_of(bounds, many) < size_of(bounds, few)

  all_points_are_made_of(max_classes)
}

proof fn same_points_same_size(bounds: Cube, holes: [Cube], simpler: Region?) {
  require has_just(simpler, bounds, holes)
  claim size_of(bounds, holes)
    == if simpler is some(region) { size_of(region.bounds, region.holes) } else { 0 }
}

// A place at which the cube takes more than its first class.
spec fn wide_place(cube: Cube) -> Int? {
  range_list(0, 9).find_where(place => cube.masks[place] & ~only_bit(cube.first()[place]) != 0)
}

proof fn wide_places_divide(cube: Cube) {
  claim if wide_place(cube) is some(place) {
    0 <= place < 9
      and cube.only(place, only_bit(cube.first()[place])).breadth() < cube.breadth()
      and cube.only(place, ~only_bit(cube.first()[place])).breadth() < cube.breadth()
  } else {
    every point: Point { not cube.fits(point) or point == cube.first() }
  }

  // Without this step the search is long.
  prove every point: Point {
    if wide_place(cube) is none and cube.fits(point) { point == cube.first() }
  } by {
    prove every p in 0..9 { point[p] == cube.first()[p] } by {
      prove range_list(0, 9)[p] == p and cube.masks[p] & ~only_bit(cube.first()[p]) == 0
    }
  }
}

proof fn lone_point_counts_once(class_count: ClassCount, bounds: Cube, holes: [Cube], lone: Point) {
  require every point: Point {
    if is_left(point, bounds, holes) { point == lone and is_made_of(point, class_count) }
  }

  claim size_among(all_points(class_count, 0), bounds, holes) == Int(is_left(lone, bounds, holes))

  all_points_are_different(class_count, 0, lone)
  if is_left(lone, bounds, holes) {
    count_same(
      all_points(class_count, 0),
      point => is_left(point, bounds, holes),
      point => point == lone,
    )
  }
}

// If the bounds take only the first classes, it's enough to count the neighborhoods of those.
pub proof fn size_among_fewer_classes(class_count: ClassCount, bounds: Cube, holes: [Cube]) {
  decreases bounds.breadth()
  require every point: Point { not bounds.fits(point) or is_made_of(point, class_count) }
  claim size_of(bounds, holes) == size_among(all_points(class_count, 0), bounds, holes)

  wide_places_divide(bounds)
  if wide_place(bounds) is some(place) {
    mask = only_bit(bounds.first()[place])
    (one, other) = (bounds.only(place, mask), bounds.only(place, ~mask))
    size_among_fewer_classes(class_count, one, holes)
    size_among_fewer_classes(class_count, other, holes)
    halves_add_up(bounds, holes, place, mask)
    counts_add_up(all_points(class_count, 0), bounds, holes, one, holes, other, holes)
  } else {
    lone_point_counts_once(max_classes, bounds, holes, bounds.first())
  }
}

pub proof fn cubes_are_counted(cube: Cube) {
  decreases cube.breadth()
  claim size_of(cube, []) == cube.count()

  wide_places_divide(cube)
  if wide_place(cube) is some(place) {
    mask = only_bit(cube.first()[place])
    cubes_are_counted(cube.only(place, mask))
    cubes_are_counted(cube.only(place, ~mask))
    halves_add_up(cube, [], place, mask)

    // Without this step the search is long.
    classes_add_up(cube, place, mask)
    ways_add_up(cube, cube.only(place, mask), cube.only(place, ~mask), place, 9)
  } else {
    lone_point_counts_once(max_classes, cube, [], cube.first())
    lone_point_has_one_way(cube, cube.first(), 9)
  }
}

proof fn classes_add_up(cube: Cube, place: Place, mask: u64) {
  claim cube.masks[place].count_ones()
    == cube.only(place, mask).masks[place].count_ones()
      + cube.only(place, ~mask).masks[place].count_ones()
}

proof fn ways_add_up(cube: Cube, one: Cube, other: Cube, place: Place, end: Int) {
  require 0 <= end <= 9
  require cube.masks[place].count_ones()
    == one.masks[place].count_ones() + other.masks[place].count_ones()
  require every p in 0..9 {
    p == place or one.masks[p] == cube.masks[p] and other.masks[p] == cube.masks[p]
  }

  claim if end <= place {
    one.ways(end) == cube.ways(end) and other.ways(end) == cube.ways(end)
  } else {
    cube.ways(end) == one.ways(end) + other.ways(end)
  }

  if end > 0 { ways_add_up(cube, one, other, place, end - 1) }
}

proof fn lone_point_has_one_way(cube: Cube, lone: Point, end: Int) {
  require 0 <= end <= 9 and every p in 0..9 { cube.masks[p] & ~only_bit(lone[p]) == 0 }
  claim cube.ways(end) == Int(every p in 0..end { has_bit(cube.masks[p], lone[p]) })

  if end > 0 {
    lone_point_has_one_way(cube, lone, end - 1)
    lone_bit_counts_once(cube.masks[end - 1], lone[end - 1])
  }
}

proof fn lone_bit_counts_once(mask: u64, class: ClassIndex) {
  claim mask.count_ones() == Int(has_bit(mask, class)) + (mask & ~only_bit(class)).count_ones()
}

// Swapping two classes pairs the neighborhoods of one part off with those of another.
proof fn swapping_keeps_size(one: Cube, other: Cube, holes: [Cube], a: ClassIndex, b: ClassIndex) {
  decreases one.breadth()
  require every point: Point {
    is_left(point, one, holes) == is_left(swapped(point, a, b), other, holes)
  }

  claim size_of(one, holes) == size_of(other, holes)

  wide_places_divide(one)
  if wide_place(one) is some(place) {
    mask = only_bit(one.first()[place])
    image = only_bit(swapped_class(one.first()[place], a, b))
    swapping_keeps_size(one.only(place, mask), other.only(place, image), holes, a, b)
    swapping_keeps_size(one.only(place, ~mask), other.only(place, ~image), holes, a, b)
    halves_add_up(one, holes, place, mask)
    halves_add_up(other, holes, place, image)
  } else {
    swapping_twice_changes_nothing(a, b)

    lone_point_counts_once(max_classes, one, holes, one.first())
    lone_point_counts_once(max_classes, other, holes, swapped(one.first(), a, b))
  }
}

proof fn twins_have_equal_shares(
  bounds: Cube,
  holes: [Cube],
  place: Place,
  class: ClassIndex,
  twins: u64,
) {
  decreases twins.count_ones()
  require every other: ClassIndex {
    not has_bit(twins, other) or are_twins(class, other, bounds, holes)
  }

  spec share = bounds.only(place, only_bit(class))
  claim size_of(bounds.only(place, twins), holes) == twins.count_ones() * size_of(share, holes)

  zero_has_no_bits()
  if twins != 0 {
    twin = lowest_bit(twins)
    others = twins & ~only_bit(twin)
    lone_bit_counts_once(twins, twin)
    twins_have_equal_shares(bounds, holes, place, class, others)
    prove are_twins(class, twin, bounds, holes)
    swapping_keeps_size(share, bounds.only(place, only_bit(twin)), holes, class, twin)
    sizes_add_up(
      bounds.only(place, twins),
      holes,
      bounds.only(place, only_bit(twin)),
      bounds.only(place, others),
    )
  }
}

proof fn twins_divide(bounds: Cube, place: Place, class: ClassIndex, twins: u64) {
  spec mask = bounds.masks[place]

  require has_bit(mask, class) and has_bit(twins, class) and mask.count_ones() > 1

  claim bounds.only(place, only_bit(class)).breadth() < bounds.breadth()
  claim bounds.only(place, ~twins).breadth() < bounds.breadth()

  lone_bit_counts_once(mask, class)
}

// Has the point's classes at these places, and the anchor's at the others.
spec fn blend(point: Point, places: u64, anchor: Point) -> Point {
  opaque

  claim every p in 0..9 {
    result[p] == if has_bit(places, p) { point[p] } else { anchor[p] }
  }

  square_of(place => if has_bit(places, place) { point[place] } else { anchor[place] })
}

proof fn factors_multiply(region: Region, places: u64) {
  spec bounds = region.bounds

  require every hole in region.holes {
    hole.cut_places(bounds) & places == 0 or hole.cut_places(bounds) & ~places == 0
  }

  require any hole in region.holes { hole.cut_places(bounds) & places == 0 }
  require any hole in region.holes { hole.cut_places(bounds) & ~places == 0 }

  spec one = factor_at(places, region)
  spec other = factor_at(~places, region)
  claim if region.is_tidy() {
    size_of(bounds, region.holes)
        == size_of(one.bounds, one.holes) * size_of(other.bounds, other.holes)
      and max(one.bounds.breadth(), other.bounds.breadth()) < bounds.breadth()
  }

  if not region.is_tidy() { return }

  anchor = bounds.first()
  factor_sees_its_holes(region, places)
  factor_sees_its_holes(region, ~places)
  prove every point: Point {
    is_covered(point, region.holes)
      == (is_covered(point, one.holes) or is_covered(point, other.holes))
  }

  sizes_multiply(bounds, region.holes, places, anchor, one.holes, other.holes)
}

proof fn factor_sees_its_holes(region: Region, places: u64) {
  spec bounds = region.bounds
  spec factor = factor_at(places, region)

  require region.is_tidy() and any hole in region.holes { hole.cut_places(bounds) & places == 0 }

  claim factor.bounds.breadth() < bounds.breadth()
  claim every point: Point {
    if bounds.fits(point) {
      is_covered(point, factor.holes)
        == is_covered(blend(point, places, bounds.first()), factor.holes)
    }
  }

  if region.holes.first_where(hole => hole.cut_places(bounds) & places == 0) is some(far) {
    pinning_narrows(bounds, places, bounds.first(), far)
  }

  prove every point: Point {
    every hole in factor.holes {
      if bounds.fits(point) {
        hole.fits(point) == hole.fits(blend(point, places, bounds.first()))
      }
    }
  } by {
    hole_sees_only_its_places(hole, bounds, places, point, bounds.first())
  }
}

proof fn hole_sees_only_its_places(
  hole: Cube,
  bounds: Cube,
  places: u64,
  point: Point,
  anchor: Point,
) {
  require hole.cut_places(bounds) & ~places == 0 and bounds.fits(point) and bounds.fits(anchor)
  claim hole.fits(point) == hole.fits(blend(point, places, anchor))

  prove every p in 0..9 {
    has_bit(places, p) or not has_bit(hole.cut_places(bounds), p)
  }
}

proof fn pinning_narrows(bounds: Cube, places: u64, anchor: Point, far: Cube) {
  require bounds.fits(anchor) and divides(far, bounds) and far.cut_places(bounds) & places == 0

  spec part = pinned(bounds, places, anchor)
  claim part.breadth() < bounds.breadth()

  prove every p in 0..9 {
    part.masks[p].count_ones() + Int(far.cuts(bounds, p)) <= bounds.masks[p].count_ones()
  } by {
    divided_mask_has_two_classes(bounds.masks[p], far.masks[p], anchor[p])
  }
}

proof fn divided_mask_has_two_classes(mask: u64, divider: u64, class: ClassIndex) {
  require mask & divider != 0
  claim only_bit(class).count_ones() + Int(mask & ~divider != 0) <= mask.count_ones()
}

proof fn sizes_multiply(
  bounds: Cube,
  holes: [Cube],
  places: u64,
  anchor: Point,
  near: [Cube],
  far: [Cube],
) {
  decreases bounds.breadth()
  require every point: Point {
    if bounds.fits(point) {
      is_covered(point, holes)
        == (is_covered(blend(point, places, anchor), near)
          or is_covered(blend(point, ~places, anchor), far))
    }
  }

  claim size_of(bounds, holes)
    == size_of(pinned(bounds, places, anchor), near) * size_of(pinned(bounds, ~places, anchor), far)

  first = bounds.first()
  wide_places_divide(bounds)
  if wide_place(bounds) is some(place) {
    mask = only_bit(first[place])
    sizes_multiply(bounds.only(place, mask), holes, places, anchor, near, far)
    sizes_multiply(bounds.only(place, ~mask), holes, places, anchor, near, far)
    halves_add_up(bounds, holes, place, mask)
    pinned_halves(bounds, near, places, anchor, place, mask)
    pinned_halves(bounds, far, ~places, anchor, place, mask)
  } else {
    lone_point_counts_once(max_classes, bounds, holes, first)
    pinned_lone_point(bounds, near, places, anchor, first)
    pinned_lone_point(bounds, far, ~places, anchor, first)
  }
}

// Dividing the bounds divides the factor that has that place, and leaves the other as it was.
proof fn pinned_halves(
  bounds: Cube,
  holes: [Cube],
  places: u64,
  anchor: Point,
  place: Place,
  mask: u64,
) {
  spec whole = pinned(bounds, places, anchor)
  spec one = pinned(bounds.only(place, mask), places, anchor)
  spec other = pinned(bounds.only(place, ~mask), places, anchor)
  claim if has_bit(places, place) {
    size_of(whole, holes) == size_of(one, holes) + size_of(other, holes)
  } else {
    one == whole and other == whole
  }

  if has_bit(places, place) {
    prove one == whole.only(place, mask) and other == whole.only(place, ~mask)
    halves_add_up(whole, holes, place, mask)
  }
}

proof fn pinned_lone_point(bounds: Cube, holes: [Cube], places: u64, anchor: Point, lone: Point) {
  require every p in 0..9 { bounds.masks[p] & ~only_bit(lone[p]) == 0 }

  spec part = pinned(bounds, places, anchor)
  spec image = blend(lone, places, anchor)
  spec fits = every p in 0..9 { not has_bit(places, p) or has_bit(bounds.masks[p], lone[p]) }
  claim size_of(part, holes) == Int(fits and not is_covered(image, holes))

  prove every point: Point {
    if part.fits(point) { point == image }
  } by {
    prove every p in 0..9 { point[p] == image[p] }
  }

  lone_point_counts_once(max_classes, part, holes, image)
}
