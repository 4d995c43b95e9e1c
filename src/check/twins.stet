// Finds the classes that a region treats alike. Rule sets often repeat the same rules for each
// terrain, so what's counted for one terrain then holds for many.

part lemmas/twins

import ../bits { is_set, lowest_bit, only_bit }
import ../orientation { square_of }
import ./cube { Cube }
import ./point { ClassIndex, Point }
import ./region { Region, is_left }

// Returns a mask of classes, each of which can swap with this one and leave the region as it was.
pub fn twins_of(class: ClassIndex, region: Region) -> u64 {
  claim has_bit(result, class)
  claim every other: ClassIndex {
    if has_bit(result, other) { are_twins(class, other, region.bounds, region.holes) }
  }

  holes = Set.of(region.holes)
  var twins = ~told_apart(class, region.bounds)
  for done, hole in region.holes {
    invariant has_bit(twins, class) and every other: ClassIndex {
      if has_bit(twins, other) {
        are_alike(class, other, region.bounds)
          and every i in 0..done { has_image(region.holes, region.holes[i], class, other) }
      }
    }

    twins = with_images(twins, class, hole, holes)
  }

  prove every other: ClassIndex {
    if has_bit(twins, other) { are_twins(class, other, region.bounds, region.holes) }
  } by {
    images_make_twins(class, other, region.bounds, region.holes)
  }

  twins
}

// Returns those of the candidates whose swap with the class turns this hole into one of the holes.
fn with_images(candidates: u64, class: ClassIndex, hole: Cube, holes: Set<Cube>) -> u64 {
  claim has_bit(result, class) == has_bit(candidates, class)
  claim every other: ClassIndex {
    if has_bit(result, other) {
      has_bit(candidates, other) and has_image(holes.keys(), hole, class, other)
    }
  }

  apart = told_apart(class, hole)
  var kept = candidates & ~apart, untried = candidates & apart
  while untried != 0 {
    decreases untried
    invariant every k in 0..64 { has_bit(candidates, k) or not has_bit(untried, k) }
    invariant every k: ClassIndex {
      if has_bit(kept, k) {
        has_bit(candidates, k) and has_image(holes.keys(), hole, class, k)
      }
    }

    other = lowest_bit(untried)
    untried &= ~only_bit(other)
    if holes.has(swapped_cube(hole, class, other)) { kept |= only_bit(other) }
  }

  kept
}

// Returns the classes that some place of the cube treats differently from this one.
fn told_apart(class: ClassIndex, cube: Cube) -> u64 {
  claim every other: ClassIndex { has_bit(result, other) != are_alike(class, other, cube) }

  var apart: u64 = 0
  for place, mask in cube.masks {
    invariant every k in 0..64 {
      has_bit(apart, k)
        == any p in 0..place { has_bit(cube.masks[p], k) != has_bit(cube.masks[p], class) }
    }

    apart |= if cube.takes(place, class) { ~mask } else { mask }
  }

  apart
}

fn swapped_cube(cube: Cube, a: ClassIndex, b: ClassIndex) -> Cube {
  claim every point: Point { result.fits(swapped(point, a, b)) == cube.fits(point) }

  Cube { masks: square_of(place => swapped_mask(cube.masks[place], a, b)) }
}

fn swapped_mask(mask: u64, a: ClassIndex, b: ClassIndex) -> u64 {
  claim every k: ClassIndex { has_bit(result, swapped_class(k, a, b)) == has_bit(mask, k) }

  if is_set(mask, a) == is_set(mask, b) { mask } else { mask ^ only_bit(a) ^ only_bit(b) }
}

// The claims above are written in terms of these definitions.

pub spec fn are_twins(a: ClassIndex, b: ClassIndex, bounds: Cube, holes: [Cube]) -> Bool {
  opaque

  every point: Point {
    is_left(point, bounds, holes) == is_left(swapped(point, a, b), bounds, holes)
  }
}

pub spec fn swapped(point: Point, a: ClassIndex, b: ClassIndex) -> Point {
  opaque

  claim every place in 0..9 { result[place] == swapped_class(point[place], a, b) }

  square_of(place => swapped_class(point[place], a, b))
}

pub spec fn swapped_class(class: ClassIndex, a: ClassIndex, b: ClassIndex) -> ClassIndex {
  if class == a { b } else if class == b { a } else { class }
}

spec fn are_alike(a: ClassIndex, b: ClassIndex, cube: Cube) -> Bool {
  every place in 0..9 {
    has_bit(cube.masks[place], a) == has_bit(cube.masks[place], b)
  }
}

// Whether the swap leaves the hole as it is, or turns it into one of the holes.
spec fn has_image(holes: [Cube], hole: Cube, a: ClassIndex, b: ClassIndex) -> Bool {
  are_alike(a, b, hole) or holes.has(swapped_cube(hole, a, b))
}
