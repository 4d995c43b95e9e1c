// The lemmas that region.stet's proofs use.

part of region

pub proof fn only_cut_places_matter(hole: Cube, bounds: Cube) {
  claim every point: Point {
    every place in 0..9 {
      if bounds.fits(point) and not hole.cuts(bounds, place) {
        has_bit(hole.masks[place], point[place])
      }
    }
  }
}

proof fn when_few_bits_are_set(bits: u64) {
  claim every k in 0..64 {
    if has_bit(bits, k) {
      bits != 0 and (bits & (bits - 1) != 0 or k == first_class(bits))
    }
  }
}
