// The lemmas that region.stet's proofs use.

part of region

pub proof fn only_cut_places_matter(hole: Cube, bounds: Cube) {
  claim every point: Point {
    every place in 0..9 {
      if bounds.fits(point) and not hole.cuts(bounds, place) {
        has_bit(hole.masks[place], point[place])
      }
    }
  }
}
