import random
import ../model
import ../samples { random_cube }

test "every neighborhood is counted, up to the most classes" {
  class_count = each(1, 2, 12, 64)
  expect count_left(Cube { masks: [u64.max_value() >> (64 - class_count); 9] }, [])
    == class_count.pow(9)
}

test "a count is the size of a plain list" (seed: u64) {
  var rng = random.new(seed)
  bounds = random_cube(edit rng)
  holes = List.filled_by(rng.below(40), _ => random_cube(edit rng))
  expect count_left(bounds, holes) == model.points_left(bounds, holes).size
}

// Four places take seven classes, which is enough for twins to be sought. Each shape requires or
// forbids one class at two or three of them, so some leave two groups of places that aren't linked.
test "so is a count whose holes repeat for most of the classes" (seed: u64) {
  var rng = random.new(seed)
  var bounds = Cube { masks: [127, 127, 127, 127, 128, 128, 128, 128, 128] }, holes = List<Cube>()
  for _ in 0..3 + rng.below(3) {
    pair = 2 * rng.below(2)
    (third, is_forbidden) = (rng.below(8), rng.below(3) == 0)
    for class in 0..7 {
      var hole = bounds
      bit = u64(1) << class
      hole.masks[pair + third % 2] = bit
      hole.masks[pair + 1 - third % 2] = if is_forbidden { 127 & ~bit } else { bit }
      if third < 4 { hole.masks[third] = bit }
      if rng.below(12) > 0 { holes.push(hole) }
    }
  }

  bounds.masks[rng.below(4)] &= ~(u64(1) << rng.below(10))
  expect count_left(bounds, holes) == model.points_left(bounds, holes).size
}

test "64 classes in a ring of eight, with no two alike side by side, are counted by formula" {
  everything = Cube { masks: [u64.max_value(); 9] }
  ring: [Place; 8] = [0, 1, 2, 5, 8, 7, 6, 3]
  holes = List.filled_by(8 * 64, index => {
    (step, bit) = (index % 8, u64(1) << (index / 8))
    everything.only(ring[step], bit).only(ring[(step + 1) % 8], bit)
  })

  expect count_left(everything, holes) == 64 * (63.pow(8) + 63)
}
