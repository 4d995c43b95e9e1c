import random
import ../model
import ../samples { random_cube }

test "bounds that take no class at some place have nothing left" {
  nothing = Cube { masks: [7; 9] }.only(each(0..9), 0)
  expect any_left(nothing, []) is none and first_left(nothing, [], none) is none
}

test "a search finds what a plain list has" (seed: u64) {
  var rng = random.new(seed)
  bounds = random_cube(edit rng).overlap(random_cube(edit rng))
  holes = List.filled_by(rng.below(80), _ => random_cube(edit rng))
  left = model.points_left(bounds, holes)
  expect if any_left(bounds, holes) is some(found) { left.has(found) } else { left.is_empty() }
  expect first_left(bounds, holes, none) == left.first()

  best = random_cube(edit rng).first()
  expect first_left(bounds, holes, best) == (left + [best]).min()
}
