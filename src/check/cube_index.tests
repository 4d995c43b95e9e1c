import random
import ../samples { random_cube }

test "a wanted cube that fits is found, if there is one" (seed: u64) {
  var rng = random.new(seed)
  cubes = List.filled_by(rng.below(200), _ => random_cube(edit rng))
  is_wanted = cubes.map(_ => rng.below(12) == 0)
  point = random_cube(edit rng).first()
  right = List.filled_by(cubes.size, i => i).filter(i => is_wanted[i] and cubes[i].fits(point))
  found = CubeIndex.new(cubes).find(point, is_wanted)
  expect if found is some(index) { right.has(index) } else { right.is_empty() }
}
