import random
import ./cube { cube_of }
import ./orientation { square_of }
import ./pattern { all_neighborhoods }
import ./samples { pattern_of, random_rules }

test "every neighborhood is counted, up to the most classes" {
  class_count = each(1, 2, 12, 64)
  var diagram = Diagram.new(class_count)
  everything = diagram.everything()
  expect diagram.count(everything) == class_count.pow(9)
  expect diagram.count(nothing) == 0
}

test "a part that has no neighborhoods is `nothing`, and the other is the region itself" {
  var diagram = Diagram.new(2)
  wall = cube_of(pattern_of("??? ?#? ???"), ['#', '.'])
  Parts { inside, outside } = diagram.split(diagram.everything(), wall)
  expect diagram.split(inside, wall) == Parts { inside, outside: nothing }
  expect diagram.split(outside, wall) == Parts { inside: nothing, outside }
}

test "a region is split as a plain list is" (seed: u64) {
  var rng = random.new(seed)
  var diagram = Diagram.new(2)
  var region = diagram.everything()
  var listed = all_neighborhoods('#', '.')
  for rule in random_rules(edit rng, 4) {
    parts = diagram.split(region, cube_of(rule.pattern, ['#', '.']))
    expect diagram.count(parts.inside) == listed.count(around => rule.pattern.fits(around))

    region = parts.outside
    listed.retain(around => not rule.pattern.fits(around))
    expect diagram.count(region) == listed.size
    expect diagram.first(region).map(point => square_of(place => ['#', '.'][point[place]]))
      == listed.first()
  }
}
