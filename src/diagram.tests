import random
import ./cube { cube_of }
import ./orientation { square_of }
import ./pattern { all_neighborhoods }
import ./samples { pattern_of, random_rules }

test "every neighborhood is counted, up to the most classes" {
  class_count = each(1, 2, 12, 64)
  var diagram = Diagram.new(class_count)
  everything = diagram.everything()
  expect everything.count == class_count.pow(9)
  expect everything.first == [0; 9]
}

test "a region that's all on one side of a cube is kept whole, in the same node" {
  var diagram = Diagram.new(2)
  wall = cube_of(pattern_of("??? ?#? ???"), ['#', '.'])
  Parts { inside, outside } = diagram.split(diagram.everything(), wall)
  (walls, floors) = (diagram.split(inside, wall), diagram.split(outside, wall))
  expect walls.inside.node == inside.node and walls.outside.node == nothing
  expect floors.inside.node == nothing and floors.outside.node == outside.node
}

test "a region is split as a plain list is" (seed: u64) {
  var rng = random.new(seed)
  var diagram = Diagram.new(2)
  var region = diagram.everything()
  var listed = all_neighborhoods('#', '.')
  for rule in random_rules(edit rng, 4) {
    parts = diagram.split(region, cube_of(rule.pattern, ['#', '.']))
    expect parts.inside.count == listed.count(around => rule.pattern.fits(around))

    region = parts.outside
    listed.retain(around => not rule.pattern.fits(around))
    expect region.count == listed.size
    expect region.first.map(point => square_of(place => ['#', '.'][point[place]])) == listed.first()
  }
}
