// Sets of neighborhoods that are too large to list, kept as a decision diagram. A node asks for the
// class at one place, and has a child for each answer. Equal nodes are stored once, so the work
// depends on how intricate a set is, and not on how many neighborhoods it has.

import ./cube { ClassCount, Cube, Point, earlier_of, with_class }
import ./orientation { Place }
import ./points {
  all_points, first_of_one_more, is_filling, is_first_of, joined, joined_are_fillings, side_of,
  sides_are_joined, sides_at_the_top,
}

// The order in which the places are asked for. Rules mostly go by the center, and then by the
// sides, so asking for those first leaves the least to remember.
pub const places: [Place; 9] = [4, 1, 3, 5, 7, 0, 2, 6, 8]

// How many places have been asked for.
pub type Depth = Int where 0 <= it <= 9

// A node's position in its layer. Every layer begins with the empty set.
type Node = Size
const nothing: Node = 0

// The last layer has nothing left to ask, so this is its only other node.
const found: Node = 1

// A set of neighborhoods. Callers only see the top layer's. Below that, a region has the ways to
// fill in the places that are left, with class 0 at the others.
pub type Region {
  node: Node,
  pub readonly count: Int,
  pub readonly first: Point?,
  pub readonly points: ProofOnly<List<Point>>,
}
  claim @count == @points.size and is_first_of(@first, @points)

fn empty_region() -> Region {
  Region { node: nothing, count: 0, first: none, points: proof_only([]) }
}

// Each node is looked up by its children.
type Layer = Map<List<Node>, Region>

pub type Diagram { pub readonly class_count: ClassCount, layers: [Layer; 9] }
  claim every layer in @layers { layer.size > 0 and layer.value_at(nothing).points.size == 0 }

  claim every depth in 0..9 {
    every node in 0..@layers[depth].size { @is_sound(depth, node) }
  }

// A region's neighborhoods that fit a cube, and those that don't.
pub data Parts { inside: Region, outside: Region }

pub fn Diagram.new(class_count: ClassCount) -> Diagram {
  claim result.class_count == class_count

  layer = Map.of_pairs([(List.filled(class_count, nothing), empty_region())])
  Diagram { class_count, layers: [layer; 9] }
}

// Returns the region that has every neighborhood.
pub fn Diagram.everything(edit self) -> Region {
  claim @keeps(old self) and @holds(result)
  claim result.points == all_points(@class_count, 0)

  var node = found
  for depth in reverse 0..9 {
    invariant node < @size_at(depth) and @points_at(depth, node) == all_points(@class_count, depth)

    node = @node_of(depth, List.filled(@class_count, node))
  }

  @region_at(0, node)
}

internal fn Diagram.split(edit self, region: Region, cube: Cube) -> Parts {
  proved require @holds(region)
  claim @keeps(old self) and @holds(result.inside) and @holds(result.outside)
  claim result.inside.points == region.points.filter(point => cube.fits(point))
  claim result.outside.points == region.points.filter(point => not cube.fits(point))

  proof sides_at_the_top(cube, region.points)
  var known = [Map<Node, Halves>(); 9]
  Halves { inside, outside } = @split_at(0, region.node, cube, edit known)
  Parts { inside: @region_at(0, inside), outside: @region_at(0, outside) }
}

data Halves { inside: Node, outside: Node }

// Many paths lead to each node, so `known` keeps the halves of those that have been split.
fn Diagram.split_at(
  edit self,
  depth: Depth,
  node: Node,
  cube: Cube,
  edit known: [Map<Node, Halves>; 9],
) -> Halves {
  decreases 9 - depth
  proved require node < @size_at(depth) and @has_split(known, cube)
  claim @extends(old self) and @has_split(known, cube)
  claim @are_halves(result, depth, node, cube)

  if depth == 9 or node == nothing { return Halves { inside: node, outside: nothing } }
  if known[depth].get(node) is some(halves) { return halves }

  spec children = @layers[depth].key_at(node)
  var inside = List.filled(@class_count, nothing), outside = copy @layers[depth].key_at(node)
  for class in 0..@class_count {
    invariant @extends(old self) and @has_split(known, cube)
    invariant inside.size == @class_count and outside.size == @class_count
    invariant every c in 0..@class_count {
      if c < class and cube.takes(places[depth], c) {
        @are_halves(Halves { inside: inside[c], outside: outside[c] }, depth + 1, children[c], cube)
      } else {
        inside[c] == nothing and outside[c] == children[c]
      }
    }

    if not cube.takes(places[depth], class) { continue }
    below = @split_at(depth + 1, outside[class], cube, edit known)
    inside[class] = below.inside
    outside[class] = below.outside
  }

  prove @parts(depth, children) == (old self).parts(depth, children)
  spec whole = (old self).points_at(depth, node)
  prove joined(places[depth], @parts(depth, inside)) == side_of(depth, cube, true, whole) by {
    sides_are_joined(depth, cube, true, @parts(depth, children), @parts(depth, inside))
  }

  prove joined(places[depth], @parts(depth, outside)) == side_of(depth, cube, false, whole) by {
    sides_are_joined(depth, cube, false, @parts(depth, children), @parts(depth, outside))
  }

  spec before = self
  inner = @node_of(depth, inside)
  prove @parts(depth, outside) == before.parts(depth, outside)
  halves = Halves { inside: inner, outside: @node_of(depth, outside) }
  prove @has_split(known, cube)
  prove @are_halves(halves, depth, node, cube)
  known[depth][node] = halves
  halves
}

// Returns the node that has these children, and adds it if it's new.
fn Diagram.node_of(edit self, depth: Place, children: [Node]) -> Node {
  proved require @are_children(depth, children)
  claim @extends(old self) and result < @size_at(depth)
  claim @points_at(depth, result) == joined(places[depth], (old self).parts(depth, children))

  if @layers[depth].position(children) is some(node) { return node }

  region = @new_region(depth, children)
  node = @layers[depth].position_or_insert(children, region)
  prove @extends(old self)
  prove every d in 0..9 {
    every n in 0..(old self).size_at(d) {
      @parts(d, @layers[d].key_at(n)) == (old self).parts(d, @layers[d].key_at(n))
    }
  }

  prove @parts(depth, children) == (old self).parts(depth, children)
  node
}

fn Diagram.new_region(self, depth: Place, children: [Node]) -> Region {
  proved require @are_children(depth, children)
  claim result.node == @layers[depth].size and is_within(result.points, @class_count, depth)
  claim result.points == joined(places[depth], @parts(depth, children))

  spec parts = @parts(depth, children)
  var count = 0, first: Point? = none
  for class, child in children {
    invariant count == joined(places[depth], parts[..class]).size
    invariant count <= class * most_points(depth + 1)

    part = @region_at(depth + 1, child)
    proof first_of_one_more(depth, @class_count, parts[..class + 1], first, part.first)
    count += part.count
    first = earlier_of(first, part.first.map(point => with_class(point, places[depth], u8(class))))
  }

  proof joined_are_fillings(depth, @class_count, parts)
  Region {
    node: @layers[depth].size,
    count,
    first,
    points: proof_only(joined(places[depth], parts)),
  }
}

fn Diagram.region_at(self, depth: Depth, node: Node) -> Region {
  proved require node < @size_at(depth)
  claim result.node == node and result.points == @points_at(depth, node)
  claim is_within(result.points, @class_count, depth)

  if depth < 9 { return @layers[depth].value_at(node) }
  if node == nothing { return empty_region() }
  Region { node, count: 1, first: [0; 9], points: proof_only([[0; 9]]) }
}

// The claims above are written in terms of these definitions.

// Whether the region came from this diagram.
pub spec fn Diagram.holds(self, region: Region) -> Bool {
  opaque

  region.node < @size_at(0) and @points_at(0, region.node) == region.points
}

// Whether it still holds each region that it did.
pub spec fn Diagram.keeps(self, before: Diagram) -> Bool {
  @class_count == before.class_count and every region: Region {
    if before.holds(region) { @holds(region) }
  }
}

// Whether it has only gained nodes since then.
spec fn Diagram.extends(self, before: Diagram) -> Bool {
  @class_count == before.class_count and every depth in 0..=9 {
    before.size_at(depth) <= @size_at(depth) and every node in 0..before.size_at(depth) {
      @points_at(depth, node) == before.points_at(depth, node)
    }
  }
}

spec fn Diagram.size_at(self, depth: Depth) -> Int {
  if depth == 9 { 2 } else { @layers[depth].size }
}

spec fn Diagram.points_at(self, depth: Depth, node: Int) -> [Point] {
  if depth == 9 {
    return if node == found { [[0; 9]] } else { [] }
  }

  if 0 <= node < @layers[depth].size { @layers[depth].value_at(node).points } else { [] }
}

spec fn Diagram.parts(self, depth: Place, children: [Node]) -> [List<Point>] {
  children.map(child => @points_at(depth + 1, child))
}

spec fn Diagram.are_children(self, depth: Place, children: [Node]) -> Bool {
  children.size == @class_count and every child in children { child < @size_at(depth + 1) }
}

spec fn Diagram.is_sound(self, depth: Place, node: Int) -> Bool {
  require 0 <= node < @layers[depth].size

  children = @layers[depth].entry_list()[node].key
  region = @layers[depth].value_at(node)
  @are_children(depth, children)
    and region.node == node
    and region.points == joined(places[depth], @parts(depth, children))
    and is_within(region.points, @class_count, depth)
}

spec fn most_points(depth: Depth) -> Int { 1 << (6 * (9 - depth)) }

spec fn is_within(points: [Point], class_count: Int, depth: Depth) -> Bool {
  points.size <= most_points(depth)
    and every point in points { is_filling(point, class_count, depth) }
}

spec fn Diagram.are_halves(self, halves: Halves, depth: Depth, node: Node, cube: Cube) -> Bool {
  max(node, max(halves.inside, halves.outside)) < @size_at(depth)
    and @points_at(depth, halves.inside) == side_of(depth, cube, true, @points_at(depth, node))
    and @points_at(depth, halves.outside) == side_of(depth, cube, false, @points_at(depth, node))
}

spec fn Diagram.has_split(self, known: [Map<Node, Halves>; 9], cube: Cube) -> Bool {
  every depth in 0..9 {
    every node, halves in known[depth] { @are_halves(halves, depth, node, cube) }
  }
}
