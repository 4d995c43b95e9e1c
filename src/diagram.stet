// Sets of neighborhoods that are too large to list, kept as a decision diagram. A node asks for the
// class at one place, and has a child for each answer. Equal nodes are stored once, so the work
// depends on how intricate a set is, and not on how many neighborhoods it has.

import ./cube { ClassCount, Cube, Point, earlier_of }
import ./orientation { Place }

// The order in which the places are asked for. Rules mostly go by the center, and then by the
// sides, so asking for those first leaves the least to remember.
pub const places: [Place; 9] = [4, 1, 3, 5, 7, 0, 2, 6, 8]

// How many places have been asked for.
type Depth = Int where 0 <= it <= 9

// A set of neighborhoods, given as the position of a node in its layer. Callers only see the top
// layer's.
pub type Region = Size

// Every layer begins with its empty set.
pub const nothing: Region = 0

// The last layer has nothing left to ask, so this is its only other node.
const found: Region = 1

// How many ways a node has to fill in the places that are left, and the first in dictionary order.
// That has class 0 at the places that were already asked for.
data Summary { count: Int, first: Point? }

const empty_summary = Summary { count: 0, first: none }

// Each node is looked up by its children.
type Layer = Map<List<Region>, Summary>

pub type Diagram { pub readonly class_count: ClassCount, layers: [Layer; 9] }

// A region's neighborhoods that fit a cube, and those that don't.
pub data Parts { inside: Region, outside: Region }

pub fn Diagram.new(class_count: ClassCount) -> Diagram {
  layer = Map.of_pairs([(List.filled(class_count, nothing), empty_summary)])
  Diagram { class_count, layers: [layer; 9] }
}

// Returns the region that has every neighborhood.
pub fn Diagram.everything(edit self) -> Region {
  var region = found
  for depth in reverse 0..9 { region = @node_of(depth, List.filled(@class_count, region)) }
  region
}

// Returns how many neighborhoods a region has.
pub fn Diagram.count(self, region: Region) -> Int { @summary(0, region).count }

// Returns a region's first neighborhood in dictionary order, or none if it's empty.
pub fn Diagram.first(self, region: Region) -> Point? { @summary(0, region).first }

fn Diagram.summary(self, depth: Depth, node: Region) -> Summary {
  if depth < 9 { return @layers[depth].value_at(node) }
  if node == found { Summary { count: 1, first: [0; 9] } } else { empty_summary }
}

pub fn Diagram.split(edit self, region: Region, cube: Cube) -> Parts {
  var known = [Map<Region, Parts>(); 9]
  @split_at(0, region, cube, edit known)
}

// Many paths lead to each node, so `known` keeps the parts of those that have been split.
fn Diagram.split_at(
  edit self,
  depth: Depth,
  node: Region,
  cube: Cube,
  edit known: [Map<Region, Parts>; 9],
) -> Parts {
  decreases 9 - depth

  if depth == 9 or node == nothing { return Parts { inside: node, outside: nothing } }
  if known[depth].get(node) is some(parts) { return parts }

  var inside = List.filled(@class_count, nothing), outside = copy @layers[depth].key_at(node)
  for class in 0..@class_count {
    if not cube.takes(places[depth], class) { continue }
    below = @split_at(depth + 1, outside[class], cube, edit known)
    inside[class] = below.inside
    outside[class] = below.outside
  }

  parts = Parts { inside: @node_of(depth, inside), outside: @node_of(depth, outside) }
  known[depth][node] = parts
  parts
}

// Returns the node that has these children, and adds it if it's new.
fn Diagram.node_of(edit self, depth: Place, children: [Region]) -> Region {
  if @layers[depth].position(children) is some(node) { return node }

  var whole = empty_summary
  for class, child in children {
    part = @summary(depth + 1, child)
    var point = part.first else continue
    point[places[depth]] = u8(class)
    whole.first = earlier_of(whole.first, point)
    whole.count += part.count
  }

  @layers[depth].position_or_insert(children, whole)
}
