// Sets of neighborhoods that are too large to list, kept as a decision diagram. A node asks for the
// class at one place, and has a child for each answer. Equal nodes are stored once, so the work
// depends on how intricate a set is, and not on how many neighborhoods it has.

import ./cube { ClassCount, Cube }
import ./orientation { Place }

// The order in which the places are asked for. Rules mostly go by the center, and then by the
// sides, so asking for those first leaves the least to remember.
pub const places: [Place; 9] = [4, 1, 3, 5, 7, 0, 2, 6, 8]

// How many places have been asked for.
type Depth = Int where 0 <= it <= 9

// A set of neighborhoods, given as the position of a node in its layer. Callers only see the top
// layer's.
pub type Region = Size

// Every layer begins with its empty set.
pub const nothing: Region = 0

// The last layer has nothing left to ask, so this is its only other node.
const found: Region = 1

// Maps each node's children to the number of ways to fill in the places that are left.
type Layer = Map<List<Region>, Int>

pub type Diagram { class_count: ClassCount, layers: [Layer; 9] }

// A region's neighborhoods that fit a cube, and those that don't.
pub data Parts { inside: Region, outside: Region }

pub fn Diagram.new(class_count: ClassCount) -> Diagram {
  Diagram { class_count, layers: [Map.of_pairs([(List.filled(class_count, nothing), 0)]); 9] }
}

// Returns the region that has every neighborhood.
pub fn Diagram.everything(edit self) -> Region {
  var region = found
  for depth in reverse 0..9 { region = @node_of(depth, List.filled(@class_count, region)) }
  region
}

// Returns how many neighborhoods a region has.
pub fn Diagram.count(self, region: Region) -> Int { @count_at(0, region) }

fn Diagram.count_at(self, depth: Depth, node: Region) -> Int {
  if depth == 9 { Int(node == found) } else { @layers[depth].value_at(node) }
}

pub fn Diagram.split(edit self, region: Region, cube: Cube) -> Parts {
  var known = [Map<Region, Parts>(); 9]
  @split_at(0, region, cube, edit known)
}

// Many paths lead to each node, so `known` keeps the parts of those that have been split.
fn Diagram.split_at(
  edit self,
  depth: Depth,
  node: Region,
  cube: Cube,
  edit known: [Map<Region, Parts>; 9],
) -> Parts {
  decreases 9 - depth

  if depth == 9 or node == nothing { return Parts { inside: node, outside: nothing } }
  if known[depth].get(node) is some(parts) { return parts }

  var inside = List.filled(@class_count, nothing), outside = copy @layers[depth].key_at(node)
  for class in 0..@class_count {
    if not cube.takes(places[depth], class) { continue }
    below = @split_at(depth + 1, outside[class], cube, edit known)
    inside[class] = below.inside
    outside[class] = below.outside
  }

  parts = Parts { inside: @node_of(depth, inside), outside: @node_of(depth, outside) }
  known[depth][node] = parts
  parts
}

// Returns the node that has these children, and adds it if it's new.
fn Diagram.node_of(edit self, depth: Place, children: [Region]) -> Region {
  count = children.sum(child => @count_at(depth + 1, child))
  @layers[depth].position_or_insert(children, count)
}
