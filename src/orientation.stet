// The eight ways to turn and mirror a square, and the sets of them that a rule can allow.

// A step from a cell to one of its neighbors, along one axis. x grows to the right, and y downward.
pub type Step = Int where -1 <= it <= 1

// One of the nine places of a three-by-three square, in reading order.
pub type Place = Int where 0 <= it < 9

pub fn place_at(dx: Step, dy: Step) -> Place {
  claim result % 3 == dx + 1 and result / 3 == dy + 1

  (dy + 1) * 3 + dx + 1
}

pub fn steps_to(place: Place) -> (Step, Step) {
  claim place_at(result.0, result.1) == place

  (place % 3 - 1, place / 3 - 1)
}

// Returns what `item_at` gives for each place.
pub inline fn square_of<T, E>(item_at: fn(Place) -> T fails E) -> [T; 9] fails E {
  [
    item_at(0),
    item_at(1),
    item_at(2),
    item_at(3),
    item_at(4),
    item_at(5),
    item_at(6),
    item_at(7),
    item_at(8),
  ]
}

pub type QuarterTurns = Int where 0 <= it <= 3

// What to do to a pattern, or to its tile, so that it fits a cell: first swap its left and right if
// it's mirrored, and then turn it clockwise.
pub data Orientation { is_mirrored: Bool = false, turns: QuarterTurns = 0 }

// Returns where a point ends up, given as its distance right of and below the center.
pub fn Orientation.move(self, dx: Int, dy: Int) -> (Int, Int) {
  require dx > Int.min_value() and dy > Int.min_value()

  // Each turn takes what was above the center to its right, and what was to its right below it.
  spec above = -dy
  spec right = if @is_mirrored { -dx } else { dx }
  claim result.0 == [right, above, -right, -above][@turns]
  claim result.1 == [-above, right, above, -right][@turns]

  x = if @is_mirrored { -dx } else { dx }
  match @turns {
    0 => (x, dy)
    1 => (-dy, x)
    2 => (-x, -dy)
    else => (dy, -x)
  }
}

// Returns the place that ends up at this one.
internal fn Orientation.source_of(self, place: Place) -> Place {
  claim @move(steps_to(result).0, steps_to(result).1) == steps_to(place)

  (dx, dy) = steps_to(place)
  (x, y) = Orientation { turns: (4 - @turns) % 4 }.move(dx, dy)
  place_at(if @is_mirrored { -x } else { x }, y)
}

// The ways that a rule's pattern may be turned or mirrored.
pub type Symmetry =
  | fixed
  | half_turn
  | turn
  | mirror_left_right
  | mirror_top_bottom
  | mirror_both
  | turn_and_mirror

table permits(symmetry: Symmetry, is_mirrored: Bool, turns: QuarterTurns) -> Bool {
  _                  | false | 0      => true
  :half_turn         | false | 2      => true
  :turn              | false | _      => true
  :mirror_left_right | true  | 0      => true
  :mirror_top_bottom | true  | 2      => true
  :mirror_both       | _     | 0 or 2 => true
  :turn_and_mirror   | _     | _      => true
  _                  | _     | _      => false
}

pub fn Symmetry.allows(self, orientation: Orientation) -> Bool {
  // The point (1, 2) is on no axis or diagonal, so each orientation takes it to a different place.
  spec moved = orientation.move(1, 2)
  claim result == match self {
    :fixed => moved == (1, 2)
    :half_turn => moved == (1, 2) or moved == (-1, -2)
    :turn => moved == (1, 2) or moved == (-2, 1) or moved == (-1, -2) or moved == (2, -1)
    :mirror_left_right => moved.0.abs() == 1 and moved.1 == 2
    :mirror_top_bottom => moved.0 == 1 and moved.1.abs() == 2
    :mirror_both => moved.0.abs() == 1 and moved.1.abs() == 2
    :turn_and_mirror => true
  }

  permits(self, orientation.is_mirrored, orientation.turns)
}

// Returns the orientations that are allowed, in order of preference.
pub fn Symmetry.orientations(self) -> List<Orientation> {
  claim every orientation: Orientation { result.has(orientation) == @allows(orientation) }
  claim result.size <= 8
  claim every j in 0..result.size {
    every i in 0..j { @prefers(result[i], result[j]) }
  }

  // A half turn is both mirrors at once, so it comes after each of them.
  if self is :mirror_both {
    return [
      Orientation {},
      Orientation { is_mirrored: true },
      Orientation { is_mirrored: true, turns: 2 },
      Orientation { turns: 2 },
    ]
  }

  all = List.filled_by(8, i => Orientation { is_mirrored: i >= 4, turns: i % 4 })
  all.filter(orientation => @allows(orientation))
}

// Whether `a` comes before `b`. With both mirrors, one that keeps the top at the top is preferred,
// and then one that keeps the left on the left. Otherwise it's one that isn't mirrored, and then
// one with fewer turns.
pub spec fn Symmetry.prefers(self, a: Orientation, b: Orientation) -> Bool {
  if self is :mirror_both {
    (a_x, a_y) = a.move(1, 1)
    (b_x, b_y) = b.move(1, 1)
    return if a_y == b_y { a_x > b_x } else { a_y > b_y }
  }

  if a.is_mirrored == b.is_mirrored { a.turns < b.turns } else { b.is_mirrored }
}
