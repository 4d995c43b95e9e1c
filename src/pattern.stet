// Three-by-three patterns, whose places require, forbid or ignore classes of cell.

import ./orientation { Orientation, Place, place_at, square_of, steps_to }

// What a pattern asks of the cell at one of its places.
pub type Want<Class: Owned + Key + Copy> = anything | one_of(List<Class>) | none_of(List<Class>)

pub fn Want.accepts(self, class: Class) -> Bool {
  claim result == not @is_broken_by(class)

  match self {
    :anything => true
    :one_of(classes) => classes.has(class)
    :none_of(classes) => not classes.has(class)
  }
}

// Returns the classes that are named, whether they're required or forbidden.
internal fn Want.named(self) -> [Class] {
  claim every class: Class { result.has(class) == (@accepts(class) != @accepts_unnamed()) }

  match self {
    :anything => []
    :one_of(classes) | :none_of(classes) => classes[..]
  }
}

internal fn Want.accepts_unnamed(self) -> Bool {
  claim result == (self is :anything or self is :none_of(_))

  self is not :one_of(_)
}

// Compares what two wants mean, so the order of their classes and any repeats don't matter.
fn Want.is_same_as(self, other: Want<Class>) -> Bool {
  claim result == @is_like(other)

  @accepts_unnamed() == other.accepts_unnamed() and Set.of(@named()) == Set.of(other.named())
}

// The classes of a cell and its eight neighbors, in reading order. The cell itself is at index 4.
pub type Neighborhood<Class: Owned + Key + Copy> = [Class; 9]

// Returns each neighborhood that has only these classes, once, in dictionary order.
pub fn all_neighborhoods<Class: Owned + Key + Copy>(
  a: Class,
  b: Class,
) -> List<Neighborhood<Class>> {
  claim every around in result { has_only(around, a, b) }
  claim every around: Neighborhood<Class> {
    if has_only(around, a, b) { result.has(around) }
  }

  claim every j in 0..result.size {
    every i in 0..j { result[i] != result[j] }
  }

  var all: List<Neighborhood<Class>> = [square_of(_ => copy a)]
  if a == b { return all }

  // Each pass lets one more place vary, which doubles the list.
  for place in reverse 0..9 {
    invariant every around in all {
      has_only(around, a, b) and every p in 0..place { around[p] == a }
    }

    invariant every around: Neighborhood<Class> {
      if has_only(around, a, b) and (every p in 0..place { around[p] == a }) { all.has(around) }
    }

    prove every around: Neighborhood<Class> {
      if has_only(around, a, b) and (every p in 0..place { around[p] == a }) {
        all.has(with_class(around, place, a))
          and with_class(with_class(around, place, a), place, around[place]) == around
      }
    }

    all.append(all.map(around => with_class(around, place, b)))
  }

  all
}

fn with_class<Class: Owned + Key + Copy>(
  around: Neighborhood<Class>,
  place: Place,
  class: Class,
) -> Neighborhood<Class> {
  square_of(other => if other == place { copy class } else { copy around[other] })
}

pub spec fn has_only<Class: Owned + Key + Copy>(
  around: Neighborhood<Class>,
  a: Class,
  b: Class,
) -> Bool {
  every place in 0..9 { around[place] == a or around[place] == b }
}

pub spec fn is_among<Class: Owned + Key + Copy>(
  around: Neighborhood<Class>,
  classes: [Class],
) -> Bool {
  every place in 0..9 { classes.has(around[place]) }
}

// The wants are in reading order, as a Neighborhood is.
pub data Pattern<Class: Owned + Key + Copy> { wants: [Want<Class>; 9] }

pub fn Pattern.fits(self, neighborhood: Neighborhood<Class>) -> Bool {
  claim result == every place in 0..9 { not @wants[place].is_broken_by(neighborhood[place]) }

  every place in 0..9 { @wants[place].accepts(neighborhood[place]) }
}

// Returns the pattern as it is after it's been mirrored and turned.
pub fn Pattern.oriented(self, orientation: Orientation) -> Pattern<Class> {
  claim every place in 0..9 {
    (dx, dy) = orientation.move(steps_to(place).0, steps_to(place).1)
    result.wants[place_at(dx, dy)] == @wants[place]
  }

  Pattern { wants: square_of(place => @wants[orientation.source_of(place)]) }
}

internal fn Pattern.is_same_as(self, other: Pattern<Class>) -> Bool {
  claim result == @is_like(other)

  every place in 0..9 { @wants[place].is_same_as(other.wants[place]) }
}

pub type PatternError = not_three_by_three | unknown_symbol(Char)

PatternError is Shown {
  fn text(self) -> Text {
    match self {
      :not_three_by_three => "a pattern needs three rows of three symbols"
      :unknown_symbol(symbol) => "the legend doesn't have the symbol '{symbol}'"
    }
  }
}

// What each symbol in a pattern's picture stands for.
pub type Legend<Class: Owned + Key + Copy> = Map<Char, Want<Class>>

// Reads a picture such as "?#? .## ?.?", whose three rows are separated by spaces or line breaks.
pub fn Pattern.parse(picture: Str, legend: Legend<Class>) -> Pattern<Class> fails PatternError {
  spec drawn = picture.words().list().map(row => row.char_list())
  spec is_square = drawn.size == 3 and drawn.all(row => row.size == 3)
  claim (fails :not_three_by_three) == not is_square
  claim succeeds == (is_square and drawn.all(row => row.all(symbol => legend.has(symbol))))
  claim if fails :unknown_symbol(symbol) {
    not legend.has(symbol) and drawn.any(row => row.has(symbol))
  }

  claim if succeeds {
    every y, row in drawn {
      every x, symbol in row { legend.get(symbol) == result.wants[y * 3 + x] }
    }
  }

  rows = picture.words().map(row => row.char_list())
  if rows.size != 3 or rows.any(row => row.size != 3) { fail :not_three_by_three }

  wants = square_of(place => {
    symbol = rows[place / 3][place % 3]
    legend.get(symbol) else fail PatternError.unknown_symbol(symbol)
  })

  Pattern { wants }
}

// The claims above are written in terms of these definitions.

// Whether the class isn't among those that are required, or is among those that are forbidden.
pub spec fn Want.is_broken_by(self, class: Class) -> Bool {
  (self is :one_of(required) and required.all(named => named != class))
    or (self is :none_of(forbidden) and forbidden.any(named => named == class))
}

// Whether two patterns require or forbid the same classes at each place.
pub spec fn Pattern.is_like(self, other: Pattern<Class>) -> Bool {
  // So leaving out a pattern that's like another never loses a match.
  claim every around: Neighborhood<Class> {
    if result { @fits(around) == other.fits(around) }
  }

  every place in 0..9 { @wants[place].is_like(other.wants[place]) }
}

spec fn Want.is_like(self, other: Want<Class>) -> Bool {
  (self is :one_of(_)) == (other is :one_of(_))
    and every class: Class { @is_broken_by(class) == other.is_broken_by(class) }
}
