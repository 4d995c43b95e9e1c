// A rectangle of cells, and the policies for what lies past its edges.

import ./characters { compound_column, is_invisible, is_plain }
import ./orientation { Step, square_of, steps_to }
import ./pattern { Neighborhood }

// The cells are in reading order. (0, 0) is the top left one.
pub type Grid<Class: Owned + Key + Copy> {
  pub readonly width: Size,
  pub readonly height: Size,
  pub readonly cells: List<Class>,
} where cells.size == width * height

pub type GridError =
  | wrong_cell_count
  | uneven_row(Int)
  | outside(Int, Int)
  | too_many_cells
  | compound_character(Int, Int)
  | invisible_character(Int, Int, Char)

GridError is Shown {
  fn text(self) -> Text {
    match self {
      :wrong_cell_count => "the number of cells isn't the width times the height"
      :uneven_row(y) => "row {y} isn't as long as row 0"
      :outside(x, y) => "({x}, {y}) is outside the grid"
      :too_many_cells => "the width times the height is more than a list can hold"
      :compound_character(x, y) =>
        "the character at column {x} of row {y} has more than one code point"
      :invisible_character(x, y, c) =>
        "the character at column {x} of row {y} is invisible (U+{Int(c).hex(4).upper_ascii()})"
    }
  }
}

pub fn Grid.new(width: Int, height: Int, take cells: List<Class>) -> Grid<Class> fails GridError {
  claim if 0 <= width <= Size.largest()
      and 0 <= height <= Size.largest()
      and width * height == (old cells).size {
    succeeds and result.width == width and result.height == height and result.cells == old cells
  } else {
    fails :wrong_cell_count
  }

  columns = Size.of(width) else fail :wrong_cell_count
  rows = Size.of(height) else fail :wrong_cell_count
  if columns.checked_mul(rows) != cells.size { fail :wrong_cell_count }
  Grid { width: columns, height: rows, cells }
}

pub fn Grid.filled(width: Size, height: Size, class: Class) -> Grid<Class> fails GridError {
  claim if width * height <= Size.max_items() { succeeds } else { fails :too_many_cells }
  claim if succeeds { result.width == width and result.height == height }
  claim if succeeds {
    every cell in result.cells { cell == class }
  }

  count = width.checked_mul(height) else fail :too_many_cells
  if count > Size.max_items() { fail :too_many_cells }
  Grid { width, height, cells: List.filled(count, class) }
}

pub fn Grid.of_rows(rows: [List<Class>]) -> Grid<Class> fails GridError {
  claim if rows.find_where(row => row.size != rows[0].size) is some(y) {
    fails :uneven_row(y)
  } else {
    succeeds and result.has_rows(rows)
  }

  width = rows.first()?.size else 0
  if rows.find_where(row => row.size != width) is some(y) { fail :uneven_row(y) }
  Grid.new(width, rows.size, rows.flat_map(row => row))
}

pub fn parse_grid(picture: Str) -> Grid<Char> fails GridError {
  spec drawn = picture.lines()
  spec cells = drawn.map(line => line.char_list())
  claim every y, line in drawn {
    if are_readable(drawn[..y]) and refusal_of(line, cells[y], y) is some(refusal) {
      fails (refusal)
    }
  }

  claim if are_readable(drawn) {
    if cells.find_where(row => row.size != cells[0].size) is some(y) {
      fails :uneven_row(y)
    } else {
      succeeds and result.has_rows(cells)
    }
  }

  claim if fails :compound_character(_, y) { not drawn[y].is_ascii() }
  claim if fails :invisible_character(x, y, c) {
    cells[y].find_where(is_invisible) == x and cells[y][x] == c
  }

  lines = picture.lines()
  rows = lines.map(line => line.char_list())
  for y, line in lines {
    if refusal_of(line, rows[y], y) is some(refusal) { fail refusal }
  }

  Grid.of_rows(rows)
}

// Returns the error for the first character of row y that can't be a cell.
fn refusal_of(line: Str, code_points: [Char], y: Int) -> GridError? {
  if is_plain(line, code_points) { return none }

  // An invisible code point that's part of a compound character is never before its column.
  compound = compound_column(line)
  if code_points.find_where(is_invisible) is some(x) and x < (compound else code_points.size) {
    return :invisible_character(x, y, code_points[x])
  }

  :compound_character(try compound, y)
}

// Returns a grid of the same shape, as when tiles or characters are sorted into classes.
pub fn Grid.map<Class: Owned + Key + Copy, Other: Owned + Key + Copy, E>(
  self,
  convert: fn(Class) -> Other fails E,
) -> Grid<Other> fails E {
  claim if succeeds { result.width == @width and result.height == @height }
  claim if succeeds {
    every index, class in @cells { result.cells[index] == convert(class) }
  }

  Grid { width: @width, height: @height, cells: @cells.map(convert) }
}

pub fn Grid.has(self, x: Int, y: Int) -> Bool {
  claim result == not (x < 0 or y < 0 or x >= @width or y >= @height)

  0 <= x < @width and 0 <= y < @height
}

internal fn Grid.index_of(self, x: Int, y: Int) -> Size {
  require @has(x, y)
  claim result < @cells.size and result % @width == x and result / @width == y

  y * @width + x
}

internal fn Grid.position_of(self, index: Size) -> (Size, Size) {
  require index < @cells.size
  claim @has(result.0, result.1) and @index_of(result.0, result.1) == index

  (index % @width, index / @width)
}

pub fn Grid.at(self, x: Int, y: Int) -> read Class {
  require @has(x, y)
  claim result == @cells[y * @width + x]

  @cells[@index_of(x, y)]
}

pub fn Grid.set(edit self, x: Int, y: Int, take class: Class) {
  require @has(x, y)
  claim @width == old @width and @height == old @height
  claim @cells == (old @cells).with_item_at(y * @width + x, old class)

  @cells[@index_of(x, y)] = class
}

internal fn Grid.indexes_of(self, class: Class) -> List<Size> {
  claim every index in result { index < @cells.size and @cells[index] == class }
  claim every index, cell in @cells { cell != class or result.has(index) }

  var found = List<Size>()
  for index, cell in @cells {
    if cell == class { found.push(index) }
  }

  found
}

// What a pattern sees past an edge: cells of one class, copies of the nearest cell, or the cells
// at the opposite edge.
pub type Edge<Class: Owned + Key + Copy> = fill(Class) | extend | wrap

// What's found a step away along one axis: a row or column of the grid, or the edge's filling.
internal type Reached<Class: Owned + Key + Copy> = line(Size) | filling(Class)

internal fn Edge.reach(self, at: Int, step: Step, size: Size) -> Reached<Class> {
  require 0 <= at < size

  if 0 <= at + step < size { return :line(at + step) }
  match self {
    :fill(class) => :filling(class)
    :extend => :line(at)
    :wrap => :line(if step < 0 { size - 1 } else { 0 })
  }
}

// If both are filled, the four places past the corners are filled as the top and bottom are.
pub data Edges<Class: Owned + Key + Copy> { left_right: Edge<Class>, top_bottom: Edge<Class> }

pub fn Edges.all(edge: Edge<Class>) -> Edges<Class> {
  claim result.left_right == edge and result.top_bottom == edge

  Edges { left_right: edge, top_bottom: edge }
}

internal fn Edges.map<Class: Owned + Key + Copy, Other: Owned + Key + Copy>(
  self,
  convert: fn(Class) -> Other,
) -> Edges<Other> {
  Edges { left_right: @left_right.map(convert), top_bottom: @top_bottom.map(convert) }
}

fn Edge.map<Class: Owned + Key + Copy, Other: Owned + Key + Copy>(
  self,
  convert: fn(Class) -> Other,
) -> Edge<Other> {
  match self {
    :fill(class) => :fill(convert(class))
    :extend => :extend
    :wrap => :wrap
  }
}

pub fn Grid.neighborhood(self, x: Int, y: Int, edges: Edges<Class>) -> Neighborhood<Class> {
  require @has(x, y)
  claim every place in 0..9 {
    result[place] == @class_seen_at(x + place % 3 - 1, y + place / 3 - 1, edges)
  }

  square_of(place => {
    (dx, dy) = steps_to(place)
    match (edges.left_right.reach(x, dx, @width), edges.top_bottom.reach(y, dy, @height)) {
      (:line(column), :line(row)) => copy @at(column, row)
      (_, :filling(class)) | (:filling(class), _) => class
    }
  })
}

internal fn Grid.neighborhood_at(self, index: Size, edges: Edges<Class>) -> Neighborhood<Class> {
  require index < @cells.size

  (x, y) = @position_of(index)
  @neighborhood(x, y, edges)
}

spec fn are_readable(lines: [Str]) -> Bool {
  every y, line in lines { refusal_of(line, line.char_list(), y) is none }
}

// Whether the grid has just these rows, with the first at the top and each read from the left.
pub spec fn Grid.has_rows(self, rows: [List<Class>]) -> Bool {
  @height == rows.size and (rows.size > 0 or @width == 0) and every y, row in rows {
    row.size == @width and every x, class in row { @at(x, y) == class }
  }
}

// What the policies put at any position, inside the grid or past its edges.
pub spec fn Grid.class_seen_at(self, x: Int, y: Int, edges: Edges<Class>) -> Class {
  require @width > 0 and @height > 0

  if edges.top_bottom is :fill(class) and not (0 <= y < @height) { return class }
  if edges.left_right is :fill(class) and not (0 <= x < @width) { return class }
  @at(edges.left_right.brought_inside(x, @width), edges.top_bottom.brought_inside(y, @height))
}

spec fn Edge.brought_inside(self, at: Int, size: Int) -> Int {
  require size > 0

  if self is :wrap { at.floor_mod(size) } else { max(0, min(at, size - 1)) }
}

// Whether two rows, or two columns, are the same or next to each other.
internal spec fn Edge.are_near(self, a: Int, b: Int, size: Int) -> Bool {
  -1 <= a - b <= 1 or self is :wrap and (a - b == size - 1 or b - a == size - 1)
}
