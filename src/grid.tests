import random
import ./model
import ./samples { neighborhood_of, random_edges, random_grid, random_picture }

fn letters() -> Grid<Char> { parse_grid("abcd\nefgh\nijkl") }

test "a picture is read row by row" {
  grid = parse_grid("é b\r\ncde\n")
  expect (grid.width, grid.height) == (3, 2)
  expect grid.at(0, 0) == 'é' and grid.at(1, 0) == ' ' and grid.at(2, 1) == 'e'
  expect parse_grid("").cells.is_empty()
}

test "cells are given in reading order, or as rows" {
  grid = each(Grid<Int>.new(3, 2, [1, 2, 3, 4, 5, 6]), Grid<Int>.of_rows([[1, 2, 3], [4, 5, 6]]))
  expect (grid.width, grid.height) == (3, 2)
  expect grid.at(2, 0) == 3 and grid.at(0, 1) == 4
}

test "rows with no cells make a grid with none" {
  grid = Grid<Int>.of_rows([[], []])
  expect (grid.width, grid.height) == (0, 2)
}

test "rows of different lengths are refused" {
  expect parse_grid("ab\nab\na") fails :uneven_row(2)
  expect "{GridError.uneven_row(2)}" == "row 2 isn't as long as row 0"
}

test "emoji with variation selectors are refused, and without them are cells" {
  picture = "\u{2b1c}\u{fe0f}\u{2b1b}\u{fe0f}\n\u{2b1b}\u{fe0f}\u{2b1c}\u{fe0f}"
  expect parse_grid(picture) fails :compound_character(0, 0)

  grid = parse_grid("\u{2b1c}\u{2b1b}\n\u{2b1b}\u{2b1c}")
  expect (grid.width, grid.height) == (2, 2)
}

test "a compound character is reported ahead of an earlier row that's uneven" {
  expect parse_grid("abc\nab\nae\u{301}c") fails :compound_character(1, 2)
  expect parse_grid("abc\nab\na\u{e9}c") fails :uneven_row(1)
  expect "{GridError.compound_character(1, 2)}"
    == "the character at column 1 of row 2 has more than one code point"
}

test "a flag is refused, at a column that counts characters and not bytes" {
  expect parse_grid("\u{1f332}\u{1f30a}\u{1f1eb}\u{1f1f7}") fails :compound_character(2, 0)
}

test "a code point that joins nothing is a cell, even if it's an accent or half a flag" {
  expect parse_grid("\u{301}a\n\u{1f1eb}b").cells == ['\u{301}', 'a', '\u{1f1eb}', 'b']
}

test "a direction mark, a lone CR or a line separator is refused" {
  expect parse_grid("\u{200e}ab\n\u{200e}cd") fails :invisible_character(0, 0, '\u{200e}')
  expect parse_grid("ab\rcd\r") fails :invisible_character(2, 0, '\r')
  expect parse_grid("ab\r\r\ncd\r\r\n") fails :invisible_character(2, 0, '\r')
  expect parse_grid("ab\ncd\r") fails :invisible_character(2, 1, '\r')
  expect parse_grid("ab\u{2028}cd") fails :invisible_character(2, 0, '\u{2028}')
}

test "an invisible character is reported ahead of an earlier row that's uneven" {
  expect parse_grid("ab\nc\nde\u{200b}") fails :invisible_character(2, 2, '\u{200b}')
  expect "{GridError.invisible_character(2, 0, '\r')}"
    == "the character at column 2 of row 0 is invisible (U+000D)"
}

test "of an invisible character and a compound one, the first is reported" {
  expect parse_grid("a\te\u{301}") fails :invisible_character(1, 0, '\t')
  expect parse_grid("e\u{301}\ta") fails :compound_character(0, 0)
  expect parse_grid("\u{2b1c}\u{fe0f}") fails :compound_character(0, 0)
}

test "a byte order mark is dropped at the very start, and refused anywhere else" {
  grid = parse_grid("\u{feff}ab\r\ncd\r\n")
  expect (grid.width, grid.height) == (2, 2) and grid.cells == "abcd".char_list()
  expect parse_grid("\u{feff}\u{feff}a") fails :invisible_character(0, 0, '\u{feff}')
  expect parse_grid("a\n\u{feff}b") fails :invisible_character(0, 1, '\u{feff}')
}

test "spaces are cells, including no-break and wide ones" {
  grid = parse_grid("a b\nc\u{a0}\u{3000}")
  expect (grid.width, grid.height) == (3, 2)
}

test "CR LF is a line break, and not a compound character" {
  grid = parse_grid("ab\r\ncd\r\n")
  expect (grid.width, grid.height) == (2, 2) and grid.cells == "abcd".char_list()
}

test "each character that's seen is one cell, or the model's refusal is given" (seed: u64) {
  var rng = random.new(seed)
  picture = random_picture(edit rng)
  rows = model.picture_rows(picture) catch refusal {
    expect parse_grid(picture) fails (refusal)
    return
  }

  grid = parse_grid(picture)
  expect (grid.width, grid.height) == (rows.first()?.size else 0, rows.size)
  expect grid.cells.map(cell => "{cell}") == rows.flat_map(row => row)
}

test "a size that doesn't match the cells is refused" {
  (width, height) = each((2, 3), (-2, -2), (0, 4), (1 << 40, 1 << 40), (Int.max_value(), 1))
  expect Grid<Int>.new(width, height, [1, 2, 3, 4]) fails :wrong_cell_count
}

test "a side has to be from 0 to 2^56, even if the other is 0" {
  expect Grid<Int>.new(1 << 56, 0, []).width == 1 << 56
  expect Grid<Int>.new((1 << 56) + 1, 0, []) fails :wrong_cell_count
  expect Grid<Int>.new(0, -1, []) fails :wrong_cell_count
}

test "a wrong size and a stray position are explained" {
  expect "{GridError.wrong_cell_count}" == "the number of cells isn't the width times the height"
  expect "{GridError.outside(3, -1)}" == "(3, -1) is outside the grid"
}

test "a filled grid with more cells than a list can hold is refused" {
  (width, height) = each((1 << 40, 1 << 40), (1 << 24, (1 << 24) + 1), (Size.largest(), 1))
  expect Grid<Int>.filled(width, height, 0) fails :too_many_cells
  expect "{GridError.too_many_cells}" == "the width times the height is more than a list can hold"
}

test "a filled grid with no cells may have a side of any length" {
  expect Grid<Int>.filled(0, Size.largest(), 0).height == Size.largest()
}

test "a cell can be set, and a grid converted" {
  var grid = Grid<Int>.filled(3, 2, 0)
  grid.set(1, 1, 5)
  expect grid.map(n => n > 0).cells == [false, false, false, false, true, false]
  expect grid.has(2, 1) and not grid.has(3, 1) and not grid.has(2, 2) and not grid.has(-1, 0)
}

test "the edges don't matter to an inner cell" {
  edges = Edges<Char>.all(each(Edge<Char>.fill('.'), Edge<Char>.extend, Edge<Char>.wrap))
  expect letters().neighborhood(2, 1, edges) == neighborhood_of("bcd fgh jkl")
}

test "each policy says what's past a corner" {
  expect letters().neighborhood(0, 0, Edges.all(:fill('.'))) == neighborhood_of("... .ab .ef")
  expect letters().neighborhood(0, 0, Edges.all(:extend)) == neighborhood_of("aab aab eef")
  expect letters().neighborhood(0, 0, Edges.all(:wrap)) == neighborhood_of("lij dab hef")
  expect letters().neighborhood(3, 2, Edges.all(:wrap)) == neighborhood_of("ghe kli cda")
}

test "the two axes can have different policies" {
  tube = Edges<Char> { left_right: :wrap, top_bottom: :fill('.') }
  expect letters().neighborhood(3, 0, tube) == neighborhood_of("... cda ghe")
  framed = Edges<Char> { left_right: :fill('|'), top_bottom: :fill('-') }
  expect letters().neighborhood(0, 2, framed) == neighborhood_of("|ef |ij ---")
}

test "a lone cell that wraps is its own neighbor" {
  expect parse_grid("a").neighborhood(0, 0, Edges.all(:wrap)) == neighborhood_of("aaa aaa aaa")
}

test "neighborhoods are the model's" (seed: u64) {
  var rng = random.new(seed)
  (grid, edges) = (random_grid(edit rng), random_edges(edit rng))
  for index, expected in model.neighborhoods(grid.cells, grid.width, edges) {
    expect grid.neighborhood(index % grid.width, index / grid.width, edges)[..] == expected
  }
}
