// A slow, plain version of the package, written from the spec. It uses the package's data types,
// but calls none of its code.

import unicode
import ./check/cube { Cube }
import ./check/point { Point }
import ./check/report { IdleRule, Tie }
import ./grid { Edge, Edges, GridError }
import ./orientation { Orientation, Symmetry }
import ./pattern { Want }
import ./rules { Pick, Rule }

// Returns the mirrorings and turns that a symmetry allows, with the preferred ones first.
fn moves(symmetry: Symmetry) -> List<(Bool, Int)> {
  match symmetry {
    :fixed => [(false, 0)]
    :half_turn => [(false, 0), (false, 2)]
    :turn => [(false, 0), (false, 1), (false, 2), (false, 3)]
    :mirror_left_right => [(false, 0), (true, 0)]
    :mirror_top_bottom => [(false, 0), (true, 2)]
    :mirror_both => [(false, 0), (true, 0), (true, 2), (false, 2)]
    :turn_and_mirror => moves(:turn) + [(true, 0), (true, 1), (true, 2), (true, 3)]
  }
}

// Returns the index that each place's want has in the pattern as it was written.
fn arranged(is_mirrored: Bool, turns: Int) -> [Int; 9] {
  var s = if is_mirrored { [2, 1, 0, 5, 4, 3, 8, 7, 6] } else { [0, 1, 2, 3, 4, 5, 6, 7, 8] }
  for _ in 0..turns { s = [s[6], s[3], s[0], s[7], s[4], s[1], s[8], s[5], s[2]] }
  s
}

fn is_met(want: Want<Char>, class: Char) -> Bool {
  match want {
    :anything => true
    :one_of(classes) => classes.any(named => named == class)
    :none_of(classes) => classes.all(named => named != class)
  }
}

// Returns the places whose wants aren't met.
pub fn misfits(wants: [Want<Char>], around: [Char]) -> List<Int> {
  List.filled_by(9, place => place).filter(place => not is_met(wants[place], around[place]))
}

pub fn pick(rules: [Rule<Char, Int>], around: [Char]) -> Pick<Int>? {
  var best: Pick<Int>? = none, best_priority = 0
  for rule in rules {
    for (is_mirrored, turns) in moves(rule.symmetry) {
      order = arranged(is_mirrored, turns)
      fits = every place in 0..9 { is_met(rule.pattern.wants[order[place]], around[place]) }
      if fits and (best is none or rule.priority > best_priority) {
        best = Pick { outcome: rule.outcome, orientation: Orientation { is_mirrored, turns } }
        best_priority = rule.priority
      }
    }
  }

  best
}

// Whether it's a control, a line or paragraph separator, or default ignorable.
pub fn is_unseen(c: Char) -> Bool {
  unicode.category(c) is :control | :line_separator | :paragraph_separator
    or unicode.is_default_ignorable(c)
}

// Returns the characters that a person sees in each row of a picture, or why it's refused.
pub fn picture_rows(picture: Str) -> List<List<Text>> fails GridError {
  var rows = List<List<Text>>(), row = List<Text>()
  for seen in unicode.graphemes(picture.trim_prefix("\u{feff}")) {
    if seen == "\n" or seen == "\r\n" {
      rows.push(replace(edit row, []))
    } else if seen.char_count() > 1 {
      fail :compound_character(row.size, rows.size)
    } else if seen.char_list() is [c] and is_unseen(c) {
      fail :invisible_character(row.size, rows.size, c)
    } else {
      row.push(seen)
    }
  }

  if not row.is_empty() { rows.push(row) }
  for y, other in rows {
    if other.size != rows[0].size { fail :uneven_row(y) }
  }

  rows
}

// Adds an item at each end of a row, or a row at each end of a grid.
fn padded<T: Owned + Copy>(items: [T], edge: Edge<Char>, filled: fn(Char) -> T) -> List<T> {
  (first, last) = (items[0], items[items.size - 1])
  (before, after) = match edge {
    :fill(class) => (filled(class), filled(class))
    :extend => (copy first, copy last)
    :wrap => (copy last, copy first)
  }

  var all = copy items
  all.insert(0, before)
  all.push(after)
  all
}

// Returns each cell's neighborhood, in reading order, by first drawing a border around the grid.
pub fn neighborhoods(cells: [Char], width: Int, edges: Edges<Char>) -> List<List<Char>> {
  if cells.is_empty() { return [] }
  wide = cells.chunks(width).map(row => padded(row, edges.left_right, class => class))
  rows = padded(wide, edges.top_bottom, class => List.filled(width + 2, class))
  List.filled_by(cells.size, index => {
    (x, y) = (index % width, index / width)
    rows[y..y + 3].flat_map(row => copy row[x..x + 3])
  })
}

pub fn picks(
  rules: [Rule<Char, Int>],
  cells: [Char],
  width: Int,
  edges: Edges<Char>,
) -> List<Pick<Int>?> {
  neighborhoods(cells, width, edges).map(around => pick(rules, around))
}

// Returns the cells and the edges after one class is replaced with another.
pub fn replaced(
  cells: [Char],
  edges: Edges<Char>,
  old_class: Char,
  new_class: Char,
) -> (List<Char>, Edges<Char>) {
  var after = edges
  if edges.left_right == :fill(old_class) { after.left_right = :fill(new_class) }
  if edges.top_bottom == :fill(old_class) { after.top_bottom = :fill(new_class) }
  (cells.map(class => if class == old_class { new_class } else { class }), after)
}

pub fn different(listed: [Char]) -> List<Char> {
  var classes = List<Char>()
  for class in listed { classes.push_unique(class) }
  classes
}

// Returns each neighborhood of these classes once, in dictionary order.
pub fn made_of(listed: [Char]) -> List<List<Char>> {
  classes = different(listed)
  var all: List<List<Char>> = [[]]
  for _ in 0..9 {
    all = all.flat_map(start => classes.map(class => start + [class]))
  }

  all
}

pub fn unhandled(rules: [Rule<Char, Int>], a: Char, b: Char) -> List<List<Char>> {
  made_of([a, b]).filter(around => pick(rules, around) is none)
}

// What becomes of one neighborhood: what each rule would give it alone, and which rule wins.
pub data Contest { around: List<Char>, alone: List<Pick<Int>?>, winner: Int? }

pub fn contests(rules: [Rule<Char, Int>], classes: [Char]) -> List<Contest> {
  made_of(classes).map(around => {
    alone = List.filled_by(rules.size, index => pick(rules[index..index + 1], around))
    var winner: Int? = none
    for index, rule in rules {
      is_beaten = winner is some(best) and rules[best].priority >= rule.priority
      if alone[index] is not none and not is_beaten { winner = index }
    }

    Contest { around, alone, winner }
  })
}

pub fn wins(rules: [Rule<Char, Int>], all: [Contest]) -> List<Int> {
  List.filled_by(rules.size, index => all.count(contest => contest.winner == index))
}

pub fn idle_rules(rules: [Rule<Char, Int>], all: [Contest]) -> List<IdleRule> {
  numbers = List.filled_by(rules.size, index => Size(index))
  numbers.filter(rule => all.all(contest => contest.winner != rule)).map(rule => IdleRule {
    rule,
    hidden_by: numbers.filter(other => {
      all.any(contest => contest.winner == other and contest.alone[rule] is not none)
    }),
  })
}

pub fn ties(rules: [Rule<Char, Int>], all: [Contest]) -> List<Tie<Char>> {
  var found = List<Tie<Char>>()
  for earlier in 0..rules.size {
    for later in earlier + 1..rules.size {
      if rules[earlier].priority != rules[later].priority { continue }
      first = all.first_where(contest => {
        contest.winner == earlier
          and contest.alone[later] is not none
          and contest.alone[later] != contest.alone[earlier]
      }) else continue

      var example = [' '; 9]
      for place, class in first.around { example[place] = class }
      found.push(Tie { earlier, later, example })
    }
  }

  found
}

// Lists the neighborhoods that fit the bounds and none of the holes, in dictionary order.
pub fn points_left(bounds: Cube, holes: [Cube]) -> List<Point> {
  var all: List<Point> = [[0; 9]]
  for place, mask in bounds.masks {
    classes = List.filled_by(64, class => u8(class)).filter(class => (mask >> class) & 1 == 1)
    all = all.flat_map(start => classes.map(class => {
      var point = start
      point[place] = class
      point
    }))
  }

  all.filter(point => holes.all(hole => {
    any place in 0..9 { (hole.masks[place] >> point[place]) & 1 == 0 }
  }))
}
