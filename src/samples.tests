// Helpers that the other tests share. Their classes are Chars, so that pictures can show them.

import random
import ./check/cube { Cube }
import ./grid { Edge, Edges, Grid }
import ./orientation { Symmetry, square_of }
import ./pattern { Legend, Neighborhood, Pattern, Want }
import ./rules { Rule }

pub fn legend() -> Legend<Char> {
  var symbols = Legend<Char>()
  symbols['?'] = :anything
  symbols['#'] = :one_of(['#'])
  symbols['.'] = :one_of(['.'])
  symbols['~'] = :one_of(['~'])
  symbols['*'] = :one_of(['*'])
  symbols['g'] = :one_of(['g'])
  symbols['x'] = :none_of(['#'])
  symbols
}

pub fn pattern_of(picture: Str) -> Pattern<Char> { Pattern.parse(picture, legend()) }

pub fn neighborhood_of(picture: Str) -> Neighborhood<Char> {
  symbols = picture.replace(" ", "").char_list()
  square_of(place => symbols[place])
}

pub fn rule_of(
  picture: Str,
  outcome: Int,
  symmetry: Symmetry = :fixed,
  priority: Int = 0,
) -> Rule<Char, Int> {
  Rule { pattern: pattern_of(picture), outcome, symmetry, priority }
}

// No random rule names the last class.
const classes = ['#', '.', '~', 'z']

pub fn random_class(edit rng: random.Rng) -> Char { classes[rng.below(4)] }

fn random_want(edit rng: random.Rng, strictness: Int) -> Want<Char> {
  if rng.below(9) >= strictness { return :anything }
  named = List.filled_by(rng.below(4), _ => classes[rng.below(3)])
  if rng.below(2) == 0 { :one_of(named) } else { :none_of(named) }
}

// With few outcomes and priorities, rules often share them. The more rules there are, the stricter
// they are, so that late ones win too and some cells get nothing.
pub fn random_rules(edit rng: random.Rng, count: Int) -> List<Rule<Char, Int>> {
  List.filled_by(count, _ => Rule {
    pattern: Pattern { wants: square_of(_ => random_want(edit rng, min(3 + count / 2, 9))) },
    outcome: rng.below(3),
    symmetry: Symmetry.all[rng.below(Symmetry.all.size)],
    priority: rng.below(3) - 1,
  })
}

// Grids with no cells, or only a row or two, are common, since that's where the edges meet.
pub fn random_grid(edit rng: random.Rng) -> Grid<Char> {
  (width, height) = (rng.below(7), rng.below(7))
  Grid.new(width, height, List.filled_by(width * height, _ => random_class(edit rng)))
}

// None of these joins another of them: letters, spaces, a Devanagari consonant, Hangul syllables,
// emoji, and two from past the first two planes.
const plain_chars = "a é\u{a0}\u{3000}\u{915}\u{ac00}\u{ac01}\u{2b1c}\u{1f44d}\u{20000}\u{f0000}"

// Controls, a soft hyphen, a zero-width space, a separator, a Hangul filler and a byte order mark.
const invisible_chars = "\r\t\u{7f}\u{85}\u{ad}\u{200b}\u{2029}\u{3164}\u{feff}"

// One for each way of joining: an accent, a prefix, a spacing mark, a virama, the three kinds of
// jamo, a joiner, a variation selector, half a flag, a skin tone and a tag.
const joining_chars = "\u{301}\u{600}\u{903}\u{94d}\u{1100}\u{1161}\u{11a8}"
  + "\u{200d}\u{fe0f}\u{1f1eb}\u{1f3fd}\u{e0067}"

// Most rows have the same number of code points, so that reading each as a cell would give a grid.
pub fn random_picture(edit rng: random.Rng) -> Text {
  var picture = ""
  width = rng.below(5)
  for _ in 0..rng.below(5) {
    for _ in 0..if rng.below(8) == 0 { rng.below(5) } else { width } {
      chars = match rng.below(12) {
        0 => invisible_chars.char_list()
        1 | 2 => joining_chars.char_list()
        else => plain_chars.char_list()
      }

      picture.push_char(chars[rng.below(chars.size)])
    }

    picture.add(if rng.below(2) == 0 { "\n" } else { "\r\n" })
  }

  if rng.below(2) == 0 { picture } else { picture.trim_suffix("\n") }
}

fn random_edge(edit rng: random.Rng) -> Edge<Char> {
  match rng.below(3) {
    0 => :fill(random_class(edit rng))
    1 => :extend
    else => :wrap
  }
}

pub fn random_edges(edit rng: random.Rng) -> Edges<Char> {
  Edges { left_right: random_edge(edit rng), top_bottom: random_edge(edit rng) }
}

// Returns a cube of up to three classes, which takes all of them at about half of its places.
pub fn random_cube(edit rng: random.Rng) -> Cube {
  Cube { masks: square_of(_ => if rng.below(2) == 0 { u64(7) } else { u64(1 + rng.below(7)) }) }
}
