// Puts every code point before and after each kind of character that it could join, and checks that
// `parse_grid` refuses the picture just when a person would see the two as one.

import gridrules { GridError }
import unicode

// A letter, a Devanagari consonant, the two kinds of Hangul syllable, and an emoji.
const neighbors = ['a', '\u{915}', '\u{ac00}', '\u{ac01}', '\u{1f44d}']

// The tab keeps a byte order mark from being dropped, and joins nothing.
fn is_read_rightly(left: Char, right: Char) -> Bool {
  picture = "\t{left}{right}"
  is_compound = unicode.grapheme_count(picture) < 3
  grid = gridrules.parse_grid(picture) catch refusal {
    return is_compound and refusal == GridError.compound_character(1, 0)
  }

  not is_compound and grid.cells == ['\t', left, right]
}

fn main() -> u8 {
  for code in 0..=0x10ffff {
    c = Char.of(u32(code)) else continue
    if c == '\n' { continue }

    if not is_read_rightly(c, c)
        or neighbors.any(other => not is_read_rightly(c, other) or not is_read_rightly(other, c)) {
      Console.print("a picture with U+{code.hex(4)} is misread")
      return 1
    }
  }

  0
}
