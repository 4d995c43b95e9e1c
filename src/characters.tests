import ./grid { parse_grid }
import ./model

// A letter, a Devanagari consonant, the two kinds of Hangul syllable, and an emoji.
const neighbors = ['a', '\u{915}', '\u{ac00}', '\u{ac01}', '\u{1f44d}']

fn expect_read_as_seen(left: Char, right: Char) {
  // A byte order mark would be dropped from the first row.
  picture = "..\n{left}{right}"
  if unicode.grapheme_count("{left}{right}") == 1 {
    expect parse_grid(picture) fails :compound_character(0, 1)
  } else if model.is_unseen(left) {
    expect parse_grid(picture) fails :invisible_character(0, 1, left)
  } else if model.is_unseen(right) {
    expect parse_grid(picture) fails :invisible_character(1, 1, right)
  } else {
    expect parse_grid(picture).cells == ['.', '.', left, right]
  }
}

test "any code point beside any kind of neighbor is accepted just if each is seen by itself" {
  set_time_limit(120s)
  for code in 0..=0x10ffff {
    c = Char.of(u32(code)) else continue
    if c == '\n' { continue }

    expect_read_as_seen(c, c)
    for other in neighbors {
      expect_read_as_seen(c, other)
      expect_read_as_seen(other, c)
    }
  }
}
