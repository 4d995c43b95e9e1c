import ./grid { parse_grid }

// A letter, a Devanagari consonant, the two kinds of Hangul syllable, and an emoji.
const neighbors = ['a', '\u{915}', '\u{ac00}', '\u{ac01}', '\u{1f44d}']

fn expect_read_as_seen(left: Char, right: Char) {
  // The tab keeps a byte order mark from being dropped, and joins nothing.
  picture = "\t{left}{right}"
  if unicode.grapheme_count(picture) < 3 {
    expect parse_grid(picture) fails :compound_character(1, 0)
  } else {
    expect parse_grid(picture).cells == ['\t', left, right]
  }
}

test "any code point beside any kind of neighbor is refused just if the two are seen as one" {
  set_time_limit(120s)
  for code in 0..=0x10ffff {
    c = Char.of(u32(code)) else continue
    if c == '\n' { continue }

    expect_read_as_seen(c, c)
    for other in neighbors {
      expect_read_as_seen(c, other)
      expect_read_as_seen(other, c)
    }
  }
}
