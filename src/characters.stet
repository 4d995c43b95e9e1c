// Finds the characters that can't be cells. A compound one is seen as one but has several code
// points, and an invisible one isn't seen at all.

import unicode

const printable = ascii_set_where(c => c is ' '..='~')

// Whether it's clear that the line has neither kind. `code_points` are the line's own. This spares
// most lines the searches below, which take several times as long as all the rest of reading them.
internal fn is_plain(line: Str, code_points: [Char]) -> Bool {
  line.bytes.skip(0, printable) == line.size or code_points.count(is_suspect) == 0
}

// Returns the column of the line's first compound character.
internal fn compound_column(line: Str) -> Int? {
  if line.is_ascii() { return none }

  for x, seen in unicode.graphemes(line) {
    if seen.char_count() > 1 { return x }
  }

  none
}

// Whether it's a control character, a line or paragraph separator, or default ignorable.
internal fn is_invisible(c: Char) -> Bool {
  c is '\0'..='\u{1f}' | '\u{7f}'..='\u{9f}' | '\u{2028}' | '\u{2029}'
    or unicode.is_default_ignorable(c)
}

// Apart from CR LF, Unicode joins two code points only if one is a mark, a joiner, a prefix, a
// Hangul jamo or half a flag. Those are just the ones that also join a copy of themselves.
fn joins_itself(code: u32) -> Bool {
  c = Char.of(code) else return false
  unicode.grapheme_count("{c}{c}") == 1
}

// These have the first two planes, since working out all seventeen would slow every user's build.
const joiners = List.filled_by(0x2_0000, code => joins_itself(u32(code)))

const suspects = List.filled_by(joiners.size, code => {
  joiners[code] or Char.of(u32(code)) is some(c) and is_invisible(c)
})

// Whether it may join another code point or be invisible. Of the later planes, only the one with
// tags and variation selectors has any such.
fn is_suspect(c: Char) -> Bool { suspects.get(Int(c)) else (Int(c) >> 16 == 14) }
