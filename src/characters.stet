// Finds compound characters, which a person sees as one but which have several code points.

import unicode

// Returns the column of the line's first compound character. `code_points` are the line's own.
internal fn compound_column(line: Str, code_points: [Char]) -> Int? {
  // Splitting a line into graphemes takes several times as long as all the rest of reading it, so
  // it's skipped for ASCII, and for any other line in which nothing can join.
  if line.is_ascii() or code_points.count(can_join) == 0 { return none }

  for x, seen in unicode.graphemes(line) {
    if seen.char_count() > 1 { return x }
  }

  none
}

// Apart from CR LF, Unicode joins two code points only if one is a mark, a joiner, a prefix, a
// Hangul jamo or half a flag. Those are just the ones that also join a copy of themselves.
fn joins_itself(code: u32) -> Bool {
  c = Char.of(code) else return false
  unicode.grapheme_count("{c}{c}") == 1
}

// This has the first two planes, since working out all seventeen would slow every user's build.
const joiners = List.filled_by(0x2_0000, code => joins_itself(u32(code)))

// Of the later planes, only the one with tags and variation selectors has any that join.
fn can_join(c: Char) -> Bool { joiners.get(Int(c)) else (Int(c) >> 16 == 14) }
