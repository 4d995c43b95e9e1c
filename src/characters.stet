// Finds compound characters, which a person sees as one but which have several code points.

import unicode

// Returns the column of the line's first compound character.
pub fn compound_column(line: Str) -> Int? {
  unicode.graphemes(line).list().find_where(seen => seen.char_count() > 1)
}
