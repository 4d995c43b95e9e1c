// The lemmas that matcher.stet's proofs use.

part of matcher

import ../pattern { Neighborhood }

// For a neighborhood's own codes, a pattern's bits are set just when it fits.
pub proof fn Matcher.bits_say_what_fits(
  self,
  patterns: [Pattern<Class>],
  neighborhood: Neighborhood<Class>,
  codes: [Code; 9],
) {
  require @is_for(patterns)
  require every place in 0..9 { codes[place] == @code_of(neighborhood[place]) }
  claim every n in 0..@blocks.size * 64 {
    @has_bits(n, codes) == (n < patterns.size and patterns[n].fits(neighborhood))
  }

  // Without this step the search is long, and for Bool classes it may give up.
  prove every n in 0..@blocks.size * 64 {
    every place in 0..9 {
      has_bit(@blocks[n / 64][place][codes[place]], n % 64)
        == (n < patterns.size and patterns[n].wants[place].accepts(neighborhood[place]))
    }
  }
}
