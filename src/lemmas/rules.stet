// The lemmas that rules.stet's proofs use.

part of rules

import ../matcher { Code }

proof fn RuleSet.codes_find_the_winner(self, around: Neighborhood<Class>, codes: [Code; 9]) {
  require every place in 0..9 { codes[place] == @matcher.code_of(around[place]) }
  claim if @is_sound() { @is_winner(@matcher.first_fit(codes), around) }

  if @is_sound() {
    @matcher.bits_say_what_fits(@variants.map(variant => variant.pattern), around, codes)
  }
}
