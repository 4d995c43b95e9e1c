// Finds the first of many patterns that fits a neighborhood, by testing 64 of them at a time.

part lemmas/matcher

import ./bits { common_bits, lowest_bit, with_bit }
import ./orientation { Place, square_of }
import ./pattern { Pattern }

// Stands for a class. Those that patterns name count from 1, and all the others share 0.
pub type Code = u32

// Covers up to 64 patterns. Bit k of `block[place][code]` is set if pattern k accepts that class at
// that place.
type Block = [List<u64>; 9]

// A pattern's index has to fit in a u32.
pub const max_patterns = 1 << 32

pub type Matcher<Class: Owned + Key + Copy> { named: Set<Class>, blocks: List<Block> }
  where blocks.size <= max_patterns / 64
    and blocks.all(block => block.all(masks => masks.size == named.size + 1))

pub fn Matcher.new(patterns: [Pattern<Class>]) -> Matcher<Class> {
  require patterns.size <= max_patterns
  claim result.is_for(patterns)

  named = named_classes(patterns)
  blocks = List.filled_by(patterns.size.ceil_div(64), index => {
    block_of(patterns[index * 64..min(index * 64 + 64, patterns.size)], named)
  })

  Matcher { named, blocks }
}

fn named_classes<Class: Owned + Key + Copy>(patterns: [Pattern<Class>]) -> Set<Class> {
  claim every pattern in patterns { has_all_named(result, pattern) }

  var named = Set<Class>()
  for index, pattern in patterns {
    for place in 0..9 {
      invariant every earlier in patterns[..index] { has_all_named(named, earlier) }
      invariant every p in 0..place {
        every class in pattern.wants[p].named() { named.has(class) }
      }

      named.extend(pattern.wants[place].named())
    }
  }

  named
}

fn block_of<Class: Owned + Key + Copy>(patterns: [Pattern<Class>], named: Set<Class>) -> Block {
  require patterns.size <= 64

  // `Matcher.new` sees to this. See `RuleSet.is_sound`.
  spec is_sound = every pattern in patterns { has_all_named(named, pattern) }
  claim every place in 0..9 { result[place].size == named.size + 1 }
  claim if is_sound {
    every place in 0..9 { are_masks_for(result[place], patterns, place, named) }
  }

  square_of(place => masks_by_code(patterns, place, named))
}

fn masks_by_code<Class: Owned + Key + Copy>(
  patterns: [Pattern<Class>],
  place: Place,
  named: Set<Class>,
) -> List<u64> {
  require patterns.size <= 64

  spec is_sound = every pattern in patterns { has_all_named(named, pattern) }
  claim result.size == named.size + 1
  claim if is_sound { are_masks_for(result, patterns, place, named) }

  var unnamed: u64 = 0
  proof zero_has_no_bits()
  for k, pattern in patterns {
    invariant every j in 0..64 {
      has_bit(unnamed, j) == (j < k and patterns[j].wants[place].accepts_unnamed())
    }

    unnamed = with_bit(unnamed, k, pattern.wants[place].accepts_unnamed())
  }

  // A want treats the classes that it names in the opposite way from all others.
  var masks = List.filled(named.size + 1, unnamed)
  for k, pattern in patterns {
    invariant masks.size == named.size + 1
    invariant not is_sound or every class: Class {
      every j in 0..64 {
        has_bit(masks[code_in(named, class)], j)
          == if j < k { patterns[j].wants[place].accepts(class) } else { has_bit(unnamed, j) }
      }
    }

    want = pattern.wants[place]
    spec before = masks
    for done, class in want.named() {
      invariant masks.size == named.size + 1
      invariant not is_sound or every other: Class {
        every j in 0..64 {
          has_bit(masks[code_in(named, other)], j)
            == if j == k and want.named()[..done].has(other) {
              not want.accepts_unnamed()
            } else {
              has_bit(before[code_in(named, other)], j)
            }
        }
      }

      code = code_in(named, class)
      masks[code] = with_bit(masks[code], k, not want.accepts_unnamed())
    }
  }

  masks
}

fn code_in<Class: Owned + Key + Copy>(named: Set<Class>, class: Class) -> Code {
  claim result <= named.size

  if named.position(class) is some(position) { u32(position + 1) } else { 0 }
}

pub fn Matcher.code_of(self, class: Class) -> Code { code_in(@named, class) }

// Returns the index of the first pattern that fits the neighborhood that has these codes.
pub fn Matcher.first_fit(self, codes: [Code; 9]) -> u32? {
  require codes.all(code => code <= @named.size)
  claim if result is some(n) { n < @blocks.size * 64 and @has_bits(n, codes) }
  claim every n in 0..@blocks.size * 64 {
    if @has_bits(n, codes) { result is some(first) and first <= n }
  }

  for index, block in @blocks {
    // Nothing in an earlier block fits, so this block's lowest bit is the first fit of all.
    invariant every n in 0..index * 64 { not @has_bits(n, codes) }

    fitting = common_bits(square_of(place => block[place][codes[place]]))
    if fitting != 0 { return u32(index * 64 + lowest_bit(fitting)) }
  }

  none
}

// The claims above are written in terms of these definitions.

// Whether the matcher stands for these patterns.
pub spec fn Matcher.is_for(self, patterns: [Pattern<Class>]) -> Bool {
  @blocks.size == patterns.size.ceil_div(64) and every index, block in @blocks {
    every place in 0..9 {
      are_masks_for(
        block[place],
        patterns[index * 64..min(index * 64 + 64, patterns.size)],
        place,
        @named,
      )
    }
  }
}

spec fn has_all_named<Class: Owned + Key + Copy>(
  named: Set<Class>,
  pattern: Pattern<Class>,
) -> Bool {
  every place in 0..9 {
    every class in pattern.wants[place].named() { named.has(class) }
  }
}

spec fn are_masks_for<Class: Owned + Key + Copy>(
  masks: [u64],
  patterns: [Pattern<Class>],
  place: Place,
  named: Set<Class>,
) -> Bool {
  masks.size == named.size + 1 and every class: Class {
    every k in 0..64 {
      has_bit(masks[code_in(named, class)], k)
        == (k < patterns.size and patterns[k].wants[place].accepts(class))
    }
  }
}

// Whether pattern n's bit is set for the code at every place.
spec fn Matcher.has_bits(self, n: Int, codes: [Code; 9]) -> Bool {
  0 <= n < @blocks.size * 64 and every place in 0..9 {
    @blocks[n / 64][place].get(codes[place]) is some(mask) and has_bit(mask, n % 64)
  }
}
