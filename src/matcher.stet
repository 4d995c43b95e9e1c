// Finds the first of many patterns that fits a neighborhood, by testing 64 of them at a time.

import ./orientation { square_of }
import ./pattern { Pattern, Want }

// Stands for a class. Those that patterns name count from 1, and all the others share 0.
pub type Code = u32

// Covers up to 64 patterns. Bit k of `block[place][code]` is set if pattern k accepts that class at
// that place.
type Block = [List<u64>; 9]

pub type Matcher<Class: Owned + Key + Copy> { named: Set<Class>, blocks: List<Block> }

pub fn Matcher.new(patterns: [Pattern<Class>]) -> Matcher<Class> {
  var named = Set<Class>()
  for pattern in patterns {
    for want in pattern.wants { named.extend(want.named()) }
  }

  blocks = patterns.chunks(64).map(chunk => {
    square_of(place => masks_by_code(chunk.map(pattern => pattern.wants[place]), named))
  })

  Matcher { named, blocks }
}

fn masks_by_code<Class: Owned + Key + Copy>(wants: [Want<Class>], named: Set<Class>) -> List<u64> {
  require wants.size <= 64

  var unnamed: u64 = 0
  for k, want in wants {
    if want.accepts_unnamed() { unnamed |= u64(1) << k }
  }

  // A want treats the classes that it names in the opposite way from all others.
  var masks = List.filled(named.size + 1, unnamed)
  for k, want in wants {
    bit = u64(1) << k
    for class in want.named() {
      edit mask = masks[code_in(named, class)]
      mask = if want.accepts_unnamed() { mask & ~bit } else { mask | bit }
    }
  }

  masks
}

fn code_in<Class: Owned + Key + Copy>(named: Set<Class>, class: Class) -> Code {
  if named.position(class) is some(position) { u32(position + 1) } else { 0 }
}

pub fn Matcher.code_of(self, class: Class) -> Code { code_in(@named, class) }

// Returns the index of the first pattern that fits the neighborhood that has these codes.
pub fn Matcher.first_fit(self, codes: [Code; 9]) -> u32? {
  for index, block in @blocks {
    var fitting = u64.max_value()
    for place in 0..9 { fitting &= block[place][codes[place]] }
    if fitting != 0 { return u32(index * 64 + fitting.trailing_zeros()) }
  }

  none
}
