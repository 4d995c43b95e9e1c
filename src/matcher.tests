import random
import ./pattern { Want }
import ./samples { random_class, random_rules }

// Pattern n fits only a cell of class n.
fn numbered_patterns(count: Int) -> List<Pattern<Int>> {
  List.filled_by(count, n => {
    var wants = [Want<Int>.anything; 9]
    wants[4] = :one_of([n])
    Pattern { wants }
  })
}

test "each pattern can win on either side of a block's end, and none that isn't there" {
  count = each(0, 1, 63, 64, 65, 128, 1000)
  matcher = Matcher.new(numbered_patterns(count))
  for class in -1..=count {
    expected = if 0 <= class < count { some(u32(class)) } else { none }
    expect matcher.first_fit([matcher.code_of(class); 9]) == expected
  }
}

test "it finds what a search from the start does" (seed: u64) {
  var rng = random.new(seed)
  patterns = random_rules(edit rng, rng.below(200)).map(rule => rule.pattern)
  matcher = Matcher.new(patterns)
  for _ in 0..20 {
    around = square_of(_ => random_class(edit rng))
    found = matcher.first_fit(square_of(place => matcher.code_of(around[place])))
    expect found.map(index => Int(index)) == patterns.find_where(pattern => pattern.fits(around))
  }
}
