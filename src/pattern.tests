import ./samples { legend, neighborhood_of, pattern_of }

test "a place requires, forbids or ignores classes" {
  pattern = pattern_of("?#? x#? ???")
  expect pattern.fits(neighborhood_of(".#~ .#. ###"))
  expect pattern.fits(neighborhood_of("### ~#z ..."))
  expect not pattern.fits(neighborhood_of(".~. .#. ..."))
  expect not pattern.fits(neighborhood_of(".#. ##. ..."))
}

test "a want can name several classes, or none" {
  expect Want<Int>.one_of([1, 2]).accepts(2) and not Want<Int>.one_of([1, 2]).accepts(3)
  expect Want<Int>.none_of([1, 2]).accepts(3) and not Want<Int>.none_of([1, 2]).accepts(2)
  expect Want<Int>.none_of([]).accepts(1) and not Want<Int>.one_of([]).accepts(1)
}

test "wants are compared by their meaning" {
  expect Want<Int>.one_of([1, 2]).is_same_as(:one_of([2, 1, 2]))
  expect Want<Int>.none_of([]).is_same_as(:anything)
  expect not Want<Int>.one_of([]).is_same_as(:anything)
  expect not Want<Int>.one_of([1]).is_same_as(:none_of([1]))
  expect not Want<Int>.one_of([1]).is_same_as(:one_of([1, 2]))
}

test "a pattern is mirrored, and then turned clockwise" {
  pattern = pattern_of("#.? ??? ???")
  expect pattern.oriented(Orientation { turns: 1 }) == pattern_of("??# ??. ???")
  expect pattern.oriented(Orientation { is_mirrored: true }) == pattern_of("?.# ??? ???")
  expect pattern.oriented(Orientation { is_mirrored: true, turns: 1 }) == pattern_of("??? ??. ??#")
}

test "a picture may have a row on each line" {
  expect pattern_of("\n  ?#?\r\n  x#?\n\t???\n") == pattern_of("?#? x#? ???")
}

test "a symbol may be any character" {
  var symbols = legend()
  symbols['█'] = :one_of(['#'])
  expect Pattern.parse("?█? ?█? ???", symbols) == pattern_of("?#? ?#? ???")
}

test "a picture of the wrong shape is refused" {
  picture = each("", "??? ???", "?????????", "??? ???? ??", "??? ??? ??? ???")
  expect pattern_of(picture) fails :not_three_by_three
  expect "{PatternError.not_three_by_three}" == "a pattern needs three rows of three symbols"
}

test "a symbol that isn't in the legend is refused" {
  expect pattern_of("??? ?é? ???") fails :unknown_symbol('é')
  expect "{PatternError.unknown_symbol('é')}" == "the legend doesn't have the symbol 'é'"
}
