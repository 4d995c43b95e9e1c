test "a bit is set, found and cleared at either end of a word" {
  k = u8(each(0, 1, 62, 63))
  expect with_bit(0, k, true) == only_bit(k) and with_bit(only_bit(k), k, false) == 0
  expect is_set(only_bit(k), k) and not is_set(~only_bit(k), k)
  expect lowest_bit(only_bit(k) | only_bit(63)) == k and lone_bit(only_bit(k)) == k
}

test "no bits, or several, have no lone one" {
  expect lone_bit(0) is none and lone_bit(0b101) is none and lone_bit(u64.max_value()) is none
  expect lowest_bit(0) == 0
}

test "bits are left out, or kept where all the masks have them" {
  expect all_but(0b010, 3) == 0b101 and all_but(0, 64) == u64.max_value()
  expect common_bits([0b111, 7, 7, 7, 0b110, 7, 7, 7, 0b011]) == 0b010
}
