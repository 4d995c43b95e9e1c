import random
import ../model
import ../samples { random_cube }

// The report's tests seldom have enough gaps for some to turn out spare, and so need a second
// round.
test "a limit is filled with gaps that aren't spare, unless fewer cover everything" {
  var rng = random.new(u64(each(0..10)))
  handled = List.filled_by(10, _ => random_cube(edit rng))
  whole = everything(3)
  total = gaps_in(handled, 3, Size.largest()).gaps.size
  for max_gaps in [total / 2, total, total + 1] {
    Found { gaps, is_complete } = gaps_in(handled, 3, max_gaps)
    expect gaps.size == max_gaps or gaps.size < max_gaps and is_complete
    expect is_complete == model.points_left(whole, handled + gaps).is_empty()
    for index, gap in gaps {
      expect model.points_left(gap, copy gaps[..index] + gaps[index + 1..]).size > 0
    }
  }
}
