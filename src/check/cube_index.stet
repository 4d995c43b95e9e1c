// Finds which of many cubes fit a neighborhood, by testing 64 of them at a time.
//
// The matcher uses the same trick, but can't serve here. It's built from patterns, looks a class up
// by its value, and gives only the first that fits. This takes the cubes and points that a check
// already has, and can pass over those that its caller no longer wants.

import ../bits { common_bits, only_bit }
import ../orientation { Place, square_of }
import ./cube { Cube }
import ./point { ClassIndex, Point, max_classes }

// There's a row for each class at each place. Bit k of its word n is set if cube 64n + k takes
// that.
pub type CubeIndex { pub readonly cubes: List<Cube>, rows: List<List<u64>> }
  where rows.size == 9 * max_classes and rows.all(row => row.size == cubes.size.ceil_div(64))

pub fn CubeIndex.new(cubes: [Cube]) -> CubeIndex {
  claim result.cubes == cubes and result.is_sound()

  rows = List.filled_by(9 * max_classes, row => {
    row_of(cubes, row / max_classes, u8(row % max_classes))
  })

  CubeIndex { cubes, rows }
}

fn row_of(cubes: [Cube], place: Place, class: ClassIndex) -> List<u64> {
  claim result.size == cubes.size.ceil_div(64)
  claim every i, cube in cubes { has_bit(result[i / 64], i % 64) == cube.takes(place, class) }

  var row = List.filled(cubes.size.ceil_div(64), u64(0))
  for index, cube in cubes {
    invariant every i in 0..cubes.size {
      has_bit(row[i / 64], i % 64) == (i < index and cubes[i].takes(place, class))
    }

    if cube.takes(place, class) { row[index / 64] |= only_bit(u8(index % 64)) }
  }

  row
}

// Returns the position of a cube that fits the neighborhood, among those that `is_wanted` marks.
pub fn CubeIndex.find(self, point: Point, is_wanted: [Bool]) -> Size? {
  require is_wanted.size == @cubes.size
  claim if result is some(index) {
    index < @cubes.size and is_wanted[index] and @cubes[index].fits(point)
  }

  claim if @is_sound() and result is none {
    every index, cube in @cubes { not (is_wanted[index] and cube.fits(point)) }
  }

  for word in reverse 0..@cubes.size.ceil_div(64) {
    invariant if @is_sound() {
      every i in word * 64..@cubes.size { not (is_wanted[i] and @cubes[i].fits(point)) }
    }

    (start, end) = (word * 64, min(word * 64 + 64, @cubes.size))
    fitting = common_bits(square_of(place => @rows[place * max_classes + point[place]][word]))
    prove every i in start..end {
      if @is_sound() and @cubes[i].fits(point) { has_bit(fitting, i % 64) }
    }

    if fitting == 0 { continue }
    for index in start..end {
      if is_wanted[index] and @cubes[index].fits(point) { return index }
    }
  }

  none
}

// Whether the rows stand for the cubes, as `new` claims. See `RuleSet.is_sound`.
pub spec fn CubeIndex.is_sound(self) -> Bool {
  every i, cube in @cubes {
    every place in 0..9 {
      every class: ClassIndex {
        has_bit(@rows[place * max_classes + class][i / 64], i % 64) == cube.takes(place, class)
      }
    }
  }
}
