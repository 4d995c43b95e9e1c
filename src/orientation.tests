// Returns "abc def ghi" as it looks in an orientation.
fn shown(orientation: Orientation) -> Text {
  letters = List.filled_by(9, place => "abcdefghi"[orientation.source_of(place)])
  letters.chunks(3).map(row => row.utf8_lossy()).join(" ")
}

fn pictures(symmetry: Symmetry) -> List<Text> { symmetry.orientations().map(shown) }

test "turns go clockwise" {
  expect pictures(:turn) == ["abc def ghi", "gda heb ifc", "ihg fed cba", "cfi beh adg"]
  expect Orientation { turns: 1 }.move(0, -5) == (5, 0)
}

test "a square is mirrored before it's turned" {
  expect pictures(:turn_and_mirror)[..4] == pictures(:turn)
  expect pictures(:turn_and_mirror)[4..]
    == ["cba fed ihg", "ifc heb gda", "ghi def abc", "adg beh cfi"]
}

test "the smaller symmetries allow what their names say" {
  expect pictures(:fixed) == ["abc def ghi"]
  expect pictures(:half_turn) == ["abc def ghi", "ihg fed cba"]
  expect pictures(:mirror_left_right) == ["abc def ghi", "cba fed ihg"]
  expect pictures(:mirror_top_bottom) == ["abc def ghi", "ghi def abc"]
  expect pictures(:mirror_both) == ["abc def ghi", "cba fed ihg", "ghi def abc", "ihg fed cba"]
}
