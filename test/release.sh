#!/bin/sh
# Releases a user's program that makes every call in README.md's table, first with no claim and then
# with one that has nothing to do with the package. Neither release may have anything of ours to
# prove, for the reason that's given at `RuleSet.is_sound`.
. test/new_project.sh

# A program that has any claim proves each `proved require` and each type's claim that it reaches,
# and its summary doesn't always count them. So no choice of types below could rule them out.
sources=$(find deps/local.gridrules -name '*.stet')
if grep -n '^ *proved require' $sources ||
  awk '/^[a-z]/ { is_type = /^((pub|internal) )?(type|data) / }
    is_type && /^ *claim / && !/claim every (pub )?method/ { print FILENAME ": " $0; found = 1 }
    END { exit !found }' $sources
then
  echo "Every user who has a claim would have to prove those lines again."
  exit 1
fi

# Takes the type of class, two classes, the type of outcome and an outcome.
release_with() {
  cat > src/main.stet <<END
import local/gridrules { Edges, Edit, Grid, Legend, Pattern, Rule, RuleSet, Tiling }

type Tile { sprite: Int, friction: F32 }
type Class = $1
type Outcome = $4

const wall: Class = $2
const floor: Class = $3
const outcome: Outcome = $5

fn larger(a: Int, b: Int) -> Int {
  // claim result >= a

  max(a, b)
}

fn main() {
  Console.print("{larger(1, 2)} is larger")

  no_rules = RuleSet<Class, Outcome>.new([])
  var bare = Tiling.new(no_rules, Grid<Class>.filled(3, 3, floor), Edges<Class>.all(:wrap))
  changed = bare.set(1, 1, wall).size
  Console.print("{no_rules.check([floor, wall]).unhandled_count} unhandled, {changed} changed")

  var legend = Legend<Class>()
  legend['#'] = :one_of([wall])
  legend['?'] = :anything
  pattern = Pattern.parse("?#? ??? ???", legend)
  rules = RuleSet<Class, Outcome>.new([Rule { pattern, outcome, symmetry: :turn }])
  Console.print("{rules.variants().size} variants, {rules.unhandled(floor, wall).size} unhandled")
  Console.print("the outcome is kept: {rules.pick([wall, wall, wall, wall, wall, wall, wall, wall, wall])?.outcome == outcome}")
  report = rules.check([floor, wall])
  Console.print("{report.gaps.size} gap of {report.unhandled_count}, and wins {report.wins}")

  for grid in [
    Grid<Class>.new(3, 1, [floor, floor, floor]),
    Grid<Class>.of_rows([[floor, floor, floor]]),
    Grid<Class>.filled(3, 1, floor),
    gridrules.parse_grid("...").map(_ => floor),
  ] {
    var tiling = Tiling.new(rules, grid, Edges<Class>.all(:fill(floor)))
    gained = tiling.set(1, 0, wall).size
    agrees = tiling.pick(0, 0) == rules.pick(tiling.grid.neighborhood(0, 0, tiling.edges))
    lost = tiling.update([Edit { x: 1, y: 0, class: floor }]).size
    unpicked = tiling.picks().count(pick => pick is none)
    Console.print("{gained} {agrees} {lost} {unpicked} {tiling.replace(floor, wall).size}")
  }
}
END

  stet release > released.txt 2>&1 || { cat released.txt; exit 1; }
  if grep '^Proved' released.txt; then
    echo "A user with $1 classes and $4 outcomes shouldn't have to prove anything."
    exit 1
  fi

  sed 's|// claim|claim|' src/main.stet > claimed.txt
  mv claimed.txt src/main.stet
  if ! stet release > released.txt 2>&1 || ! grep -q '^Proved  *1 claim,' released.txt; then
    cat released.txt
    echo "A user with $1 classes and $4 outcomes should have to prove just their own claim."
    exit 1
  fi

  out/main > printed.txt
  diff - printed.txt <<END
2 is larger
512 unhandled, 0 changed
4 variants, 32 unhandled
the outcome is kept: true
1 gap of 32, and wins [480]
2 true 2 3 3
2 true 2 3 3
2 true 2 3 3
2 true 2 3 3
END
}

release_with Text '"wall"' '"floor"' F64 0.5
release_with Bool true false Int 1
release_with Bool true false F64 0.5
release_with Bool true false Tile 'Tile { sprite: 7, friction: 1 }'
release_with '[u8; 3]' '[0, 0, 0]' '[255, 255, 255]' Int 1
release_with '[u8; 3]' '[0, 0, 0]' '[255, 255, 255]' '(Int, F32)' '(7, 0.5)'
release_with 'Int where 1 <= it <= 5' 1 2 Int 1
release_with 'Int where 1 <= it <= 5' 1 2 'List<F64?>' '[0.5, none]'
