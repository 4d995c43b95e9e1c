#!/bin/sh
# Releases small programs whose one claim has nothing to do with the package.
. test/new_project.sh

# Reads the program apart from that claim, and takes what it should print.
release_printing() {
  cat > src/main.stet
  release_with_own_claim
  test "$(out/main | tr '\n' ' ')" = "$1 "
}

release_printing '7 2' <<END
import local/gridrules { Pattern, Rule, RuleSet, Want }

type Tile { sprite: Int, friction: F32 }

fn main() {
  pattern = Pattern { wants: [Want<Bool>.anything; 9] }
  rules = RuleSet.new([Rule { pattern, outcome: Tile { sprite: 7, friction: 1 } }])
  Console.print("{rules.pick([false; 9])?.outcome.sprite else 0}")
  Console.print("{larger(1, 2)}")
}
END

release_printing '0 2' <<END
import local/gridrules { Edges, Grid, RuleSet, Tiling }

fn main() {
  rules = RuleSet<Bool, F64>.new([])
  var tiling = Tiling.new(rules, Grid.filled(3, 3, false), Edges<Bool>.all(:wrap))
  Console.print("{tiling.set(1, 1, true).size}")
  Console.print("{larger(1, 2)}")
}
END

# Takes the type of class, and two classes.
release_check_of() {
  release_printing '512 2' <<END
import local/gridrules { RuleSet }

type Class = $1

fn main() {
  Console.print("{RuleSet<Class, Int>.new([]).check([$2, $3]).unhandled_count}")
  Console.print("{larger(1, 2)}")
}
END
}

release_check_of '[u8; 3]' '[0, 0, 0]' '[255, 255, 255]'
release_check_of 'Int where 1 <= it <= 5' 1 2
