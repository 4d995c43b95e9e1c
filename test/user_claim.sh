#!/bin/sh
# Proves a user's claim about a tiling, which repeats the proofs that it rests on for their types.
. test/new_project.sh

cat > src/main.stet <<END
import local/gridrules { Edges, Grid, RuleSet, Tiling }

fn build_wall(edit tiling: Tiling<Bool, Int>, x: Int, y: Int) {
  claim if succeeds { tiling.grid.at(x, y) }

  _ = tiling.set(x, y, true)
}

fn clear_walls(edit tiling: Tiling<Bool, Int>) {
  claim not tiling.grid.cells.has(true)

  _ = tiling.replace(true, false)
}

fn main() {
  rules = RuleSet<Bool, Int>.new([])
  var tiling = Tiling.new(rules, Grid.filled(3, 3, false), Edges<Bool>.all(:wrap))
  build_wall(edit tiling, 1, 1)
  clear_walls(edit tiling)
}
END

stet prove --thorough
