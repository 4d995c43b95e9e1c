#!/bin/sh
# Releases a user's claims about a tiling's cells, which repeats the proofs that they rest on for
# that user's types.
. test/new_project.sh

# Takes the declaration of the type of outcome.
release_with() {
  cat > src/main.stet <<END
import local/gridrules { Edges, Grid, RuleSet, Tiling }

$1

fn build_wall(edit tiling: Tiling<Bool, Outcome>, x: Int, y: Int) {
  claim if succeeds { tiling.grid.at(x, y) }

  _ = tiling.set(x, y, true)
}

fn clear_walls(edit tiling: Tiling<Bool, Outcome>) {
  claim not tiling.grid.cells.has(true)

  _ = tiling.replace(true, false)
}

fn main() {
  rules = RuleSet<Bool, Outcome>.new([])
  var tiling = Tiling.new(rules, Grid.filled(3, 3, false), Edges<Bool>.all(:wrap))
  build_wall(edit tiling, 1, 1)
  clear_walls(edit tiling)
}
END

  stet release
}

release_with 'type Outcome = Int'
release_with 'type Outcome = F64'
release_with 'data Outcome { sprite: Int, friction: F32 }'
