#!/bin/sh
# Adds the package to a new project, as a user does, and releases a program that has Bool classes.
set -eu

package=$PWD
project=$(mktemp -d)
trap 'rm -rf "$project"' EXIT
cd "$project"

stet new . tool empty
stet add "$package" local/gridrules

cat > src/main.stet <<END
import local/gridrules { Edges, Grid, Legend, Pattern, Rule, RuleSet, Tiling }

fn main() {
  var legend = Legend<Bool>()
  legend['#'] = :one_of([true])
  legend['?'] = :anything
  pattern = Pattern.parse("?#? ??? ???", legend)
  rules = RuleSet<Bool, Int>.new([Rule { pattern, outcome: 1, symmetry: :turn }])
  var tiling = Tiling.new(rules, Grid.filled(3, 3, false), Edges<Bool>.all(:extend))
  Console.print("{tiling.set(1, 1, true).size} changed")
}
END

stet release
test "$(out/main)" = "4 changed"
