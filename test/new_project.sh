# The other scripts source this. It moves to a new project that has added the package, as a user's
# does. `stet add` makes checks of its own, so it can refuse a package that `stet prove` passes.
set -eu

package=$PWD
project=$(mktemp -d)
trap 'rm -rf "$project"' EXIT
cd "$project"

stet new . tool empty
stet add "$package" local/gridrules > added.txt

# Adds a claim that has nothing to do with the package, and checks that a release proves just that.
release_with_own_claim() {
  cat >> src/main.stet <<END

fn larger(a: Int, b: Int) -> Int {
  claim result >= a

  max(a, b)
}
END

  stet release > released.txt 2>&1 && grep -q '^Proved  *1 claim,' released.txt ||
    { cat released.txt; exit 1; }
}
