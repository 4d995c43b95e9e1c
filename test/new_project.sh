# The other scripts source this. It moves to a new project that has added the package, as a user's
# does. `stet add` makes checks of its own, so it can refuse a package that `stet prove` passes.
set -eu

package=$PWD
project=$(mktemp -d)
trap 'rm -rf "$project"' EXIT
cd "$project"

stet new . tool empty
stet add "$package" local/gridrules > added.txt
