#!/bin/sh
# Adds the package to a new project, as a user does, and runs README.md's example there.
# `stet add` makes checks of its own, so it can refuse a package that `stet prove` passes.
set -eu

package=$PWD
project=$(mktemp -d)
trap 'rm -rf "$project"' EXIT
cd "$project"

stet new . tool empty
stet add "$package" local/gridrules > added.txt
guards=$(grep -o '[0-9]* unproved guards that could panic' added.txt)
grep -qF "\"$guards\"" "$package/README.md" || { echo "README.md should say: $guards"; exit 1; }

sed -n '/^```stet$/,/^```$/p' "$package/README.md" | sed '/^```/d' > src/main.stet
stet run > printed.txt

diff - printed.txt <<END
0 unhandled
shore, 3 turns
redraw 2,0
redraw 3,0
redraw 3,1
END
