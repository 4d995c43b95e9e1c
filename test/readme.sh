#!/bin/sh
# Runs README.md's example as a user does, and checks what it says that `stet add` prints.
. test/new_project.sh

guards=$(grep -o '[0-9]* unproved guards that could panic' added.txt)
grep -qF "\"$guards\"" "$package/README.md" || { echo "README.md should say: $guards"; exit 1; }

sed -n '/^```stet$/,/^```$/p' "$package/README.md" | sed '/^```/d' > src/main.stet
stet run > printed.txt

diff - printed.txt <<END
0 unhandled
shore, 3 turns
redraw 2,0
redraw 3,0
redraw 3,1
END
