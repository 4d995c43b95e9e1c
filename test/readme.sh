#!/bin/sh
# Runs README.md's examples as a user does, and checks what it says that `stet add` prints.
. test/new_project.sh

guards=$(grep -o '[0-9]* unproved guards that could panic' added.txt)
grep -qF "\"$guards\"" "$package/README.md" || { echo "README.md should say: $guards"; exit 1; }

# Takes the example's number, and prints what it does.
run_example() {
  awk -v wanted="$1" '/^```/ { inside = /stet/ && ++seen == wanted; next } inside' \
    "$package/README.md" > src/main.stet
  stet run
}

run_example 1 > printed.txt
diff - printed.txt <<END
0 unhandled
shore, 3 turns
redraw 2,0
redraw 3,0
redraw 3,1
END

run_example 2 > printed.txt
diff - printed.txt <<END
wins [6561, 6561, 0]
2 is hidden by [1]
1 ties with 2
6561 unhandled
0 unhandled, 0 ties
END
