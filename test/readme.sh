#!/bin/sh
# Runs README.md's examples as a user does, and checks what it says that `stet add` prints and that
# `must only panic explicitly` asks for.
. test/new_project.sh

guards=$(grep -o '[0-9]* unproved guards that could panic' added.txt)
grep -qF "\"$guards\"" "$package/README.md" || { echo "README.md should say: $guards"; exit 1; }

# Takes an example's number, and prints its code.
example() {
  awk -v wanted="$1" '/^```/ { inside = /stet/ && ++seen == wanted; next } inside' \
    "$package/README.md"
}

cat > first.txt <<END
0 unhandled
shore, 3 turns
redraw 2,0
redraw 3,0
redraw 3,1
END

example 1 > src/main.stet
stet run > printed.txt
diff first.txt printed.txt

example 2 > src/main.stet
stet run > printed.txt
diff - printed.txt <<END
wins [6561, 6561, 0]
2 is hidden by [1]
1 ties with 2
6561 unhandled
0 unhandled, 0 ties
END

# With this line, the first example is released only once it tests the position that it picks.
{ echo 'must only panic explicitly'; echo; example 1; } > strict.txt
cp strict.txt src/main.stet
if stet release > refused.txt 2>&1 || ! grep -q 'tiling.pick. requires' refused.txt; then
  cat refused.txt
  echo "The release should have asked for a proof that the position is inside the grid."
  exit 1
fi

sed 's/if tiling.pick(1, 0)/if tiling.grid.has(1, 0) and tiling.pick(1, 0)/' strict.txt \
  > src/main.stet
stet release
out/main > printed.txt
diff first.txt printed.txt
