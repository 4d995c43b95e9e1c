#!/bin/sh
# Checks that a user's `stet doc` shows each type that they can import, with each of its methods.
. test/new_project.sh

# Without -v, a package of this size has some of its names listed without their signatures.
stet doc local/gridrules -v > doc.txt
types=$(sed -n 's/^pub type \([A-Za-z]*\).*/\1/p' "$package/gridrules.stet")
test -n "$types"

# The aliases in gridrules.stet don't count, so this looks only at what's shown from src/.
sed -n '/gridrules\/src\//,$p' doc.txt > shown.txt
for type in $types; do
  grep -rohE --include='*.stet' "^pub ((type|data) $type[< ]|fn $type\.[a-z_]+[<(])" "$package/src"
done > declared.txt

status=0
while IFS= read -r name; do
  grep -qF "$name" shown.txt || { echo "stet doc doesn't show: ${name%?}"; status=1; }
done < declared.txt
exit $status
