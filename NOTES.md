# Notes

## Open questions about the spec
None.

## Rules that must always hold
1. A cell gets the outcome of the highest-priority rule that fits it, and gets none only if no rule fits.
2. A pattern is turned or mirrored in all the ways that I allowed and in no others, and the orientation that I'm given is one that fits. If several do, I'm given the first in the order that README.md gives for that symmetry.
3. A symmetric pattern counts once, however many turns reproduce it.
4. A cell's outcome depends only on the input cells around it and on my edge policy. So scanning order never matters, and after any edits, including replacing a class, I have the same outcomes as if I had processed the whole grid again.
5. After edits, including replacing a class, I'm told of every cell whose outcome or orientation changed, once, and of no other.
6. Each cell and want that I supply lands where I put it. If a picture is accepted, each character that I see in it is exactly one cell, in its place.
7. An edit changes the class of no other cell. When I replace a class, just the cells and filled edges that had the old class take the new one, so replacing a class with itself changes nothing, and lists nothing.
8. The list of unhandled neighborhoods has every two-class neighborhood that no rule fits, and no other.
9. A check agrees with the picks. Every count is exact, every listed gap fits only unhandled neighborhoods of my classes, and the report says that those are all covered just when they are. With no limit they are, so adding the gaps as rules leaves no cell without an outcome, in any grid whose cells and filled edges use only my classes.
10. Each gap is as wide as it can be, and none is spare. I get no more than I allowed, and fewer only if they cover everything. The counts, idle rules and ties are the same whatever the limit.
11. No pick among my classes changes if I delete all the idle rules, or if there are no ties and I list my rules in any other order.
12. Nothing panics unless I break a requirement that README.md names.
13. I can release my program whatever types I use for classes and outcomes, without proving any of the package's claims unless a claim of mine rests on them. So a claim that has nothing to do with the package never blocks my release, and nor do float outcomes block one about my cells.

## Other rules that a user would notice
- Two wants make the same pattern if they require the same classes, or forbid the same ones, in any order and with any repeats. So `:none_of([])` is the same as `:anything`, and `:one_of([])` fits nothing.
- Two rules that have the same pattern are both kept.
- A grid may have no cells. One that's a single cell wide or high, and wraps that way, is its own neighbor.
- `Grid.new` refuses a side that's negative or over 2^56 with `:wrong_cell_count`, even if the other side is 0.
- If both axes are filled, with different classes, the places past the corners take the class of the top and bottom.
- In a picture, a code point that has nothing to join, such as an accent at the start of a row or half a flag, is a character of its own, and so is a cell.
- Changes compare the start of a batch with its end, so edits that cancel out list nothing.
- A cell hasn't changed if it keeps its rule and orientation, even with a NaN, or if another rule gives it an equal pick, such as the same Set in another order.
- Replacing a class refills an edge even if no cell has that class, or the grid has no cells.
- The same rules, classes and limit always give the same report.
- The gaps under a limit needn't be among those that a higher limit gives, or none. So a limit that's the size of the full list may not cover everything.
- An idle rule can also be the later rule of a tie, and a rule never ties with itself.
