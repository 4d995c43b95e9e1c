# Notes

## Open questions about the spec
None.

## Rules that must always hold
1. A cell gets the outcome of the highest-priority rule that fits it, and gets none only if no rule fits.
2. A pattern is turned or mirrored in all the ways that I allowed and in no others, and the orientation that I'm given is one that fits. If several do, I'm given the first in the order that README.md gives for that symmetry.
3. A symmetric pattern counts once, however many turns reproduce it.
4. A cell's outcome depends only on the input cells around it and on my edge policy, so scanning order never matters.
5. After any edits, including replacing a class, I have the same outcomes as if I had processed the whole grid again.
6. After edits, including replacing a class, I'm told of every cell whose outcome or orientation changed, once, and of no other.
7. The list of unhandled neighborhoods has every two-class neighborhood that no rule fits, and no other.
8. Each cell and want that I supply lands where I put it, and an edit changes the class of no other cell.
9. Nothing panics unless I break a requirement that README.md names.
10. I can release my program whatever types I use for classes and outcomes, without proving any of the package's claims unless a claim of mine rests on them. So a claim that has nothing to do with the package never blocks my release, and nor do float outcomes block one about my cells.
11. If a picture is accepted, each character that I see in it is exactly one cell, in its place.
12. A check agrees with the picks. Every count is exact, every listed gap fits only unhandled neighborhoods of my classes, and the report says that those are all covered just when they are. With no limit they are, so adding the gaps as rules leaves no cell without an outcome, in any grid whose cells and filled edges use only my classes.
13. Each gap is as wide as it can be, and none is spare. I get no more than I allowed, and fewer only if they cover everything. The counts, idle rules and ties are the same whatever the limit.
14. Deleting all the idle rules changes no pick among my classes.
15. If there are no ties, listing my rules in any other order changes no pick among my classes.
16. When I replace a class, just the cells and filled edges that had the old class take the new one. Every other cell and edge is as it was.
17. Replacing a class with itself changes nothing, and lists nothing.

## Other rules that a user would notice
- If both axes are filled, with different classes, the places past the corners take the class of the top and bottom.
- If a batch edits one cell twice, the last edit counts. Changes compare the start of the batch with its end, so edits that cancel out list nothing.
- Replacing a class refills an edge even if no cell has that class, or the grid has no cells. The cells along that edge are listed if their picks change, though they weren't replaced and may be near none that was.
- A cell that gets an equal outcome and orientation from another rule hasn't changed. That goes by `==`, so going from 0.0 to -0.0, or to the same Set in another order, isn't listed, and going from one rule's NaN to another's is.
- In deciding whether a pattern is symmetric, the order and repeats of a want's classes don't matter.
- Requiring one class is never the same as forbidding another, even if there are only two. So a cross of Bools that's written partly with `:one_of([true])` and partly with `:none_of([false])` counts twice. That can only lengthen `variants()`, and never changes a pick.
- Two rules that have the same pattern are both kept.
- `:one_of([])` fits nothing, and `:none_of([])` fits everything.
- A grid may have no cells. One that's a single cell wide or high, and wraps that way, is its own neighbor.
- `Grid.new` refuses a side that's negative or over 2^56 with `:wrong_cell_count`, even if the other side is 0.
- In a grid's picture a space is a cell, and rows of different lengths are refused.
- A code point that has nothing to join, such as an accent at the start of a row or half a flag, is a character of its own, and so is a cell.
- A check counts a repeated class once, in its first position, and that's so for its limit of 64 too. The same rules, classes and limit always give the same report.
- The gaps under a limit needn't be among those that a higher limit gives, or none. So a limit that's the size of the full list may not cover everything.
- A check of a single class ignores every place of its gap, since each takes all the classes.
- Ties compare outcomes by `==`, as edits do. So 0.0 and -0.0 don't tie, and two rules that both give NaN do.
- An idle rule can also be the later rule of a tie, and a rule never ties with itself.
