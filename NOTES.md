# Notes

## Open questions about the spec
- **Ties.** The spec doesn't say what happens when two matching rules have the same priority. The rule that was listed first wins, and that isn't an error.
- **"The cells that changed"** is read as the cells whose outcome or orientation changed, since the caller already knows which classes it edited.
- **"Two-class grids"** is read as including what lies past the edges. Filling the edges with a third class makes a three-class grid, which the list of unhandled neighborhoods doesn't cover.

## Rules that must always hold
1. A cell gets the outcome of the highest-priority rule that fits it, and gets none only if no rule fits.
2. A pattern is turned or mirrored in all the ways that I allowed and in no others, and the orientation that I'm given is the one that fits.
3. A symmetric pattern counts once, however many turns reproduce it.
4. A cell's outcome depends only on the input cells around it and on my edge policy, so scanning order never matters.
5. After any edits, I have the same outcomes as if I had processed the whole grid again.
6. After edits, I'm told of every cell whose outcome or orientation changed, once, and of no other.
7. The list of unhandled neighborhoods has every two-class neighborhood that no rule fits, and no other.

## Other rules that a user would notice
