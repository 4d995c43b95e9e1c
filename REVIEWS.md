# Reviews

## 2027-01-07, of 47218f7
I found one bug, in what a check costs, and no wrong answer.

### Bug: a check of a small, finished rule set takes minutes, or over 16 GB
Both inputs are transition tiles, where one terrain is drawn over the edge of any other. The classes are the Ints below n. In terrain t's rules, `#` is `:one_of([t])`, `x` is `:none_of([t])` and `?` is `:anything`. Every rule has `:turn` and an outcome of its own. Call `rules.check` with all n classes, in a program made by `stet build`.

- **A.** For each t, `### ?x? ???` with priority t + 1. Then for each t, `??? ?#? ???` with priority 0.
- **B.** For each t, the four rules `##? #x? ???`, `?#? ?x? ???`, `#x? xx? ???` and `??? ?#? ???`, with priorities 3, 2, 1 and 0.

| Input | n | Rules | Variants | Gaps | Time | Peak memory |
|-|-|-|-|-|-|-|
| A | 12 | 24 | 60 | 0 | 0.1 s | 0.03 GB |
| A | 24 | 48 | 120 | 0 | 7 s | 0.75 GB |
| A | 32 | 64 | 160 | 0 | 32 s | 3.3 GB |
| A | 40 | 80 | 200 | 0 | 119 s | 11.9 GB |
| B | 32 | 128 | 416 | 0 | 8 s | 3.1 GB |
| B | 40 | 160 | 520 | 0 | 27 s | 9.4 GB |
| B | 48 | 192 | 624 | no report | I stopped it at 41 s | over 16 GB |

**The right answer** is the report within seconds, in the memory of an ordinary computer. A check takes up to 64 classes. README.md says that the number of neighborhoods "hardly matters", and that what does is many gaps or many variants. These have neither, and A has no ties or idle rules either. On the same machine, 64 terrains with a 47-tile set each (3,008 variants) took 0.04 s and 0.02 GB. README.md does say that a check has no limit on its time or memory, but nothing there would warn the author of these rules. Its advice for a slow check, a last rule that ignores every place, left B with 32 terrains at 7 s and 3.1 GB.

### For the owner to decide
README.md or NOTES.md names each of these gaps, and each could still hurt a user.
1. **A half-written set for twelve terrains can be slow, and give too many gaps to read.** For each t from 1 to 11, take the turning rule `### ?o? ???`, where `o` requires class 0. Those eleven shores leave 48,291 gaps, in 7 s and 0.55 GB. Should a caller be able to limit a check?
2. **With float outcomes, a claim about a tiling can block a release.** Take `build_wall` from test/user_claim.sh, with `Tiling<Bool, F64>`. Its claim is only about the cell that it sets, and the program has no NaN, but `stet release` fails on the package's claim at src/rules.stet:88. It passed with variants, Text and u16 as outcomes. Floats release if there's no such claim.
3. **Some invisible characters become cells, with no error.** `ab` LF `cd` with U+200E or U+200B in each row is a grid of three by two. So is one whose rows end in CR CR LF. `ab` CR `cd` CR is one row of six, and `ab` U+2028 `cd` is one row of five. The cells that a person sees then aren't where rule 11 of NOTES.md would put them. Should such pictures be refused?

### What else I tried
All of this was from a separate project that had added the package, and all of it was right.
- 1,500 random rule sets, against a model that I wrote in Python. They had every symmetry and edge policy, many ties, the least and greatest priorities, empty wants, and grids that were empty or one cell wide. I compared the picks and changes after 9,000 batches and replacements, with repeated and stray edits, and every part of a check of one to three classes.
- `replace` of one cell and of all four million, in a square, a row and a column, with filled edges. None took half a second. I also tried empty grids with a side of 2^56.
- Texts, variants, optionals, tuples, lists and bytes as classes, and NaN and none as outcomes.
- Pictures with a byte order mark, blank rows, keycaps, tags, Thai and kana marks, and rows of millions of accents or half flags.
- As the notes say, going from 0.0 to -0.0 is no change and no tie, and `Grid.filled` with 2^48 cells stops the program for lack of memory.

## 2027-01-07, of c1eb419
This second review looked where the one above didn't. I found one more bug, which stops a user's release, and no wrong answer.

### Bug: for some types, a claim that has nothing to do with the package blocks a release
Make a project with `stet new . tool empty`, add the package, put this in src/main.stet, and run `stet release`.

```stet
import local/gridrules { Pattern, Rule, RuleSet, Want }

type Tile { sprite: Int, friction: F32 }

fn larger(a: Int, b: Int) -> Int {
  claim result >= a

  max(a, b)
}

fn main() {
  pattern = Pattern { wants: [Want<Bool>.anything; 9] }
  rules = RuleSet.new([Rule { pattern, outcome: Tile { sprite: 7, friction: 1 } }])
  Console.print("{rules.pick([false; 9])?.outcome.sprite else 0}")
  Console.print("{larger(1, 2)}")
}
```

That's the first row below. The others keep `larger` and its call, and change how `main` uses the package.

| Class | Outcome | Use | The release fails on the package's claim at |
|-|-|-|-|
| Bool | `Tile`, which has a float field | As above | src/rules.stet:88 |
| Bool | F64 | `Tiling.new` with no rules, and one `set` | src/rules.stet:88 |
| `[u8; 3]`, a color | Int | `RuleSet<Class, Int>.new([]).check(classes)`, with black and white | src/cube.stet:219 |
| `Int where 1 <= it <= 5` | Int | The same, with 1 and 2 | src/cube.stet:219 |

Each says "The release wasn't built". All four release if the program has no claim, and `stet prove --thorough` doesn't rescue the last two.

Types that do release still repeat the package's proofs. With an Int for `friction`, the release proves 7 claims where the user wrote one. With Int classes, the check's program proves 40, in 10 s.

**The right answer** is a release that proves just the claim on `larger`. Rule 10 of NOTES.md says "I can release my program whatever types I use for classes and outcomes, without proving any of the package's claims unless a claim of mine rests on them", and README.md says "Your release repeats none of them, unless a claim of yours rests on one". This claim rests on none. So item 2 of the review above says too little: the claim needn't be about a tiling, and the types needn't have a float.

### For the owner to decide
1. **Ordinary drawing code is refused under `must only panic explicitly`.** README.md says that this line allows the package's calls, and it does. But even with Int outcomes, a release can't prove `tiling.grid.at(change.x, change.y)` for a change that `set` or `replace` has just listed, or `picks[i]` for each cell's index after `picks = tiling.picks()`. README.md's first example fails too, at `tiling.pick(1, 0)`. Should README.md say that such a user has to test those positions?

### What else I tried
All of this was from separate projects that had added the package, and all of it was right.
- 300 random rule sets over 2 to 64 classes. The counts added up, and the gaps came largest first, listed their classes in my order and agreed with a tiling's picks. Copies of a tiling that I kept for undo weren't touched by later edits. Run as JavaScript, the same program printed the same 2.7 MB.
- Four tasks that share one rule set, and `grid.map` with functions that count, draw random numbers or fail.
- Releases with no claim, for ranged, distinct, Decimal, i128, array and record classes, and for unit, Map, Frozen and 16 KB outcomes. Claims about `set`, `replace` and `check` were proved for Char, u8, variant and record classes, and so was one that each change's `after` is its cell's pick, for Bool.
- Checking, adding the gaps as rules and checking again, for 47-tile sets of 64 terrains that lie on one base, in a chain or in layers, and for each pair of 16 terrains. No check took a second.
- A rule for each of the 19,683 neighborhoods of three classes, on a million cells whose answers I knew. Also wants that name 100,000 classes, a batch of four million edits, and 1,000 rules with one pattern. No call took two seconds.
- `Pattern.parse` with CR LF, tabs, blank lines and emoji. It refuses a byte order mark, no-break spaces between rows, and a space as a symbol.
