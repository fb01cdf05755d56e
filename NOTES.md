# Notes

## Rules that must always hold
1. Winding the steps on my sheet gives exactly the warp's threads, so they add up to its thread count. Every step and checkpoint is a whole number of my rounds, and each checkpoint tells me how much I have really wound.
2. A mirrored design reads the same from both edges. So does any warp that's all in one `mirror`, whatever center is accepted.
3. A fixed band never changes, and no other band stretches past its range. None is padded or trimmed to make whole rounds.
4. I'm never given a warp that's wider than my loom, or that misses the piece's width by more than its tolerance.
5. A width is refused only if no warp in my rounds can make it. The widths that I'm offered instead work in my rounds, and are the nearest that do.
6. The yarn order never leaves us short of a color. However I divide a file's work among orders by `--piece` and `--weaver`, they and the shelf together are enough.
7. What we have on the shelf changes only the yarn order, and never a warp, a sheet or a refusal.
8. I'm warned of every warp that doesn't read the same from both edges, unless my file says that it's meant, and never of one that does.
9. I'm warned of a piece exactly when one of its warps that the command covers has at least one and a half times the stripes of another. The warning changes no warp, sheet, refusal or exit code.
10. The program never changes any design file. Where the shell sends a stream is my own choice, though, so `--out /dev/stdout >> b.warp` adds to b.warp. So does `--out link >> b.warp`, if the link leads there.

## Other rules
These are the ones that neither SPEC.md nor README.md gives.

### The design file
- Lengths and densities have at most two decimal places, even if the rest are zeros, so `1.200 cm` is refused. Grams have no comma or point.
- Numbers go up to 100,000, and so do the threads on a loom. Take-up goes up to 100%, and bands nest 100 deep.
- A unit is plural even after 1, as in `checkpoint 1 rounds`.
- A `//` comment runs to the end of its line. A line ends at LF, CR LF, CR, a vertical tab, a form feed, U+0085, U+2028 or U+2029.
- Names can be in any language, and are printed as they were declared. Accents count, and so does an apostrophe, which can also begin a name. So `qan` isn't `q'an`, but declaring both `q'an` and `q’an` is a duplicate. `--piece` and `--weaver` match names in the same way.
- A piece and a weaver can be paired in only one `make` line.

### Bands and widths
- A fixed band is fixed in threads, as a tied jaspe band is, so it comes out narrower for a weaver who sets her threads closer. It's wound once for each time that a repeat around it runs, and backward in a mirror's second half.
- No stripe or repeat shrinks to nothing: a range starts at 1 or more. `2..2` isn't a range.
- Two ranges that are written alike may come out different. Only `mirror` and `repeat` keep bands equal.
- A center that's refused for having over 100,000 threads gets the same message as a lopsided one.
- SPEC.md's "weaver's limits" are the width of her loom, her round, the range of each band that stretches, and the piece's tolerance.
- A width that's halfway between two hundredths of a centimeter is rounded up. Above 200 threads/cm a width can round to 0 cm, so a piece may ask for 0 cm, and is fitted or refused like any other.
- Above 1 thread to a round, a refusal's reason names the round, unless it's that the piece is wider than the loom. If no width is workable, the reason is that the bands make nothing on the loom in those rounds, even if the piece or the design is too wide as well.
- The search has to be quick only for looms of a few thousand threads, since no real one is larger. Its time grows with the square of the threads that the loom holds. A design like the example, on a loom of 3,000 threads, takes under a second in any round.

### Sheets and the order
- Sheets are in English and metric. With a round of 1 they count threads, even if the checkpoint was given in `rounds`.
- Neighboring stripes of one yarn are one step on a sheet. A stripe that crosses a checkpoint is split there, and the last thread is always a checkpoint.
- A count that gives both units sets off thousands, even in a tie: `649 rounds (1,298 threads)`.
- A thread's length is the piece's length, plus take-up on that, plus the weaver's waste, rounded up to a centimeter. Each piece has its own warp, as on a backstrap loom, so waste is counted for each.
- The weavers share cones, so the order pools each color before it rounds up to whole meters and grams. It has no allowance for mistakes, and it names the jobs that it leaves out because they were refused.

### Warnings and saving
- A warp is lopsided by its fitted threads, however its bands were written, so one design can get a warning at one width and none at another. Those warnings come in job order.
- For both warnings, two yarns differ even if they have one color. A count of stripes sets off thousands, as in `1,201 stripes`.
- Under `warp asymmetric`, a warp that still reads the same from both edges keeps its line about the center.
- A file that `--out` names has to be readable even if it's empty. If `--out` is refused with exit code 2, the warnings are still reported, but the refused widths aren't.
