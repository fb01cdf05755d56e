# Notes

## Open questions about the spec
- Should a booklet be refused if the shell has sent its stream to another design, as in `--out /dev/stdout >> b.warp`? No design file may change, but the standard streams are written without a look. I take that as the shell's doing, like `fit a.warp >> b.warp`, so it's written. So is `--out link >> b.warp`, where the link leads to b.warp.

## Rules that must always hold
1. The stripes on my sheet add up exactly to the warp's thread count, and each checkpoint tells me how many threads I have really wound.
2. A mirrored design reads the same from both edges. So does any warp that's all in one `mirror`, whatever center is accepted.
3. A fixed band never changes, and no other band stretches past its range.
4. I'm never given a warp that's wider than my loom, or that misses the piece's width by more than its tolerance.
5. A width is refused only if no warp in my rounds can make it. The widths that I'm offered instead work in my rounds, and are the nearest that do.
6. The yarn order never leaves us short of a color. However I divide a file's work among orders by `--piece` and `--weaver`, they and the shelf together are enough.
7. I'm warned of every warp that doesn't read the same from both edges, unless my file says that it's meant, and never of one that does.
8. Every step and checkpoint on my sheet is a whole number of my rounds, and winding them gives exactly the warp's threads. No band is padded or trimmed to make that so.
9. If I give no `round`, I can wind any warp that the bands allow and my loom holds, and my sheets and refusals never speak of rounds, whatever other weavers do.
10. What we have on the shelf changes only the yarn order, and never a warp, a sheet or a refusal.
11. If the file has no `have`, the order buys all that the warps take, and never speaks of the shelf.
12. The program never changes any design file.
13. I'm warned of a piece exactly when one of its warps that the command covers has at least one and a half times the stripes of another. The warning changes no warp, sheet, refusal or exit code.

## Other rules
- A fixed band is fixed in threads, as a tied jaspe band is. So it comes out narrower for a weaver who sets her threads closer.
- "The weaver's limits" are the width of her loom, her round, the range of each band that stretches, and the piece's tolerance.
- The nearest width comes before an even look, so two close widths can have very different repeats.
- A refused width doesn't stop the rest. The other sheets are written, and the yarn order names what it leaves out.
- Each piece has its own warp, as on a backstrap loom, so loom waste is counted for each.
- The weavers share cones. For an order of her own, a weaver runs `order` with `--weaver`.
- Sheets are in English and metric. Names can be in any language.
- A round has from 1 to 8 threads. A warp is workable only if each unbroken run of one yarn is whole rounds, whichever bands its threads come from.
- Above 1 thread to a round, a sheet and a lopsided warp's warning count rounds. The `fit` table, the previews, a refusal's offers and the order always go by threads. `round 1 threads` is the same as no `round`, even with a checkpoint in `rounds`.
- Above 1 thread to a round, a refusal's reason names the round, unless it's that the piece is wider than the loom. If no width is workable, the reason is that the bands make nothing on the loom in those rounds, even if the piece or the design is too wide as well.
- A checkpoint is whole rounds, and at most 100,000 threads. Any other is a mistake in the file. Left out, it's 40 threads, rounded up to whole rounds.
- A unit in the file is plural even after 1, as in `checkpoint 1 rounds`.
- A count that gives both units sets off thousands, even in a tie: `649 rounds (1,298 threads)`.
- The search has to be quick only for looms of a few thousand threads, since no real one is larger. Its time grows with the square of the threads that the loom holds. A design like the example, on a loom of 3,000 threads, takes under a second in any round.
- If two thread counts are equally near a width, the narrower wins, since it takes less yarn.
- Widths are shown and compared to the nearest 0.01 cm, with a half going up. Above 200 threads/cm that can be 0 cm, so a piece may ask for 0 cm, and is fitted or refused like any other.
- No stripe or repeat shrinks to nothing: a range starts at 1 or more.
- Two ranges that are written alike may come out different. Only `mirror` and `repeat` keep bands equal.
- A warp is lopsided by its fitted threads, however its bands were written, so one design can get a warning at one width and none at another. Two yarns differ even if they have one color. Warnings come in job order.
- A warp's stripes are its unbroken runs of one yarn, so two yarns of one color make two stripes. A warning's counts set off thousands, as in `1,201 stripes`.
- `warp asymmetric` only stops the warnings of lopsided warps. A warp that still reads the same from both edges keeps its line about the center.
- Several bands in a row make a center only if they have no range and at most 100,000 threads. A larger row gets the same message as a lopsided one. `2..2` isn't a range.
- A fixed band is wound once for each time that a repeat around it runs, and backward in a mirror's second half.
- Neighboring stripes of one yarn are one step on a sheet. A stripe that crosses a checkpoint is split there, and the last thread is always a checkpoint.
- A thread's length is the piece's length, plus take-up on that, plus the weaver's waste, rounded up to a centimeter.
- The order pools each color across the weavers, and then rounds up to whole meters and grams. It buys the fewest whole cones that make up those grams with what we have. What's left over is what we have, plus the cones, less those grams. The order has no weft and no allowance for mistakes. With `--piece` or `--weaver`, it covers just those warps.
- `have` is whole grams from 0 to 100,000, written as `cone` is, with no comma or point. Left out, it's 0.
- The order has a row for just the yarns that its warps use, even if there's `none` to buy. It has a `Have` column only if it uses the shelf and we have some of one of those yarns.
- A `//` comment runs to the end of its line. A line ends at LF, CR LF, CR, a vertical tab, a form feed, U+0085, U+2028 or U+2029.
- Names match whatever their case, but accents count. `'`, `’`, `‘` and `ʼ` are one letter, which can also begin a name, so declaring both `q'an` and `q’an` is a duplicate. `qan` is another name. The same goes for `--piece` and `--weaver`, and a name is printed as it was declared.
- A piece and a weaver can be paired in only one `make` line.
- Lengths and densities have at most two decimal places, even if the rest are zeros, so `1.200 cm` is refused. Numbers go up to 100,000, and so do the threads on a loom. Take-up goes up to 100%, and bands nest 100 deep.
- A file that `--out` names has to be readable even if it's empty. If `--out` is refused with exit code 2, the warnings are still reported, but the refused widths aren't.
