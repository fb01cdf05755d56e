# Warp Winding Sheets

Fits one stripe design to several pieces, at each weaver's own thread density and in her own rounds. It writes winding sheets with counting checkpoints, colored previews and a yarn order.

## Running it
Build it with `stet release -o out/warp`, and then try:

    out/warp fit examples/atitlan.warp        # each warp's thread count and width
    out/warp preview examples/atitlan.warp    # the stripes, in a terminal with full color
    out/warp sheets examples/atitlan.warp --piece scarf --weaver Juana
    out/warp order examples/atitlan.warp      # the cones to buy of each color
    out/warp booklet examples/atitlan.warp --out out/atitlan.html

The booklet has all of the others. Open it in a browser and print it. On each page of a sheet, the table's heading names the design, the piece and the weaver. `--piece` and `--weaver` work with every command, and each can be given once.

A booklet replaces an ordinary file, named directly or through a link, only if it's empty or begins with exactly `<!doctype html>`, as every booklet does. So another web page that begins that way is replaced too. Any other file is left as it is, with exit code 2, or 3 if it can't be read:

    warp: --out would overwrite a file that isn't a booklet

The file is looked at once, before the booklet is made. Pipes, devices and the standard streams aren't looked at, so take care where the shell's `>` and `>>` send them. A link to the file that they've been sent to counts as the stream.

A width that can't be made is refused, and the other warps are still written:

    warp: shawl by Catarina can't be 65 cm wide: that's wider than the 50 cm loom. The nearest workable width is 49.94 cm (824 threads).

A warp that doesn't read the same from both edges is still written, but its sheet says so. Every command warns of it too, before any refusals, and with no change to the exit code:

    warp: belt by Juana does NOT read the same from both edges: thread 9 is b from the left and a from the right. If that's meant, write `warp asymmetric`.

One piece can come out very differently for two weavers. A warp's stripes are its unbroken runs of one yarn, of every color. If a piece's warp with the most has at least one and a half times as many as its warp with the fewest, every command warns of that next, on standard error alone:

    warp: scarf by Juana has 33 stripes, but scarf by Ixchel has 17. Compare their previews before you wind.

A piece gets one such warning at most, in the order of the pieces' first warps, and a tie goes to the earlier job. Only the number of stripes is compared, so warps with the same number can still look unalike. And only the warps that the command covers are compared, which leaves out refused jobs, and those that `--piece` or `--weaver` doesn't choose.

The exit code is 1 if a width was refused, 2 for a mistake in the file or the command, and 3 if the output couldn't be written. Warnings and refusals are reported even then. (Only `booklet --out /dev/stdout` ends on a closed pipe with 141, after its warnings and without its refusals.)

## Writing a design
```
design "Camino real"

yarn añil  { color #1f2f63  runs 13500 m/kg  cone 250 g }
yarn grana { color #b81f45  runs 13500 m/kg  cone 250 g  have 300 g }  // what's on the shelf
yarn crudo { color #f3ead6  runs 10000 m/kg  cone 100 g }

weaver Juana {
  density 20 threads/cm   // counted on her finished cloth
  loom 75 cm              // the widest cloth that she can weave
  waste 30 cm             // the length of each thread that isn't woven, fringe included
  round 2 threads         // what she lays to the far peg and back, from 1 to 8: 1 if left out
  checkpoint 50 threads   // how often she ties a counting cord, which could also be `25 rounds`
}

piece scarf {
  width 22 cm
  tolerance 0.25 cm       // how far the width may miss: 0.5 cm if left out
  length 170 cm
  takeup 15%              // the extra length used in going over and under the weft
}

warp {
  mirror {
    fixed { 12 añil  2 crudo }
    repeat 3..12 { 20..40 grana  4 crudo }
  } around 20..80 añil
}

make 6 scarf by Juana     // with no make lines, each weaver makes one of each piece
```

Declare a name before you use it, and put it in quotes if it has spaces. Capitals don't matter, and `'`, `’`, `‘` and `ʼ` are one letter. The warp lists bands from the left edge, and they nest:

| Band | Meaning |
|-|-|
| `12 añil` | Always 12 threads. |
| `20..40 grana` | A stripe that stretches from 20 to 40 threads. To stretch in pairs, write `repeat 10..20 { 2 grana }`. |
| `repeat 5 { … }`, `repeat 3..12 { … }` | The same bands again and again. Every repeat comes out identical. |
| `mirror { … }` | The bands, and then the same threads backward. Put the whole warp in one to make it read the same from both edges. |
| `mirror { … } around 1 crudo` | The same, with a center that's wound once. It's just the next band, which can be a stripe, a mirror, a band with no range whose threads read the same both ways, such as `fixed { 1 añil  2 crudo  1 añil }`, or a repeat of any of those. Any band after that is outside the mirror. |
| `fixed { … }` | Bands that must never change. A range inside them is an error. |

If a warp is meant to be lopsided, write `warp asymmetric { … }`. It has the same threads, and isn't called lopsided. The warning about stripes still applies.

## Using the yarn on the shelf
A yarn's `have` is whole grams, from 0 to 100,000, and is 0 if it's left out. The order uses that first, and buys the fewest cones that make up the rest:

    Yarn   Length  Weight   Have        Buy  Left over
    a     2,100 m   210 g  120 g  1 × 100 g       10 g
    b       700 m    70 g  250 g       none      180 g

`Length` and `Weight` are what the warps take, and `Left over` is what will be on the shelf afterward. A yarn that no warp uses has no row, and `Have` is left out if every row would say `0 g`. Nothing but the order depends on `have`.

The program never changes a design file, so weigh the shelf and write the numbers in before each order.

If `--piece` or `--weaver` leaves out any of the file's jobs, even one whose width would be refused, the order doesn't use the shelf, so that two orders can't count the same yarn. It's the order that you'd get with no `have` in the file, and its `Left over` is only what's left of the new cones. If we have some of a yarn that has a row, it says so, in the booklet too:

    This is only part of the work, so the yarn on the shelf isn't counted.

To use the shelf for part of the work, keep only those `make` lines in the file, and order without the options. That order counts the whole shelf, so lower `have` by what it takes before you order the rest.

## Winding in rounds
A weaver changes color only where a round begins, so a warp is workable for her only if every unbroken run of one yarn is a whole number of her rounds. Stripes of one yarn that meet make one run, even across the edge of a fixed band, a repeat or a mirror. So `mirror { 4 a  3 b }` works in rounds of 2, and `mirror { 4 a } around 3 b` doesn't. No band is padded or trimmed, and a refusal offers only widths that work in her rounds:

    warp: belt by Juana can't be 2 cm wide: the bands make nothing within 0.1 cm of that in rounds of 2 threads. The nearest workable widths are 1.8 cm (18 threads) and 2.2 cm (22 threads).

If her round is above 1, her sheets and warnings count rounds, and the totals and ties give both, as in `10 rounds (20 threads)`. The `fit` table, the previews and the offers count threads for everyone.

A checkpoint has to be whole rounds, and at most 100,000 threads. Left out, it's 40 threads, rounded up to whole rounds.

## How the stretch is shared
The width comes first. The program takes the workable thread count that's nearest to the piece's width, even if another within the tolerance would look more even. Then, of the workable layouts with exactly that count, it takes the most even:
1. It finds the one fraction by which every range would stretch to make the whole threads that fit in the piece's width, if stripes and repeats could come in parts. That gives each range an ideal count.
2. A range's penalty is the square of its distance from that ideal, divided by the range's size, which is 20 for `20..40`. A stripe's penalty counts each time that the stripe is wound. A repeat's counts each time that the whole repeat is wound, times the threads in one turn of it.
3. The layout with the least total penalty wins.

The most even layout can still be far from even, if few make that count. At 20 threads/cm, `mirror { fixed { 12 b } repeat 2..20 { 6..60 a 4 b } }` gives 11 repeats of 15 a for 22.1 cm, and 4 repeats of 49 a for 22.4 cm. A range outside the repeat can take up the odd threads: with `around 1..40 a`, those become 8 repeats of 21, and 8 of 22. Look at the preview before you wind.

## What's proved, and what's tested
The proofs start once a design has been read and its jobs have been chosen. A job is one piece by one weaver. Apart from the one about files, they stop before the answers are put into words, tables and pictures, so all that's printed is only tested. These are proved for every design.

Widths, which are rounded to 0.01 cm:
- Each job gets one warp or one refusal, in the order of the jobs. It gets a warp exactly when some stretching of the bands fits the weaver's loom, works in her rounds and is within the piece's tolerance.
- A warp has the design's stripes in order, each within its range, and they add up exactly to its thread count. It fits the loom, works in her rounds, and is within the tolerance.
- No workable thread count is nearer to the piece's width than the one that's taken. A tie goes to the narrower.
- A refusal offers the nearest workable thread count on each side of the width, wherever there is one.
- If the same weaver asks for an offered width, it's accepted at any tolerance, and comes out that wide. Up to 100 threads/cm it has the offered thread count too. Above that, several counts round to one width.

Fixed bands and mirrors:
- A band with no ranges has the same threads at every width.
- A `mirror` reads the same from both edges, whatever center is accepted. So does a warp that's all in one `mirror`.
- The check on a `fixed` band passes every band with no range. The check on a center passes every kind that the table of bands lists, though one with no range may be refused above 100,000 threads. That reading the file refuses none of those for another reason is only tested.
- A warp is picked out as lopsided exactly when it doesn't read the same from both edges and the design isn't `asymmetric`. The first thread that differs is found, with its color from each edge.

Warps that don't match:
- Given the stripe counts of a piece's warps, two are picked out exactly when one count is at least one and a half times another. They're the first with the most and the first with the fewest. Counting the stripes, and gathering each piece's warps in order, are only tested.

Winding:
- A warp works in a weaver's rounds exactly when every unbroken run of one yarn is a whole number of them, however its bands were written. With a round of 1, every warp does.
- A warp's steps and checkpoints are whole rounds. Winding them gives each thread its color, and adds up to the thread count. Each running total of rounds is right, no checkpoint is skipped or misnumbered, and only a checkpoint splits a stripe.

Yarn:
- Each yarn's total counts every thread of every copy of the warps that fit, and no others. A thread's length includes take-up and waste, and is rounded up to a centimeter. The total is then rounded up to a meter and a gram.
- The order buys the fewest cones of each yarn that are enough with what we have, and none exactly when we have enough. What's left over is what we have, plus the cones, less the weight.
- An order that leaves out any of the file's jobs counts what we have as 0 g, and its cones alone are enough for its warps. Any other counts the whole shelf.
- An order is refused as too large to count only if the jobs could take over 2^56 cm of yarn.

Files:
- The program changes no file but by saving a booklet, and it saves one only after the check on what it would replace has passed. That the check is right is only tested.

Each time a file is read, the program checks that each stripe's yarn is declared, that a `fixed` band has no range, and that a mirror's center is symmetric. Overflow and indexes are checked as the program runs, so the proofs don't rule out a crash.

The rest is only tested. Most of those tests write small random designs as files, with rounds from 1 to 8, run the commands, and compare what comes out with a slow model that lists every possible warp:
- Reading the file, whatever its comments and line breaks, whether it says `asymmetric`, each yarn's `have`, each weaver's round and checkpoint, choosing jobs by `--piece` and `--weaver`, the words of a warning or a refusal, reporting them from every command, even when the output is lost, and typing an offered width back into the file.
- The printed sheets, which the tests wind step by step. That includes the numbers that are worked out for printing: the `From` column, rounds given as threads, the center, the final count of each color, and the round that a warning names.
- The printed order, which is recounted from those sheets. That includes giving a row to every yarn that's used, and when `Have` and the line about part of the work are shown.
- That the printed orders and the shelf together are enough, however the work is divided by `--piece` and `--weaver`.
- That `have` changes nothing but the order, and that no command changes the design file.
- The booklet's steps, warnings, order and refusals, which are recounted in the same way, the names in each sheet's table heading, and the color of every thread in its pictures and of every swatch.
- The colors of the terminal's previews.
- That the most even layout is taken, by the rule above.

Examples test the messages for mistakes in a file, that every kind of apostrophe matches every other, and that a booklet never replaces its design or a file that can't be read. Files with random bytes, named directly and through links, test that it replaces only an empty file or a booklet. A simulation with crashes and a failing disk tests that it's saved whole or not at all. The scripts in test/ run the built program, send booklets to real streams and pipes, and recount a sheet and a booklet of 100,000 threads. They try a fixed center, a lopsided warp, a warning about stripes, a full shelf and rounds of 8 at that size too, and give a shawl on a loom of 3,000 threads a second in each round.

The booklet's page layout hasn't been tried in a browser. The tests read its HTML, and not its style sheet.
