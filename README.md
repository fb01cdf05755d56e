# Warp Winding Sheets

This program is for weavers who make one stripe design in several widths, such as a scarf, a runner and a shawl. You describe the stripes once, and say which of them may stretch. The program fits them to each piece, at each weaver's own thread density, and tells you what to wind and how much yarn to buy.

A *warp* is the set of threads that run the length of the cloth. A weaver winds it around pegs, one color after another, before she puts it on the loom, and the order of its colors makes the stripes. A *winding sheet* is the list that she follows as she winds. It says how many threads of each color come next, and where to stop and check her count.

## From a design to its sheet and its order
A design is a text file. This one is examples/belt.warp:

```
design "First belt"

yarn añil  { color #1f2f63  runs 5000 m/kg  cone 100 g }
yarn grana { color #b81f45  runs 5000 m/kg  cone 100 g  have 150 g }

weaver Juana { density 12 threads/cm  loom 50 cm  waste 30 cm }

piece belt { width 6 cm   length 200 cm  takeup 10% }
piece sash { width 10 cm  length 200 cm  takeup 10% }

warp {
  mirror {
    fixed { 6 añil }
    10..50 grana
  } around 4..20 añil
}

make 4 belt by Juana
make 2 sash by Juana
```

It names two yarns, and says that we already have 150 g of grana. Juana weaves 12 threads to a centimeter, and she is to make four belts and two wider sashes. The warp begins at the edge with exactly 6 threads of añil, and goes on with 10 to 50 of grana. It has 4 to 20 of añil in the center, and its other half mirrors the first.

Build the program once, with `stet release -o out/warp`. Then ask for the belt's winding sheet:

    out/warp sheets examples/belt.warp --piece belt

```
First belt: belt by Juana
=========================
Wind 4 warps of 72 threads, with each thread 250 cm long.
At 12 threads/cm it weaves 6 cm wide (6 cm asked for).
Tie a counting cord at each checkpoint, every 40 threads.
It reads the same from both edges. The center is between threads 36 and 37.

Wind  Yarn   From  To  Checkpoint
   6  añil      1   6
  25  grana     7  31
   9  añil     32  40  tie 1: 40 wound
--------------------------------------
   1  añil     41  41
  25  grana    42  66
   6  añil     67  72  tie 2: 72 wound
--------------------------------------
Final count: 22 añil + 50 grana = 72 threads.
```

Juana reads down the table, so she winds 6 threads of añil and then 25 of grana. `From` and `To` number those threads from the left edge. At each checkpoint she ties a cord around what she has wound, and checks her count. If you leave out `--piece belt`, you get the sash's sheet too, with wider stripes and the same 6 threads at each edge.

Next, ask what to buy for all six warps:

    out/warp order examples/belt.warp

```
First belt: yarn order

Yarn   Length  Weight   Have        Buy  Left over
añil    370 m    74 g    0 g  1 × 100 g       26 g
grana   950 m   190 g  150 g  1 × 100 g       60 g

This is warp yarn only, with take-up and loom waste. Weft is extra.
For: 4 × belt by Juana, 2 × sash by Juana.
```

The warps take 190 g of grana and we have 150 g, so one more cone is enough.

To get the sheets and the order on paper, with colored pictures, write a booklet. Open it in a browser, and print it from there.

    out/warp booklet examples/belt.warp --out out/belt.html

For a larger design, with three weavers and seven yarns, see examples/atitlan.warp.

## What's proved, and what's only tested
A proof covers every design, while a test tries only some. Once your file has been read, these things are proved:
- A warp has your stripes in order, each within its range, and they add up exactly to its thread count.
- A fixed band never changes, and a mirror reads the same from both edges.
- A warp fits the loom, works in the weaver's [rounds](#winding-in-rounds), and is within the piece's tolerance. No workable warp is nearer to the width that you asked for.
- A width is refused only if no such warp exists, and the widths that you're offered instead are the nearest that work.
- Winding the steps gives every thread its color, and the count at each checkpoint is right.
- The order buys the fewest cones that are enough with what we have. An order for only part of the work is enough without the shelf.

Reading your file, choosing by `--piece` and `--weaver`, sharing the stretch evenly, and putting the answers into words, tables and pictures are only tested. So is the check that keeps a booklet from replacing your other files. The tests make up many small designs, wind their printed sheets step by step, and recount their orders. Nobody has yet tried the booklet's page layout in a browser.

The rest of this page is for reference, and it ends with [the limits of the proofs and the tests](#the-limits-of-the-proofs-and-the-tests).

## The commands
| Command | What it does |
|-|-|
| `fit DESIGN` | Lists each warp's thread count and width. |
| `sheets DESIGN` | Prints the winding sheets. |
| `order DESIGN` | Prints the cones to buy of each color. |
| `preview DESIGN` | Draws the stripes, in a terminal with full color. `--columns` sets how wide. |
| `booklet DESIGN --out FILE` | Writes all of those as one web page. On each printed page of a sheet, the table's heading names the design, the piece and the weaver. |

A *job* is one piece by one weaver. `--piece` and `--weaver` choose among the jobs. They work with every command, and each can be given once.

The exit code is 1 if a width was refused, 2 for a mistake in the file or the command, and 3 if the output couldn't be written. Warnings and refusals are reported even then. (Only `booklet --out /dev/stdout` ends on a closed pipe with 141, after its warnings and without its refusals.)

## Writing a design
This design has every field that a file can give.

```
design "Camino real"

yarn añil  { color #1f2f63  runs 13500 m/kg  cone 250 g }
yarn grana { color #b81f45  runs 13500 m/kg  cone 250 g  have 300 g }  // what's on the shelf
yarn crudo { color #f3ead6  runs 10000 m/kg  cone 100 g }

weaver Juana {
  density 20 threads/cm   // counted on her finished cloth
  loom 75 cm              // the widest cloth that she can weave
  waste 30 cm             // the length of each thread that isn't woven, fringe included
  round 2 threads         // what she lays to the far peg and back, from 1 to 8: 1 if left out
  checkpoint 50 threads   // how often she ties a counting cord, which could also be `25 rounds`
}

piece scarf {
  width 22 cm
  tolerance 0.25 cm       // how far the width may miss: 0.5 cm if left out
  length 170 cm
  takeup 15%              // the extra length used in going over and under the weft
}

warp {
  mirror {
    fixed { 12 añil  2 crudo }
    repeat 3..12 { 20..40 grana  4 crudo }
  } around 20..80 añil
}

make 6 scarf by Juana     // with no make lines, each weaver makes one of each piece
```

Declare a name before you use it, and put it in quotes if it has spaces. Capitals don't matter, and `'`, `’`, `‘` and `ʼ` are one letter. The warp lists bands from the left edge, and they nest:

| Band | Meaning |
|-|-|
| `12 añil` | Always 12 threads. |
| `20..40 grana` | A stripe that stretches from 20 to 40 threads. To stretch in pairs, write `repeat 10..20 { 2 grana }`. |
| `repeat 5 { … }`, `repeat 3..12 { … }` | The same bands again and again. Every repeat comes out identical. |
| `mirror { … }` | The bands, and then the same threads backward. Put the whole warp in one to make it read the same from both edges. |
| `mirror { … } around 1 crudo` | The same, with a center that's wound once. It's just the next band, which can be a stripe, a mirror, a band with no range whose threads read the same both ways, such as `fixed { 1 añil  2 crudo  1 añil }`, or a repeat of any of those. Any band after that is outside the mirror. |
| `fixed { … }` | Bands that must never change. A range inside them is an error. |

If a warp is meant to be lopsided, write `warp asymmetric { … }`. It has the same threads, and isn't called lopsided. The warning about stripes still applies.

## Using the yarn on the shelf
A yarn's `have` is whole grams, from 0 to 100,000, and is 0 if it's left out. The order uses that first, and buys the fewest cones that make up the rest:

    Yarn   Length  Weight   Have        Buy  Left over
    a     2,100 m   210 g  120 g  1 × 100 g       10 g
    b       700 m    70 g  250 g       none      180 g

`Length` and `Weight` are what the warps take, and `Left over` is what will be on the shelf afterward. A yarn that no warp uses has no row, and `Have` is left out if every row would say `0 g`. Nothing but the order depends on `have`.

The program never changes a design file, so weigh the shelf and write the numbers in before each order.

If `--piece` or `--weaver` leaves out any of the file's jobs, even one whose width would be refused, the order doesn't use the shelf, so that two orders can't count the same yarn. It's the order that you'd get with no `have` in the file, and its `Left over` is only what's left of the new cones. If we have some of a yarn that has a row, it says so, in the booklet too:

    This is only part of the work, so the yarn on the shelf isn't counted.

To use the shelf for part of the work, keep only those `make` lines in the file, and order without the options. That order counts the whole shelf, so lower `have` by what it takes before you order the rest.

## Winding in rounds
A weaver changes color only where a round begins, so a warp is workable for her only if every unbroken run of one yarn is a whole number of her rounds. Stripes of one yarn that meet make one run, even across the edge of a fixed band, a repeat or a mirror. So `mirror { 4 a  3 b }` works in rounds of 2, and `mirror { 4 a } around 3 b` doesn't. No band is padded or trimmed, and a refusal offers only widths that work in her rounds:

    warp: belt by Juana can't be 2 cm wide: the bands make nothing within 0.1 cm of that in rounds of 2 threads. The nearest workable widths are 1.8 cm (18 threads) and 2.2 cm (22 threads).

If her round is above 1, her sheets and warnings count rounds, and the totals and ties give both, as in `10 rounds (20 threads)`. The `fit` table, the previews and the offers count threads for everyone.

A checkpoint has to be whole rounds, and at most 100,000 threads. Left out, it's 40 threads, rounded up to whole rounds.

## How the stretch is shared
The width comes first. The program takes the workable thread count that's nearest to the piece's width, even if another within the tolerance would look more even. A tie goes to the narrower. Then, of the workable layouts with exactly that count, it takes the most even:
1. It finds the one fraction by which every range would stretch to make the whole threads that fit in the piece's width, if stripes and repeats could come in parts. That gives each range an ideal count.
2. A range's penalty is the square of its distance from that ideal, divided by the range's size, which is 20 for `20..40`. A stripe's penalty counts each time that the stripe is wound. A repeat's counts each time that the whole repeat is wound, times the threads in one turn of it.
3. The layout with the least total penalty wins.

The most even layout can still be far from even, if few make that count. At 20 threads/cm, `mirror { fixed { 12 b } repeat 2..20 { 6..60 a 4 b } }` gives 11 repeats of 15 a for 22.1 cm, and 4 repeats of 49 a for 22.4 cm. A range outside the repeat can take up the odd threads: with `around 1..40 a`, those become 8 repeats of 21, and 8 of 22. Look at the preview before you wind.

## Refusals and warnings
A width that can't be made is refused, and the other warps are still written:

    warp: shawl by Catarina can't be 65 cm wide: that's wider than the 50 cm loom. The nearest workable width is 49.94 cm (824 threads).

A warp that doesn't read the same from both edges is still written, but its sheet says so. Every command warns of it too, before any refusals, and with no change to the exit code:

    warp: belt by Juana does NOT read the same from both edges: thread 9 is b from the left and a from the right. If that's meant, write `warp asymmetric`.

One piece can come out very differently for two weavers. A warp's stripes are its unbroken runs of one yarn, of every color. If a piece's warp with the most has at least one and a half times as many as its warp with the fewest, every command warns of that next, on standard error alone:

    warp: scarf by Juana has 33 stripes, but scarf by Ixchel has 17. Compare their previews before you wind.

A piece gets one such warning at most, in the order of the pieces' first warps, and a tie goes to the earlier job. Only the number of stripes is compared, so warps with the same number can still look unalike. And only the warps that the command covers are compared, which leaves out refused jobs, and those that `--piece` or `--weaver` doesn't choose.

## What a booklet may replace
A booklet replaces an ordinary file, named directly or through a link, only if it's empty or begins with exactly `<!doctype html>`, as every booklet does. So another web page that begins that way is replaced too. Any other file is left as it is, with exit code 2, or 3 if it can't be read:

    warp: --out would overwrite a file that isn't a booklet

The file is looked at once, before the booklet is made. Pipes, devices and the standard streams aren't looked at, so take care where the shell's `>` and `>>` send them. A link to the file that they've been sent to counts as the stream.

## The limits of the proofs and the tests
`stet prove` checks the proofs, and `stet test --scripts` runs the tests. Besides the list above, these are proved:
- Each job gets one warp or one refusal, in the order of the jobs.
- An offered width is accepted at any tolerance if the same weaver asks for it, and comes out that wide. Up to 100 threads/cm it has the offered thread count too. Above that, several counts round to one width, since widths are rounded to 0.01 cm.
- The check on a `fixed` band passes every band with no range. The check on a center passes every kind in the table of bands, though one with no range may be refused above 100,000 threads. That reading the file refuses none of those for another reason is only tested.
- A warp is picked out as lopsided exactly when it doesn't read the same from both edges and the design isn't `asymmetric`, and the first thread that differs is found.
- Given the stripe counts of a piece's warps, the first with the most and the first with the fewest are picked out exactly when one count is at least one and a half times the other. Counting the stripes, and gathering each piece's warps, are only tested.
- A warp works in a weaver's rounds exactly when every unbroken run of one yarn is whole rounds. Its steps and checkpoints are whole rounds, no checkpoint is skipped or misnumbered, and only a checkpoint splits a stripe.
- Each yarn's total counts every thread of the warps that fit, with take-up and waste, and its weight and what's left over are right. An order is refused as too large to count only if the jobs could take over 2^56 cm of yarn.
- The program changes no file but by saving a booklet, and saves one only after the check on what it would replace has passed.

Each time a file is read, the program checks that each stripe's yarn is declared, that a `fixed` band has no range, and that a mirror's center is symmetric. Overflow and indexes are checked as the program runs, so the proofs don't rule out a crash.

All that's printed is only tested, including the numbers that are worked out for printing, such as the `From` column, the center and the final count. So are the rules that `have` changes nothing but the order, and that several partial orders and the shelf together are enough. The tests in src/end_to_end/ have a file for each subject. They run examples, and compare random designs with a slow model that lists every possible warp. They read the booklet's HTML, but don't judge its style sheet, and they use crashes and a failing disk to see that it's saved whole or not at all. The scripts in test/ run the built program on the examples, on real streams and pipes, against a time limit, and on the largest loom, of 100,000 threads.
