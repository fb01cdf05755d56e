# Warp Winding Sheets

Fits one stripe design to several pieces, at each weaver's own thread density. It writes winding sheets with counting checkpoints, colored previews and a yarn order.

## Running it
Build it with `stet release -o out/warp`, and then try:

    out/warp fit examples/atitlan.warp        # each warp's thread count and width
    out/warp preview examples/atitlan.warp    # the stripes, in a terminal with full color
    out/warp sheets examples/atitlan.warp --piece scarf --weaver Juana
    out/warp order examples/atitlan.warp      # the cones to buy of each color
    out/warp booklet examples/atitlan.warp --out out/atitlan.html

The booklet has all of the others. Open it in a browser and print it. `--piece` and `--weaver` work with every command.

A width that can't be made is refused, and the other warps are still written:

    warp: shawl by Catarina can't be 65 cm wide: that's wider than the 50 cm loom. The nearest workable width is 49.94 cm (824 threads).

The exit code is 1 if a width was refused, 2 for a mistake in the file or the command, and 3 if the output couldn't be written.

## Writing a design
```
design "Camino real"

yarn añil  { color #1f2f63  runs 13500 m/kg  cone 250 g }
yarn grana { color #b81f45  runs 13500 m/kg  cone 250 g }
yarn crudo { color #f3ead6  runs 10000 m/kg  cone 100 g }

weaver Juana {
  density 20 threads/cm   // counted on her finished cloth
  loom 75 cm              // the widest cloth that she can weave
  waste 30 cm             // the length of each thread that isn't woven, fringe included
  checkpoint 50 threads   // how often she ties a counting cord: 40 if left out
}

piece scarf {
  width 22 cm
  tolerance 0.25 cm       // how far the width may miss: 0.5 cm if left out
  length 170 cm
  takeup 15%              // the extra length used in going over and under the weft
}

warp {
  mirror {
    fixed { 12 añil  2 crudo }
    repeat 3..12 { 20..40 grana  4 crudo }
  } around 20..80 añil
}

make 6 scarf by Juana     // with no make lines, each weaver makes one of each piece
```

Declare a name before you use it, and put it in quotes if it has spaces. The warp lists bands from the left edge, and they nest:

| Band | Meaning |
|-|-|
| `12 añil` | Always 12 threads. |
| `20..40 grana` | A stripe that stretches from 20 to 40 threads. To stretch in pairs, write `repeat 10..20 { 2 grana }`. |
| `repeat 5 { … }`, `repeat 3..12 { … }` | The same bands again and again. Every repeat comes out identical. |
| `mirror { … }` | The bands, and then the same threads backward. Put the whole warp in one to make it read the same from both edges. |
| `mirror { … } around 1 crudo` | The same, with a center that's wound once. It can be a stripe, a mirror, or a repeat of one. |
| `fixed { … }` | Bands that must never change. A range inside them is an error. |

## How the stretch is shared
The width comes first. The program takes the workable thread count that's nearest to the piece's width, even if another within the tolerance would look more even. Then, of the layouts with exactly that count, it takes the most even:
1. It finds the one fraction by which every range would stretch to make the whole threads that fit in the piece's width, if stripes and repeats could come in parts. That gives each range an ideal count.
2. A range's penalty is the square of its distance from that ideal, divided by the range's size, which is 20 for `20..40`. A stripe's penalty counts each time that the stripe is wound. A repeat's counts each time that the whole repeat is wound, times the threads in one turn of it.
3. The layout with the least total penalty wins.

The most even layout can still be far from even, if few make that count. At 20 threads/cm, `mirror { fixed { 12 b } repeat 2..20 { 6..60 a 4 b } }` gives 11 repeats of 15 a for 22.1 cm, and 4 repeats of 49 a for 22.4 cm. A range outside the repeat can take up the odd threads: with `around 1..40 a`, those become 8 repeats of 21, and 8 of 22. Look at the preview before you wind.

## What's proved, and what's tested
These are proved for every design, once it has been read:
- A warp has the design's stripes in order, each within its range, and they add up exactly to its thread count.
- A band with no ranges has the same threads at every width, and a mirrored band or warp reads the same from both edges.
- A warp fits the weaver's loom. Its width, rounded to 0.01 cm, is within the piece's tolerance.
- A width is refused only if no stretching of the bands would do. The thread counts offered instead can be wound, and none that can is nearer.
- A sheet's steps give each thread its color and add up to the thread count. Each running total is right, and no checkpoint is skipped or misnumbered.
- The order has enough cones of each color for the warps that fit, and one fewer wouldn't be enough.

That a `fixed` band has no range, and that a mirror's center is symmetric, is checked each time a file is read. Overflow and indexes are checked as the program runs.

These are only tested: reading the file, passing each fitted warp on to its sheet and the order, choosing the nearest count within the tolerance, sharing the stretch evenly, the printed words and tables, the previews, and saving the booklet whole or not at all. The booklet's page layout hasn't been tried in a browser.
