# Reviews

## 2027-01-08, at 77ec571
No bug found.

### For the owner to decide
Both are gaps that NOTES.md names, and both could hurt a user.

1. **Separate orders each count the whole shelf, and don't say so.** Run `order examples/atitlan.warp` with `--piece scarf`, with `--piece runner` and with `--piece shawl`. They take 130 g, 100 g and 132 g of grana, and all three say `none` to buy, with exit code 0. There's 138 g on the shelf, so whoever follows all three is 224 g short. `--weaver Ixchel` and `--weaver Catarina` do the same, and are 75 g short together. NOTES.md sends a weaver to `--weaver` for an order of her own, and promises that the order never leaves us short. README.md warns of this, but the printed order and the booklet don't. Should they warn, or should such an order leave the shelf out?
2. **A booklet replaces any other design, without a word.** `booklet a.warp --out b.warp` turns the design in b.warp into HTML, and exits with 0. So does `cat a.warp | warp booklet /dev/stdin --out a.warp` to a.warp, since the program can't tell where a pipe's text came from. Should it refuse to replace a file that isn't a booklet?

### What was tried
- About 4,900 random designs, with 44,000 jobs in rounds of 1 to 8, against a separate model that lists every warp. The thread counts, evenness, offers, steps, checkpoints, warnings and orders all agreed. Many shelves were just enough, a gram off, or a cone short, and changing them changed no sheet or refusal.
- Odd ways to write `have`, lengths and colors; names that are keywords, markup or in other scripts; other encodings; a file that's empty, doubled or cut short; and 4,000 damaged copies of the example. Nothing panicked, and no number that was checked was misread.
- `--out` reaching the design by a link, a hard link, a linked folder, standard input or standard output. Each was refused. Also a design from a pipe, a full or closed output, and six runs writing one booklet.
- On a loom of 3,000 threads, in rounds of 1, 2 and 8: 400 ranges, 2,400 stripes and deep nesting each took under a second. So did a booklet of 900 jobs. Three ranges of `1..100000` on the largest loom took 11 s, which NOTES.md allows. The largest lengths and copies added up.
- Not tried: the booklet in a browser or on paper, since there was no browser.
