# Reviews

## 2027-01-08, at 77ec571
No bug found.

### For the owner to decide
Both are gaps that NOTES.md names, and both could hurt a user.

1. **Separate orders each count the whole shelf, and don't say so.** Run `order examples/atitlan.warp` with `--piece scarf`, with `--piece runner` and with `--piece shawl`. They take 130 g, 100 g and 132 g of grana, and all three say `none` to buy, with exit code 0. There's 138 g on the shelf, so whoever follows all three is 224 g short. `--weaver Ixchel` and `--weaver Catarina` do the same, and are 75 g short together. NOTES.md sends a weaver to `--weaver` for an order of her own, and promises that the order never leaves us short. README.md warns of this, but the printed order and the booklet don't. Should they warn, or should such an order leave the shelf out?
2. **A booklet replaces any other design, without a word.** `booklet a.warp --out b.warp` turns the design in b.warp into HTML, and exits with 0. So does `cat a.warp | warp booklet /dev/stdin --out a.warp` to a.warp, since the program can't tell where a pipe's text came from. Should it refuse to replace a file that isn't a booklet?

### What was tried
- About 4,900 random designs, with 44,000 jobs in rounds of 1 to 8, against a separate model that lists every warp. The thread counts, evenness, offers, steps, checkpoints, warnings and orders all agreed. Many shelves were just enough, a gram off, or a cone short, and changing them changed no sheet or refusal.
- Odd ways to write `have`, lengths and colors; names that are keywords, markup or in other scripts; other encodings; a file that's empty, doubled or cut short; and 4,000 damaged copies of the example. Nothing panicked, and no number that was checked was misread.
- `--out` reaching the design by a link, a hard link, a linked folder, standard input or standard output. Each was refused. Also a design from a pipe, a full or closed output, and six runs writing one booklet.
- On a loom of 3,000 threads, in rounds of 1, 2 and 8: 400 ranges, 2,400 stripes and deep nesting each took under a second. So did a booklet of 900 jobs. Three ranges of `1..100000` on the largest loom took 11 s, which NOTES.md allows. The largest lengths and copies added up.
- Not tried: the booklet in a browser or on paper, since there was no browser.

## 2027-01-08, second review, at 1ce13f9
No bug found. This review looked where the first didn't.

### For the owner to decide
The two gaps above are still there. README.md names one more that could hurt a user. You've already ruled that the nearest width comes before an even look, so this asks only about a warning.

3. **The same piece can look very different for two weavers, with no warning.** Take `warp { mirror { fixed { 12 b } repeat 2..20 { 6..60 a 4 b } } }` and a piece 22 cm wide. At 20 threads/cm it has 16 stripes of 22 a. At 20.5 it has 8 stripes of 49 a, and is 21.85 cm wide, though 16 stripes of 23 a make 22.24 cm, which is within the tolerance too. The exit code is 0, and `fit` shows only that both are near 22 cm. Someone who skips the preview could wind scarves that don't match. Should the program warn of a layout that's far from even?

### What was tried
- The pictures and the booklet, on 1,500 random designs that gave 2,994 warps and 6,006 refusals. An HTML parser found the same steps and order in the booklet as in the terminal. Every thread in its pictures had the sheet's color, and the cover's were to scale. The terminal's previews, at 1 to 2,000 columns, matched a separate blend exactly, and mirrors stayed mirrored. Yarns had names such as `"2 cabos"`, `"tie 1: 5"`, `none` and `Have`.
- The same designs written another way: bands wrapped in `fixed` or `repeat 1`, weavers and pieces declared in another order, and names in capitals, with separate accents or other apostrophes. No sheet, warning or refusal changed. Picking a job by `--piece` and `--weaver` gave the same sheet.
- The command line: options that are repeated on either side of the command, empty or misspelled, file names that aren't UTF-8, and `--out` naming a folder or reaching the design by `..` or a descriptor. Each was handled or refused.
- Standard streams that are closed, and standard error that's full or a broken pipe. The booklet was still written. A save that hit a limit on file size exited with 3, kept the old booklet and left no stray file.
- Slips in typing or pasting, such as curly quotes, a no-break space, `2-9`, `16,5`, `#` comments and two weavers on a `make` line. Each was refused, with a line and a column.
- Many jobs and many ranges together: 30 weavers and 6 pieces, on looms of up to 3,000 threads, in rounds of 1, 2 and 8. With 40 ranges or 300 yarns, the booklet took under 5 s. With 20 ranges of `1..3000` it took up to 31 s, which is under 0.2 s for each warp.
- README.md's design and its example of uneven stretch, and the owner's 23 cases. All came out as written.
- Still not tried: the booklet in a browser or on paper, since there was no browser.
