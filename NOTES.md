# Notes

## Open questions about the spec
- **Is a fixed band fixed in threads or in centimeters?** Here it's threads, as a tied jaspe band is. So it comes out narrower for a weaver who sets her threads closer.
- **What are "the weaver's limits"?** Here they're the width of her loom and the range of each band that stretches. A piece also has a tolerance, since whole threads seldom make a width exactly.
- **Does one refused width stop the rest?** Here it doesn't. The other sheets are written, and the yarn order names what it leaves out.
- **Do several pieces share one long warp?** Here each has its own, as on a backstrap loom, so loom waste is counted for each.
- **Which language and units do the members read?** Here the sheets are in English and metric, and count single threads, not pairs. Names can be in any language.

## Rules that must always hold
1. The stripes on my sheet add up exactly to the warp's thread count, and each checkpoint tells me how many threads I have really wound.
2. A mirrored design reads the same from both edges.
3. A fixed band never changes, and no other band stretches past its range.
4. I'm never given a warp that's wider than my loom, or that misses the piece's width by more than its tolerance.
5. A width is refused only if there's no way to make it. The widths that I'm offered instead work, and are the nearest that do.
6. The yarn order never leaves us short of a color.
