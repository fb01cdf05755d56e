#!/bin/sh
# In any round, a shawl on a loom of 3,000 threads takes under a second of processor time, even if
# every one of the example's stripes can stretch across the loom.
. "$(dirname "$0")/helpers.sh"

for round in 1 2 3 4 5 6 7 8; do
  sed -E "s|^weaver Juana .*|weaver Juana { density 40 threads/cm  loom 75 cm  waste 0 cm  round $round threads }|
    /^warp/,/^}/ { s/fixed/repeat 1/; s/[0-9.]+ ([a-z])/1..3000 \\1/g; }" "$example" > wide.warp
  (ulimit -t 1; "$PROGRAM" sheets wide.warp --piece shawl --weaver Juana > sheet)
  recount sheet $(((2600 + (round - 1) / 2) / round)) $(((39 + round) / round))
done
