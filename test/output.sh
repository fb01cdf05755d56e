#!/bin/sh
# Sends output to real files, links, streams, pipes and devices, which a simulated machine lacks or
# only imitates.
. "$(dirname "$0")/helpers.sh"

lost_sheets_exit_with_3() {
  if [ -w /dev/full ]; then exits_with 3 sheets "$example" > /dev/full; fi
}
check lost_sheets_exit_with_3

booklet_replaces_an_older_one() {
  "$PROGRAM" booklet "$example" --out fresh.html
  "$PROGRAM" booklet "$example" --piece scarf --out again.html
  "$PROGRAM" booklet "$example" --out again.html
  cmp again.html fresh.html
}
check booklet_replaces_an_older_one

streams_take_a_booklet_whatever_they_hold() {
  "$PROGRAM" booklet "$example" --out booklet.html
  ln -s /dev/stdout screen
  echo log > log
  "$PROGRAM" booklet "$example" --out /dev/stdout >> log
  "$PROGRAM" booklet "$example" --out screen >> log
  "$PROGRAM" booklet "$example" --out /dev/stderr 2>> log
  { echo log; cat booklet.html booklet.html booklet.html; } | cmp - log
}
check streams_take_a_booklet_whatever_they_hold

pipes_and_devices_take_a_booklet() {
  "$PROGRAM" booklet "$example" --out booklet.html
  "$PROGRAM" booklet "$example" --out /dev/stdout | cmp - booklet.html
  "$PROGRAM" booklet "$example" --out /dev/null
  mkfifo pipe
  "$PROGRAM" booklet "$example" --out pipe &
  cmp pipe booklet.html
  wait $!
}
check pipes_and_devices_take_a_booklet

piped_design_is_not_replaced() {
  cp "$example" design.warp
  cat design.warp | exits_with 2 booklet /dev/stdin --out design.warp
  grep -qxF "warp: --out would overwrite a file that isn't a booklet" err
  cmp "$example" design.warp
}
check piped_design_is_not_replaced

# A design isn't taken for a stream just because the shell has opened it as one.
opened_design_is_not_replaced() {
  cp "$example" design.warp
  exits_with 2 booklet "$example" --out design.warp >> design.warp
  ln -s design.warp linked.warp
  exits_with 2 booklet "$example" --out linked.warp 1< design.warp
  cmp "$example" design.warp
}
check opened_design_is_not_replaced
