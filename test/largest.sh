#!/bin/sh
# Fills the largest loom, of 100,000 threads. It checks the sheet and the booklet, the fullest shelf,
# the largest round, a fixed center, both warnings, and an order that's too large to count.
. "$(dirname "$0")/helpers.sh"

# largest [WARP]
# Prints a design that fills the loom, with this `warp` statement if one is given.
largest() {
  mirrored='warp { mirror { repeat 1..100000 { 1..9 red  1..9 blue }  1..100 red } around 2 blue }'
  cat <<EOF
design Largest
yarn red  { color #ff0000  runs 1 m/kg  cone 1 g }
yarn blue { color #0000ff  runs 100000 m/kg  cone 100000 g }
weaver Mill { density 100 threads/cm  loom 1000 cm  waste 100000 cm  checkpoint 1 threads }
piece sail { width 1000 cm  length 100000 cm  takeup 100%  tolerance 0 cm }
${1-$mirrored}
make 100000 sail by Mill
EOF
}

# run_every_command DESIGN [WARNING]
# Each command has to succeed and give the warning, or say nothing if there's none. Its output is
# left in a file of the command's name, or in booklet.html.
run_every_command() {
  for command in fit sheets order preview 'booklet --out booklet.html'; do
    exits_with 0 $command "$1" > "${command%% *}"
    if [ $# = 2 ]; then grep -qF "$2" err; else test ! -s err; fi
  done
}

sheet_and_booklet_agree() {
  largest > design.warp
  run_every_command design.warp
  recount sheets 100000 1

  # The booklet has the sheet's steps, and both of its pictures show the threads that those wind.
  awk '$1 ~ /^[0-9]+$/ { $1 = $1; print }' sheets > steps
  sed -n '/class="steps"/,/Final count/s/<[^>]*>/ /gp' booklet.html |
    awk '$1 ~ /^[0-9]+$/ { $1 = $1; print }' | cmp - steps
  awk '{ for (i = 0; i < $1; i++) print ($2 == "red" ? "#ff0000" : "#0000ff") }' steps > wound
  grep -F 'viewBox="0 0 100000 1"' booklet.html | tr '<' '\n' | awk -F"'" '
    /^rect / {
      if ($2 != drawn % 100000) print "misplaced"
      for (i = 0; i < $4; i++) { print $8; drawn++ }
    }' > drawn
  cat wound wound | cmp - drawn
}
check sheet_and_booklet_agree

# It leaves the sheet as it was, and saves 100,000 of red's 1 g cones.
fullest_shelf_changes_only_the_order() {
  largest > bare.warp
  sed '/^yarn/s/}/have 100000 g }/' bare.warp > stocked.warp
  "$PROGRAM" sheets bare.warp > sheet
  "$PROGRAM" sheets stocked.warp | cmp - sheet
  bare_cones=$("$PROGRAM" order bare.warp | tr -d , | awk '$1 == "red" { print $6 }')
  stocked_cones=$("$PROGRAM" order stocked.warp | tr -d , | awk '$1 == "red" { print $8 }')
  test $((bare_cones - stocked_cones)) = 100000
  "$PROGRAM" booklet stocked.warp --out booklet.html
  test "$(grep -c '>100,000 g<' booklet.html)" = 2
}
check fullest_shelf_changes_only_the_order

# A run crosses each edge of the repeat.
largest_round_fills_the_loom() {
  largest 'warp { mirror { 3 red  repeat 1..100000 { 1..9 red  1..9 blue  1..9 red }  1..100 red } around 1..99 blue }' |
    sed 's/checkpoint 1 threads/round 8 threads  checkpoint 1 rounds/' > design.warp
  run_every_command design.warp
  recount sheets 12500 1
  grep -qF 'tie 12500: 12,500 rounds (100,000 threads) wound' booklet.html
}
check largest_round_fills_the_loom

lopsided_center_is_refused() {
  largest 'warp { mirror { 1 blue } around fixed { repeat 33332 { 1 red  2 blue }  2 red } }' > design.warp
  exits_with 2 sheets design.warp > sheet
  grep -qF 'a center has to read the same both ways' err
}
check lopsided_center_is_refused

symmetric_center_is_wound() {
  largest 'warp { mirror { 3 blue } around fixed { repeat 33331 { 1 red  2 blue }  1 red } }' > design.warp
  exits_with 0 sheets design.warp > sheet
  recount sheet 100000 1
  test ! -s err
}
check symmetric_center_is_wound

# The warp differs only in its middle two threads.
lopsided_warp_gets_a_warning() {
  largest 'warp { 50000 red  1 blue  49999 red }' > design.warp
  run_every_command design.warp 'thread 50000 is red from the left and blue from the right'
}
check lopsided_warp_gets_a_warning

# Each thread is a run of its own.
run_count_gap_gets_a_warning() {
  largest 'warp asymmetric { repeat 1..50000 { 1 red  1 blue } }' > design.warp
  echo 'weaver Hand { density 50 threads/cm  loom 1000 cm  waste 0 cm }  make 1 sail by Hand' >> design.warp
  run_every_command design.warp 'sail by Mill has 100,000 stripes, but sail by Hand has 50,000.'
}
check run_count_gap_gets_a_warning

# The total is refused, and doesn't wrap around.
too_much_yarn_is_refused() {
  largest > design.warp
  for number in $(seq 60); do
    echo "piece sail$number { width 1000 cm  length 100000 cm  takeup 100% }"
    echo "make 100000 sail$number by Mill"
  done >> design.warp
  exits_with 2 order design.warp > out
  grep -qF 'too much red to count' err
}
check too_much_yarn_is_refused
