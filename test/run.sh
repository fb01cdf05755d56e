#!/bin/sh
set -eu
# Runs the built program, $PROGRAM, on the example and on the largest loom, and recounts its sheets.
example="$(dirname "$0")/../examples/atitlan.warp"

# Winds a printed sheet, and checks its totals, its checkpoints and its symmetry. It takes the
# number of rounds, and the rounds between checkpoints. With no `round`, those are single threads.
recount() {
  awk -v expected="$1" -v interval="$2" '
    function fail(why) { print "line " NR ": " why; failed = 1; exit 1 }
    $1 ~ /^[0-9]+$/ {
      if ($3 != wound + 1) fail("wrong first thread")
      for (i = 0; i < $1; i++) thread[++wound] = $2
      if ($4 != wound) fail("wrong running total")
      if ($8 == "rounds") sub(",", "", $7)  # as in "1,000 rounds"
      if ($5 == "tie" && ($6 != ++ties ":" || $7 != wound)) fail("wrong checkpoint")
      if (($5 == "tie") != (wound % interval == 0 || wound == expected)) fail("misplaced checkpoint")
    }
    END {
      if (failed) exit 1
      if (wound != expected) fail("wound " wound " threads, not " expected)
      if (ties != int((expected + interval - 1) / interval)) fail("skipped a checkpoint")
      for (i = 1; i <= wound; i++) if (thread[i] != thread[wound + 1 - i]) fail("not mirrored")
    }' sheet
}

"$PROGRAM" sheets "$example" --piece shawl --weaver Ixchel > sheet
recount 1560 60
"$PROGRAM" sheets "$example" --piece scarf --weaver Catarina > sheet
recount 362 40
"$PROGRAM" sheets "$example" --piece shawl --weaver Juana > sheet
recount 649 20
grep -qF '= 649 rounds (1,298 threads).' sheet
"$PROGRAM" booklet "$example" --out atitlan.html
test "$(grep -c '<h2>' atitlan.html)" = 7
"$PROGRAM" order "$example" > out
grep -qxF 'grana     4,881 m    362 g  138 g  1 × 250 g       26 g' out
grep -qxF 'verde     1,069 m     80 g   95 g       none       15 g' out

# Ordered a piece at a time, the example's 362 g of grana take a cone for each.
for piece in scarf runner shawl; do
  "$PROGRAM" order "$example" --piece $piece | grep -q '^grana .* 1 × 250 g'
done

{ cat "$example"; echo "make 1 shawl by Catarina"; } > refused.warp
code=0
"$PROGRAM" fit refused.warp > out 2> err || code=$?
test "$code" = 1
grep -qF 'The nearest workable width is 49.94 cm (824 threads).' err

# Sheets that were lost aren't reported as written.
if [ -w /dev/full ]; then
  code=0
  "$PROGRAM" sheets "$example" > /dev/full 2> err || code=$?
  test "$code" = 3
fi

# A design that came through a pipe isn't replaced by its booklet.
cp "$example" piped.warp
code=0
cat piped.warp | "$PROGRAM" booklet /dev/stdin --out piped.warp 2> err || code=$?
test "$code" = 2
grep -qxF "warp: --out would overwrite a file that isn't a booklet" err
cmp "$example" piped.warp

# A booklet replaces an older one. Streams, pipes and devices take one whatever they already hold.
"$PROGRAM" booklet "$example" --piece scarf --out again.html
"$PROGRAM" booklet "$example" --out again.html
cmp again.html atitlan.html
ln -s /dev/stdout screen
echo log > log
"$PROGRAM" booklet "$example" --out /dev/stdout >> log
"$PROGRAM" booklet "$example" --out screen >> log
"$PROGRAM" booklet "$example" --out /dev/stderr 2>> log
{ echo log; cat atitlan.html atitlan.html atitlan.html; } | cmp - log
"$PROGRAM" booklet "$example" --out /dev/stdout | cmp - atitlan.html
"$PROGRAM" booklet "$example" --out /dev/null
mkfifo pipe
"$PROGRAM" booklet "$example" --out pipe &
cmp pipe atitlan.html
wait $!

# A design isn't taken for a stream just because the shell has opened it as one.
code=0
"$PROGRAM" booklet "$example" --out piped.warp >> piped.warp 2> err || code=$?
test "$code" = 2
ln -s piped.warp linked.warp
code=0
"$PROGRAM" booklet "$example" --out linked.warp 1< piped.warp 2> err || code=$?
test "$code" = 2
cmp "$example" piped.warp

# In any round, a shawl on a loom of 3,000 threads takes under a second of processor time, even if
# every one of the example's stripes can stretch across the loom.
for round in 1 2 3 4 5 6 7 8; do
  sed -E "s|^weaver Juana .*|weaver Juana { density 40 threads/cm  loom 75 cm  waste 0 cm  round $round threads }|
    /^warp/,/^}/ { s/fixed/repeat 1/; s/[0-9.]+ ([a-z])/1..3000 \\1/g; }" "$example" > wide.warp
  (ulimit -t 1; "$PROGRAM" sheets wide.warp --piece shawl --weaver Juana > sheet)
  recount $(((2600 + (round - 1) / 2) / round)) $(((39 + round) / round))
done

cat > largest.warp <<'END'
design Largest
yarn red  { color #ff0000  runs 1 m/kg  cone 1 g }
yarn blue { color #0000ff  runs 100000 m/kg  cone 100000 g }
weaver Mill { density 100 threads/cm  loom 1000 cm  waste 100000 cm  checkpoint 1 threads }
piece sail { width 1000 cm  length 100000 cm  takeup 100%  tolerance 0 cm }
warp { mirror { repeat 1..100000 { 1..9 red  1..9 blue }  1..100 red } around 2 blue }
make 100000 sail by Mill
END
"$PROGRAM" sheets largest.warp > sheet
recount 100000 1
for command in fit order preview; do "$PROGRAM" "$command" largest.warp > out; done
"$PROGRAM" booklet largest.warp --out largest.html

# The booklet has the sheet's steps, and both of its pictures show the threads that those wind.
awk '$1 ~ /^[0-9]+$/ { $1 = $1; print }' sheet > steps
sed -n '/class="steps"/,/Final count/s/<[^>]*>/ /gp' largest.html |
  awk '$1 ~ /^[0-9]+$/ { $1 = $1; print }' | cmp - steps
awk '{ for (i = 0; i < $1; i++) print ($2 == "red" ? "#ff0000" : "#0000ff") }' steps > wound
grep -F 'viewBox="0 0 100000 1"' largest.html | tr '<' '\n' | awk -F"'" '
  /^rect / {
    if ($2 != drawn % 100000) print "misplaced"
    for (i = 0; i < $4; i++) { print $8; drawn++ }
  }' > drawn
cat wound wound | cmp - drawn

# The fullest shelf leaves the largest sheet as it was, and saves 100,000 of red's 1 g cones.
sed '/^yarn/s/}/have 100000 g }/' largest.warp > stocked.warp
"$PROGRAM" sheets stocked.warp | cmp - sheet
bare_cones=$("$PROGRAM" order largest.warp | tr -d , | awk '$1 == "red" { print $6 }')
stocked_cones=$("$PROGRAM" order stocked.warp | tr -d , | awk '$1 == "red" { print $8 }')
test $((bare_cones - stocked_cones)) = 100000
"$PROGRAM" booklet stocked.warp --out stocked.html
test "$(grep -c '>100,000 g<' stocked.html)" = 2

# The largest round fills the loom too, with a run across each edge of the repeat.
sed 's/checkpoint 1 threads/round 8 threads  checkpoint 1 rounds/
  s/^warp .*/warp { mirror { 3 red  repeat 1..100000 { 1..9 red  1..9 blue  1..9 red }  1..100 red } around 1..99 blue }/
' largest.warp > rounds.warp
"$PROGRAM" sheets rounds.warp > sheet
recount 12500 1
for command in fit order preview 'booklet --out rounds.html'; do
  "$PROGRAM" $command rounds.warp > out
done
grep -qF 'tie 12500: 12,500 rounds (100,000 threads) wound' rounds.html

# A center that nearly fills the loom is refused if it's lopsided, and wound if it isn't.
with_warp() { sed "s/^warp .*/$1/" largest.warp > changed.warp; }
with_warp 'warp { mirror { 1 blue } around fixed { repeat 33332 { 1 red  2 blue }  2 red } }'
code=0
"$PROGRAM" sheets changed.warp > sheet 2> err || code=$?
test "$code" = 2
grep -qF 'a center has to read the same both ways' err
with_warp 'warp { mirror { 3 blue } around fixed { repeat 33331 { 1 red  2 blue }  1 red } }'
"$PROGRAM" sheets changed.warp > sheet 2> err
recount 100000 1
test ! -s err

# A warp that differs only in its middle two threads gets a warning.
with_warp 'warp { 50000 red  1 blue  49999 red }'
for command in fit sheets order preview 'booklet --out lopsided.html'; do
  "$PROGRAM" $command changed.warp > out 2> err
  grep -qF 'thread 50000 is red from the left and blue from the right' err
done

# Every command counts the stripes of a full loom, where each thread is one.
with_warp 'warp asymmetric { repeat 1..50000 { 1 red  1 blue } }'
echo 'weaver Hand { density 50 threads/cm  loom 1000 cm  waste 0 cm }  make 1 sail by Hand' >> changed.warp
for command in fit sheets order preview 'booklet --out unlike.html'; do
  "$PROGRAM" $command changed.warp > out 2> err
  grep -qF 'sail by Mill has 100,000 stripes, but sail by Hand has 50,000.' err
done

# A total that's too large to count is refused, and doesn't wrap around.
for number in $(seq 60); do
  echo "piece sail$number { width 1000 cm  length 100000 cm  takeup 100% }"
  echo "make 100000 sail$number by Mill"
done >> largest.warp
code=0
"$PROGRAM" order largest.warp > out 2> err || code=$?
test "$code" = 2
grep -qF 'too much red to count' err
