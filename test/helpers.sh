# What the scripts in this folder share. Each runs the built program, $PROGRAM.
set -eu
project="$(cd "$(dirname "$0")/.." && pwd)"
example="$project/examples/atitlan.warp"

# Runs a function in a folder of its own, so that no check sees another's files.
check() {
  echo "checking $1"
  mkdir "$1"
  (cd "$1"; "$1")
}

# exits_with CODE ARGUMENT...
# Runs the program, and leaves its standard error in err.
exits_with() {
  expected_code=$1
  shift
  code=0
  "$PROGRAM" "$@" 2> err || code=$?
  test "$code" = "$expected_code"
}

# recount SHEET ROUNDS ROUNDS_BETWEEN_CHECKPOINTS
# Winds a printed sheet, and checks its totals, its checkpoints and its symmetry. If the weaver has
# no `round`, her rounds are single threads.
recount() {
  awk -v expected="$2" -v interval="$3" '
    function fail(why) { print "line " NR ": " why; failed = 1; exit 1 }
    $1 ~ /^[0-9]+$/ {
      if ($3 != wound + 1) fail("wrong first thread")
      for (i = 0; i < $1; i++) thread[++wound] = $2
      if ($4 != wound) fail("wrong running total")
      if ($8 == "rounds") sub(",", "", $7)  # as in "1,000 rounds"
      if ($5 == "tie" && ($6 != ++ties ":" || $7 != wound)) fail("wrong checkpoint")
      if (($5 == "tie") != (wound % interval == 0 || wound == expected)) fail("misplaced checkpoint")
    }
    END {
      if (failed) exit 1
      if (wound != expected) fail("wound " wound " threads, not " expected)
      if (ties != int((expected + interval - 1) / interval)) fail("skipped a checkpoint")
      for (i = 1; i <= wound; i++) if (thread[i] != thread[wound + 1 - i]) fail("not mirrored")
    }' "$1"
}
