#!/bin/sh
# Tests the output and exit codes of the built program, $PROGRAM. It runs in an empty folder.
set -eu
examples=$(dirname "$0")/../examples

"$PROGRAM" run "$examples/lost-handheld.txt" > out
diff "$examples/lost-handheld.out" out

# Each of the three scripts in README.md prints what the page shows after it.
awk '
  /^tmp.main run - <</ { n++; file = "shown" n ".txt"; is_due = 1; next }
  /^```text$/ && is_due { file = "shown" n ".out"; is_due = 0; next }
  /^(END|```)$/ { file = "" }
  file { print > file }
' "$(dirname "$0")/../README.md"
for n in 1 2 3; do
  "$PROGRAM" run "shown$n.txt" > out
  sed '$d' out | diff "shown$n.out" -
done

code=0
printf 'rangers \377\n' | "$PROGRAM" run - > out 2> err || code=$?
test "$code" = 2
grep -qF "isn't UTF-8" err

# Ten years, with a third of the fleet lost along the way, still end with every log empty.
"$PROGRAM" season --rangers 12 --lost 4 --days 3650 > out
test "$(sed '1,/^Once every ranger/d' out | grep -cE ' active +0 +12  -$')" = 13

"$PROGRAM" season --script | "$PROGRAM" run - > out
grep -qF 'rejoins from a snapshot' out

# The largest fleet still runs.
{
  echo rangers $(seq -f 'r%g' 500)
  printf 'note r500 fence north cut\nmeet r500 station\nreport station\ntally station\n'
} | "$PROGRAM" run - > out
grep -qF 'fence  north  cut  r500, day 1' out
grep -qF 'fence  north  cut  1 note' out

# However many ways a site's notes are worded, its rows stay bounded and every note counts.
{
  echo rangers anna
  seq 100000 | awk '{
    print "note anna waterhole goas level " $1
    print "note station waterhole goas dry"
    print "meet anna station"
  }'
  echo tally station
} | "$PROGRAM" run - > out
grep -qxF 'station has counted 200,000 notes:' out
grep -qxF 'waterhole  goas  dry        100,000 notes' out
test "$(grep -c '^waterhole' out)" = 300
grep -qxF 'not listed: 99,701 more notes on waterhole goas' out
