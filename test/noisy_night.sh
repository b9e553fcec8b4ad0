#!/bin/sh
# A long night of skipped lines: three million of them, in the twenty laps of one loop.
set -eu

cat > bot.awk <<'AWK'
BEGIN {
  print "The bridge collapses behind you."
  for (;;) {
    printf "room=Hall reward=%.4f\n", rand()
    for (at = 0; at < 80000; at++) printf "stats: %d nodes\rplan %d\n", nodes++, at
  }
}
AWK

code=0
timeout 120 "$PROGRAM" --patience 0s --save-wait 100ms --ignore stats: --state 'room={room} ' \
  --state-gap 80000 awk -f bot.awk > /dev/null 2> err || code=$?
cat err
[ $code = 124 ]
grep -qF 'exact loop of 1 line, repeated 20 times (lines 2 to 1520021)' err
grep -qF 'Skipped in that span: 3,040,000 lines.' err
grep -qF '1  The bridge collapses behind you.' err
