#!/bin/sh
# A long night in two rooms: a million lines with a rising score. Then each move costs a point, and
# the bot keeps dropping and taking a treasure that's worth five.
set -eu

cat > bot.awk <<'AWK'
function move(points) {
  score += points
  printf "room=%s Score: %d  Moves: %d\n", moves % 2 ? "Attic" : "Hall", score, moves
  moves++
}
BEGIN {
  while (moves < 1000000) move(1)
  for (;;) { move(-6); move(4) }
}
AWK

code=0
timeout 120 "$PROGRAM" --patience 0s --save-wait 100ms --state 'room={room} ' \
  --score 'Score: {score}' awk -f bot.awk > /dev/null 2> err || code=$?
cat err
[ $code = 124 ]
grep -qF 'exact loop of 2 lines, repeated 20 times (lines 1000001 to 1000040)' err
grep -qF 'score "1000000", at line 1000000.' err
