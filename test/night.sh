#!/bin/sh
# A long night: a million lines of honest exploring, and then the longest loop that's looked for.
set -eu

cat > bot.awk <<'AWK'
function say(text) { printf "[03:00:%02d] turn %d: %s\n", turn % 60, turn, text; turn++ }
BEGIN {
  for (room = 0; room < 1000000; room++) {
    say(room % 1000 == 0 ? "PROGRESS: coin " room : "Room " room)
  }
  for (;;) for (room = 0; room < 200; room++) say(room == 7 ? "PROGRESS: coin 0" : "Maze " room)
}
AWK

code=0
timeout 120 "$PROGRAM" --patience 0s --save-wait 100ms awk -f bot.awk > /dev/null 2> err || code=$?
cat err
[ $code = 124 ]
grep -qF 'exact loop of 200 lines, repeated 20 times (lines 1000001 to 1004000)' err
grep -qF 'item "coin 999000", at line 999001' err
grep -qF 'turn 999999: Room 999999' err
