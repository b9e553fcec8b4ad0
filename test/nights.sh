#!/bin/sh
# After millions of lines, the program still finds the loop, and its report is exact.
. "$(dirname "$0")/helpers.sh"

time_limit=120
output=/dev/null

# Runs the awk program on standard input as the bot, with these options, until it's stopped for a loop.
night() {
  cat > bot.awk
  expect_exit 124 --patience 0s --save-wait 100ms "$@" awk -f bot.awk
}

echo "A million lines of honest exploring, and then the longest loop that's looked for."
night <<'AWK'
function say(text) { printf "[03:00:%02d] turn %d: %s\n", turn % 60, turn, text; turn++ }
BEGIN {
  for (room = 0; room < 1000000; room++) {
    say(room % 1000 == 0 ? "PROGRESS: coin " room : "Room " room)
  }
  for (;;) for (room = 0; room < 200; room++) say(room == 7 ? "PROGRESS: coin 0" : "Maze " room)
}
AWK
expect_text err 'exact loop of 200 lines, repeated 20 times (lines 1000001 to 1004000)'
expect_text err 'item "coin 999000", at line 999001'
expect_text err 'turn 999999: Room 999999'

echo 'Three million skipped lines, in the twenty laps of one loop.'
night --ignore stats: --state 'room={room} ' --state-gap 80000 <<'AWK'
BEGIN {
  print "The bridge collapses behind you."
  for (;;) {
    printf "room=Hall reward=%.4f\n", rand()
    for (at = 0; at < 80000; at++) printf "stats: %d nodes\rplan %d\n", nodes++, at
  }
}
AWK
expect_text err 'exact loop of 1 line, repeated 20 times (lines 2 to 1520021)'
expect_text err 'Skipped in that span: 3,040,000 lines.'
expect_text err '1  The bridge collapses behind you.'

# Then each move costs a point, and the bot keeps dropping and taking a treasure that's worth five.
echo 'A million lines with a rising score, in two rooms.'
night --state 'room={room} ' --score 'Score: {score}' <<'AWK'
function move(points) {
  score += points
  printf "room=%s Score: %d  Moves: %d\n", moves % 2 ? "Attic" : "Hall", score, moves
  moves++
}
BEGIN {
  while (moves < 1000000) move(1)
  for (;;) { move(-6); move(4) }
}
AWK
expect_text err 'exact loop of 2 lines, repeated 20 times (lines 1000001 to 1000040)'
expect_text err 'score "1000000", at line 1000000.'
