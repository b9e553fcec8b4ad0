#!/bin/sh
# A large --context doesn't slow a run down, and its report has the whole way in.
set -eu

seq 300000 | sed 's/.*/Room &\nYou see nothing special./' > log
yes Hall | head -20 > loop

# Each of these takes about a second.
for context in 50000 1000000; do
  timeout 30 "$PROGRAM" --context $context cat log > /dev/null

  code=0
  timeout 30 "$PROGRAM" --context $context --patience 0s cat log loop > /dev/null 2> err || code=$?
  [ $code = 124 ]
  awk '{ printf "%8d  %s\n", NR, $0 }' log | tail -n $context > expected
  sed '1,/^How it got there/d; /(the repetition begins)/,$d' err | cmp expected -
done
