#!/bin/sh
# A large --context doesn't slow a run down, and its report has the whole way in.
. "$(dirname "$0")/helpers.sh"

seq 300000 | sed 's/.*/Room &\nYou see nothing special./' > log
yes Hall | head -20 > loop

# Each of these takes about a second.
time_limit=30
output=/dev/null
for context in 50000 1000000; do
  expect_exit 0 --context $context cat log
  expect_exit 124 --context $context --patience 0s cat log loop
  awk '{ printf "%8d  %s\n", NR, $0 }' log | tail -n $context > expected
  sed '1,/^How it got there/d; /(the repetition begins)/,$d' err | cmp expected -
done
