# What the shell scripts have in common. Each starts in an empty folder, with the built program's path
# in $PROGRAM.
set -eu

# A script may change these two.
time_limit=60
output=out

fail() { echo "$*"; cat err; exit 1; }

# Runs the program, saves what it prints in the files $output and err, and checks its exit code.
expect_exit() {
  expected_code=$1
  shift
  code=0
  timeout $time_limit "$PROGRAM" "$@" > $output 2> err || code=$?
  [ "$code" = "$expected_code" ] || fail "$*: expected exit code $expected_code, but got $code"
}

expect_text() { grep -qF -- "$2" "$1" || fail "expected '$2' in $1"; }

# Runs a command until it succeeds, for up to 20 seconds.
eventually() {
  for _ in $(seq 200); do
    if "$@"; then return; fi
    sleep 0.1
  done
  fail "it never became true that: $*"
}

is_gone() { ! kill -0 "$(cat "$1")" 2> /dev/null; }
