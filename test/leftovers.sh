#!/bin/sh
# However a bot exits by itself, one plain line says if it left processes that had to be killed.
# Nothing else is on standard error, apart from any report, which comes last.
set -eu

message='circles: the bot left processes running, and they were killed'
status=0

# Takes the exit code, what should come before any report, and the bot's script. The reader starts
# with a full pipe, and pauses for $pause seconds.
check() {
  {
    python3 -c 'import fcntl, os; os.write(1, b"." * fcntl.fcntl(1, fcntl.F_GETPIPE_SZ))'
    code=0
    timeout 60 "$PROGRAM" --repeats 2 --patience 0s --save-wait 30s --grace $grace sh -c "$3" \
      2> err || code=$?
    echo $code > code
  } | { sleep $pause; cat > out; }
  [ "$(cat code)" = "$1" ] && [ "$(sed '/^circles: exact loop/,$d' err)" = "$2" ] &&
    { [ "$1" != 124 ] || tail -n 1 err | grep -qF 'It ended by itself.'; } && return
  echo "exit code $(cat code): $3"
  cat err
  status=1
}

try_endings() {
  pause=0
  check 0 "$1" "$2 exit 0"
  check 3 "$1" "$2 exit 3"
  check 137 "$1" "$2 kill -9 \$\$"
  check 124 "$1" "$2 echo Hall; echo Hall; read request"

  # It's gone by the time of its verdict.
  pause=3
  check 124 "$1" "$2 echo Hall; echo Hall"
}

grace=100ms
try_endings "$message" 'sleep 100 &'
try_endings "$message" 'setsid sleep 100 > /dev/null 2>&1 &'

grace=30s
try_endings '' ''
try_endings '' 'sleep 0.2 &'

# Where both streams go to one slow reader, the line follows all of the output.
timeout 60 "$PROGRAM" --repeats 2 --patience 0s --save-wait 30s --grace 100ms \
  sh -c 'sleep 100 & echo Hall; echo Hall; read request; seq 100000' 2>&1 | { sleep 3; cat > out; }
{ echo Hall; echo Hall; seq 100000; echo "$message"; echo; } > expected
sed '/^circles: exact loop/,$d' out | cmp expected - || status=1

exit $status
