#!/bin/sh
# Every process of a bot gets its --grace, whichever of them exits first.
set -eu

cat > bot.py <<'PYTHON'
import os, signal, time

def clean_up(*_):
    time.sleep(0.3)
    open("cleaned_up", "w").close()
    os._exit(0)

signal.signal(signal.SIGTERM, clean_up)
print("Hall\nHall", flush=True)
time.sleep(100)
PYTHON

status=0
complain() { echo "$*"; status=1; }

stop() {
  rm -f cleaned_up
  code=0
  timeout 60 "$PROGRAM" --repeats 2 --patience 0s --save-wait 10ms --grace 30s sh -c "$1" \
    > out 2> err || code=$?
  [ $code = 124 ] && grep -qF 'It was stopped.' err || complain "not stopped: $1"
  [ -e cleaned_up ] || complain "no time to clean up: $1"
}

stop 'python3 bot.py; echo over'

exit $status
