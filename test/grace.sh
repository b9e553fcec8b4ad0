#!/bin/sh
# Every process of a bot gets its --grace, whichever of them exits first.
set -eu

cat > bot.py <<'PYTHON'
import signal, time

signal.pthread_sigmask(signal.SIG_BLOCK, {signal.SIGTERM})
print("Hall\nHall", flush=True)
signal.sigwait({signal.SIGTERM})
time.sleep(0.3)
open("cleaned_up", "w").close()
PYTHON

status=0
complain() { echo "$*"; status=1; }

stop() {
  rm -f cleaned_up
  code=0
  timeout 60 "$PROGRAM" --repeats 2 --patience 0s --save-wait 10ms --grace 30s sh -c "$1" \
    > out 2> err || code=$?
  [ $code = 124 ] && grep -qF 'It was stopped.' err || complain "not stopped: $1"
  [ -e cleaned_up ] || complain "no time to clean up: $1"
}

for place in '' 'setsid -w'; do
  bot="$place python3 bot.py"
  stop "exec $bot"
  stop "$bot; echo over"
  stop "$bot | cat"
  stop "$bot & wait"
  stop "sh -c '$bot; echo over'; echo over"
done

# A helper that's still writing the bot's log when the bot ends gets to finish.
seq 1000 > expected
for place in '' 'setsid -w'; do
  for ending in '0 exit 0' '3 exit 3' '137 kill -9 $$'; do
    rm -f log
    script="exec > >($place sh -c 'sleep 0.3; tee log'); seq 1000; ${ending#* }"
    code=0
    timeout 60 "$PROGRAM" --grace 30s bash -c "$script" > out 2> err || code=$?
    [ $code = "${ending%% *}" ] || complain "exit code $code: $script"
    cmp -s expected log && cmp -s expected out && [ ! -s err ] || complain "lost output: $script"
  done
done

exit $status
