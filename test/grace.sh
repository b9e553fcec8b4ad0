#!/bin/sh
# When a bot is stopped, every process of it gets its --grace, whichever of them exits first.
. "$(dirname "$0")/helpers.sh"

cat > bot.py <<'PYTHON'
import signal, time

signal.pthread_sigmask(signal.SIG_BLOCK, {signal.SIGTERM})
print("Hall\nHall", flush=True)
signal.sigwait({signal.SIGTERM})
time.sleep(0.3)
open("cleaned_up", "w").close()
PYTHON

stop() {
  echo "$1"
  rm -f cleaned_up
  expect_exit 124 --repeats 2 --patience 0s --save-wait 10ms --grace 30s sh -c "$1"
  expect_text err 'It was stopped.'
  [ -e cleaned_up ] || fail 'it had no time to clean up'
}

for place in '' 'setsid -w'; do
  bot="$place python3 bot.py"
  stop "exec $bot"
  stop "$bot; echo over"
  stop "$bot | cat"
  stop "$bot & wait"
  stop "sh -c '$bot; echo over'; echo over"
done
