#!/bin/sh
# How the built program starts, signals and stops real processes, and passes on their output.
. "$(dirname "$0")/helpers.sh"

echo 'Output passes through byte for byte, with errors in their place.'
head -c 1000000 /dev/urandom > noise
expect_exit 0 cat noise
cmp noise out
expect_exit 7 sh -c 'echo one; echo two >&2; echo three; exit 7'
printf 'one\ntwo\nthree\n' | cmp - out
expect_exit 137 sh -c 'kill -9 $$'

echo 'The bot is the job in the foreground of its terminal, and may be circles itself.'
expect_exit 0 python3 -c 'import os, time; time.sleep(0.5); assert os.tcgetpgrp(1) == os.getpid()'
expect_exit 0 sh -c 'stty -echo < /dev/tty; exec > /dev/null 2>&1; sleep 0.2; echo Hall > /dev/tty'
expect_text out Hall
expect_exit 124 "$PROGRAM" --patience 0s --save-wait 10ms yes

echo 'A bot that closes its output is still waited for.'
expect_exit 5 sh -c 'exec > /dev/null 2>&1; sleep 0.3; exit 5'

echo 'A bot that cannot be started is reported.'
expect_exit 127 ./missing
expect_text err "circles: can't run ./missing: no such file or folder"
[ ! -s out ] || fail 'it printed something'
expect_exit 126 ./noise

echo 'A signal ends the bot, and a helper that has left its session.'
for signal in TERM HUP KILL; do
  rm -f helper
  env --default-signal=HUP "$PROGRAM" --grace 200ms sh -c \
    'echo $$ > bot; setsid sh -c "echo \$\$ > helper; exec sleep 100" & exec sleep 100' > out 2> err &
  wrapper=$!
  eventually test -s helper
  kill -s $signal $wrapper
  code=0
  wait $wrapper || code=$?
  [ "$(kill -l $code)" = $signal ] || fail "SIG$signal gave exit code $code"
  eventually is_gone bot
  eventually is_gone helper
done

echo 'A signal loses none of the output of a bot that never pauses.'
cat > chatter.py <<'PYTHON'
import os, signal

signal.pthread_sigmask(signal.SIG_BLOCK, {signal.SIGTERM})
count = 1
while not signal.sigpending():
    os.write(1, b"Room %d\n" % count)
    count += 1
os.write(1, b"Goodbye at line %d\n" % count)
PYTHON
for signal in TERM HUP INT TERM HUP INT TERM HUP INT TERM HUP INT; do
  rm -f out
  env --default-signal "$PROGRAM" python3 chatter.py > out 2> err &
  wrapper=$!
  eventually test -s out
  kill -s $signal $wrapper
  ! wait $wrapper || fail "SIG$signal gave exit code 0"
  expect_text out "Goodbye at line $(wc -l < out)"
done

echo 'Under nohup, a hangup leaves the bot playing.'
nohup "$PROGRAM" sh -c \
  'echo Hall; until [ -e hung_up ]; do sleep 0.1; done; sleep 0.3; echo Attic' > night 2> err &
wrapper=$!
eventually test -s night
kill -s HUP $wrapper
touch hung_up
wait $wrapper || fail "SIGHUP under nohup gave exit code $?"
expect_text night Attic

echo 'A closed pipe ends the bot, and a full disk is reported.'
timeout 60 "$PROGRAM" sh -c 'echo $$ > bot; exec seq 1000000000' | head -n 1 > out
is_gone bot
(output=/dev/full; expect_exit 125 echo Hall)
expect_text err 'output was lost'

echo 'A bot that buffers its output and never pauses is asked to save, and then stopped.'
cat > bot.py <<'PYTHON'
import itertools, os, select, signal, sys, time

def save(*_):
    time.sleep(0.3)
    with open("game", "w") as game:
        game.write("saved")
    os.write(1, b"\x1b[32mGame\x1b[0m saved\n")

signal.signal(signal.SIGUSR1, save)
signal.signal(signal.SIGTERM, lambda *_: (os.write(1, b"z" * 200000 + b"Goodbye\n"), os._exit(0)))
for turn in itertools.count():
    print(f"{time.time():.3f} turn {turn}: {['Hall', 'Attic', 'Cellar'][turn % 3]}")
    if select.select([0], [], [], 0)[0] and sys.stdin.readline() == "save\n":
        save()
PYTHON
for request in --save-line=save --save-signal=usr1; do
  rm -f game
  expect_exit 124 --patience 200ms --saved 'Game saved' --save-wait 30s --grace 30s $request \
    python3 bot.py < /dev/null
  expect_text game saved
  expect_text out Goodbye
  expect_text err 'exact loop of 3 lines'
  expect_text err 'confirmed that it had. It was stopped.'
done

echo 'Each --save-line is sent, in order.'
expect_exit 124 --patience 0s --repeats 2 --save-line look --save-line 'save night' \
  --saved 'Game saved' sh -c 'echo Hall; echo Hall; read a; read b; echo "$a, $b"; echo Game saved
  exec sleep 30'
printf 'Hall\nHall\nlook, save night\nGame saved\n' | cmp - out
expect_text err 'The bot was asked to save, and confirmed that it had. It was stopped.'

echo 'A bot that only saved earlier, and ignores SIGTERM, is killed with no save confirmed.'
expect_exit 124 --patience 0s --repeats 2 --saved 'Game saved' --save-wait 300ms --grace 300ms \
  sh -c 'trap "" TERM; echo Game saved; echo Hall; echo Hall; exec sleep 30'
printf 'Game saved\nHall\nHall\n' | cmp - out
expect_text err "but DID NOT CONFIRM it. It didn't stop in time, and was killed."

echo 'An earlier save that is still waiting in the terminal confirms nothing.'
cat > autosaver.py <<'PYTHON'
import os, time

os.write(1, b"Hall\n" * 1500 + b"Game saved\n")
open("printed", "w").close()
time.sleep(100)
PYTHON
# The reader starts with a full pipe, so the request can't come before the bot has printed it all.
{
  python3 -c 'import fcntl, os; os.write(1, b"." * fcntl.fcntl(1, fcntl.F_GETPIPE_SZ))'
  "$PROGRAM" --patience 0s --save-wait 500ms --saved 'Game saved' python3 autosaver.py 2> err
} | { eventually test -e printed; cat > out; }
expect_text out 'Game saved'
expect_text err 'DID NOT CONFIRM'

echo 'With --save-signal, the bot reads the standard input.'
echo north | expect_exit 0 --save-signal usr1 cat
expect_text out north
echo north | expect_exit 124 --patience 0s --repeats 2 --save-signal usr1 --saved 'Game saved' sh -c \
  'trap "echo Game saved; exit 0" USR1; read way; echo $way; echo $way; while :; do sleep 0.1; done'
printf 'north\nnorth\nGame saved\n' | cmp - out
expect_text err 'The bot was asked to save, and confirmed that it had.'

echo 'The --save-signal spares the helpers, which the bot may need for its save.'
cat > helped.py <<'PYTHON'
import signal, subprocess, sys

# The helper is in the bot's process group, and any of the signals would end it.
helper = subprocess.Popen(["cat"], stdin=subprocess.PIPE, stdout=subprocess.PIPE, text=True)
with open("helper", "w") as file:
    print(helper.pid, file=file)

def say_through_helper(text):
    print(text, file=helper.stdin, flush=True)
    print(helper.stdout.readline(), end="")

request = {signal.Signals["SIG" + sys.argv[1].upper()]}
signal.pthread_sigmask(signal.SIG_BLOCK, request)
say_through_helper("Hall")
say_through_helper("Hall")
signal.sigwait(request)
signal.pthread_sigmask(signal.SIG_UNBLOCK, request)
say_through_helper("Game saved")
signal.pause()
PYTHON
for signal in usr1 usr2 hup int term; do
  expect_exit 124 --repeats 2 --patience 0s --save-signal $signal --saved 'Game saved' \
    env --default-signal python3 helped.py $signal < /dev/null
  expect_text err 'confirmed that it had. It was stopped.'
  is_gone helper || fail "the helper outlived the stop, with --save-signal $signal"
done

echo 'A bot that closed its input and ignores SIGTERM is killed, with its helper.'
expect_exit 124 --patience 0s --grace 200ms sh -c \
  'exec <&-; trap "" TERM; echo $$ > bot; setsid sleep 100 & echo $! > helper; exec yes'
expect_text err "COULD NOT BE ASKED to save. It didn't stop in time, and was killed."
is_gone bot
is_gone helper
