#!/bin/sh
# A reader that pauses for longer than any of the waits still gets all the output, and a true report.
set -eu

# This bot prints far more than a terminal and a pipe hold before it saves.
cat > bot.sh <<'SH'
yes Hall | head -20; read request; seq 100000
touch game.sav; echo Game saved; sleep 100
SH
"$PROGRAM" --patience 0s --save-wait 2s --saved 'Game saved' sh bot.sh 2> err | (sleep 6; cat > out)
cat err
[ -e game.sav ]
{ yes Hall | head -20; seq 100000; echo Game saved; } | cmp - out
tail -n 1 err | grep -qxF 'The bot was asked to save, and confirmed that it had. It was stopped.'

# It prints so many bytes as it saves, and so many as it ends.
cat > bot.py <<'PYTHON'
import os, signal, sys

saving_bytes, ending_bytes = map(int, sys.argv[1:])

# Python can miss a handler's signal that comes just before a sleep, so this waits for it instead.
signal.pthread_sigmask(signal.SIG_BLOCK, {signal.SIGTERM})
os.write(1, b"Hall\nHall\n")
sys.stdin.readline()
os.write(1, b"." * saving_bytes + b"Game saved\n")
signal.sigwait({signal.SIGTERM})
os.write(1, b"z" * ending_bytes + b"Goodbye\n")
PYTHON

cat > reader.py <<'PYTHON'
import fcntl, os, subprocess, sys, time

saving_bytes, ending_bytes = map(int, sys.argv[1:])
near_end, far_end = os.pipe()
fcntl.fcntl(near_end, fcntl.F_SETPIPE_SZ, 4096)
options = "--repeats 2 --patience 0s --save-wait 1.5s --grace 1.5s --saved saved".split()
command = [os.environ["PROGRAM"], *options, "python3", "bot.py", *sys.argv[1:]]
circles = subprocess.Popen(command, stdout=far_end, stderr=subprocess.PIPE, text=True)
os.close(far_end)

output = b""
while chunk := os.read(near_end, 4096):
    output += chunk
    time.sleep(2)

ending = circles.communicate()[1].splitlines()[-1]
print(sys.argv[1:], len(output), ending)
assert output == b"Hall\nHall\n%bGame saved\n%bGoodbye\n" % (b"." * saving_bytes, b"z" * ending_bytes)
assert ending == "The bot was asked to save, and confirmed that it had. It was stopped."
assert circles.returncode == 124
PYTHON

# 9,000 bytes take more than two reads.
readers=
for saving_bytes in 0 5000 9000; do
  for ending_bytes in 0 5000 9000; do
    python3 reader.py $saving_bytes $ending_bytes &
    readers="$readers $!"
  done
done

status=0
for reader in $readers; do wait $reader || status=1; done
exit $status
