#!/usr/bin/env python3
# From the request to save until the bot has ended, the reader has no say in what happens to the bot,
# up to 32 MiB. Most of these read nothing until the bot is gone.
import itertools, os, random, select, signal, subprocess, tempfile, time
from readers import MIB, eventually, read_all, run_cases, socket_pair, terminal

CONFIRMED = "The bot was asked to save, and confirmed that it had."
UNCONFIRMED = "The bot was asked to save, but DID NOT CONFIRM it."
UNCHECKED = "The bot was asked to save. To check that it does, use --saved."
STOPPED = " It was stopped."
KILLED = " It didn't stop in time, and was killed."
HELD_UP = " A slow reader held it up."

# It prints one file before it saves, and another before it ends.
BOT = """
import os, signal, sys

def print_file(name):
    with open(name, "rb") as file, open(1, "wb", closefd=False) as output:
        output.write(file.read())

signal.pthread_sigmask(signal.SIG_BLOCK, {signal.SIGUSR1, signal.SIGTERM})
with open("pid", "w") as file:
    file.write(str(os.getpid()))
os.write(1, b"Hall\\nHall\\n")
sys.stdin.readline() or signal.sigwait({signal.SIGUSR1})
print_file("saving")
open("game", "w").close()
os.write(1, b"Game saved\\n")
signal.sigwait({signal.SIGTERM})
print_file("ending")
open("ended", "w").close()
"""

class Run:
    def __init__(self, options, saving_bytes, ending_bytes=0, channel=os.pipe, errors=None):
        self.folder = tempfile.mkdtemp(dir=".")
        saving, ending = (random.randbytes(size) for size in (saving_bytes, ending_bytes))
        # It mustn't hide the confirmation in an escape sequence, or spell it by chance.
        saving = saving.replace(b"\x1b", b".").replace(b"v", b".")
        for name, content in [("saving", saving), ("ending", ending)]:
            with open(f"{self.folder}/{name}", "wb") as file:
                file.write(content)

        self.whole_output = b"Hall\nHall\n" + saving + b"Game saved\n" + ending
        self.reader, far_end = channel()
        command = [os.environ["PROGRAM"], "--repeats=2", "--patience=0s", *options.split()]
        self.circles = subprocess.Popen(
            ["env", "--default-signal", *command, "python3", "-c", BOT],
            cwd=self.folder, stdin=subprocess.DEVNULL, stdout=far_end, stderr=errors or far_end,
        )
        os.close(far_end)

    def __enter__(self):
        return self

    def __exit__(self, *_):
        self.circles.kill()

    def has(self, name):
        return os.path.exists(f"{self.folder}/{name}")

    def is_bot_gone(self):
        pid = self.has("pid") and open(f"{self.folder}/pid").read().strip()
        return pid and not os.path.exists(f"/proc/{pid}")

    # Returns the bot's output, and the last line of the report that has to follow it.
    def finish(self):
        output, report = read_all(self.reader).rsplit(b"\ncircles: exact loop of 1 line", 1)
        assert self.circles.wait() == 124
        return output, report.decode().splitlines()[-1]

def saves_and_ends(saving_bytes, ending_bytes, channel, request):
    options = f"--saved=saved --save-wait=20s --grace=20s {request}"
    with Run(options, saving_bytes, ending_bytes, channel) as run:
        eventually(run.is_bot_gone)
        assert run.has("game") and run.has("ended"), "it was held up"
        output, last_line = run.finish()
        assert output == run.whole_output
        assert last_line == CONFIRMED + STOPPED, last_line

def is_stopped_on_time(options, saving_bytes, ending_bytes, expected):
    with Run(options, saving_bytes, ending_bytes) as run:
        eventually(run.is_bot_gone)
        output, last_line = run.finish()
        assert last_line == expected, last_line
        if len(run.whole_output) < 32 * MIB:
            assert output == run.whole_output
        else:
            assert run.whole_output.startswith(output) and 32 * MIB <= len(output) < 35 * MIB

def carries_on_once_read():
    with Run("--saved=saved --save-wait=60s", 40 * MIB) as run:
        time.sleep(5)
        assert not run.has("game")
        assert run.finish() == (run.whole_output, CONFIRMED + STOPPED)

# A signal comes once the bot has made this file. The reader pauses for `pause` before each read.
def is_signaled(moment, pause, is_lost):
    options = "--saved=never --save-wait=60s" if moment == "game" else "--saved=saved"
    with Run(options, 4 * MIB, 1000, errors=subprocess.PIPE) as run:
        eventually(lambda: run.has(moment))
        run.circles.terminate()
        output = b""
        while select.select([run.circles.stderr], [], [], pause)[0] == []:
            output += os.read(run.reader, MIB)
        assert run.circles.wait() == -signal.SIGTERM and run.has("ended") and run.is_bot_gone()
        errors = run.circles.stderr.read().decode()
        assert STOPPED in errors and ("output was lost" in errors) == is_lost, errors
        output += read_all(run.reader)
        assert run.whole_output.startswith(output) and (output != run.whole_output) == is_lost

def saves_though_reader_leaves(moment, saving_bytes):
    with Run("--saved=saved --save-wait=60s", saving_bytes, errors=subprocess.PIPE) as run:
        assert os.read(run.reader, 10) == b"Hall\nHall\n"
        time.sleep(3)
        eventually(lambda: run.has(moment))
        os.close(run.reader)
        assert run.circles.wait() == 141 and run.has("game") and run.is_bot_gone()
        assert run.circles.stderr.read().decode().endswith(CONFIRMED + STOPPED + "\n")

sizes = [(0, 300_000), (300_000, 0), (random.randrange(MIB), random.randrange(MIB))]
cases = [
    (saves_and_ends, *size, channel, request)
    for size, channel, request in itertools.product(
        sizes, [os.pipe, socket_pair, terminal], ["--save-line=save", "--save-signal=usr1"])
] + [
    (saves_and_ends, 32 * MIB - 100, 0, os.pipe, ""),
    (saves_and_ends, 16 * MIB, 16 * MIB - 100, os.pipe, ""),
    (is_stopped_on_time, "--saved=never --save-wait=3s", MIB, MIB, UNCONFIRMED + STOPPED),
    (is_stopped_on_time, "--save-wait=3s", MIB, MIB, UNCHECKED + STOPPED),
    (is_stopped_on_time, "--saved=saved --save-wait=10s", 40 * MIB, 0, UNCONFIRMED + KILLED + HELD_UP),
    (is_stopped_on_time, "--save-wait=10s", 40 * MIB, 0, UNCHECKED + KILLED + HELD_UP),
    # The reader isn't blamed for the save if it only held up the ending.
    (is_stopped_on_time, "--save-wait=3s --grace=8s", 0, 40 * MIB, UNCHECKED + KILLED),
    (carries_on_once_read,),
    (saves_though_reader_leaves, "pid", 40 * MIB),
    (saves_though_reader_leaves, "ended", MIB),
] + [
    # The reader keeps up, is too slow to finish in time, or has stalled.
    (is_signaled, moment, pause, is_lost)
    for moment in ["game", "ended"]
    for pause, is_lost in [(0.001, False), (0.5, True), (60, True)]
]

run_cases(cases)
