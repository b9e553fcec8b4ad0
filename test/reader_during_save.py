#!/usr/bin/env python3
# From the request to save until the bot has ended, the reader has no say in what happens to the bot,
# up to 32 MiB. Most of these read nothing until the bot is gone.
import itertools, os, random, select, signal, time
from readers import MIB, Run, eventually, run_cases, seq, small_pipe, socket_pair, terminal

CONFIRMED = "The bot was asked to save, and confirmed that it had."
UNCONFIRMED = "The bot was asked to save, but DID NOT CONFIRM it."
UNCHECKED = "The bot was asked to save. To check that it does, use --saved."
STOPPED = " It was stopped."
BOT_KILLED = " It didn't stop in time, and was killed."
HELD_UP = " A slow reader held it up."

# It prints one file before it saves, and another before it ends.
BOT = b"""
import os, signal, sys

def print_file(name):
    with open(name, "rb") as file, open(1, "wb", closefd=False) as output:
        output.write(file.read())

signal.pthread_sigmask(signal.SIG_BLOCK, {signal.SIGUSR1, signal.SIGTERM})
with open("pid", "w") as file:
    file.write(str(os.getpid()))
os.write(1, b"Hall\\nHall\\n")
sys.stdin.readline() or signal.sigwait({signal.SIGUSR1})
print_file("saving")
open("game", "w").close()
os.write(1, b"Game saved\\n")
signal.sigwait({signal.SIGTERM})
print_file("ending")
open("ended", "w").close()
"""

AT_ONCE = "--repeats=2 --patience=0s"

# Returns a run of that bot, and all that the bot means to print.
def saver(options, saving_bytes, ending_bytes=0, **run_options):
    saving, ending = (random.randbytes(size) for size in (saving_bytes, ending_bytes))
    # It mustn't hide the confirmation in an escape sequence, or spell it by chance.
    saving = saving.replace(b"\x1b", b".").replace(b"v", b".")
    files = {"bot.py": BOT, "saving": saving, "ending": ending}
    run = Run(f"{AT_ONCE} {options}", "exec python3 bot.py", files=files, **run_options)
    return run, b"Hall\nHall\n" + saving + b"Game saved\n" + ending

# For a run that joins its errors, returns the bot's output, and the last line of the report that has
# to follow it.
def output_and_last_line(run):
    assert run.finish()[0] == 124
    output, report = run.output.rsplit(b"\ncircles: exact loop of 1 line", 1)
    return output, report.decode().splitlines()[-1]

def saves_and_ends(saving_bytes, ending_bytes, channel, request):
    options = f"--saved=saved --save-wait=20s --grace=20s {request}"
    run, whole_output = saver(options, saving_bytes, ending_bytes, channel=channel, joins_errors=True)
    with run:
        eventually(run.is_gone)
        assert run.has("game") and run.has("ended"), "it was held up"
        output, last_line = output_and_last_line(run)
        assert output == whole_output
        assert last_line == CONFIRMED + STOPPED, last_line

def saves_during_one_long_pause():
    bot = "yes Hall | head -20; read request; seq 100000; touch game; echo Game saved; sleep 100"
    with Run("--patience=0s --save-wait=2s --saved=saved", bot) as run:
        time.sleep(6)
        _, report = run.finish()
        assert run.has("game") and report.endswith(f"\n{CONFIRMED}{STOPPED}\n"), report
        assert run.output == b"Hall\n" * 20 + seq(100_000) + b"Game saved\n"

# Each of the reader's pauses is longer than either wait.
def saves_between_sips(saving_bytes, ending_bytes):
    options = "--saved=saved --save-wait=1.5s --grace=1.5s"
    run, whole_output = saver(options, saving_bytes, ending_bytes, channel=small_pipe)
    with run:
        while run.read(4096):
            time.sleep(2)
        code, report = run.wait()
        assert code == 124 and report.endswith(f"\n{CONFIRMED}{STOPPED}\n"), report
        assert run.output == whole_output

def is_stopped_on_time(options, saving_bytes, ending_bytes, expected):
    run, whole_output = saver(options, saving_bytes, ending_bytes, joins_errors=True)
    with run:
        eventually(run.is_gone)
        output, last_line = output_and_last_line(run)
        assert last_line == expected, last_line
        if len(whole_output) < 32 * MIB:
            assert output == whole_output
        else:
            assert whole_output.startswith(output) and 32 * MIB <= len(output) < 35 * MIB

def carries_on_once_read():
    run, whole_output = saver("--saved=saved --save-wait=60s", 40 * MIB, joins_errors=True)
    with run:
        time.sleep(5)
        assert not run.has("game")
        assert output_and_last_line(run) == (whole_output, CONFIRMED + STOPPED)

# A signal comes once the bot has made this file. The reader pauses for `pause` before each read.
def is_signaled(moment, pause, is_lost):
    options = "--saved=never --save-wait=60s" if moment == "game" else "--saved=saved"
    run, whole_output = saver(options, 4 * MIB, 1000)
    with run:
        eventually(lambda: run.has(moment))
        run.circles.terminate()
        while select.select([run.circles.stderr], [], [], pause)[0] == []:
            run.read(MIB)
        code, errors = run.wait()
        assert code == -signal.SIGTERM and run.has("ended") and run.is_gone()
        assert STOPPED in errors and ("output was lost" in errors) == is_lost, errors
        run.finish()
        assert whole_output.startswith(run.output) and (run.output != whole_output) == is_lost

def saves_though_reader_leaves(moment, saving_bytes):
    run, _ = saver("--saved=saved --save-wait=60s", saving_bytes)
    with run:
        assert run.read(10) and run.output == b"Hall\nHall\n"
        time.sleep(3)
        eventually(lambda: run.has(moment))
        os.close(run.reader)
        code, report = run.wait()
        assert code == 141 and run.has("game") and run.is_gone()
        assert report.endswith(CONFIRMED + STOPPED + "\n")

sizes = [(0, 300_000), (300_000, 0), (random.randrange(MIB), random.randrange(MIB))]
cases = [
    (saves_and_ends, *size, channel, request)
    for size, channel, request in itertools.product(
        sizes, [os.pipe, socket_pair, terminal], ["--save-line=save", "--save-signal=usr1"])
] + [
    # 9,000 bytes take more than two reads.
    (saves_between_sips, *size) for size in itertools.product([0, 5000, 9000], repeat=2)
] + [
    (saves_during_one_long_pause,),
    (saves_and_ends, 32 * MIB - 100, 0, os.pipe, ""),
    (saves_and_ends, 16 * MIB, 16 * MIB - 100, os.pipe, ""),
    (is_stopped_on_time, "--saved=never --save-wait=3s", MIB, MIB, UNCONFIRMED + STOPPED),
    (is_stopped_on_time, "--save-wait=3s", MIB, MIB, UNCHECKED + STOPPED),
    (is_stopped_on_time, "--saved=saved --save-wait=10s", 40 * MIB, 0, UNCONFIRMED + BOT_KILLED + HELD_UP),
    (is_stopped_on_time, "--save-wait=10s", 40 * MIB, 0, UNCHECKED + BOT_KILLED + HELD_UP),
    # The reader isn't blamed for the save if it only held up the ending.
    (is_stopped_on_time, "--save-wait=3s --grace=8s", 0, 40 * MIB, UNCHECKED + BOT_KILLED),
    (carries_on_once_read,),
    (saves_though_reader_leaves, "pid", 40 * MIB),
    (saves_though_reader_leaves, "ended", MIB),
] + [
    # The reader keeps up, is too slow to finish in time, or has stalled.
    (is_signaled, moment, pause, is_lost)
    for moment in ["game", "ended"]
    for pause, is_lost in [(0.001, False), (0.5, True), (60, True)]
]

run_cases(cases)
