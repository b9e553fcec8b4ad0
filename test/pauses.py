#!/usr/bin/env python3
# A pause costs the bot about a second of its patience, and any other time counts in full.
import os, signal, time
from readers import Run, run_cases, socket_pair, terminal

# Its maps are larger than any buffer, so a pause always comes in the middle of one.
ROW = "." * 40
HEALTHY = f"for gem in 1 2 3; do echo PROGRESS: gem $gem; yes {ROW} | head -20000; done"
HEALTHY_OUTPUT = "".join(f"PROGRESS: gem {gem}\n" + f"{ROW}\n" * 20000 for gem in [1, 2, 3]).encode()

# This one makes a file when it's asked to save.
CIRCLING = "yes Hall & read request; touch asked; kill $!"

OPTIONS = "--patience=4s --save-wait=1s"

def outlives_paused_reader(channel):
    with Run(OPTIONS, HEALTHY, channel) as run:
        time.sleep(7)
        code, report = run.finish()
        assert code == 0 and run.output == HEALTHY_OUTPUT, report

def outlives_suspension(stop_signal):
    with Run(OPTIONS, HEALTHY, process_group=0) as run:  # An orphaned group would ignore SIGTSTP.
        while len(run.output) < 100_000:
            assert run.read(4096)
        run.circles.send_signal(stop_signal)
        time.sleep(7)
        run.circles.send_signal(signal.SIGCONT)
        code, report = run.finish()
        assert code == 0 and run.output == HEALTHY_OUTPUT, report

def is_stopped_despite_slow_reader(channel, sip_bytes, sip_time):
    start = time.monotonic()
    with Run(OPTIONS, CIRCLING, channel) as run:
        while not run.has("asked"):
            assert time.monotonic() < start + 12, "it was sheltered"
            run.read(sip_bytes)
            time.sleep(sip_time)
        assert time.monotonic() >= start + 4 and run.finish()[0] == 124

def is_stopped_after_pause():
    with Run(OPTIONS, CIRCLING) as run:
        time.sleep(7)
        start = time.monotonic()
        assert run.finish()[0] == 124
        assert time.monotonic() >= start + 2, "the pause cost too much"

channels = [os.pipe, socket_pair, terminal]
run_cases(
    [(outlives_paused_reader, channel) for channel in channels]
    + [(outlives_suspension, signal.SIGSTOP), (outlives_suspension, signal.SIGTSTP)]
    + [
        (is_stopped_despite_slow_reader, channel, *pace)
        for channel in channels
        for pace in [(100, 0.01), (8192, 0.7)]
    ]
    + [(is_stopped_after_pause,)]
)
