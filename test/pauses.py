#!/usr/bin/env python3
# A pause costs the bot about a second of its patience, and any other time counts in full.
import os, signal, subprocess, time
from readers import read_all, run_cases, socket_pair, terminal

# Its maps are larger than any buffer, so a pause always comes in the middle of one.
ROW = "." * 40
HEALTHY = f"for gem in 1 2 3; do echo PROGRESS: gem $gem; yes {ROW} | head -20000; done"
HEALTHY_OUTPUT = "".join(f"PROGRESS: gem {gem}\n" + f"{ROW}\n" * 20000 for gem in [1, 2, 3]).encode()

class Run:
    def __init__(self, bot, channel=os.pipe):
        self.reader, far_end = channel()
        self.circles = subprocess.Popen(
            [os.environ["PROGRAM"], "--patience=4s", "--save-wait=1s", "sh", "-c", bot],
            stdout=far_end, stderr=subprocess.PIPE,
            process_group=0,  # An orphaned group would ignore SIGTSTP.
        )
        os.close(far_end)

    def __enter__(self):
        return self

    def __exit__(self, *_):
        self.circles.kill()

    # Returns the exit code, and the rest of the output.
    def finish(self):
        output = read_all(self.reader)
        return self.circles.wait(), output

def outlives_paused_reader(channel):
    with Run(HEALTHY, channel) as run:
        time.sleep(7)
        code, output = run.finish()
        assert code == 0 and output == HEALTHY_OUTPUT, code

def outlives_suspension(stop_signal):
    with Run(HEALTHY) as run:
        start = b""
        while len(start) < 100_000:
            start += os.read(run.reader, 4096)
        run.circles.send_signal(stop_signal)
        time.sleep(7)
        run.circles.send_signal(signal.SIGCONT)
        code, rest = run.finish()
        assert code == 0 and start + rest == HEALTHY_OUTPUT, code

# The bot makes this file when it's asked to save.
def circling(request_file):
    return f"yes Hall & read request; touch {request_file}; kill $!"

def is_stopped_despite_slow_reader(channel, sip_bytes, sip_time):
    request_file = f"asked_{channel.__name__}_{sip_bytes}"
    start = time.monotonic()
    with Run(circling(request_file), channel) as run:
        while not os.path.exists(request_file):
            assert time.monotonic() < start + 12, "it was sheltered"
            os.read(run.reader, sip_bytes)
            time.sleep(sip_time)
        assert time.monotonic() >= start + 4 and run.finish()[0] == 124

def is_stopped_after_pause():
    with Run(circling("asked")) as run:
        time.sleep(7)
        start = time.monotonic()
        assert run.finish()[0] == 124
        assert time.monotonic() >= start + 2, "the pause cost too much"

channels = [os.pipe, socket_pair, terminal]
run_cases(
    [(outlives_paused_reader, channel) for channel in channels]
    + [(outlives_suspension, signal.SIGSTOP), (outlives_suspension, signal.SIGTSTP)]
    + [
        (is_stopped_despite_slow_reader, channel, *pace)
        for channel in channels
        for pace in [(100, 0.01), (8192, 0.7)]
    ]
    + [(is_stopped_after_pause,)]
)
