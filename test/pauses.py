#!/usr/bin/env python3
# A pause costs the bot about a second of its patience, and any other time counts in full.
import os, subprocess, time
from readers import read_all, run_cases

# Its maps are larger than any buffer, so a pause always comes in the middle of one.
HEALTHY = "for gem in 1 2 3; do echo PROGRESS: gem $gem; yes " + "." * 999 + " | head -2000; done"
HEALTHY_OUTPUT = b"".join(b"PROGRESS: gem %d\n" % gem + (b"." * 999 + b"\n") * 2000 for gem in [1, 2, 3])

class Run:
    def __init__(self, bot, channel=os.pipe):
        self.reader, far_end = channel()
        self.circles = subprocess.Popen(
            [os.environ["PROGRAM"], "--patience=4s", "--save-wait=1s", "sh", "-c", bot],
            stdout=far_end, stderr=subprocess.PIPE,
        )
        os.close(far_end)

    def __enter__(self):
        return self

    def __exit__(self, *_):
        self.circles.kill()

    # Returns the exit code, and the rest of the output.
    def finish(self):
        output = read_all(self.reader)
        return self.circles.wait(), output

def outlives_paused_reader(channel):
    with Run(HEALTHY, channel) as run:
        time.sleep(7)
        code, output = run.finish()
        assert code == 0 and output == HEALTHY_OUTPUT, code

run_cases([(outlives_paused_reader, os.pipe)])
