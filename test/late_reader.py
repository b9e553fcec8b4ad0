#!/usr/bin/env python3
# Once the bot has exited, the reader has no say in whether what it left finishes, up to 32 MiB.
import os, subprocess, tempfile, time
from readers import read_all, run_cases

class Run:
    def __init__(self, options, bot, channel=os.pipe):
        self.folder = tempfile.mkdtemp(dir=".")
        self.reader, far_end = channel()
        self.circles = subprocess.Popen(
            [os.environ["PROGRAM"], *options.split(), "bash", "-c", bot],
            cwd=self.folder, stdout=far_end, stderr=subprocess.PIPE, text=True,
        )
        os.close(far_end)

    def __enter__(self):
        return self

    def __exit__(self, *_):
        self.circles.kill()

    def file(self, name):
        path = f"{self.folder}/{name}"
        return open(path, "rb").read() if os.path.exists(path) else None

    # Reads the rest of the output, and returns the exit code and the messages.
    def finish(self):
        self.output = read_all(self.reader)
        return self.circles.wait(), self.circles.stderr.read()

def logs_through_tee():
    with Run("", "exec > >(tee bot.log); seq 20000") as run:
        time.sleep(8)
        ending = run.finish()
        assert ending == (0, ""), ending
        assert run.output == run.file("bot.log") == b"".join(b"%d\n" % n for n in range(1, 20001))

run_cases([(logs_through_tee,)])
