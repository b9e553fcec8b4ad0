# What the scripts that play the reader have in common.
import concurrent.futures, fcntl, os, pathlib, pty
import socket, subprocess, sys, tempfile, threading, time, tty

MIB = 1 << 20

# A channel returns the reader's end and the program's, as os.pipe does.
def terminal():
    near_end, far_end = pty.openpty()
    tty.setraw(far_end)
    return near_end, far_end

def socket_pair():
    return [end.detach() for end in socket.socketpair()]

def full_pipe():
    near_end, far_end = os.pipe()
    os.write(far_end, b"." * fcntl.fcntl(far_end, fcntl.F_GETPIPE_SZ))
    return near_end, far_end

def small_pipe():
    near_end, far_end = os.pipe()
    fcntl.fcntl(near_end, fcntl.F_SETPIPE_SZ, 4096)
    return near_end, far_end

# What `seq` prints.
def seq(last):
    return b"".join(b"%d\n" % number for number in range(1, last + 1))

def eventually(test):
    deadline = time.monotonic() + 60
    while not test():
        assert time.monotonic() < deadline, "it never became true"
        time.sleep(0.02)

# Runs the program on a bash script, in a new folder that has these files. Nothing reads its output
# until the test does. With `joins_errors`, its errors go the same way.
class Run:
    def __init__(self, options, bot, channel=os.pipe, files={}, joins_errors=False, **popen_options):
        self.folder = pathlib.Path(tempfile.mkdtemp(dir="."))
        for name, content in files.items():
            (self.folder / name).write_bytes(content)

        self.output = bytearray()
        self.reader, far_end = channel()
        self.circles = subprocess.Popen(
            ["env", "--default-signal", os.environ["PROGRAM"], *options.split(), "bash", "-c", bot],
            cwd=self.folder, stdin=subprocess.DEVNULL, stdout=far_end,
            stderr=far_end if joins_errors else subprocess.PIPE, text=True, **popen_options,
        )
        os.close(far_end)
        self.time_limit = threading.Timer(90, self.circles.kill)

    def __enter__(self):
        self.time_limit.start()
        return self

    def __exit__(self, *_):
        self.time_limit.cancel()
        self.circles.kill()

    # Returns what's in a file of the bot's, or None.
    def file(self, name):
        return (self.folder / name).read_bytes() if self.has(name) else None

    def has(self, name):
        return (self.folder / name).exists()

    # Whether the process that wrote its id to this file has ended.
    def is_gone(self, name="pid"):
        pid = self.file(name)
        return pid and not os.path.exists(f"/proc/{int(pid)}")

    # Adds at most so many bytes to `output`, and returns whether there were any.
    def read(self, most_bytes):
        try:
            chunk = os.read(self.reader, most_bytes)
        except OSError:  # A terminal ends this way.
            chunk = b""
        self.output += chunk
        return bool(chunk)

    # Returns the exit code and the messages, without reading any more of the output.
    def wait(self):
        return self.circles.wait(), self.circles.stderr and self.circles.stderr.read()

    def finish(self):
        while self.read(MIB):
            pass
        return self.wait()

# Runs them all at once, and exits if any fails. Each is a function and its arguments.
def run_cases(cases):
    with concurrent.futures.ThreadPoolExecutor(len(cases)) as pool:
        failures = [future.exception() for future in [pool.submit(*case) for case in cases]]
    for case, failure in zip(cases, failures):
        if failure:
            print([getattr(part, "__name__", part) for part in case], repr(failure))
    if any(failures):
        sys.exit(1)
