# What the scripts that play the reader have in common.
import concurrent.futures, os, pty, socket, sys, time, tty

MIB = 1 << 20

def terminal():
    near_end, far_end = pty.openpty()
    tty.setraw(far_end)
    return near_end, far_end

def socket_pair():
    return [end.detach() for end in socket.socketpair()]

def eventually(test):
    deadline = time.monotonic() + 60
    while not test():
        assert time.monotonic() < deadline, "it never became true"
        time.sleep(0.02)

def read_all(reader):
    chunks = []
    try:
        while chunk := os.read(reader, MIB):
            chunks.append(chunk)
    except OSError:  # A terminal ends this way.
        pass
    return b"".join(chunks)

# Runs them all at once, and exits. Each is a function and its arguments.
def run_cases(cases):
    with concurrent.futures.ThreadPoolExecutor(len(cases)) as pool:
        failures = [future.exception() for future in [pool.submit(*case) for case in cases]]
    for case, failure in zip(cases, failures):
        if failure:
            print([getattr(part, "__name__", part) for part in case], repr(failure))
    sys.exit(any(failures))
