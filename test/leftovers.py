#!/usr/bin/env python3
# What becomes of the processes that a bot leaves when it exits by itself.
import itertools, os, random, subprocess, time
from readers import MIB, Run, eventually, full_pipe, run_cases, seq, socket_pair, terminal

LEFTOVERS_KILLED = "circles: the bot left processes running, and they were killed\n"
OUTPUT_LOST = "circles: the bot's output was lost: a slow reader was holding those processes up\n"
REPORT = "\ncircles: exact loop"
AT_ONCE = "--repeats=2 --patience=0s --save-wait=30s"

# 1. They get --grace to finish, and are then killed. One plain line says so, after the output and
# before any report, and nothing else is on standard error.

def finishes_the_log(place, code, exit):
    with Run("--grace=30s", f"exec > >({place} sh -c 'sleep 0.3; tee log'); seq 1000; {exit}") as run:
        ending = run.finish()
        assert ending == (code, "") and run.output == run.file("log") == seq(1000), ending

def all_are_killed(code):
    bot = f"""
        trap '' HUP TERM  # The helpers inherit this, so closing their terminal doesn't end them.
        sleep 100 & echo $! > in_group
        setsid sleep 100 & echo $! > own_session
        (setsid sleep 100 > /dev/null 2>&1 & echo $! > orphan)
        sleep 0.3
        for helper in in_group own_session orphan; do kill -0 $(cat $helper) || exit 99; done
        exit {code}
    """
    with Run("--grace=200ms", bot) as run:
        assert run.finish()[0] == code
        assert all(map(run.is_gone, ["in_group", "own_session", "orphan"]))

def keeps_output_and_code():
    with Run("--grace=200ms", "sleep 5 & echo hi; exit 3") as run:
        assert run.finish() == (3, LEFTOVERS_KILLED) and run.output == b"hi\n"

def says_if_killed(grace, leftover, messages, code, exit, pause):
    with Run(f"{AT_ONCE} --grace={grace}", f"{leftover} {exit}", full_pipe) as run:
        time.sleep(pause)
        actual_code, errors = run.finish()
        assert (actual_code, errors.split(REPORT)[0]) == (code, messages), errors
        assert code != 124 or errors.endswith("It ended by itself.\n"), errors

def says_so_after_the_output():
    bot = "sleep 100 & echo Hall; echo Hall; read request; seq 100000"
    with Run(f"{AT_ONCE} --grace=100ms", bot, joins_errors=True) as run:
        time.sleep(3)
        run.finish()
        expected = b"Hall\nHall\n" + seq(100_000) + (LEFTOVERS_KILLED + REPORT).encode()
        assert run.output.startswith(expected)

exits = [(0, "exit 0"), (3, "exit 3"), (137, "kill -9 $$")]
run_cases(
    [(finishes_the_log, place, *exit) for place in ["", "setsid -w"] for exit in exits]
    + [(all_are_killed, 0), (all_are_killed, 4), (keeps_output_and_code,), (says_so_after_the_output,)]
    + [
        (says_if_killed, *leftover, *ending)
        for leftover in [
            ("100ms", "sleep 100 &", LEFTOVERS_KILLED),
            ("100ms", "setsid sleep 100 > /dev/null 2>&1 &", LEFTOVERS_KILLED),
            ("30s", "", ""),
            ("30s", "sleep 0.2 &", ""),
        ]
        for ending in [(*exit, 0) for exit in exits] + [
            (124, "echo Hall; echo Hall; read request", 0),
            (124, "echo Hall; echo Hall", 3),  # It's gone by the time of its verdict.
        ]
    ]
)

# 2. The reader has no say in whether they finish, up to 32 MiB.

# Meanwhile it reads this much, up to fifty times a second.
def await_leftover(run, sip_bytes=0):
    def is_gone():
        if sip_bytes:
            run.read(sip_bytes)
        return run.is_gone()
    eventually(is_gone)

def logs_through_tee():
    with Run("", "exec > >(tee bot.log); seq 20000") as run:
        time.sleep(8)
        ending = run.finish()
        assert ending == (0, ""), ending
        assert run.output == run.file("bot.log") == seq(20_000)

# Zero bytes are silence, so they never bring a verdict.
def zeros(count):
    return f"head -c {count} /dev/zero"

def leaving(script, place=""):
    return f"{place} sh -c 'echo $$ > pid; {script}; echo > done' &"

def finishes(size, channel, place, sip_bytes):
    code, exit = random.choice(exits + [(0, "sleep 0.5")])
    with Run("--grace=15s", leaving(zeros(size), place) + exit, channel) as run:
        await_leftover(run, sip_bytes)
        ending = run.finish()
        assert ending == (code, "") and run.has("done") and run.output == bytes(size), (exit, ending)

def never_ends(size):
    with Run("--grace=8s", leaving(f"{zeros(size)}; sleep 100") + "exit 3") as run:
        await_leftover(run)
        assert run.finish() == (3, LEFTOVERS_KILLED) and run.output == bytes(size)

def is_killed_while_held_up(sip_bytes):
    with Run("--grace=8s", leaving(zeros(100 * MIB))) as run:
        await_leftover(run, sip_bytes)
        ending = run.finish()
        assert ending == (125, LEFTOVERS_KILLED + OUTPUT_LOST) and len(run.output) >= 32 * MIB, ending

def is_let_go_in_time(afterward, messages):
    with Run("--grace=15s", leaving(f"{zeros(40 * MIB)}; {afterward}")) as run:
        time.sleep(5)
        assert run.finish() == (0, messages) and run.output == bytes(40 * MIB)

def floods_quick_reader():
    command = [os.environ["PROGRAM"], "--grace=8s", "sh", "-c", "cat /dev/zero &"]
    ending = subprocess.run(command, stdout=subprocess.DEVNULL, stderr=subprocess.PIPE, text=True)
    assert (ending.returncode, ending.stderr) == (0, LEFTOVERS_KILLED), ending

def is_held_up_until_bot_exits():
    with Run("", f"{zeros(MIB)}; echo > done") as run:
        time.sleep(3)
        assert not run.has("done") and run.finish() == (0, "")

def is_stopped_when_reader_leaves():
    with Run("--grace=100s", leaving(f"{zeros(MIB)}; echo > printed; sleep 100")) as run:
        eventually(lambda: run.has("printed"))
        os.close(run.reader)
        assert run.circles.wait(30) == 141

# A quick reader lets the verdict come while the bot is there to be asked, and a slow one doesn't.
def outlasts_verdict(is_slow):
    bot = leaving(f"{zeros(MIB)}; sleep 3") + "sleep 0.5; yes Hall | head -20 & sleep 1"
    with Run("--patience=0s --save-wait=15s --grace=15s", bot) as run:
        if is_slow:
            await_leftover(run)
        code, report = run.finish()
        assert code == 124 and report.endswith("It ended by itself.\n") and run.has("done"), report

def keeps_verdict_beyond_limit():
    bot = leaving(f"{zeros(MIB)}; yes Hall | head -20; cat /dev/zero")
    with Run("--patience=0s --save-wait=15s --grace=8s", bot) as run:
        await_leftover(run)
        code, report = run.finish()
        assert code == 124 and "output was lost" not in report, report

def is_stopped_for_circling():
    bot = leaving("sleep 1; yes Hall | head -20; exec sleep 100")
    with Run("--patience=0s --save-wait=30s --grace=20s", bot) as run:
        code, report = run.finish()
        assert code == 124 and report.endswith("It was stopped.\n"), report

run_cases(
    [
        (finishes, random.randrange(MIB, 4 * MIB), *how)
        for how in itertools.product([os.pipe, socket_pair, terminal], ["", "setsid"], [0, 1000])
    ] + [
        (logs_through_tee,),
        (finishes, 32 * MIB - 100, os.pipe, "", 0),
        (never_ends, MIB),
        (is_killed_while_held_up, 0),
        (is_killed_while_held_up, 20_000),
        (is_let_go_in_time, "true", ""),
        (is_let_go_in_time, "sleep 100", LEFTOVERS_KILLED),
        (floods_quick_reader,),
        (is_held_up_until_bot_exits,),
        (is_stopped_when_reader_leaves,),
        (outlasts_verdict, False),
        (outlasts_verdict, True),
        (keeps_verdict_beyond_limit,),
        (is_stopped_for_circling,),
    ]
)
