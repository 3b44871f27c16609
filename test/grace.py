#!/usr/bin/env python3
"""Checks that each process that a failed attempt leaves gets one SIGTERM, and time to obey it."""
import itertools
import os
import signal
import subprocess
import sys

PROGRAM = os.environ["PROGRAM"]
signal.alarm(120)

with open("policy", "w") as policy:
    policy.write("class any\n permanent\n")

# The command fails, and leaves a chain of processes, one of each kind in its arguments. At SIGTERM,
# each cleans up by a helper, and prints its depth, how the helper ended and whether a second
# SIGTERM came. Then it waits for its child, unless it's hasty.
CHAIN = """
import os, signal, subprocess, sys
signal.pthread_sigmask(signal.SIG_BLOCK, {signal.SIGTERM})
ready, tell = os.pipe()
kinds = sys.argv[1:]
if os.fork():
    os.close(tell)
    for pid in os.fdopen(ready).read().split():
        os.kill(int(pid), signal.SIGSTOP)
    sys.exit(1)

for depth, kind in enumerate(kinds):
    if kind == "detached":
        os.setsid()
    if kind == "stopped":
        os.write(tell, b"%d " % os.getpid())
    if child := depth + 1 < len(kinds) and os.fork():
        break

os.close(tell)
os.close(2)
signal.sigwait({signal.SIGTERM})
unblock = lambda: signal.pthread_sigmask(signal.SIG_SETMASK, [])
helper = subprocess.call(["sleep", "0.05" if kind == "hasty" else "0.2"], preexec_fn=unblock)
os.write(1, f"{depth} {helper} {signal.SIGTERM in signal.sigpending()}\\n".encode())
if child and kind != "hasty":
    os.waitpid(child, 0)
"""


def test_each_leftover_cleans_up(kinds):
    command = [PROGRAM, "run", "-p", "policy", "--grace", "10s", sys.executable, "-c", CHAIN]
    run = subprocess.run(command + list(kinds), stdin=subprocess.DEVNULL, capture_output=True)
    expected = [f"{depth} 0 False" for depth in range(len(kinds))]
    assert sorted(run.stdout.decode().splitlines()) == expected, (kinds, run)
    assert run.returncode == 1


KINDS = ["patient", "hasty", "detached", "stopped"]
for first, second in itertools.product(KINDS, KINDS):
    test_each_leftover_cleans_up([first, second, "patient"])
