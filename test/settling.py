#!/usr/bin/env python3
"""Checks how long the error output is read for, when a leftover holds it open."""
import itertools
import os
import signal
import subprocess
import sys
import time
from concurrent.futures import ThreadPoolExecutor

PROGRAM = os.environ["PROGRAM"]
signal.alarm(120)

with open("policy", "w") as policy:
    policy.write("class usage\n phrase 'no such option'\n permanent\n")
    policy.write("class rest\n retries 1\n delay 0s\n")

# The command prints the time, and ends as its first argument says. What it leaves runs the second.
COMMAND = """
import os, signal, sys, time
from os import close, write
from time import sleep
def await_term():
    signal.sigtimedwait({signal.SIGTERM}, 20)
    print(time.monotonic(), flush=True)
signal.pthread_sigmask(signal.SIG_BLOCK, {signal.SIGTERM})
gone, here = os.pipe()
if os.fork():
    print(time.monotonic(), flush=True)
    exec(sys.argv[1])
close(here)
os.read(gone, 1)
exec(sys.argv[2])
"""
FAILURES = ["os._exit(1)", "os.kill(os.getpid(), signal.SIGKILL)"]

# A wait that shouldn't happen takes a minute, and so it can be told from a slow machine.
LONG_GRACE = 60
SOON = 10


def start(grace, ending, leftover, errors=subprocess.PIPE):
    options = ["-p", "policy", "--grace", f"{grace}s"]
    return subprocess.Popen(
        [PROGRAM, "run", *options, sys.executable, "-c", COMMAND, ending, leftover],
        stdin=subprocess.DEVNULL,
        stdout=subprocess.PIPE,
        stderr=errors,
    )


def test_late_output_counts(failure, grace, lateness):
    leftover = f"""
signal.pthread_sigmask(signal.SIG_SETMASK, [])
sleep({lateness})
write(2, b"no such option\\n")
sleep(20)
"""
    _, errors = start(grace, failure, leftover).communicate()
    assert errors.startswith(b"no such option\n") and b"permanent" in errors, errors
    assert b"attempt 2" not in errors, errors


def test_sigterm_follows_the_wait_and_has_a_whole_grace(failure, grace):
    wrapper = start(grace, failure, "write(2, b'no such option'); await_term(); sleep(20)")
    failed, *asked = map(float, wrapper.communicate()[0].split())
    wait = max(grace, 1)
    assert wait + grace <= time.monotonic() - failed < wait + grace + SOON, grace

    # A short grace may be over before the leftover can say that it was asked.
    assert asked or grace < 1, grace
    assert all(moment - failed >= wait for moment in asked), (grace, failed, asked)


def test_the_wait_ends_when_the_output_closes(lateness):
    leftover = f"write(2, b'no such option'); sleep({lateness}); close(2); await_term()"
    failed, asked = map(float, start(LONG_GRACE, FAILURES[0], leftover).communicate()[0].split())
    assert lateness <= asked - failed < lateness + SOON, lateness


def test_a_success_does_not_wait_for_the_grace():
    wrapper = start(LONG_GRACE, "os._exit(0)", "print(os.getpid(), flush=True); sleep(20)")
    wrapper.stdout.readline()
    leftover = int(wrapper.stdout.readline())
    assert wrapper.wait(SOON) == 0
    os.kill(leftover, signal.SIGKILL)


def test_a_request_to_stop_ends_the_wait(ending, lateness, noise):
    leftover = f"while not signal.sigpending(): {noise}"
    wrapper = start(LONG_GRACE, ending, leftover, errors=subprocess.DEVNULL)
    wrapper.stdout.readline()
    time.sleep(lateness)
    wrapper.send_signal(signal.SIGHUP)
    assert wrapper.wait(SOON) == -signal.SIGHUP


cases = [(test_a_success_does_not_wait_for_the_grace,)]
for failure in FAILURES:
    for grace, lateness in [(0, 0.1), (0.2, 0.3), (3, 1.5), (5, 3.5)]:
        cases.append((test_late_output_counts, failure, grace, lateness))
        cases.append((test_sigterm_follows_the_wait_and_has_a_whole_grace, failure, grace))

for lateness in [0, 2]:
    cases.append((test_the_wait_ends_when_the_output_closes, lateness))

# The request comes while the command runs, within a second of its failure, or later.
for (ending, lateness), noise in itertools.product(
    [("sleep(20)", 0), (FAILURES[0], 0.2), (FAILURES[0], 2)],
    ["sleep(0.05)", "write(2, bytes(65536))"],
):
    cases.append((test_a_request_to_stop_ends_the_wait, ending, lateness, noise))

signal.signal(signal.SIGHUP, signal.SIG_DFL)  # The test may have been started under nohup.
with ThreadPoolExecutor(8) as pool:
    list(pool.map(lambda case: case[0](*case[1:]), cases))
