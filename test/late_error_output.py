#!/usr/bin/env python3
"""Checks the error output that arrives after the command has ended, and the wait for it."""
import itertools
import os
import signal
import sys
import time
from subprocess import DEVNULL

from helpers import cases, run, run_tests, start, write_file

write_file(
    "policy",
    "class usage\n phrase 'no such option'\n permanent\nclass rest\n retries 1\n delay 0s\n",
)

# The command prints the time, and ends as its first argument says. What it leaves runs the second.
COMMAND = """
import os, signal, sys, time
from os import close, write
from time import sleep
def await_term():
    signal.sigtimedwait({signal.SIGTERM}, 20)
    print(time.monotonic(), flush=True)
signal.pthread_sigmask(signal.SIG_BLOCK, {signal.SIGTERM})
gone, here = os.pipe()
if os.fork():
    print(time.monotonic(), flush=True)
    exec(sys.argv[1])
close(here)
os.read(gone, 1)
exec(sys.argv[2])
"""
FAILURES = ["os._exit(1)", "os.kill(os.getpid(), signal.SIGKILL)"]

# A wait that shouldn't happen takes a minute, and so it can be told from a slow machine.
LONG_GRACE = 60
SOON = 10


def start_leaving(grace, ending, leftover, **options):
    return start("--grace", f"{grace}s", sys.executable, "-c", COMMAND, ending, leftover, **options)


def test_what_a_slow_filter_holds_is_passed_on_and_decides_the_class():
    script = """
        exec 2> >(while read -r line; do sleep 0.1; echo "$line"; done >&2)
        echo ran
        seq 18 >&2
        echo 'no such option: --frce' >&2
        exit 1
    """
    code, output, errors = run("bash", "-c", script)
    assert (code, output) == (1, b"ran\n"), errors
    assert b"no such option: --frce" in errors and b"because it's permanent" in errors, errors


def test_it_can_request_a_wait():
    script = "exec 2> >(sleep 2; cat >&2); echo ran; echo 'Retry-After: 3600' >&2; exit 1"
    code, output, errors = run("--deadline", "1m", "bash", "-c", script)
    assert (code, output) == (1, b"ran\n") and b"would miss the deadline" in errors, errors


def test_what_a_helper_writes_just_after_the_exit_counts_for_each_attempt():
    write_file("busy", "class busy\n phrase 'service unavailable'\n retries 2\n delay 10ms\n")
    script = "(sleep 0.1; echo service unavailable >&2) & exit 3"
    code, _, errors = run("sh", "-c", script, policy="busy")
    assert code == 3 and b'attempt 3 exited with 3 and said "service unavailable"' in errors, errors


def test_a_silent_leftover_that_holds_the_output_open_gets_the_whole_wait():
    script = "echo ran; (sleep 1.4; echo late; exec sleep 20) & exit 1"
    code, output, errors = run("--grace", "2s", "sh", "-c", script)
    assert (code, output) == (1, b"ran\nlate\nran\nlate\n") and b"is spent" in errors, errors


LATENESS_BY_GRACE = {0: 0.1, 0.2: 0.3, 3: 1.5, 5: 3.5}


@cases(itertools.product(FAILURES, LATENESS_BY_GRACE))
def test_late_output_counts(failure, grace):
    leftover = f"""
signal.pthread_sigmask(signal.SIG_SETMASK, [])
sleep({LATENESS_BY_GRACE[grace]})
write(2, b"no such option\\n")
sleep(20)
"""
    _, errors = start_leaving(grace, failure, leftover).communicate()
    assert errors.startswith(b"no such option\n") and b"permanent" in errors, errors
    assert b"attempt 2" not in errors, errors


@cases(itertools.product(FAILURES, LATENESS_BY_GRACE))
def test_sigterm_follows_the_wait_and_has_a_whole_grace(failure, grace):
    wrapper = start_leaving(grace, failure, "write(2, b'no such option'); await_term(); sleep(20)")
    failed, *asked = map(float, wrapper.communicate()[0].split())
    wait = max(grace, 1)
    assert wait + grace <= time.monotonic() - failed < wait + grace + SOON, grace

    # A short grace may be over before the leftover can say that it was asked.
    assert asked or grace < 1, grace
    assert all(moment - failed >= wait for moment in asked), (grace, failed, asked)


@cases([0, 2])
def test_the_wait_ends_when_the_output_closes(lateness):
    leftover = f"write(2, b'no such option'); sleep({lateness}); close(2); await_term()"
    wrapper = start_leaving(LONG_GRACE, FAILURES[0], leftover)
    failed, asked = map(float, wrapper.communicate()[0].split())
    assert lateness <= asked - failed < lateness + SOON, lateness


def test_a_success_does_not_wait_for_the_grace():
    wrapper = start_leaving(LONG_GRACE, "os._exit(0)", "print(os.getpid(), flush=True); sleep(20)")
    wrapper.stdout.readline()
    leftover = int(wrapper.stdout.readline())
    assert wrapper.wait(SOON) == 0
    os.kill(leftover, signal.SIGKILL)


# The request comes while the command runs, within a second of its failure, or later.
@cases(
    (ending, lateness, noise)
    for ending, lateness in [("sleep(20)", 0), (FAILURES[0], 0.2), (FAILURES[0], 2)]
    for noise in ["sleep(0.05)", "write(2, bytes(65536))"]
)
def test_a_request_to_stop_ends_the_wait(ending, lateness, noise):
    leftover = f"while not signal.sigpending(): {noise}"
    wrapper = start_leaving(LONG_GRACE, ending, leftover, stderr=DEVNULL)
    wrapper.stdout.readline()
    time.sleep(lateness)
    wrapper.send_signal(signal.SIGHUP)
    assert wrapper.wait(SOON) == -signal.SIGHUP


run_tests(seconds=120, threads=8)
