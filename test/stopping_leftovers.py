#!/usr/bin/env python3
"""Checks that what a failed attempt leaves running is stopped, and gets time to clean up."""
import itertools
import sys
from subprocess import DEVNULL

from helpers import cases, run, run_tests, start, write_file

write_file("policy", "class usage\n exit 2\n permanent\nclass flaky\n retries 1\n delay 0s\n")
write_file("once", "class any\n permanent\n")


def test_a_daemon_that_ignores_sigterm_is_gone_before_the_next_attempt():
    # It has its own session and a child. They hold a lock, which the second attempt needs.
    script = """
        exec 9> lock
        flock -n 9 || exit 2
        if [ -e ready ]; then exit 0; fi
        setsid sh -c 'trap "" TERM; sleep 30 & touch ready; wait' &
        until [ -e ready ]; do sleep 0.01; done
        exit 1
    """
    code, _, errors = run("--grace", "200ms", "sh", "-c", script)
    assert code == 0 and b"attempt 2 succeeded" in errors, errors
    assert b"stopping what the failed attempt left running" in errors, errors


def test_one_that_obeys_sigterm_cleans_up_and_its_last_words_are_passed_on():
    script = """
        sh -c 'trap "echo cleaned up >&2; exit" TERM; sleep 30 & touch trapped; wait' &
        until [ -e trapped ]; do sleep 0.01; done
        exit 2
    """
    code, _, errors = run("sh", "-c", script)
    assert code == 2 and b"cleaned up" in errors, errors


def test_one_whose_parent_traps_sigterm_and_waits_for_it_cleans_up():
    tool = """
        trap 'sleep 0.2; echo unlocked; exit' TERM
        touch locked
        while :; do sleep 0.05; done
    """
    write_file("tool", tool)
    script = "sh -c 'trap : TERM; sh tool' & until [ -e locked ]; do sleep 0.01; done; exit 2"
    assert run("sh", "-c", script)[:2] == (2, b"unlocked\n")


def test_a_script_does_not_go_on_when_the_command_that_it_was_running_is_stopped():
    assert run("sh", "-c", "( (sleep 30; echo on); echo on) & exit 2")[:2] == (2, b"")


def test_one_that_floods_the_error_output_does_not_hold_up_the_end():
    assert start("sh", "-c", "yes >&2 & exit 2", stderr=DEVNULL).wait(20) == 2


# The command fails, and leaves a chain of processes, one of each kind in its arguments. At SIGTERM,
# each cleans up by a helper, and prints its depth, how the helper ended and whether a second
# SIGTERM came. Then it waits for its child, unless it's hasty.
CHAIN = """
import os, signal, subprocess, sys
signal.pthread_sigmask(signal.SIG_BLOCK, {signal.SIGTERM})
ready, tell = os.pipe()
kinds = sys.argv[1:]
if os.fork():
    os.close(tell)
    for pid in os.fdopen(ready).read().split():
        os.kill(int(pid), signal.SIGSTOP)
    sys.exit(1)

for depth, kind in enumerate(kinds):
    if kind == "detached":
        os.setsid()
    if kind == "stopped":
        os.write(tell, b"%d " % os.getpid())
    if child := depth + 1 < len(kinds) and os.fork():
        break

os.close(tell)
os.close(2)
signal.sigwait({signal.SIGTERM})
unblock = lambda: signal.pthread_sigmask(signal.SIG_SETMASK, [])
helper = subprocess.call(["sleep", "0.05" if kind == "hasty" else "0.2"], preexec_fn=unblock)
os.write(1, f"{depth} {helper} {signal.SIGTERM in signal.sigpending()}\\n".encode())
if child and kind != "hasty":
    os.waitpid(child, 0)
"""


KINDS = ["patient", "hasty", "detached", "stopped"]


@cases(itertools.product(KINDS, KINDS, ["patient"]))
def test_each_leftover_gets_one_sigterm_and_time_to_obey_it(*kinds):
    code, output, errors = run("--grace", "10s", sys.executable, "-c", CHAIN, *kinds, policy="once")
    expected = [f"{depth} 0 False" for depth in range(len(kinds))]
    assert sorted(output.decode().splitlines()) == expected, (output, errors)
    assert code == 1


run_tests(seconds=120)
