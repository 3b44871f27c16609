#!/usr/bin/env python3
"""Asks the system which signals can kill a process, and expects policies to agree with it."""
import os
import signal
import subprocess

from helpers import PROGRAM, cases, run_tests, write_file

NUMBERS = range(1, 65)


def use_default_actions():
    signal.pthread_sigmask(signal.SIG_SETMASK, [])
    for number in signal.valid_signals() - {signal.SIGKILL, signal.SIGSTOP}:
        signal.signal(number, signal.SIG_DFL)


def can_kill(number):
    # The C library keeps 32 and 33 for itself, so they can't be reset. They're real-time signals.
    if number not in signal.valid_signals():
        return True

    victim = subprocess.Popen(["cat"], stdin=subprocess.PIPE, preexec_fn=use_default_actions)
    os.kill(victim.pid, number)
    os.kill(victim.pid, signal.SIGCONT)
    victim.stdin.close()
    return victim.wait() == -number


FATAL = [number for number in NUMBERS if can_kill(number)]


def check(*conditions):
    classes = [f"class {at}\n{condition}\npermanent\n" for at, condition in enumerate(conditions)]
    write_file("policy", "".join(classes))
    run = subprocess.run([PROGRAM, "check", "-p", "policy"], capture_output=True, text=True)
    return run.returncode, run.stderr


@cases(NUMBERS)
def test_a_signal_is_accepted_exactly_if_it_can_kill(number):
    # Policies have no name for 16, and their own names for the real-time signals.
    names = [signal.Signals(number).name] if number < 32 and number != 16 else []
    for written in [str(number), *names, *[name[3:].lower() for name in names]]:
        refusal = (125, f"retry: policy:2: signal `{written}` can't kill a command\n")
        expected = (0, "") if number in FATAL else refusal
        assert check(f"signal {written}") == expected, written


@cases(NUMBERS)
def test_a_last_class_is_hidden_exactly_if_no_signal_that_kills_is_left(left_out):
    listed = " ".join(str(number) for number in FATAL if number != left_out)
    warning = (1, "retry: warning: class 2 can never decide: it's completely hidden by 0, 1\n")
    expected = (0, "") if left_out in FATAL else warning
    assert check("exit 1-255", f"signal {listed}\nlimit timeout silence", "") == expected, left_out


run_tests(seconds=60)
