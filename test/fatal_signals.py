#!/usr/bin/env python3
"""Asks the system which signals can kill a process, and expects policies to agree with it."""
import os
import resource
import signal
import subprocess

PROGRAM = os.environ["PROGRAM"]
signal.alarm(60)
resource.setrlimit(resource.RLIMIT_CORE, (0, 0))  # Some of them would leave core files.


def use_default_actions():
    signal.pthread_sigmask(signal.SIG_SETMASK, [])
    for number in signal.valid_signals() - {signal.SIGKILL, signal.SIGSTOP}:
        signal.signal(number, signal.SIG_DFL)


def can_kill(number):
    # The C library keeps 32 and 33 for itself, so they can't be reset. They're real-time signals.
    if number not in signal.valid_signals():
        return True

    victim = subprocess.Popen(["cat"], stdin=subprocess.PIPE, preexec_fn=use_default_actions)
    os.kill(victim.pid, number)
    os.kill(victim.pid, signal.SIGCONT)
    victim.stdin.close()
    return victim.wait() == -number


def check(*conditions):
    with open("policy", "w") as policy:
        for position, condition in enumerate(conditions):
            policy.write(f"class {position}\n{condition}\npermanent\n")

    run = subprocess.run([PROGRAM, "check", "-p", "policy"], capture_output=True, text=True)
    return run.returncode, run.stderr


def test_a_signal_is_accepted_exactly_if_it_can_kill(number):
    # Policies have no name for 16, and their own names for the real-time signals.
    names = [signal.Signals(number).name] if number < 32 and number != 16 else []
    for written in [str(number), *names, *[name[3:].lower() for name in names]]:
        refusal = (125, f"retry: policy:2: signal `{written}` can't kill a command\n")
        expected = (0, "") if number in FATAL else refusal
        assert check(f"signal {written}") == expected, written


def test_a_last_class_is_hidden_exactly_if_no_signal_that_kills_is_left(left_out):
    listed = " ".join(str(number) for number in FATAL if number != left_out)
    warning = (1, "retry: warning: class 2 can never decide: it's completely hidden by 0, 1\n")
    expected = (0, "") if left_out in FATAL else warning
    assert check("exit 1-255", f"signal {listed}\nlimit timeout silence", "") == expected, left_out


FATAL = [number for number in range(1, 65) if can_kill(number)]
for number in range(1, 65):
    test_a_signal_is_accepted_exactly_if_it_can_kill(number)
    test_a_last_class_is_hidden_exactly_if_no_signal_that_kills_is_left(number)
