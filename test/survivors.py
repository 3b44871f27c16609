#!/usr/bin/env python3
"""Checks what happens if a failed attempt has a process that retry isn't allowed to signal."""
import ctypes
import errno
import os
import platform
import struct
from subprocess import PIPE

from helpers import cases, run_tests, skip_tests, start, write_file

write_file("policy", "class any\n retries 3\n delay 0s\n")

KILL = {"x86_64": 62, "aarch64": 129}.get(platform.machine())
PIDFD_SEND_SIGNAL = 424
if KILL is None:
    skip_tests("this processor's system calls aren't known")


def refuse_signals():
    """Has each signal that this process sends fail, as one to a command under sudo would."""
    load, jump_if_equal, answer = 0x20, 0x15, 0x06
    steps = [
        (load, 0, 0, 0),
        (jump_if_equal, 2, 0, KILL),
        (jump_if_equal, 1, 0, PIDFD_SEND_SIGNAL),
        (answer, 0, 0, 0x7FFF0000),
        (answer, 0, 0, 0x50000 | errno.EPERM),
    ]
    code = ctypes.create_string_buffer(b"".join(struct.pack("HBBI", *step) for step in steps))
    prctl, no_new_privileges, set_filter = ctypes.CDLL(None).prctl, 38, 22
    assert prctl(no_new_privileges, 1, 0, 0, 0) == 0
    assert prctl(set_filter, 2, struct.pack("HP", len(steps), ctypes.addressof(code)), 0, 0) == 0


@cases([("wait", 124), ("exit 1", 1)])
def test_it_is_not_retried_and_its_input_does_not_end_early(ending, exit_code):
    limits = ["--timeout", "1s", "--grace", "100ms"]
    script = f"(cat; echo deployed) <&0 & {ending}"
    wrapper = start(*limits, "bash", "-c", script, stdin=PIPE, preexec_fn=refuse_signals)
    os.write(wrapper.stdin.fileno(), b"half\n")
    assert wrapper.wait(30) == exit_code
    output, errors = wrapper.communicate(b"rest\n")
    assert output == b"half\nrest\ndeployed\n", output
    assert errors.endswith(b"it left a process that can't be killed\n"), errors


run_tests(seconds=90)
