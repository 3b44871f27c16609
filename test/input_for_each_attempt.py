#!/usr/bin/env python3
"""Checks that each attempt gets the same standard input, and never takes a part for the whole."""
import os
import signal
import sys
from subprocess import PIPE

from helpers import cases, connect, reset, run, run_tests, start, write_file

write_file("policy", "class any\n retries 1\n delay 0s\n")
write_file("once", "class any\n permanent\n")


def output_of(script, **options):
    return run("sh", "-c", script, **options)[1]


def test_a_pipe_is_played_again():
    data = os.urandom(5_000_000)
    script = "if mkdir first; then head -c 1000000 > /dev/null; exit 1; fi; cat"
    assert start("sh", "-c", script, stdin=PIPE).communicate(data)[0] == data


def test_a_pipe_that_never_ends_holds_nothing_up():
    silent, writer = os.pipe()
    assert output_of("echo ran; exit 1", stdin=silent) == b"ran\nran\n"
    os.close(writer)


def test_a_file_is_read_from_where_the_caller_was_and_left_there():
    with open("hosts", "w+b", buffering=0) as hosts:
        hosts.write(b"a\nb\n")
        hosts.seek(2)
        assert output_of("cat; exit 1", stdin=hosts) == b"b\nb\n"
        assert hosts.tell() == 2


def test_dev_null_stays_a_device():
    assert output_of("test -c /dev/stdin && echo device") == b"device\n"


def test_input_that_breaks_off_is_not_taken_for_the_whole():
    sender, receiver = connect()
    script = "while read -r line; do echo $line; done; echo deployed"
    wrapper = start("sh", "-c", script, stdin=receiver)
    sender.send(b"half\n")
    assert wrapper.stdout.readline() == b"half\n"
    reset(sender)
    assert wrapper.stdout.read() == b"" and wrapper.wait() == 125


def test_a_request_to_stop_does_not_end_the_input_of_a_scripts_child():
    script = """sh -c 'read -r line; echo $line; cat; echo deployed'; true"""
    wrapper = start("sh", "-c", script, stdin=PIPE)
    os.write(wrapper.stdin.fileno(), b"half\n")
    assert wrapper.stdout.readline() == b"half\n"
    wrapper.terminate()
    assert wrapper.stdout.read() == b"" and wrapper.wait() == -signal.SIGTERM


# It prints its parent's ID after the first line, and says so if its input ends. It ignores SIGTERM,
# like a program that's finishing its work.
READER = """
import os, signal, sys
signal.signal(signal.SIGTERM, signal.SIG_IGN)
sys.stdin.readline()
print(os.getppid(), flush=True)
sys.stdin.read()
print("deployed")
"""


@cases([("exit", 1), ("crash", 137), ("request to stop", -15), ("lost input", 125)])
def test_nothing_of_a_failed_attempt_sees_an_early_end(cause, exit_code):
    sender, receiver = connect()
    script = 'trap "exit 1" USR1; "$0" -c "$1" <&0 & wait'
    words = ["bash", "-c", script, sys.executable, READER]
    wrapper = start("--grace", "500ms", *words, policy="once", stdin=receiver)
    sender.send(b"half\n")
    shell = int(wrapper.stdout.readline())
    if cause == "exit":
        os.kill(shell, signal.SIGUSR1)
    elif cause == "crash":
        os.kill(shell, signal.SIGKILL)
    elif cause == "request to stop":
        wrapper.terminate()
    else:
        reset(sender)

    assert (wrapper.stdout.read(), wrapper.wait()) == (b"", exit_code), cause


run_tests(seconds=60)
