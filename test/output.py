#!/usr/bin/env python3
"""Checks that standard output under --silence arrives whole, however retry ends."""
import os
import pty
import signal
import socket
import time
import tty

from helpers import cases, numbers, run_tests, start, write_file

write_file("policy", "class any\n permanent\n")


def start_writing(script, output, *options):
    """Closes `output`, so that its reader sees the end once retry's processes have gone."""
    wrapper = start("--silence", "1s", *options, "sh", "-c", script, stdout=output)
    os.close(output)
    return wrapper


def read_all(source):
    received = b""
    try:
        while piece := os.read(source, 1 << 20):
            received += piece
    except OSError:  # That's how a terminal ends.
        pass
    return received


def half_closed_socket():
    reader, writer = socket.socketpair()
    reader.shutdown(socket.SHUT_WR)
    return reader.detach(), writer.detach()


def terminal():
    reader, writer = pty.openpty()
    tty.setraw(writer)
    return reader, writer


CONNECTIONS = [os.pipe, half_closed_socket, terminal]


@cases([(os.pipe, 2_000_000)] + [(connect, 100_000) for connect in CONNECTIONS])
def test_a_stalled_reader_gets_it_all_and_then_the_leftovers(connect, count):
    reader, writer = connect()
    wrapper = start_writing(f"seq {count}; (sleep 2; echo late) &", writer)
    time.sleep(2)
    assert read_all(reader) == numbers(count) + b"late\n", connect
    assert wrapper.wait() == 0


@cases(CONNECTIONS)
def test_a_leftover_writes_after_retry_has_ended(connect):
    reader, writer = connect()
    gate = f"gate-{reader}"
    os.mkfifo(gate)
    wrapper = start_writing(f"echo early; timeout 30 cat {gate} 2> /dev/null &", writer)
    assert wrapper.communicate(timeout=20) == (None, b"") and wrapper.returncode == 0
    write_file(gate, "late\n")
    assert read_all(reader) == b"early\nlate\n", connect


def test_a_leftover_meets_a_broken_pipe():
    reader, writer = os.pipe()
    script = "(timeout 30 yes; echo $? > code; mv code ended) 2> /dev/null &"
    wrapper = start_writing(script, writer)
    while wrapper.poll() is None:
        os.read(reader, 1 << 20)
    os.close(reader)
    while not os.path.exists("ended"):
        time.sleep(0.05)
    assert open("ended").read() == "141\n"


@cases([("true", 0), ("false", -signal.SIGTERM), ("sleep 20", -signal.SIGTERM)])
def test_a_request_to_stop_neither_waits_for_the_reader_nor_loses_output(ending, exit_code):
    reader, writer = os.pipe()
    script = f"trap '' TERM; seq 18000; echo ready >&2; {ending}"
    wrapper = start_writing(script, writer, "--timeout", "2s", "--grace", "0s")
    assert wrapper.stderr.readline() == b"ready\n"
    wrapper.terminate()
    assert wrapper.wait(20) == exit_code
    assert read_all(reader) == numbers(18000), ending


run_tests(seconds=120)
