#!/usr/bin/env python3
"""Sends the built program real signals, both directly and from a terminal."""
import itertools
import os
import pty
import signal
import sys
import time

from helpers import PROGRAM, STOP_SIGNALS, cases, command, run_tests, start, write_file

write_file("policy", "class any\n retries 3\n delay 0s\n")

# Prints a line for each signal that it gets, and fails half a second after the first.
LISTENER = """
import signal, sys
stops = {signal.SIGINT, signal.SIGQUIT, signal.SIGTERM, signal.SIGHUP}
signal.pthread_sigmask(signal.SIG_BLOCK, stops)
print("ready", *sys.stdin.readline().split(), flush=True)
heard = signal.sigtimedwait(stops, 20)
while heard:
    print("got", heard.si_signo, flush=True)
    heard = signal.sigtimedwait(stops, 0.5)
sys.exit(1)
"""


def start_on_terminal(*arguments):
    """Returns retry's ID and its terminal."""
    pid, terminal = pty.fork()
    if pid == 0:
        os.execv(PROGRAM, command(*arguments))
    return pid, terminal


def exit_code_of(pid):
    return os.waitstatus_to_exitcode(os.waitpid(pid, 0)[1])


def read_until(terminal, text):
    shown = b""
    while text not in shown:
        shown += os.read(terminal, 1000)
    return shown


@cases(STOP_SIGNALS)
def test_a_signal_is_passed_on(number):
    wrapper = start(sys.executable, "-c", LISTENER, start_new_session=True)
    assert wrapper.stdout.readline() == b"ready\n"
    wrapper.send_signal(number)
    assert wrapper.stdout.read() == b"got %d\n" % number
    assert wrapper.wait() == -number


def test_the_command_reads_the_terminal_and_gets_one_ctrl_c():
    pid, terminal = start_on_terminal(sys.executable, "-c", LISTENER)
    os.write(terminal, b"secret\n")
    shown = read_until(terminal, b"ready secret")
    os.write(terminal, b"\x03")
    shown += read_until(terminal, b"because of SIGINT")
    assert shown.count(b"got") == 1 and shown.count(b"ready") == 1, shown
    assert exit_code_of(pid) == -signal.SIGINT


def test_ctrl_c_stops_a_command_that_runs_under_timeout():
    pid, terminal = start_on_terminal("timeout", "1h", "sh", "-c", "echo ready; exec sleep 20")
    read_until(terminal, b"ready")
    began = time.monotonic()
    os.write(terminal, b"\x03")
    assert exit_code_of(pid) == -signal.SIGINT
    assert time.monotonic() - began < 15, "the command ran to its end"


@cases(itertools.product(["pass", "os.setpgid(0, 0)", "os.setsid()"], STOP_SIGNALS))
def test_each_request_to_stop_arrives_once_wherever_the_command_is(move, number):
    listener = f"import os; {move}; os.dup2(os.open(os.devnull, os.O_RDONLY), 0)" + LISTENER
    pid, terminal = start_on_terminal(sys.executable, "-c", listener)
    read_until(terminal, b"ready")
    if key := {signal.SIGINT: b"\x03", signal.SIGQUIT: b"\x1c"}.get(number):
        os.write(terminal, key)
    else:
        os.kill(pid, number)

    shown = read_until(terminal, b"because of " + number.name.encode())
    assert shown.count(b"got") == 1 and b"got %d" % number in shown, shown
    assert exit_code_of(pid) == -number


def test_a_stalled_reader_of_errors_does_not_block_a_signal():
    wrapper = start("sh", "-c", "echo ready; exec yes >&2")
    assert wrapper.stdout.readline() == b"ready\n"
    time.sleep(0.3)  # The pipes fill up.
    wrapper.terminate()
    assert wrapper.wait(timeout=20) == -signal.SIGTERM


def test_a_stalled_reader_does_not_block_a_signal_after_a_success():
    wrapper = start("sh", "-c", "trap '' TERM; head -c 100000 /dev/zero >&2; echo ready")
    assert wrapper.stdout.readline() == b"ready\n"
    wrapper.terminate()
    assert wrapper.wait(timeout=20) == 0


def test_the_command_dies_with_the_wrapper():
    wrapper = start(sys.executable, "-c", LISTENER)
    assert wrapper.stdout.readline() == b"ready\n"
    wrapper.kill()
    assert wrapper.communicate(timeout=10)[0] == b""


run_tests(seconds=60)
