#!/usr/bin/env python3
"""Sends the built program real signals, both directly and from a terminal."""
import os
import pty
import resource
import signal
import subprocess
import sys
import time

PROGRAM = os.environ["PROGRAM"]
signal.alarm(60)
resource.setrlimit(resource.RLIMIT_CORE, (0, 0))  # SIGQUIT would leave core files.

with open("policy", "w") as policy:
    policy.write("class any\n retries 3\n delay 0s\n")

# Prints a line for each signal that it gets, and fails half a second after the first.
LISTENER = """
import signal, sys
stops = {signal.SIGINT, signal.SIGQUIT, signal.SIGTERM, signal.SIGHUP}
signal.pthread_sigmask(signal.SIG_BLOCK, stops)
print("ready", *sys.stdin.readline().split(), flush=True)
heard = signal.sigtimedwait(stops, 20)
while heard:
    print("got", heard.si_signo, flush=True)
    heard = signal.sigtimedwait(stops, 0.5)
sys.exit(1)
"""
COMMAND = [PROGRAM, "run", "-p", "policy", sys.executable, "-c", LISTENER]


def read_until(terminal, text):
    shown = b""
    while text not in shown:
        shown += os.read(terminal, 1000)
    return shown


def test_a_signal_is_passed_on(number):
    wrapper = subprocess.Popen(
        COMMAND, stdin=subprocess.DEVNULL, stdout=subprocess.PIPE, start_new_session=True
    )
    assert wrapper.stdout.readline() == b"ready\n"
    wrapper.send_signal(number)
    assert wrapper.stdout.read() == b"got %d\n" % number
    assert wrapper.wait() == -number


def test_the_command_reads_the_terminal_and_gets_one_ctrl_c():
    pid, terminal = pty.fork()
    if pid == 0:
        os.execv(PROGRAM, COMMAND)

    os.write(terminal, b"secret\n")
    shown = b""
    while b"ready secret" not in shown:
        shown += os.read(terminal, 1000)

    os.write(terminal, b"\x03")
    while b"because of SIGINT" not in shown:
        shown += os.read(terminal, 1000)

    assert shown.count(b"got") == 1 and shown.count(b"ready") == 1, shown
    assert os.waitstatus_to_exitcode(os.waitpid(pid, 0)[1]) == -signal.SIGINT


def test_ctrl_c_stops_a_command_that_runs_under_timeout():
    pid, terminal = pty.fork()
    if pid == 0:
        script = "echo ready; exec sleep 20"
        os.execv(PROGRAM, [PROGRAM, "run", "-p", "policy", "timeout", "1h", "sh", "-c", script])

    read_until(terminal, b"ready")
    began = time.monotonic()
    os.write(terminal, b"\x03")
    assert os.waitstatus_to_exitcode(os.waitpid(pid, 0)[1]) == -signal.SIGINT
    assert time.monotonic() - began < 15, "the command ran to its end"


def test_each_request_to_stop_arrives_once_wherever_the_command_is(move, number):
    pid, terminal = pty.fork()
    if pid == 0:
        listener = f"import os; {move}; os.dup2(os.open(os.devnull, os.O_RDONLY), 0)" + LISTENER
        os.execv(PROGRAM, COMMAND[:-1] + [listener])

    read_until(terminal, b"ready")
    if key := {signal.SIGINT: b"\x03", signal.SIGQUIT: b"\x1c"}.get(number):
        os.write(terminal, key)
    else:
        os.kill(pid, number)

    shown = read_until(terminal, b"because of " + number.name.encode())
    assert shown.count(b"got") == 1 and b"got %d" % number in shown, (move, number, shown)
    assert os.waitstatus_to_exitcode(os.waitpid(pid, 0)[1]) == -number


def test_a_stalled_reader_of_errors_does_not_block_a_signal():
    script = "echo ready; exec yes >&2"
    wrapper = subprocess.Popen(
        [PROGRAM, "run", "-p", "policy", "sh", "-c", script],
        stdin=subprocess.DEVNULL,
        stdout=subprocess.PIPE,
        stderr=subprocess.PIPE,
    )
    assert wrapper.stdout.readline() == b"ready\n"
    time.sleep(0.3)  # The pipes fill up.
    wrapper.terminate()
    assert wrapper.wait(timeout=20) == -signal.SIGTERM


def test_a_stalled_reader_does_not_block_a_signal_after_a_success():
    script = "trap '' TERM; head -c 100000 /dev/zero >&2; echo ready"
    wrapper = subprocess.Popen(
        [PROGRAM, "run", "-p", "policy", "sh", "-c", script],
        stdin=subprocess.DEVNULL,
        stdout=subprocess.PIPE,
        stderr=subprocess.PIPE,
    )
    assert wrapper.stdout.readline() == b"ready\n"
    wrapper.terminate()
    assert wrapper.wait(timeout=20) == 0


def test_the_command_dies_with_the_wrapper():
    wrapper = subprocess.Popen(COMMAND, stdin=subprocess.DEVNULL, stdout=subprocess.PIPE)
    assert wrapper.stdout.readline() == b"ready\n"
    wrapper.kill()
    assert wrapper.communicate(timeout=10)[0] == b""


for stop in [signal.SIGTERM, signal.SIGINT, signal.SIGHUP, signal.SIGQUIT]:
    signal.signal(stop, signal.SIG_DFL)  # The test may have been started under nohup.
    test_a_signal_is_passed_on(stop)
    for move in ["pass", "os.setpgid(0, 0)", "os.setsid()"]:
        test_each_request_to_stop_arrives_once_wherever_the_command_is(move, stop)
test_the_command_reads_the_terminal_and_gets_one_ctrl_c()
test_ctrl_c_stops_a_command_that_runs_under_timeout()
test_a_stalled_reader_of_errors_does_not_block_a_signal()
test_a_stalled_reader_does_not_block_a_signal_after_a_success()
test_the_command_dies_with_the_wrapper()
