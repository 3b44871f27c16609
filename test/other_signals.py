#!/usr/bin/env python3
"""Sends the built program each signal that's no request to stop, from its start to its end."""
import os
import signal
import sys
import time

from helpers import cases, run_tests, start, write_file

NAMES = ["USR1", "USR2", "ALRM", "VTALRM", "PROF", "XCPU", "IO", "PWR"]
SIGNALS = [signal.Signals["SIG" + name].value for name in NAMES]
SIGNALS += range(signal.SIGRTMIN, signal.SIGRTMAX + 1)

write_file("policy", "class any\n retries 1\n delay 0s\n")

DEAF = f"import signal, sys; signal.pthread_sigmask(signal.SIG_BLOCK, {SIGNALS})\n"


def start_deaf(code, **options):
    """Runs Python code that has the signals blocked, in a session of its own."""
    return start(sys.executable, "-uc", DEAF + code, start_new_session=True, **options)


def send_all(pid):
    for number in SIGNALS:
        os.kill(pid, number)
        time.sleep(0.0001)  # Real-time signals pile up in the kernel if nothing can keep pace.


def has_as_input(pid, pipe):
    try:
        return os.readlink(f"/proc/{pid}/fd/0") == os.readlink(f"/proc/self/fd/{pipe}")
    except OSError:
        return False


@cases([os.kill, os.killpg])
def test_each_one_reaches_the_command(send):
    wrapper = start_deaf(f"""for number in {SIGNALS}:
        print("ready")
        print(signal.sigwait([number]), file=sys.stderr)""")
    for number in SIGNALS:
        assert wrapper.stdout.readline() == b"ready\n"
        send(wrapper.pid, number)
        assert wrapper.stderr.readline() == b"%d\n" % number, number
    assert wrapper.wait() == 0


def test_they_do_nothing_before_the_first_attempt():
    os.mkfifo("slow")
    wrapper = start_deaf("import time; time.sleep(0.3); print(signal.sigpending())", policy="slow")
    with open("slow", "w") as slow:
        send_all(wrapper.pid)
        slow.write("class any\n permanent\n")
    assert wrapper.communicate() == (b"set()\n", b"") and wrapper.returncode == 0


def test_they_lose_nothing_while_a_reader_stalls():
    wrapper = start_deaf("sys.stderr.write('x' * 100000); print('done')")
    assert wrapper.stdout.readline() == b"done\n"
    for _ in range(20):
        send_all(wrapper.pid)
        time.sleep(0.05)
    assert wrapper.communicate()[1] == b"x" * 100000 and wrapper.returncode == 0


@cases(range(20))
def test_a_stream_of_them_changes_nothing_up_to_the_very_end(_round):
    wrapper = start_deaf("print('done')")
    assert wrapper.stdout.readline() == b"done\n"
    while wrapper.poll() is None:
        send_all(wrapper.pid)
    assert wrapper.returncode == 0


def test_the_process_that_stays_behind_loses_nothing():
    reader, writer = os.pipe()
    wrapper = start_deaf("import subprocess; subprocess.Popen('cat')", stdin=reader)
    assert wrapper.wait() == 0
    [feeder] = [pid for pid in os.listdir("/proc") if has_as_input(pid, reader)]
    send_all(int(feeder))
    os.write(writer, b"late")
    os.close(writer)
    assert wrapper.stdout.read() == b"late"


run_tests(seconds=120)
