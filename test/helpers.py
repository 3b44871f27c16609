"""Shared by the Python scripts in this folder, which run the built program in an empty folder.

A script defines functions whose names begin with test_, and ends by calling `run_tests`.
"""
import atexit
import os
import resource
import signal
import socket
import struct
import subprocess
import sys
from concurrent.futures import ThreadPoolExecutor
from subprocess import DEVNULL, PIPE

PROGRAM = os.environ["PROGRAM"]
STOP_SIGNALS = [signal.SIGTERM, signal.SIGINT, signal.SIGHUP, signal.SIGQUIT]

resource.setrlimit(resource.RLIMIT_CORE, (0, 0))  # Some signals would leave core files.
for stop in STOP_SIGNALS:
    signal.signal(stop, signal.SIG_DFL)  # The tests may have been started under nohup.


def cases(values):
    """Has a test run once for each value, which is its argument or a tuple of its arguments."""

    def mark(test):
        test.cases = [value if isinstance(value, tuple) else (value,) for value in values]
        return test

    return mark


def run_tests(seconds, threads=1):
    """Runs each case of each of the script's tests, and fails if they take over `seconds`."""
    atexit.unregister(fail_unfinished)
    signal.alarm(seconds)
    names = vars(sys.modules["__main__"])
    tests = [test for name, test in names.items() if name.startswith("test_")]
    calls = [(test, case) for test in tests for case in getattr(test, "cases", [()])]
    if threads == 1:  # A test that forks mustn't have other threads beside it.
        for call in calls:
            run_case(call)
    else:
        with ThreadPoolExecutor(threads) as pool:
            list(pool.map(run_case, calls))


def run_case(call):
    test, case = call
    try:
        test(*case)
    except Exception:
        print(f"failed: {test.__name__}{case}", file=sys.stderr)
        raise


def skip_tests(reason):
    atexit.unregister(fail_unfinished)
    write_file(os.environ["SKIP_FILE"], reason)
    sys.exit(0)


@atexit.register
def fail_unfinished():
    print("this script never called run_tests", file=sys.stderr, flush=True)
    os._exit(1)


def write_file(path, text):
    with open(path, "w") as file:
        file.write(text)


def command(*arguments, policy="policy", program=PROGRAM):
    return [program, "run", "-p", policy, *arguments]


def start(*arguments, policy="policy", program=PROGRAM, **options):
    """Starts `retry run`. Unless `options` say otherwise, it has no input and writes to pipes."""
    options = {"stdin": DEVNULL, "stdout": PIPE, "stderr": PIPE, **options}
    return subprocess.Popen(command(*arguments, policy=policy, program=program), **options)


def run(*arguments, **options):
    """Runs `retry run` as `start` does, and returns its exit code, its output and its errors."""
    wrapper = start(*arguments, **options)
    output, errors = wrapper.communicate()
    return wrapper.returncode, output, errors


def shell(script):
    """Runs a script in which `retry` is `retry run`, and returns its exit code and its lines."""
    script = f'retry() {{ "$PROGRAM" run "$@"; }}; {script}'
    result = subprocess.run(["bash", "-c", script], stdin=DEVNULL, stdout=PIPE)
    return result.returncode, result.stdout.decode().splitlines()


def connect():
    """Returns the sending and the receiving end of a TCP connection."""
    with socket.create_server(("127.0.0.1", 0)) as listener:
        sender = socket.create_connection(listener.getsockname())
        return sender, listener.accept()[0]


def reset(sender):
    """Breaks a connection off, so that reading its other end fails."""
    sender.setsockopt(socket.SOL_SOCKET, socket.SO_LINGER, struct.pack("ii", 1, 0))
    sender.close()


def numbers(count):
    """Returns what `seq` prints."""
    return b"".join(b"%d\n" % number for number in range(1, count + 1))
