#!/usr/bin/env python3
"""Times a retry whose reader holds the failed attempt's output up."""
import itertools
import os
import tempfile
import time

from helpers import cases, numbers, run_tests, start, write_file

# A stall is at least 3 s, so a wait that only began after one would overrun the slack.
WAIT = 4
SLACK = 2.5

DEADLINE = ["--deadline", "6s"]


def stall_for(stall, stream=2, delay="10ms", request="", options=()):
    """The first attempt writes more than a pipe holds, and the reader then stalls.

    Returns the exit code, the explanations, and how long after that attempt the retry came, if it
    did, and the run ended.
    """
    folder = tempfile.mkdtemp(dir=".")
    write_file(f"{folder}/policy", f"class busy\n exit 75\n retries 1\n delay {delay}\n")
    script = f"""[ -e failed ] && exec date +%s.%N > retried
        seq 20000 >&{stream}; now=$(date +%s.%N); echo "{request}" >&2
        echo $now > new; mv new failed; exit 75"""
    wrapper = start(*options, "sh", "-c", script, cwd=folder)
    while (failed := time_in(f"{folder}/failed")) is None:
        time.sleep(0.05)

    time.sleep(max(failed + stall - time.time(), 0))
    outputs = wrapper.communicate()
    ended = time.time() - failed
    assert outputs[stream - 1].startswith(numbers(20000))
    said = [line for line in outputs[1].decode().splitlines() if line.startswith("retry: ")]
    retried = time_in(f"{folder}/retried")
    return wrapper.returncode, said, retried and retried - failed, ended


def time_in(path):
    if os.path.exists(path):
        with open(path) as file:
            return float(file.read())


def test_a_short_stall_does_not_make_the_retry_miss_the_deadline():
    code, said, retried, _ = stall_for(3, request="Retry-After: 4", options=DEADLINE)
    assert said == [
        "retry: attempt 1 exited with 75, which is class busy: "
        "retry 1 of 1 in 4s (as the command asked)",
        "retry: attempt 2 succeeded",
    ], said
    assert code == 0 and retried >= WAIT


def test_a_stall_past_the_deadline_ends_the_run_when_it_ends():
    code, said, retried, ended = stall_for(7, request="Retry-After: 4", options=DEADLINE)
    assert said[1:] == ["retry: stopping, because the deadline passed before attempt 2 could start"]
    assert code == 75 and retried is None and ended < 7 + SLACK, ended


# The delay, the request and the options that make each kind of wait.
WAITS = [
    ("4s", "", []),
    ("1h", "", ["--max-wait", "4s"]),
    ("10ms", "Retry-After: 4", []),
    ("10ms", "Retry-After: $(date -ud '+4 seconds' +%FT%T.%NZ)", []),
]


@cases(itertools.product(WAITS, [1, 2], [0, 3, 6]))
def test_the_retry_comes_when_the_wait_and_the_stall_are_over(wait, stream, stall):
    delay, request, options = wait
    silence = ["--silence", "1m"] if stream == 1 else []
    code, _, retried, _ = stall_for(stall, stream, delay, request, options + silence)
    due = max(WAIT, stall)
    assert code == 0 and due <= retried < due + SLACK, (wait, stream, stall, retried)


run_tests(seconds=120, threads=100)
