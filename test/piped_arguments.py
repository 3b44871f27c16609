#!/usr/bin/env python3
"""Checks that a command isn't run again if its arguments name a pipe that it may have read."""
import os
import signal
import subprocess

PROGRAM = os.environ["PROGRAM"]
signal.alarm(120)

with open("policy", "w") as policy:
    policy.write("class busy\n exit 75\n retries 1\n delay 10ms\n")

# Counts the bytes of its argument, and only fails the first time.
with open("deploy", "w") as deploy:
    deploy.write('wc -c < "${1#--file=}"\n[ -e tried ] && exit 0\ntouch tried\nexit 75\n')

BUSY = "retry: attempt 1 exited with 75, which is class busy: "
RETRIED = [BUSY + "retry 1 of 1 in 10ms", "292", "retry: attempt 2 succeeded"]


def refusal(path):
    return f"{BUSY}stopping, because {path} is a pipe that can't be read again"


def shell(line):
    script = f'retry() {{ "$PROGRAM" run "$@" 2>&1; }}; rm -f tried; {line}'
    run = subprocess.run(["bash", "-c", script], stdin=subprocess.DEVNULL, stdout=subprocess.PIPE)
    return run.returncode, run.stdout.decode().splitlines()


def test_a_retry_does_not_succeed_on_a_pipe_that_is_used_up():
    result = shell("retry -p policy sh deploy <(seq 100)")
    assert result == (75, ["292", refusal("/dev/fd/63")]), result
    result = shell("seq 100 | retry -p policy sh deploy --file=/proc/self/fd/3 3<&0 < /dev/null")
    assert result == (75, ["292", refusal("/proc/self/fd/3")]), result


def test_a_first_attempt_may_succeed_or_stop_for_another_reason():
    assert shell("touch tried; retry -p policy sh deploy <(seq 100)") == (0, ["292"])
    unmatched = "retry: attempt 1 exited with 2, which matches no class: stopping"
    assert shell("retry -p policy sh -c 'exit 2' sh <(seq 100)") == (2, [unmatched])


def test_a_file_an_output_pipe_and_a_piped_policy_allow_a_retry():
    line = "seq 100 > numbers; retry -p <(cat policy) sh deploy /dev/fd/3 >(cat) 3< numbers"
    assert shell(line) == (0, ["292", *RETRIED])


test_a_first_attempt_may_succeed_or_stop_for_another_reason()
test_a_file_an_output_pipe_and_a_piped_policy_allow_a_retry()
test_a_retry_does_not_succeed_on_a_pipe_that_is_used_up()
