#!/usr/bin/env python3
"""Checks that a command isn't run again if its arguments name a pipe that it may have read."""
import fcntl
import os
import random
import socket

from helpers import PROGRAM, cases, command, run_tests, shell, write_file

write_file("policy", "class busy\n exit 75\n retries 1\n delay 10ms\n")

# Counts the bytes of its argument, and only fails the first time.
write_file("deploy", 'wc -c < "${1#--file=}"\n[ -e tried ] && exit 0\ntouch tried\nexit 75\n')

BUSY = "retry: attempt 1 exited with 75, which is class busy: "
RETRIED = [BUSY + "retry 1 of 1 in 10ms", "292", "retry: attempt 2 succeeded"]


def refusal(path):
    return f"{BUSY}stopping, because {path} is a pipe that can't be read again"


def afresh(line):
    """Runs a line of shell before which nothing has been tried, with its errors in its output."""
    return shell(f"exec 2>&1; rm -f tried; {line}")


def test_a_retry_does_not_succeed_on_a_pipe_that_is_used_up():
    result = afresh("retry -p policy sh deploy <(seq 100)")
    assert result == (75, ["292", refusal("/dev/fd/63")]), result
    result = afresh("seq 100 | retry -p policy sh deploy --file=/proc/self/fd/3 3<&0 < /dev/null")
    assert result == (75, ["292", refusal("/proc/self/fd/3")]), result


def test_a_first_attempt_may_succeed_or_stop_for_another_reason():
    assert afresh("touch tried; retry -p policy sh deploy <(seq 100)") == (0, ["292"])
    unmatched = "retry: attempt 1 exited with 2, which matches no class: stopping"
    assert afresh("retry -p policy sh -c 'exit 2' sh <(seq 100)") == (2, [unmatched])


def test_a_file_an_output_pipe_and_a_piped_policy_allow_a_retry():
    line = "seq 100 > numbers; retry -p <(cat policy) sh deploy /dev/fd/3 >(cat) 3< numbers"
    assert afresh(line) == (0, ["292", *RETRIED])


def open_one_of_each_kind():
    """Returns each descriptor, and whether it's a pipe that's open for reading."""
    os.mkfifo("fifo")
    read_end, write_end = os.pipe()
    kinds = [
        (read_end, True),
        (os.open("fifo", os.O_RDONLY | os.O_NONBLOCK), True),
        (os.open("fifo", os.O_RDWR), True),
        (write_end, False),
        (os.open("fifo", os.O_WRONLY), False),
        (os.open("fifo", os.O_PATH), False),
        (os.open("policy", os.O_RDONLY), False),
        (os.memfd_create("deleted"), False),
        (os.open(".", os.O_RDONLY), False),
        (os.open(os.devnull, os.O_RDONLY), False),
        (socket.socket(socket.AF_UNIX).detach(), False),
    ]

    # They're kept clear of the numbers that retry gets them at.
    return [(fcntl.fcntl(fd, fcntl.F_DUPFD_CLOEXEC, 700), is_spent) for fd, is_spent in kinds]


KINDS = open_one_of_each_kind()


@cases(range(400))
def test_it_stops_exactly_if_an_argument_names_an_inherited_pipe_that_it_can_read(seed):
    draw = random.Random(seed)

    # Some begin like others, and retry has descriptors of its own at the low ones that are free.
    numbers = [3, 4, 5, 6, 9, 10, 12, 30, 63, 630]
    inherited = {number: draw.choice(KINDS) for number in draw.sample(numbers, draw.randrange(9))}
    inherited[0] = KINDS[0]  # A piped standard input is played again.

    arguments, spent = [], []
    for _ in range(draw.randrange(4)):
        argument = draw.choice(["", "--file=", "@", "file://", "é\udcff", "/dev/fd/", "/dev/fd/x "])
        for _ in range(draw.randrange(4)):
            number = draw.choice([0, 1, 2, 10**30, *numbers])
            path = draw.choice(["/dev/fd/", "/proc/self/fd/"]) + str(number)
            argument += path + draw.choice(["", ",", " ", ".json", "'", "\n"])
            if number > 2 and number in inherited and inherited[number][1]:
                spent.append(path)
        arguments.append(argument)

    words = command("sh", "-c", "echo ran; exit 75", *arguments)
    reader, writer = os.pipe()
    actions = [(os.POSIX_SPAWN_DUP2, writer, number) for number in [1, 2]]
    actions += [(os.POSIX_SPAWN_CLOSE, number) for number in numbers]
    actions += [(os.POSIX_SPAWN_DUP2, fd, number) for number, (fd, _) in inherited.items()]
    pid = os.posix_spawn(PROGRAM, words, os.environ, file_actions=actions)
    os.close(writer)
    with open(reader) as output:
        lines = output.read().splitlines()

    assert os.waitstatus_to_exitcode(os.waitpid(pid, 0)[1]) == 75
    if spent:
        assert lines == ["ran", refusal(spent[0])], (arguments, lines)
    else:
        assert lines[:3] == ["ran", RETRIED[0], "ran"], (arguments, lines)


run_tests(seconds=120)
