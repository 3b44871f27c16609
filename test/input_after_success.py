#!/usr/bin/env python3
"""Checks that what a successful attempt leaves running gets all of a piped input, or a warning."""
import os
import random
import select
import shutil
import socket
import subprocess
import sys

from helpers import PROGRAM, cases, connect, reset, run_tests, shell, start, write_file

write_file("policy", "class any\n retries 1\n delay 0s\n")

WARNING = b"retry: warning: what the command left running has lost the rest of its input\n"

# Leaves a process that copies the rest of the input, once a line has come from descriptor $3.
LEFTOVER = "(read -r -u $3 _ && exec cat) <&0 2> /dev/null &"

# The first attempt reads and drops $1 bytes, and fails. The second copies $2 bytes itself.
SCRIPT = f"""
if mkdir first 2> /dev/null; then head -c $1 > /dev/null; exit 1; fi
rmdir first
head -c $2
{LEFTOVER}
"""


def start_gated(source, dropped=0, copied=0, script=SCRIPT, program=PROGRAM):
    """Returns retry's process, and a file whose first line lets the leftover go on."""
    gate, opener = os.pipe()
    arguments = ["bash", "-c", script, "-", str(dropped), str(copied), str(gate)]
    wrapper = start(*arguments, program=program, stdin=source, pass_fds=[gate])
    os.close(gate)
    os.close(source)
    return wrapper, open(opener, "wb", buffering=0)


def socket_pair():
    return [end.detach() for end in socket.socketpair()]


def test_a_leftover_in_a_pipeline_gets_all_of_the_input():
    line = "seq 200000 | retry -p policy sh -c 'exec 3<&0; wc -l <&3 &' 2> /dev/null | cat"
    assert shell(line) == (0, ["200000"])


def test_that_includes_what_an_earlier_attempt_has_read():
    script = """
        if [ ! -e earlier ]; then cat > earlier; exit 1; fi
        exec 3<&0
        (sleep 2; cmp -s - earlier && echo whole || echo cut) <&3 &
    """
    write_file("deploy", script)
    assert shell("seq 200000 | retry -p policy sh deploy 2> /dev/null | cat") == (0, ["whole"])


def test_a_server_that_never_reads_an_endless_input_is_not_waited_for():
    write_file("serve", "exec 3<&0; sleep 20 <&3 & echo $! > server")
    line = "retry -p policy --grace 30s sh serve < <(yes) &> /dev/null && kill $(cat server)"
    assert shell(line) == (0, [])


# Writes the file $1 in pieces of $2 bytes, but holds back all from byte $3 until its input ends.
PRODUCER = """
import sys
data, piece, pause = open(sys.argv[1], "rb").read(), int(sys.argv[2]), int(sys.argv[3])
for is_late, part in enumerate([data[:pause], data[pause:]]):
    if is_late and part:
        sys.stdin.read()
    for at in range(0, len(part), piece):
        sys.stdout.buffer.write(part[at : at + piece])
        sys.stdout.buffer.flush()
"""


@cases(range(100))
def test_the_rest_arrives_once_and_in_order(seed):
    draw = random.Random(seed)
    data = draw.randbytes(draw.choice([0, 10, 65536, 65537, 300_001, 3_000_001, 3_000_001]))
    early = draw.choice([len(data), len(data), draw.randint(0, len(data))])
    dropped = draw.choice([0, draw.randint(0, early), early + (early == len(data))])
    copied = draw.choice([0, draw.randint(0, min(early, 50_000))])
    with open("data", "wb") as file:
        file.write(data)

    source, sink = draw.choice([os.pipe, socket_pair])()
    piece = draw.choice([1000, 5000, 1 << 20])
    producer = subprocess.Popen(
        [sys.executable, "-c", PRODUCER, "data", str(piece), str(early)],
        stdin=subprocess.PIPE,
        stdout=sink,
    )
    os.close(sink)
    wrapper, gate = start_gated(source, dropped, copied)
    assert wrapper.wait() == 0, seed

    producer.stdin.close()
    gate.write(b"\n")
    output, errors = wrapper.communicate()
    assert output == data and b"warning" not in errors, (seed, len(output), len(data), errors)
    assert producer.wait() == 0, seed


def has_reader(sink, milliseconds):
    """Waits that long for the pipe's last reader to go."""
    poll = select.poll()
    poll.register(sink, 0)
    return not poll.poll(milliseconds)


@cases(["true", "sleep 2 < /dev/null &> /dev/null &"])
def test_nothing_stays_if_nothing_holds_the_input(script):
    source, sink = os.pipe()
    wrapper, _gate = start_gated(source, script=script)
    assert wrapper.wait() == 0 and not has_reader(sink, 0), script


@cases([0, 1_000_000])
def test_nothing_stays_once_the_input_is_let_go(size):
    source, sink = os.pipe()
    wrapper, gate = start_gated(source, dropped=size)
    os.write(sink, bytes(size))
    assert wrapper.wait() == 0 and has_reader(sink, 200), size
    gate.close()
    assert not has_reader(sink, 20_000), size
    assert b"warning" not in wrapper.stderr.read(), size


def test_a_reader_of_the_output_is_not_kept_waiting():
    source, _sink = os.pipe()
    wrapper, _gate = start_gated(source, script="(read -r -u $3 _) <&0 &> /dev/null &")
    assert wrapper.communicate(timeout=20) == (b"", b"")


def test_the_rest_arrives_after_a_request_to_stop():
    source, sink = os.pipe()
    wrapper, gate = start_gated(source, script=f"trap '' TERM; kill $PPID; sleep 0.2; {LEFTOVER}")
    assert wrapper.wait() == 0
    os.write(sink, b"late")
    os.close(sink)
    gate.write(b"\n")
    assert wrapper.communicate() == (b"late", b"")


def test_input_that_breaks_off_later_gets_a_warning():
    sender, receiver = connect()
    wrapper, gate = start_gated(receiver.detach())
    assert wrapper.wait() == 0
    gate.write(b"\n")
    sender.send(b"half\n")
    assert wrapper.stdout.readline() == b"half\n"
    reset(sender)
    assert wrapper.communicate()[1].endswith(WARNING)


NO_DESCRIPTORS = "import resource as r; r.prlimit($PPID, r.RLIMIT_NOFILE, (3, 3))"


# The command leaves retry with no descriptors, or with no program to start.
@cases([f'"{sys.executable}" -c "{NO_DESCRIPTORS}"', "chmod a-x retry"])
def test_input_that_cannot_be_handed_on_gets_a_warning(sabotage):
    source, _sink = os.pipe()
    program = shutil.copy(PROGRAM, "./retry")
    wrapper, gate = start_gated(source, script=f"{LEFTOVER} {sabotage}", program=program)
    assert wrapper.wait() == 0, sabotage
    gate.write(b"\n")
    output, errors = wrapper.communicate()

    # Stet's runtime may first add a line of its own about a limit.
    assert output == b"" and errors.endswith(WARNING), (sabotage, errors)


run_tests(seconds=120)
