#!/usr/bin/env python3
"""Checks that what a successful attempt leaves running gets all of a piped input, or a warning."""
import os
import random
import select
import shutil
import signal
import socket
import struct
import subprocess
import sys

PROGRAM = os.environ["PROGRAM"]
signal.alarm(120)

with open("policy", "w") as policy:
    policy.write("class any\n retries 1\n delay 0s\n")

WARNING = b"retry: warning: what the command left running has lost the rest of its input\n"

# Leaves a process that copies the rest of the input, once a line has come from descriptor $3.
LEFTOVER = "(read -r -u $3 _ && exec cat) <&0 2> /dev/null &"

# The first attempt reads and drops $1 bytes, and fails. The second copies $2 bytes itself.
SCRIPT = f"""
if mkdir first 2> /dev/null; then head -c $1 > /dev/null; exit 1; fi
rmdir first
head -c $2
{LEFTOVER}
"""


def start(source, dropped=0, copied=0, script=SCRIPT, program=PROGRAM):
    """Returns retry's process, and a file whose first line lets the leftover go on."""
    gate, opener = os.pipe()
    arguments = ["bash", "-c", script, "-", str(dropped), str(copied), str(gate)]
    wrapper = subprocess.Popen(
        [program, "run", "-p", "policy", *arguments],
        stdin=source,
        stdout=subprocess.PIPE,
        stderr=subprocess.PIPE,
        pass_fds=[gate],
    )
    os.close(gate)
    os.close(source)
    return wrapper, open(opener, "wb", buffering=0)


def socket_pair():
    return [end.detach() for end in socket.socketpair()]


# Writes the file $1 in pieces of $2 bytes, but holds back all from byte $3 until its input ends.
PRODUCER = """
import sys
data, piece, pause = open(sys.argv[1], "rb").read(), int(sys.argv[2]), int(sys.argv[3])
for is_late, part in enumerate([data[:pause], data[pause:]]):
    if is_late and part:
        sys.stdin.read()
    for at in range(0, len(part), piece):
        sys.stdout.buffer.write(part[at : at + piece])
        sys.stdout.buffer.flush()
"""


def test_the_rest_arrives_once_and_in_order(seed):
    draw = random.Random(seed)
    data = draw.randbytes(draw.choice([0, 10, 65536, 65537, 300_001, 3_000_001, 3_000_001]))
    early = draw.choice([len(data), len(data), draw.randint(0, len(data))])
    dropped = draw.choice([0, draw.randint(0, early), early + (early == len(data))])
    copied = draw.choice([0, draw.randint(0, min(early, 50_000))])
    with open("data", "wb") as file:
        file.write(data)

    source, sink = draw.choice([os.pipe, socket_pair])()
    piece = draw.choice([1000, 5000, 1 << 20])
    producer = subprocess.Popen(
        [sys.executable, "-c", PRODUCER, "data", str(piece), str(early)],
        stdin=subprocess.PIPE,
        stdout=sink,
    )
    os.close(sink)
    wrapper, gate = start(source, dropped, copied)
    assert wrapper.wait() == 0, seed

    producer.stdin.close()
    gate.write(b"\n")
    output, errors = wrapper.communicate()
    assert output == data and b"warning" not in errors, (seed, len(output), len(data), errors)
    assert producer.wait() == 0, seed


def has_reader(sink, milliseconds):
    """Waits that long for the pipe's last reader to go."""
    poll = select.poll()
    poll.register(sink, 0)
    return not poll.poll(milliseconds)


def test_nothing_stays_if_nothing_holds_the_input(script):
    source, sink = os.pipe()
    wrapper, _gate = start(source, script=script)
    assert wrapper.wait() == 0 and not has_reader(sink, 0), script


def test_nothing_stays_once_the_input_is_let_go(size):
    source, sink = os.pipe()
    wrapper, gate = start(source, dropped=size)
    os.write(sink, bytes(size))
    assert wrapper.wait() == 0 and has_reader(sink, 200), size
    gate.close()
    assert not has_reader(sink, 20_000), size
    assert b"warning" not in wrapper.stderr.read(), size


def test_a_reader_of_the_output_is_not_kept_waiting():
    source, _sink = os.pipe()
    wrapper, _gate = start(source, script="(read -r -u $3 _) <&0 &> /dev/null &")
    assert wrapper.communicate(timeout=20) == (b"", b"")


def test_the_rest_arrives_after_a_request_to_stop():
    source, sink = os.pipe()
    wrapper, gate = start(source, script=f"trap '' TERM; kill $PPID; sleep 0.2; {LEFTOVER}")
    assert wrapper.wait() == 0
    os.write(sink, b"late")
    os.close(sink)
    gate.write(b"\n")
    assert wrapper.communicate() == (b"late", b"")


def test_input_that_breaks_off_later_gets_a_warning():
    listener = socket.create_server(("127.0.0.1", 0))
    sender = socket.create_connection(listener.getsockname())
    wrapper, gate = start(listener.accept()[0].detach())
    assert wrapper.wait() == 0
    gate.write(b"\n")
    sender.send(b"half\n")
    assert wrapper.stdout.readline() == b"half\n"
    sender.setsockopt(socket.SOL_SOCKET, socket.SO_LINGER, struct.pack("ii", 1, 0))
    sender.close()  # This resets the connection.
    assert wrapper.communicate()[1].endswith(WARNING)


def test_input_that_cannot_be_handed_on_gets_a_warning(sabotage):
    source, _sink = os.pipe()
    program = shutil.copy(PROGRAM, "./retry")
    wrapper, gate = start(source, script=f"{LEFTOVER} {sabotage}", program=program)
    assert wrapper.wait() == 0, sabotage
    gate.write(b"\n")
    output, errors = wrapper.communicate()

    # Stet's runtime may first add a line of its own about a limit.
    assert output == b"" and errors.endswith(WARNING), (sabotage, errors)


for seed in range(100):
    test_the_rest_arrives_once_and_in_order(seed)
for script in ["true", "sleep 2 < /dev/null &> /dev/null &"]:
    test_nothing_stays_if_nothing_holds_the_input(script)
for size in [0, 1_000_000]:
    test_nothing_stays_once_the_input_is_let_go(size)
test_a_reader_of_the_output_is_not_kept_waiting()
test_the_rest_arrives_after_a_request_to_stop()
test_input_that_breaks_off_later_gets_a_warning()

# The command leaves retry with no descriptors, or with no program to start.
NO_DESCRIPTORS = "import resource as r; r.prlimit($PPID, r.RLIMIT_NOFILE, (3, 3))"
for sabotage in [f'"{sys.executable}" -c "{NO_DESCRIPTORS}"', "chmod a-x retry"]:
    test_input_that_cannot_be_handed_on_gets_a_warning(sabotage)
