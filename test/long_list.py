#!/usr/bin/env python3
"""Checks that no list is too long for the built sender, or slower than sending the whole file.

The test runner sets BIN. The pieces here are one byte each. For 4 GiB, see slow/largest.sh.
"""
import os
import random
import resource
import socket
import subprocess

sink = socket.socket(socket.AF_INET, socket.SOCK_DGRAM)
sink.bind(("127.0.0.1", 0))


def cpu_seconds():
    usage = resource.getrusage(resource.RUSAGE_CHILDREN)
    return usage.ru_utime + usage.ru_stime


def send(pieces, words=None):
    """Returns how the sender ended, and its CPU time, which a busy machine hardly changes."""
    with open("file", "wb") as file:
        file.truncate(pieces)
    command = [os.environ["BIN"] + "/send", "file", "--to", "%s:%d" % sink.getsockname()]
    command += ["--piece-size", "1", "--rows", "32", "--columns", "32", "--rate", "100000"]
    if words is not None:
        with open("list", "w") as file:
            file.writelines(f"{word}\n" for word in words)
        command += ["--only-from", "list"]
    before = cpu_seconds()
    ended = subprocess.run(command, capture_output=True, text=True, timeout=300)
    return ended, cpu_seconds() - before


PIECES = 2_000_000
whole, whole_time = send(PIECES)
assert whole.returncode == 0, whole

scattered = random.Random(1).sample(range(PIECES), 500_000)
overlapping = [f"{first}-499999" for first in range(500_000)]
for words in sorted(scattered), scattered, overlapping:
    resent, time = send(PIECES, words)
    assert resent.stdout.endswith(" 500000 packets\n"), resent
    assert time <= whole_time, (time, whole_time)

# The longest that `missing` can give has two of every three pieces, of the most that a file has.
# It's read to its end, where this one has a bad word.
MOST = 16_384 * 32 * 32
refused, _ = send(MOST, [*(f"{first}-{first + 1}" for first in range(0, MOST - 1, 3)), MOST])
assert refused.returncode == 1 and f"from 0 to {MOST - 1}" in refused.stderr, refused
