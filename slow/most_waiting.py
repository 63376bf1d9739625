#!/usr/bin/env python3
"""Sends folders with the longest names until 10,000 are waiting, and restarts the server then.

It took ten minutes, and made 12 million empty files. Run it in an empty folder:
most_waiting.py SERVER SENDER
"""
import collections
import itertools
import os
import sys
import time

sys.path.insert(0, os.path.join(os.path.dirname(__file__), "..", "test"))
from harness import Programs, read

SERVER, SENDER = sys.argv[1:]
programs = Programs(SERVER, SENDER, 17000)
FILES = 150  # so that a folder fits in one piece
began = time.monotonic()


def phases(server):
    asked = time.monotonic()
    lines = programs.transfers()
    counts = collections.Counter(line.split()[2] for line in lines)
    with open(f"/proc/{server.pid}/status") as status:
        memory = next(line.split()[1] for line in status if line.startswith("VmHWM"))
    print(f"{asked - began:.0f} s: {dict(counts)}, listed in {time.monotonic() - asked:.2f} s, {memory} kB")
    assert counts["checking"] <= 10_000 and asked - began < 3600
    return counts, {line.split()[1].rstrip("/") for line in lines}


os.mkdir("folder")
for number in range(FILES):
    open(f"folder/{number}", "w").close()

with programs.serving(log="log") as server:
    for sent in itertools.count(1):
        name = str(sent).zfill(199)
        os.symlink("folder", name)
        programs.send(name, "--only", "0")
        if sent % 1000 == 0:
            while "dropped packets" not in read("log") and name not in phases(server)[1]:
                time.sleep(2)
            if "dropped packets" in read("log"):
                break

    counts, names = phases(server)
    assert counts["checking"] > 9_500
    server.terminate()
    server.wait()

# That was a shutdown, and this ends with a kill.
with programs.serving(log="log") as server:
    phases(server)

with programs.serving(log="log") as server:
    while phases(server)[0]["checking"]:
        time.sleep(20)
    (checksum,) = os.listdir("data/released")
    assert all(len(os.listdir(f"data/released/{checksum}/{name}")) == FILES for name in names)

    # This can fail if the shutdown came during a sweep, which then logs all that it had yet to remove.
    complaints = [line for line in read("log").splitlines() if "couldn't" in line]
    assert not complaints, "\n".join([f"the log has {len(complaints)} such lines:", *complaints])
