#!/usr/bin/env python3
"""Sends folders with the longest names until 10,000 are waiting, and restarts the server then.

It took ten minutes, and made 12 million empty files. Run it in an empty folder:
most_waiting.py SERVER SENDER
"""
import collections
import itertools
import os
import signal
import socket
import subprocess
import sys
import time

SERVER, SENDER = sys.argv[1:]
OUTSIDE, INSIDE, TOKEN = "127.0.0.1:17000", ("127.0.0.1", 17001), "0123456789abcdef"
FILES = 150  # so that a folder fits in one piece
began = time.monotonic()


def start():
    command = [SERVER, "--outside", OUTSIDE, "--inside", "%s:%d" % INSIDE]
    env = {**os.environ, "TOKENS": "ann:" + TOKEN}
    with open("log", "a") as log:
        server = subprocess.Popen(command, env=env, stdout=subprocess.PIPE, stderr=log)
    assert server.stdout.readline().startswith(b"listening")
    return server


def phases():
    asked = time.monotonic()
    with socket.create_connection(INSIDE, timeout=60) as connection:
        connection.sendall(f"auth {TOKEN}\nlist\n".encode())
        connection.shutdown(socket.SHUT_WR)
        lines = connection.makefile().read().splitlines()[1:]
    assert lines[-1] == f"ok {len(lines) - 1}"
    counts = collections.Counter(line.split()[2] for line in lines[:-1])
    with open(f"/proc/{server.pid}/status") as status:
        memory = next(line.split()[1] for line in status if line.startswith("VmHWM"))
    print(f"{asked - began:.0f} s: {dict(counts)}, listed in {time.monotonic() - asked:.2f} s, {memory} kB")
    assert counts["checking"] <= 10_000 and asked - began < 3600
    return counts, {line.split()[1].rstrip("/") for line in lines[:-1]}


def logged():
    with open("log") as log:
        return log.read()


os.mkdir("folder")
for number in range(FILES):
    open(f"folder/{number}", "w").close()

server = start()
try:
    for sent in itertools.count(1):
        name = str(sent).zfill(199)
        os.symlink("folder", name)
        subprocess.run([SENDER, name, "--to", OUTSIDE, "--only", "0"], check=True, stdout=subprocess.DEVNULL)
        if sent % 1000 == 0:
            while "dropped packets" not in logged() and name not in phases()[1]:
                time.sleep(2)
            if "dropped packets" in logged():
                break

    counts, names = phases()
    assert counts["checking"] > 9_500
    for way in [signal.SIGTERM, signal.SIGKILL]:
        server.send_signal(way)
        server.wait()
        server = start()
        phases()

    while phases()[0]["checking"]:
        time.sleep(20)
    (checksum,) = os.listdir("data/released")
    assert all(len(os.listdir(f"data/released/{checksum}/{name}")) == FILES for name in names)
    assert "couldn't" not in logged()
finally:
    server.kill()
