#!/usr/bin/env python3
"""Sends 500 folders in a row through the built programs, faster than they can be released.

The test runner sets PROGRAM, BIN and PORT.
"""
import contextlib
import glob
import hashlib
import os
import socket
import subprocess
import time

INSIDE = ("127.0.0.1", int(os.environ["PORT"]))
OUTSIDE = "127.0.0.1:%d" % (INSIDE[1] + 1)
TOKEN = "0123456789abcdef"
NUMBERS = "".join(f"{n}\n" for n in range(1, 5001))
FOLDERS = [f"pkg{p}" for p in range(1, 501)]


@contextlib.contextmanager
def serving(data):
    command = [os.environ["PROGRAM"], "--outside", OUTSIDE, "--inside", "%s:%d" % INSIDE]
    env = {**os.environ, "TOKENS": "ann:" + TOKEN}
    with open(data + ".log", "a") as log:
        server = subprocess.Popen([*command, "--data", data], env=env, stdout=subprocess.PIPE, stderr=log)
    try:
        assert server.stdout.readline().startswith(b"listening")
        yield
    finally:
        server.kill()
        server.wait()


def ask(command):
    with socket.create_connection(INSIDE, timeout=120) as connection:
        connection.sendall(f"auth {TOKEN}\n{command}\n".encode())
        connection.shutdown(socket.SHUT_WR)
        return connection.makefile().read().splitlines()[1:]


def listed(phase):
    """Returns the id of each transfer in that phase, by its name."""
    rows = [line.split() for line in ask("list")[:-1]]
    return {row[1].rstrip("/"): row[0] for row in rows if row[2] == phase}


def wait_until(condition):
    deadline = time.monotonic() + 120
    while not condition():
        assert time.monotonic() < deadline
        time.sleep(0.1)


def send(name, *options):
    command = [os.environ["BIN"] + "/send", name, "--to", OUTSIDE, *options]
    subprocess.run(command, check=True, stdout=subprocess.DEVNULL)


def read(path):
    with open(path) as file:
        return file.read()


def write(path, contents):
    with open(path, "w") as file:
        file.write(contents)


def files_of(folder):
    return {f"f{n}": f"{folder[3:]} {n}\n" for n in range(1, 21)}


def place(data, folder):
    form = "".join(f"f {len(text)} {name}\n{text}" for name, text in sorted(files_of(folder).items()))
    return f"{data}/released/{hashlib.sha256(form.encode()).hexdigest()}/{folder}"


def has_dropped(data):
    return "dropped packets" in read(data + ".log")


def check_released(data, folders):
    wait_until(lambda: has_dropped(data) or listed("released").keys() >= set(folders))
    assert not has_dropped(data)
    for folder in folders:
        top = place(data, folder)
        assert {name: read(f"{top}/{name}") for name in os.listdir(top)} == files_of(folder)


def check_full_until_forgotten(data, id_to_forget):
    send("numbers.txt")
    wait_until(lambda: has_dropped(data))
    assert ask("missing 89507a20b27d04fb") == ["error no-such-transfer"]
    wait_until(lambda: ask("forget " + id_to_forget) == ["ok"])
    send("numbers.txt")
    wait_until(lambda: "numbers.txt" in listed("released"))
    assert [read(path) for path in glob.glob(f"{data}/released/*/numbers.txt")] == [NUMBERS]


for name in ["numbers.txt", *(f"s{n}" for n in range(1, 101))]:
    write(name, NUMBERS)
for folder in FOLDERS:
    os.mkdir(folder)
    for name, text in files_of(folder).items():
        write(f"{folder}/{name}", text)

with serving("plain"):
    for folder in FOLDERS:
        send(folder)
    check_released("plain", FOLDERS)

# Small files wait too, while two large folders are released.
small = [f"small{n}" for n in range(300)]
for name in small:
    write(name, name)
os.mkdir("one")
for number in range(60_000):
    write(f"one/{number}", "")
os.symlink("one", "two")
with serving("behind"):
    for name in ["one", "two", *small]:
        send(name)
    wait_until(lambda: has_dropped("behind") or len(listed("released")) == 302)
    assert not has_dropped("behind")

# Those that are waiting when the server is killed need nothing sent again.
with serving("killed"):
    for folder in FOLDERS:
        send(folder)
    waiting = listed("checking")
with serving("killed"):
    check_released("killed", waiting)

# One free place among the 100 is enough for them all.
with serving("stalled"):
    for number in range(1, 100):
        send(f"s{number}", "--only", "0")
    for folder in FOLDERS:
        send(folder)
    check_released("stalled", FOLDERS)
    send("s100", "--only", "0")
    wait_until(lambda: len(listed("receiving")) == 100)
    check_full_until_forgotten("stalled", listed("receiving")["s1"])

# A transfer counts toward the 100 again once a try has failed.
with serving("blocked"):
    for folder in FOLDERS[:100]:
        os.makedirs(place("blocked", folder))
        send(folder)
    wait_until(lambda: all(f" {folder}/" in read("blocked.log") for folder in FOLDERS[:100]))
    check_full_until_forgotten("blocked", listed("checking")["pkg1"])
