#!/usr/bin/env python3
"""Sends 500 folders in a row through the built programs, faster than they can be released.

The test runner sets PROGRAM, BIN and PORT.
"""
import glob
import hashlib
import os

from harness import NUMBERS, Programs, read, write

programs = Programs.from_test_runner()
FOLDERS = [f"pkg{p}" for p in range(1, 501)]


def serving(data):
    return programs.serving("--data", data, log=data + ".log")


def listed(phase):
    """Returns the id of each transfer in that phase, by its name."""
    rows = [line.split() for line in programs.transfers()]
    return {row[1].rstrip("/"): row[0] for row in rows if row[2] == phase}


def files_of(folder):
    return {f"f{n}": f"{folder[3:]} {n}\n" for n in range(1, 21)}


def place(data, folder):
    form = "".join(f"f {len(text)} {name}\n{text}" for name, text in sorted(files_of(folder).items()))
    return f"{data}/released/{hashlib.sha256(form.encode()).hexdigest()}/{folder}"


def has_dropped(data):
    return "dropped packets" in read(data + ".log")


def check_released(data, folders):
    programs.wait_until(lambda: has_dropped(data) or listed("released").keys() >= set(folders))
    assert not has_dropped(data)
    for folder in folders:
        top = place(data, folder)
        assert {name: read(f"{top}/{name}") for name in os.listdir(top)} == files_of(folder)


def check_full_until_forgotten(data, id_to_forget):
    programs.send("numbers.txt")
    programs.wait_until(lambda: has_dropped(data))
    assert programs.ask("missing 89507a20b27d04fb") == ["error no-such-transfer"]
    programs.wait_until(lambda: programs.ask("forget " + id_to_forget) == ["ok"])
    programs.send("numbers.txt")
    programs.wait_until(lambda: "numbers.txt" in listed("released"))
    assert [read(path) for path in glob.glob(f"{data}/released/*/numbers.txt")] == [NUMBERS]


for name in ["numbers.txt", *(f"s{n}" for n in range(1, 101))]:
    write(name, NUMBERS)
for folder in FOLDERS:
    os.mkdir(folder)
    for name, text in files_of(folder).items():
        write(f"{folder}/{name}", text)

with serving("plain"):
    for folder in FOLDERS:
        programs.send(folder)
    check_released("plain", FOLDERS)
    assert programs.ask("list", half_close=True) == programs.ask("list")

# Small files wait too, while two large folders are released.
small = [f"small{n}" for n in range(300)]
for name in small:
    write(name, name)
os.mkdir("one")
for number in range(60_000):
    write(f"one/{number}", "")
os.symlink("one", "two")
with serving("behind"):
    for name in ["one", "two", *small]:
        programs.send(name)
    programs.wait_until(lambda: has_dropped("behind") or len(listed("released")) == 302)
    assert not has_dropped("behind")

# Those that are waiting when the server is killed need nothing sent again.
with serving("killed"):
    for folder in FOLDERS:
        programs.send(folder)
    waiting = listed("checking")
with serving("killed"):
    check_released("killed", waiting)

# One free place among the 100 is enough for them all.
with serving("stalled"):
    for number in range(1, 100):
        programs.send(f"s{number}", "--only", "0")
    for folder in FOLDERS:
        programs.send(folder)
    check_released("stalled", FOLDERS)
    programs.send("s100", "--only", "0")
    programs.wait_until(lambda: len(listed("receiving")) == 100)
    check_full_until_forgotten("stalled", listed("receiving")["s1"])

# A transfer counts toward the 100 again once a try has failed.
with serving("blocked"):
    for folder in FOLDERS[:100]:
        os.makedirs(place("blocked", folder))
        programs.send(folder)
    programs.wait_until(lambda: all(f" {folder}/" in read("blocked.log") for folder in FOLDERS[:100]))
    check_full_until_forgotten("blocked", listed("checking")["pkg1"])
