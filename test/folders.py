#!/usr/bin/env python3
"""Sends folders through the built programs: the most entries, the deepest and the oddest names.

The test runner sets PROGRAM, BIN and PORT. For the most bytes, see slow/largest_folder.sh.
"""
import hashlib
import os
import stat
import time

from harness import Programs, shut_down, write

programs = Programs.from_test_runner()
SLOWLY = ["--rate", "20"]


def phase(name):
    return next((line.split()[2] for line in programs.transfers() if line.split()[1] == name + "/"), None)


def deliver(name):
    """A busy machine may drop some packets, so this resends until they've all come."""
    printed = programs.send(name, *SLOWLY)
    transfer_id = printed.split()[0]
    for _ in range(20):
        time.sleep(0.2)
        if phase(name) in ("checking", "released"):
            return printed
        lines = phase(name) and programs.missing(transfer_id)
        programs.send(name, *SLOWLY, "--id", transfer_id, *(["--only", " ".join(lines)] if lines else []))
    raise AssertionError(programs.transfers())


def packed(top, modes=None):
    """Returns the folder's packed form, as README.md describes it."""
    entries, unlisted = [], [b""]
    while unlisted:
        folder = unlisted.pop()
        for name in os.listdir(top.encode() + b"/" + folder):
            path = top.encode() + b"/" + folder + name
            mode = os.lstat(path).st_mode
            if stat.S_ISDIR(mode):
                unlisted.append(folder + name + b"/")
                kind, contents = b"d", b""
            else:
                with open(path, "rb") as file:
                    kind, contents = b"x" if mode & 0o100 else b"f", file.read()
            assert modes is None or mode == modes[kind], path
            entries.append((folder + name, kind, contents))
    return b"".join(b"%s %d %s\n%s" % (k, len(c), path, c) for path, k, c in sorted(entries))


def is_released(name, form, runnable=0o700, plain=0o600):
    """Says whether the folder is there. If it is, it has to be whole, and have those modes."""
    place = f"data/released/{hashlib.sha256(form).hexdigest()}/{name}"
    if not os.path.lexists(place):
        return False
    assert os.lstat(place).st_mode == stat.S_IFDIR | runnable
    modes = {b"d": stat.S_IFDIR | runnable, b"x": stat.S_IFREG | runnable, b"f": stat.S_IFREG | plain}
    assert packed(place, modes) == form
    return True


with programs.serving():
    os.mkdir("odd")
    for name in [" ", "-rf", "...", "a\\b", "con", "\u00e9", "e\u0301", "\U0010feff", "n" * 255]:
        write(b"odd/" + name.encode(), name.encode(), 0o4755)
    for name in [".git", ".partial-tree-of-a", *("/".join("a" * n) for n in range(1, 513))]:
        os.mkdir("odd/" + name)
    write("odd/" + "a/" * 511 + "zz", b"the longest path")
    deliver("odd")
    programs.wait_until(lambda: phase("odd") == "released")
    assert is_released("odd", packed("odd"))

    # The server is killed while it unpacks the most entries that a folder can have.
    for folder in range(100):
        os.makedirs(f"many/{folder}")
        for file in range(999):
            write(f"many/{folder}/{file}", f"{folder}/{file}\n".encode())
    form = packed("many")
    assert deliver("many") == "06a2fe708ac22a11 1653 packets\n"
    programs.wait_until(lambda: os.listdir("data/staging") or phase("many") == "released")

is_released("many", form)  # It may be absent, but never there in part.

with programs.serving() as server:
    programs.wait_until(lambda: phase("many") == "released")
    assert is_released("many", form)
    programs.wait_until(lambda: os.listdir("data/staging") == os.listdir("data/spool") == [])

    write("many/one-more", b"")
    refused = programs.try_send("many")
    assert refused.returncode == 1 and "more than 100000 entries" in refused.stderr, refused

    # Its one file isn't too large, but its packed form is.
    os.mkdir("vast")
    write("vast/a", b"")
    os.truncate("vast/a", 4 << 30)
    refused = programs.try_send("vast")
    assert refused.returncode == 1 and "over 4 GiB" in refused.stderr, refused

    # A folder's name is the last part of its path as that's written, and may have one slash after it.
    os.mkdir("kit")
    write("kit/a", "x\n")
    assert programs.try_send("kit//").returncode == 1
    os.chdir("kit")
    assert programs.try_send(".").returncode == 1
    os.chdir("..")
    assert len(programs.transfers()) == 2
    assert programs.send("./kit/") == "ea7053fefa2d70b3 3 packets\n"
    programs.wait_until(lambda: phase("kit") == "released")
    assert is_released("kit", b"f 2 a\nx\n")
    shut_down(server)

with programs.serving("--group-read"):
    os.rename("odd", "shared")
    deliver("shared")
    programs.wait_until(lambda: phase("shared") == "released")
    assert is_released("shared", packed("shared"), 0o750, 0o640)
