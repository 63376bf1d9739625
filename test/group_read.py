#!/usr/bin/env python3
"""Runs --group-read on a real disk: its modes under each umask, its group, and ACLs.

The test runner sets PROGRAM, BIN and PORT.
"""
import errno
import glob
import hashlib
import os
import stat
import struct
import time

from harness import NUMBERS, Programs, read, shut_down, write

programs = Programs.from_test_runner()
SENT = ["numbers.txt", "kit", "none"]
FOLDERS = ["kit", "kit/bin", "kit/empty", "none"]


def release_all(data, *options, umask=0o022):
    with programs.serving("--data", data, *options, umask=umask) as server:
        deadline = time.monotonic() + 60
        for name in SENT:
            while not glob.glob(f"{data}/released/*/{name}"):
                assert time.monotonic() < deadline, name
                programs.send(name)
                time.sleep(0.2)
        shut_down(server)


def below(top):
    return [f"{parent}/{name}" for parent, folders, files in os.walk(top) for name in folders + files]


def mode(path):
    return stat.S_IMODE(os.lstat(path).st_mode)


def check_released(data, runnable, plain):
    checksums = glob.glob(f"{data}/released/*")
    assert [mode(path) for path in checksums] == [runnable] * len(SENT)
    assert {path[len(top) + 1:]: mode(path) for top in checksums for path in below(top)} == {
        **dict.fromkeys([*FOLDERS, "kit/bin/run"], runnable),
        **dict.fromkeys(["numbers.txt", "kit/notes"], plain),
    }
    for path in below(data):
        assert path.startswith(f"{data}/released") or mode(path) & 0o077 == 0, path


for folder in FOLDERS:
    os.mkdir(folder)
write("numbers.txt", NUMBERS)
write("kit/bin/run", "#!/bin/sh\n", 0o755)
write("kit/notes", "hi\n", 0o600)

for umask in [0o000, 0o022, 0o077]:
    data = "shared-%o" % umask
    release_all(data, "--group-read", umask=umask)
    assert (mode(data), mode(f"{data}/released")) == (0o710, 0o750)
    check_released(data, 0o750, 0o640)

release_all("private", umask=0)
assert (mode("private"), mode("private/released")) == (0o700, 0o700)
check_released("private", 0o700, 0o600)

# A set-group-ID data folder gives its group to all that's released.
group = 4242 if os.geteuid() == 0 else max([os.getegid(), *os.getgroups()])
os.mkdir("inherited")
os.chown("inherited", -1, group)
os.chmod("inherited", 0o2700)
release_all("inherited", "--group-read")
assert (mode("inherited"), mode("inherited/released")) == (0o2710, 0o2750)
check_released("inherited", 0o750, 0o640)
assert {os.lstat(path).st_gid for path in below("inherited")} == {group}

# Without that bit, another group is refused. The bit can still be set after that.
if group != os.getegid():
    os.mkdir("other")
    os.chown("other", -1, group)
    os.chmod("other", 0o700)
    code, log = programs.refusal("--data", "other", "--group-read")
    assert code == 1 and f"other has group {group}" in log.replace('"', ""), log
    assert f"group {os.getegid()}" in log, log
    assert mode("other") == 0o700
    os.chmod("other", 0o2700)
    release_all("other", "--group-read")
    check_released("other", 0o750, 0o640)
    assert {os.lstat(path).st_gid for path in below("other")} == {group}

# If only the staging folder passes another group on, the start works and a file's tries fail.
if group != os.getegid():
    for path in "half", "half/released", "half/staging":
        os.mkdir(path)
        os.chmod(path, 0o755)
    os.chown("half/staging", -1, group)
    os.chmod("half/staging", 0o2700)
    folder = "half/released/" + hashlib.sha256(NUMBERS.encode()).hexdigest()
    with programs.serving("--data", "half", "--group-read", log="half.log") as server:
        programs.send("numbers.txt")
        programs.wait_until(lambda: "couldn't release" in read("half.log"))
        reason = f"{folder} has group {os.getegid()}, but released files get group {group}"
        assert reason in read("half.log").replace('"', ""), read("half.log")
        assert " checking " in programs.transfers()[0]
        shut_down(server)

    # README.md's way to change the group mends that, with nothing sent again.
    for path in ["half", *below("half")]:
        os.chown(path, -1, group)
        if os.path.isdir(path):
            os.chmod(path, mode(path) | stat.S_ISGID)
    with programs.serving("--data", "half", "--group-read"):
        programs.wait_until(lambda: " released " in programs.transfers()[0])
    assert (mode(f"{folder}/numbers.txt"), os.lstat(f"{folder}/numbers.txt").st_gid) == (0o640, group)

# This ACL names a user who has no rights while the mask is empty. Mode 710 would let that user in.
NOBODY = 2**32 - 1
entries = [(0x01, 7, NOBODY), (0x02, 7, 4242), (0x04, 0, NOBODY), (0x10, 0, NOBODY), (0x20, 0, NOBODY)]
acl = struct.pack("<I", 2) + b"".join(struct.pack("<HHI", *entry) for entry in entries)
os.mkdir("acl")
try:
    os.setxattr("acl", "system.posix_acl_access", acl)
except OSError as error:
    assert error.errno == errno.ENOTSUP, error
    print("this disk has no ACLs")
else:
    code, log = programs.refusal("--data", "acl", "--group-read")
    assert code == 1 and "has an ACL" in log and mode("acl") == 0o700, log
