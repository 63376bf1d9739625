#!/usr/bin/env python3
"""Runs the built server and sender, with a sender of its own that's written from README.md.

The test runner sets PROGRAM, BIN and PORT. For the largest file, see slow/largest.sh.
"""
import hashlib
import os
import random
import socket
import struct
import time
import zlib

from harness import Programs, shut_down, write

programs = Programs.from_test_runner()
PARITY = 255

link = socket.socket(socket.AF_INET, socket.SOCK_DGRAM)
rng = random.Random(1)


def status(name):
    return next((line for line in programs.transfers() if line.split()[1] == name), "")


def id_of(name):
    return status(name).split()[0]


def wait_for(name, text):
    programs.wait_until(lambda: text in status(name))


def missing(name):
    words = " ".join(programs.missing(id_of(name))).split()
    return [n for w in words for n in range(int(w.split("-")[0]), int(w.split("-")[-1]) + 1)]


def released(name, contents):
    with open(f"data/released/{hashlib.sha256(contents).hexdigest()}/{name}", "rb") as file:
        return file.read() == contents


def datagram(name, checksum, size, layout, place, payload):
    body = b"OWL1" + checksum + struct.pack(">QHBBB", size, *layout, len(name)) + name.encode()
    body += struct.pack(">HBB", *place) + payload
    return body + struct.pack(">I", zlib.crc32(body))


def cut(name, contents, piece_size, rows, columns):
    """Returns the datagrams of the pieces, in order, and those of the parity."""
    head = (name, hashlib.sha256(contents).digest(), len(contents), (piece_size, rows, columns))
    pieces, sums = [], {}
    for number, at in enumerate(range(0, len(contents), piece_size)):
        grid, cell = divmod(number, rows * columns)
        row, column = divmod(cell, columns)
        piece = contents[at : at + piece_size]
        pieces.append(datagram(*head, (grid, row, column), piece))
        for place in (grid, row, PARITY), (grid, PARITY, column):
            sums[place] = sums.get(place, 0) ^ int.from_bytes(piece, "little")
    return pieces, [datagram(*head, p, n.to_bytes(piece_size, "little")) for p, n in sums.items()]


def place_of(packet):
    return struct.unpack_from(">HBB", packet, 49 + packet[48])


def can_finish(pieces, got):
    """Says whether row and column repair gets all the pieces from these datagrams."""
    here = set(map(place_of, got))
    lost = set(map(place_of, pieces)) - here
    while lost:
        on_line = {}
        for grid, row, column in lost:
            for line in here & {(grid, row, PARITY), (grid, PARITY, column)}:
                on_line.setdefault(line, []).append((grid, row, column))
        alone = {places[0] for places in on_line.values() if len(places) == 1}
        if not alone:
            return False
        lost -= alone
    return True


def send(datagrams):
    """Sends a few at a time, and waits until they're saved, so that only the test loses any."""
    for at in range(0, len(datagrams), 50):
        for each in datagrams[at : at + 50]:
            link.sendto(each, programs.outside)
        marker = f"marker-{rng.getrandbits(64)}"
        link.sendto(cut(marker, b"xx", 1, 1, 2)[0][0], programs.outside)
        wait_for(marker, "pieces=1/2")
        assert programs.ask("forget " + id_of(marker)) == ["ok"]


def save_lines(path, lines):
    with open(path, "w") as file:
        file.writelines(f"{line}\n" for line in lines)
    return path


def resend_big(options, count, outcome):
    """A busy machine may drop some packets, so this repeats the command until it has its effect."""
    for _ in range(10):
        printed = programs.send("big.txt", "--piece-size", "8", "--rate", "10", *options)
        assert printed == f"de4a8f4bcbcec6cf {count} packets\n", printed
        for _ in range(50):
            if outcome in status("big.txt"):
                return
            time.sleep(0.1)
    raise AssertionError((outcome, status("big.txt")))


# To the real system, the name "0" stands for every address.
code, log = programs.refusal(inside=("0", programs.inside[1]))
assert code == 2 and "has to name one address" in log, log

with programs.serving():
    # These give their size as 0, and mustn't be delivered as empty files.
    for path in "/proc/version", "/dev/zero":
        sent = programs.try_send(path)
        assert sent.returncode == 1, sent

    # A fifth of the packets are lost, the rest are shuffled, and the server is killed afterward.
    contents = rng.randbytes(1_000_003)
    pieces, parity = cut("lossy.bin", contents, 1000, 8, 12)
    arriving = [each for each in pieces + parity if rng.random() > 0.2]
    rng.shuffle(arriving)
    send(arriving)
    listed = missing("lossy.bin")
    got = [pieces[number] for number in listed] + arriving
    assert can_finish(pieces, got)
    assert not any(can_finish(pieces, got[:at] + got[at + 1 :]) for at in range(len(listed)))

with programs.serving() as server:
    assert missing("lossy.bin") == listed

    send([pieces[number] for number in listed[1:]])
    assert len(missing("lossy.bin")) == 1 and os.listdir("data/released") == []
    send([pieces[listed[0]]])
    wait_for("lossy.bin", "released")
    assert released("lossy.bin", contents)

    # The longest list there is: the most grids, of the largest size, with one piece between them.
    send([datagram("vast", bytes(32), 4 << 30, (256, 32, 32), (0, 0, 0), bytes(256))])
    lines = programs.missing(id_of("vast"))
    assert (len(lines), lines[0], lines[-1]) == (16384, "1-1023", "16776192-16777215")

    # Lists that are too long to be an argument.
    save_lines("big.txt", range(1, 100_001))
    resend_big(["--only", "60000-73611"], 13612, "pieces=13612/")
    resend_big(["--only-from", save_lines("odd", range(1, 60000, 2))], 30000, "pieces=43612/")
    lines = programs.missing("de4a8f4bcbcec6cf")
    assert len(lines) == 235 and " ".join(lines).split() == [str(n) for n in range(0, 60000, 2)]
    resend_big(["--only-from", save_lines("even", lines)], 30000, "released")
    assert released("big.txt", open("big.txt", "rb").read())

    # The real sender, with the largest packets. The machine may drop some, so it resends as told.
    name, contents = "n" * 200, rng.randbytes(64 << 20)
    write(name, contents)
    programs.send(name, "--piece-size", "8192", "--rate", "400")
    for _ in range(10):
        time.sleep(0.5)
        if lines := programs.missing(id_of(name)):
            programs.send(name, "--piece-size", "8192", "--only", " ".join(lines))
        else:
            break
    wait_for(name, "released")
    assert released(name, contents)

    link.setblocking(False)
    try:
        raise AssertionError(f"the server sent {link.recv(65536)} to the outside")
    except BlockingIOError:
        pass

    shut_down(server)
