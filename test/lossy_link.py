#!/usr/bin/env python3
"""Runs the built server and sender, with a sender of its own that's written from README.md.

The test runner sets PROGRAM, BIN and PORT. For the largest file, see slow/largest.sh.
"""
import hashlib
import os
import random
import socket
import struct
import subprocess
import time
import zlib

INSIDE = ("127.0.0.1", int(os.environ["PORT"]))
OUTSIDE = ("127.0.0.1", INSIDE[1] + 1)
TOKEN = "0123456789abcdef"
PARITY = 255

link = socket.socket(socket.AF_INET, socket.SOCK_DGRAM)
rng = random.Random(1)


def start():
    server = subprocess.Popen(
        [os.environ["PROGRAM"], "--outside", "%s:%d" % OUTSIDE, "--inside", "%s:%d" % INSIDE],
        env={**os.environ, "TOKENS": "ann:" + TOKEN},
        stdout=subprocess.PIPE,
    )
    assert server.stdout.readline().startswith(b"listening")
    return server


def ask(command):
    """Returns the lines of the reply, without the last."""
    with socket.create_connection(INSIDE, timeout=120) as connection:
        connection.sendall(f"auth {TOKEN}\n{command}\n".encode())
        replies = connection.makefile()
        assert replies.readline() == "ok\n"
        lines = []
        while not (line := replies.readline()).startswith("ok"):
            assert line and not line.startswith("error"), line
            lines.append(line.strip())
        return lines


def status(name):
    return next((line for line in ask("list") if line.split()[1] == name), "")


def wait_for(name, text):
    deadline = time.monotonic() + 120
    while text not in (line := status(name)):
        assert time.monotonic() < deadline, (text, line)
        time.sleep(0.02)
    return line


def missing(name):
    words = " ".join(ask("missing " + status(name).split()[0])).split()
    return [n for w in words for n in range(int(w.split("-")[0]), int(w.split("-")[-1]) + 1)]


def released(name, contents):
    with open(f"data/released/{hashlib.sha256(contents).hexdigest()}/{name}", "rb") as file:
        return file.read() == contents


def datagram(name, checksum, size, layout, place, payload):
    body = b"OWL1" + checksum + struct.pack(">QHBBB", size, *layout, len(name)) + name.encode()
    body += struct.pack(">HBB", *place) + payload
    return body + struct.pack(">I", zlib.crc32(body))


def cut(name, contents, piece_size, rows, columns):
    """Returns the datagrams of the pieces, in order, and those of the parity."""
    head = (name, hashlib.sha256(contents).digest(), len(contents), (piece_size, rows, columns))
    pieces, sums = [], {}
    for number, at in enumerate(range(0, len(contents), piece_size)):
        grid, cell = divmod(number, rows * columns)
        row, column = divmod(cell, columns)
        piece = contents[at : at + piece_size]
        pieces.append(datagram(*head, (grid, row, column), piece))
        for place in (grid, row, PARITY), (grid, PARITY, column):
            sums[place] = sums.get(place, 0) ^ int.from_bytes(piece, "little")
    return pieces, [datagram(*head, p, n.to_bytes(piece_size, "little")) for p, n in sums.items()]


def place_of(packet):
    return struct.unpack_from(">HBB", packet, 49 + packet[48])


def can_finish(pieces, got):
    """Says whether row and column repair gets all the pieces from these datagrams."""
    here = set(map(place_of, got))
    lost = set(map(place_of, pieces)) - here
    while lost:
        on_line = {}
        for grid, row, column in lost:
            for line in here & {(grid, row, PARITY), (grid, PARITY, column)}:
                on_line.setdefault(line, []).append((grid, row, column))
        alone = {places[0] for places in on_line.values() if len(places) == 1}
        if not alone:
            return False
        lost -= alone
    return True


def send(datagrams):
    """Sends a few at a time, and waits until they're saved, so that only the test loses any."""
    for at in range(0, len(datagrams), 50):
        for each in datagrams[at : at + 50]:
            link.sendto(each, OUTSIDE)
        marker = f"marker-{rng.getrandbits(64)}"
        link.sendto(cut(marker, b"xx", 1, 1, 2)[0][0], OUTSIDE)
        ask("forget " + wait_for(marker, "pieces=1/2").split()[0])


def send_file(name, *options):
    """Runs the real sender, and returns what it prints."""
    command = [os.environ["BIN"] + "/send", name, "--to", "%s:%d" % OUTSIDE, *options]
    return subprocess.run(command, check=True, stdout=subprocess.PIPE, text=True).stdout


def save_lines(path, lines):
    with open(path, "w") as file:
        file.writelines(f"{line}\n" for line in lines)
    return path


def resend_big(options, count, outcome):
    """A busy machine may drop some packets, so this repeats the command until it has its effect."""
    for _ in range(10):
        printed = send_file("big.txt", "--piece-size", "8", "--rate", "10", *options)
        assert printed == f"de4a8f4bcbcec6cf {count} packets\n", printed
        for _ in range(50):
            if outcome in status("big.txt"):
                return
            time.sleep(0.1)
    raise AssertionError((outcome, status("big.txt")))


# To the real system, the name "0" stands for every address.
refused = subprocess.run(
    [os.environ["PROGRAM"], "--outside", "%s:%d" % OUTSIDE, "--inside", "0:%d" % INSIDE[1]],
    env={**os.environ, "TOKENS": "ann:" + TOKEN},
    stderr=subprocess.PIPE,
    timeout=60,
)
assert refused.returncode == 2 and b"has to name one address" in refused.stderr, refused

server = start()
try:
    # These give their size as 0, and mustn't be delivered as empty files.
    for path in "/proc/version", "/dev/zero":
        sent = subprocess.run([os.environ["BIN"] + "/send", path, "--to", "%s:%d" % OUTSIDE])
        assert sent.returncode == 1, sent

    # A fifth of the packets are lost, the rest are shuffled, and the server is killed afterward.
    contents = rng.randbytes(1_000_003)
    pieces, parity = cut("lossy.bin", contents, 1000, 8, 12)
    arriving = [each for each in pieces + parity if rng.random() > 0.2]
    rng.shuffle(arriving)
    send(arriving)
    listed = missing("lossy.bin")
    got = [pieces[number] for number in listed] + arriving
    assert can_finish(pieces, got)
    assert not any(can_finish(pieces, got[:at] + got[at + 1 :]) for at in range(len(listed)))
    server.kill()
    server.wait()
    server = start()
    assert missing("lossy.bin") == listed

    send([pieces[number] for number in listed[1:]])
    assert len(missing("lossy.bin")) == 1 and os.listdir("data/released") == []
    send([pieces[listed[0]]])
    wait_for("lossy.bin", "released")
    assert released("lossy.bin", contents)

    # The longest list there is: the most grids, of the largest size, with one piece between them.
    send([datagram("vast", bytes(32), 4 << 30, (256, 32, 32), (0, 0, 0), bytes(256))])
    lines = ask("missing " + status("vast").split()[0])
    assert (len(lines), lines[0], lines[-1]) == (16384, "1-1023", "16776192-16777215")

    # Lists that are too long to be an argument.
    save_lines("big.txt", range(1, 100_001))
    resend_big(["--only", "60000-73611"], 13612, "pieces=13612/")
    resend_big(["--only-from", save_lines("odd", range(1, 60000, 2))], 30000, "pieces=43612/")
    lines = ask("missing de4a8f4bcbcec6cf")
    assert len(lines) == 235 and " ".join(lines).split() == [str(n) for n in range(0, 60000, 2)]
    resend_big(["--only-from", save_lines("even", lines)], 30000, "released")
    assert released("big.txt", open("big.txt", "rb").read())

    # The real sender, with the largest packets. The machine may drop some, so it resends as told.
    name, contents = "n" * 200, rng.randbytes(64 << 20)
    with open(name, "wb") as file:
        file.write(contents)
    sender = [os.environ["BIN"] + "/send", name, "--to", "%s:%d" % OUTSIDE, "--piece-size", "8192"]
    subprocess.run(sender + ["--rate", "400"], check=True)
    for _ in range(10):
        time.sleep(0.5)
        if lines := ask("missing " + status(name).split()[0]):
            subprocess.run(sender + ["--only", " ".join(lines)], check=True)
        else:
            break
    wait_for(name, "released")
    assert released(name, contents)

    link.setblocking(False)
    try:
        raise AssertionError(f"the server sent {link.recv(65536)} to the outside")
    except BlockingIOError:
        pass

    server.terminate()
    assert server.wait(10) == 0
finally:
    server.kill()
