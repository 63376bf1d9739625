"""Runs the built server and sender for the Python scripts here and in slow/.

It doesn't begin with #!, so the test runner doesn't take it for a script.
"""
import contextlib
import os
import socket
import subprocess
import time

TOKEN = "0123456789abcdef"
SERVER_ENV = {**os.environ, "TOKENS": "ann:" + TOKEN}
NUMBERS = "".join(f"{n}\n" for n in range(1, 5001))  # the output of `seq 5000`


class Programs:
    """A server that listens on two ports of the loopback address, and a sender that sends to it."""

    def __init__(self, server, sender, port):
        self.server, self.sender = server, sender
        self.inside, self.outside = ("127.0.0.1", port), ("127.0.0.1", port + 1)

    @classmethod
    def from_test_runner(cls):
        return cls(os.environ["PROGRAM"], os.environ["BIN"] + "/send", int(os.environ["PORT"]))

    def server_command(self, options, inside):
        return [self.server, "--outside", "%s:%d" % self.outside, "--inside", "%s:%d" % inside, *options]

    @contextlib.contextmanager
    def serving(self, *options, log=None, umask=-1):
        """Gives the server's process once it listens, and kills it afterward. It appends to `log`."""
        with open(log, "a") if log else contextlib.nullcontext() as stderr:
            command = self.server_command(options, self.inside)
            server = subprocess.Popen(command, env=SERVER_ENV, stdout=subprocess.PIPE, stderr=stderr, umask=umask)
        try:
            assert server.stdout.readline().startswith(b"listening")
            yield server
        finally:
            server.kill()
            server.wait()

    def refusal(self, *options, inside=None):
        """Returns the exit code and the log of a server that won't start."""
        command = self.server_command(options, inside or self.inside)
        ended = subprocess.run(command, env=SERVER_ENV, capture_output=True, text=True, timeout=60)
        return ended.returncode, ended.stderr

    def try_send(self, path, *options):
        """Returns how the sender ended."""
        command = [self.sender, path, "--to", "%s:%d" % self.outside, *options]
        return subprocess.run(command, capture_output=True, text=True, timeout=120)

    def send(self, path, *options):
        """Returns what the sender printed. It has to succeed."""
        ended = self.try_send(path, *options)
        assert ended.returncode == 0, ended
        return ended.stdout

    def ask(self, command, half_close=False):
        """Returns every line of the reply. The last begins with `ok` or `error`."""
        with socket.create_connection(self.inside, timeout=60) as connection:
            connection.sendall(f"auth {TOKEN}\n{command}\n".encode())
            if half_close:
                connection.shutdown(socket.SHUT_WR)
            replies = connection.makefile()
            assert replies.readline() == "ok\n"
            lines = []
            for line in replies:
                lines.append(line.strip())
                if line.startswith(("ok", "error")):
                    assert not half_close or replies.read() == ""
                    return lines
            raise AssertionError(f"the reply to {command} was cut short: {lines}")

    def transfers(self):
        """Returns the line that `list` gives for each transfer."""
        *lines, last = self.ask("list")
        assert last == f"ok {len(lines)}", last
        return lines

    def missing(self, transfer_id):
        """Returns the line that `missing` gives for each grid that needs pieces."""
        *lines, last = self.ask("missing " + transfer_id)
        assert last.startswith("ok"), last
        return lines

    def wait_until(self, condition):
        deadline = time.monotonic() + 120
        while not condition():
            assert time.monotonic() < deadline, self.transfers()
            time.sleep(0.02)


def shut_down(server):
    server.terminate()
    assert server.wait(10) == 0


def read(path):
    with open(path) as file:
        return file.read()


def write(path, contents, mode=0o644):
    with open(path, "wb") as file:
        file.write(contents.encode() if isinstance(contents, str) else contents)
    os.chmod(path, mode)
