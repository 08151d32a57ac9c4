"""Starts the built server, and talks to it. Its path is in PROGRAM, and a free port in PORT."""
import os
import socket
import subprocess
import sys
import time

MAX_ROWS, MAX_PER_SLIP, MAX_PER_PERIOD, MAX_WORKERS = 50_000, 10_000, 1_000_000, 50_000
MAX_LATE_DAYS, MAX_PER_OPERATION = 350_000, 100
PORT = int(os.environ["PORT"])
TOKEN = "token-of-sue-the-supervisor"


def name(kind, number):
    return f"{kind}{number:031}"


class Client:
    """A connection on which the supervisor has signed in."""

    def __init__(self):
        self.socket = socket.create_connection(("127.0.0.1", PORT), timeout=300)
        self.replies = self.socket.makefile()
        self.expect(f"LOGIN supervisor {TOKEN}", "OK")

    def ask(self, request):
        """Returns the reply's lines."""
        self.socket.sendall(f"{request}\n".encode())
        lines = []
        for line in self.replies:
            lines.append(line.rstrip("\n"))
            if line.startswith(("OK", "ERR")):
                return lines
        sys.exit("the server closed the connection")

    def expect(self, request, start):
        reply = self.ask(request)
        assert reply[0].startswith(start), reply

    def load(self, rows, start):
        self.expect("BEGIN", "OK")
        self.expect("\n".join([*rows, "COMMIT"]), start)

    def load_all(self, count, make_row):
        for first in range(0, count, MAX_ROWS):
            rows = [make_row(i) for i in range(first, min(first + MAX_ROWS, count))]
            self.load(rows, f"OK added {len(rows)} repeated 0")

    def close_period(self, period):
        """Reviews the period and closes it. Returns the review's lines."""
        review = self.ask(f"REVIEW {period}")
        snapshot = review[-1].split()[-1]
        started = time.monotonic()
        self.expect(f"CLOSE {period} {snapshot}", "OK")
        print(f"closed period {period} in {time.monotonic() - started:.1f} s")
        return review


class Server(Client):
    """The server's process, and a connection to it. Leaving its `with` block kills it."""

    def __init__(self, data):
        settings = {"CLERKS": "carl:token-of-carl-the-clerk", "SUPERVISORS": f"sue:{TOKEN}"}
        self.process = subprocess.Popen(
            [os.path.abspath(os.environ["PROGRAM"]), "--listen", f"127.0.0.1:{PORT}"],
            env={**os.environ, **settings, "DATA": data},
            stdout=subprocess.PIPE,
        )
        try:
            assert self.process.stdout.readline().startswith(b"listening")
            super().__init__()
        except BaseException:
            self.kill()
            raise

    def __enter__(self):
        return self

    def __exit__(self, *_):
        self.kill()

    def kill(self):
        self.process.kill()
        self.process.wait()

    def shut_down(self):
        """Asks it to stop, and checks that it does so cleanly."""
        self.process.terminate()
        assert self.process.wait(60) == 0
