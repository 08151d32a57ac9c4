#!/usr/bin/env python3
"""Checks that no rows which the server accepts can keep a period from closing.

It loads as much of each kind of work as one period will take, in the shape that makes the most
lines, and then closes that period in the memory that README.md asks for.

Usage: PROGRAM=tmp/main PORT=7000 slow/every_quota.py
"""
import datetime
import os
import sys
import tempfile
import time

os.environ["PROGRAM"] = os.path.abspath(os.environ["PROGRAM"])
os.environ["STET_MEMORY"] = "6G"
sys.path.append(os.path.join(os.path.dirname(os.path.abspath(__file__)), "../test"))

from support.server import MAX_PER_PERIOD, MAX_WORKERS, TOKEN, Server, name

START = datetime.date(2020, 1, 6)
WEEKS = 6  # in a period
CLOSED = 30  # periods before the full one
TICKET_WEEKS = MAX_PER_PERIOD // MAX_WORKERS


def date(day):
    return START + datetime.timedelta(day)


def attendance(day):
    return [f"ATTEND {name('w', worker)} {date(day)} 8:00" for worker in range(MAX_WORKERS)]


def tickets(week):
    """One for each worker, which changes both the top-up and the overtime that they were paid."""
    return [
        f"TICKET {name('t', week * MAX_WORKERS + worker)} {name('w', worker)} {date(7 * week)}"
        f" {name('b', worker)} {name('o', week)} 10000"
        for worker in range(MAX_WORKERS)
    ]


def fill(server, loads):
    """Sends loads until they run out or a quota refuses one. Returns how many were saved."""
    saved = 0
    for rows in loads:
        server.expect("BEGIN", "OK")
        reply = server.ask("\n".join([*rows, "COMMIT"]))
        if reply[0].startswith("row 1 quota"):
            break
        assert reply == [f"OK added {len(rows)} repeated 0"], reply
        saved += 1
    return saved


def close(server, period):
    """Returns the last line of its review."""
    review = server.ask(f"REVIEW {period}")[-1]
    started = time.monotonic()
    server.expect(f"CLOSE {period} {review.split()[-1]}", "OK")
    if period > CLOSED:
        print(f"closed the full period in {time.monotonic() - started:.1f} s")
    return review


def run(server):
    server.expect(f"LOGIN supervisor {TOKEN}", "OK")
    server.expect(f"CALENDAR {START} {WEEKS}", "OK")
    server.expect("SETTINGS 1 10 0:00 50", "OK")
    for week in range(TICKET_WEEKS + 1):
        server.expect(f"RATE {name('s', 0)} {name('o', week)} {START} 1", "OK")

    server.load_all(MAX_WORKERS, lambda i: f"WORKER {name('w', i)}")
    server.load_all(MAX_WORKERS, lambda i: f"BUNDLE {name('b', i)} {name('s', 0)} 10000")
    assert fill(server, (attendance(7 * week) for week in range(TICKET_WEEKS))) == TICKET_WEEKS
    for period in range(1, CLOSED + 1):
        close(server, period)

    # Each late ticket and late day has a week to itself.
    first_day = 7 * WEEKS * CLOSED
    assert fill(server, map(tickets, range(TICKET_WEEKS + 1))) == TICKET_WEEKS
    late_days = fill(server, map(attendance, range(7 * TICKET_WEEKS, first_day, 7)))
    assert fill(server, map(attendance, range(first_day, first_day + 7 * WEEKS))) == 7 * WEEKS

    # A day pays 80, a ticket pays 10,000 in place of that, and all of it is overtime.
    pay = MAX_WORKERS * (TICKET_WEEKS * (10_000 - 80) + (late_days + 7 * WEEKS) * 80) * 3 // 2
    review = close(server, CLOSED + 1)
    assert review.startswith(f"OK slips {MAX_WORKERS} pay {pay}.00 disputes 0"), review


with tempfile.TemporaryDirectory() as folder:
    os.chdir(folder)
    server = Server()
    try:
        run(server)
    finally:
        server.process.kill()
        server.process.wait()
