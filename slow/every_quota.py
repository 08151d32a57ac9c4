#!/usr/bin/env python3
"""Checks that no rows which the server accepts can keep a period from closing.

It loads as much of each kind of work as one period will take, in the shape that makes the most
lines, and then closes that period in the memory that README.md asks for. It does that once with
late tickets, once with corrections and once with deductions.

Usage: PROGRAM=tmp/main PORT=7000 slow/every_quota.py
"""
import concurrent.futures
import datetime
import os
import sys
import tempfile

os.environ["STET_MEMORY"] = "6G"
sys.path.append(os.path.join(os.path.dirname(os.path.abspath(__file__)), "../test"))

from support.server import MAX_PER_OPERATION, MAX_PER_PERIOD, MAX_WORKERS
from support.server import Client, Server, name

START = datetime.date(2020, 1, 6)
WEEKS = 6  # in a period
CLOSED = 30  # periods before the full one
TICKET_WEEKS = MAX_PER_PERIOD // MAX_WORKERS
SUPERVISORS = 16  # connections at once, so that their writes share a sync


def date(day):
    return START + datetime.timedelta(day)


def attendance(day):
    return [f"ATTEND {name('w', worker)} {date(day)} 8:00" for worker in range(MAX_WORKERS)]


def tickets(week):
    """One for each worker, which changes both the top-up and the overtime that they were paid."""
    return [
        f"TICKET {name('t', week * MAX_WORKERS + worker)} {name('w', worker)} {date(7 * week)}"
        f" {name('b', worker)} {name('o', week)} 10000"
        for worker in range(MAX_WORKERS)
    ]


def fill(server, loads):
    """Sends loads until they run out or a quota refuses one. Returns how many were saved."""
    saved = 0
    for rows in loads:
        server.expect("BEGIN", "OK")
        reply = server.ask("\n".join([*rows, "COMMIT"]))
        if reply[0].startswith("row 1 quota"):
            break
        assert reply == [f"OK added {len(rows)} repeated 0"], reply
        saved += 1
    return saved


def set_up(server):
    server.expect(f"CALENDAR {START} {WEEKS}", "OK")
    server.expect("SETTINGS 1 10 0:00 50", "OK")
    for week in range(TICKET_WEEKS + WEEKS + 1):
        server.expect(f"RATE {name('s', 0)} {name('o', week)} {START} 1", "OK")

    server.load_all(MAX_WORKERS, lambda i: f"WORKER {name('w', i)}")
    server.load_all(MAX_WORKERS, lambda i: f"BUNDLE {name('b', i)} {name('s', 0)} 10000")


def fill_days(server, first_late_week):
    """Gives each late day a week to itself. Returns how many days each worker has in all."""
    first_day = 7 * WEEKS * CLOSED
    late_days = fill(server, map(attendance, range(7 * first_late_week, first_day, 7)))
    assert fill(server, map(attendance, range(first_day, first_day + 7 * WEEKS))) == 7 * WEEKS
    return late_days + 7 * WEEKS


def with_late_tickets(server):
    assert fill(server, (attendance(7 * week) for week in range(TICKET_WEEKS))) == TICKET_WEEKS
    for period in range(1, CLOSED + 1):
        server.close_period(period)

    # Each late ticket has a week to itself.
    assert fill(server, map(tickets, range(TICKET_WEEKS + 1))) == TICKET_WEEKS
    days = fill_days(server, TICKET_WEEKS)

    # A day pays 80, a ticket pays 10,000 in place of that, and all of it is overtime.
    pay = MAX_WORKERS * (TICKET_WEEKS * (10_000 - 80) + days * 80) * 3 // 2
    review = server.close_period(CLOSED + 1)[-1]
    assert review.startswith(f"OK slips {MAX_WORKERS} pay {pay}.00 disputes 0"), review


def shared_tickets(week):
    """One of 100 pieces for each worker, on as few operations as they fit."""
    return [
        f"TICKET {name('t', week * MAX_WORKERS + worker)} {name('w', worker)} {date(7 * week)}"
        f" {name('b', worker // MAX_PER_OPERATION)} {name('o', week)} 100"
        for worker in range(MAX_WORKERS)
    ]


def cancel(server, week, bundle, reply="OK"):
    first = week * MAX_WORKERS + bundle * MAX_PER_OPERATION
    awards = " ".join(f"{name('t', first + i)}=0" for i in range(MAX_PER_OPERATION))
    operation = f"{name('b', bundle)} {name('o', week)}"
    server.expect(f"CORRECT {operation} {MAX_PER_OPERATION} {awards}", reply)


def with_corrections(server):
    """Each correction changes its week's top-up and overtime, returns a recovery and overpays."""
    bundles = range(MAX_WORKERS // MAX_PER_OPERATION)
    weeks = range(WEEKS, WEEKS + TICKET_WEEKS)

    # Everyone comes to owe 100,000, so each of those weeks has its surplus of 20 recovered.
    server.expect(f"RATE {name('s', 0)} {name('o', 0)} {START} 1000", "OK")
    assert fill(server, map(shared_tickets, [0, 1, *weeks])) == 2 + TICKET_WEEKS
    assert fill(server, (attendance(7 * week) for week in weeks)) == TICKET_WEEKS
    server.close_period(1)
    for bundle in bundles:
        cancel(server, 0, bundle)
    for period in range(2, CLOSED + 1):
        server.close_period(period)

    for week in weeks:
        for bundle in bundles:
            cancel(server, week, bundle)
    cancel(server, 1, 0, "ERR quota")
    days = fill_days(server, weeks.stop)

    # The recoveries are owed again, and so is the 10 of overtime that each surplus had earned.
    owed = f"OK owed {MAX_WORKERS * (100_000 + TICKET_WEEKS * 10)}.00"
    assert server.ask(f"OWED {CLOSED + 1}")[-1] == owed
    review = server.close_period(CLOSED + 1)[-1]
    assert review.startswith(f"OK slips {MAX_WORKERS} pay {MAX_WORKERS * days * 120}.00 "), review
    assert server.ask(f"OWED {CLOSED + 1}")[-1] == owed


def deduct(workers):
    """Spreads each worker's purchases over the weeks of the full period."""
    client = Client()
    for worker in workers:
        for item in range(MAX_PER_PERIOD // MAX_WORKERS):
            day = date(7 * (WEEKS * CLOSED + item % WEEKS))
            client.expect(f"DEDUCT {name('w', worker)} {day} {name('i', item)} 1000000", "OK")


def with_deductions(server):
    """No week has a surplus, so each returns its deductions."""
    for period in range(1, CLOSED + 1):
        server.close_period(period)

    with concurrent.futures.ThreadPoolExecutor(SUPERVISORS) as pool:
        list(pool.map(deduct, (range(i, MAX_WORKERS, SUPERVISORS) for i in range(SUPERVISORS))))
    server.expect(f"DEDUCT {name('w', 0)} {date(7 * WEEKS * CLOSED)} apron 1", "ERR quota")
    days = fill_days(server, 0)

    owed = f"OK owed {MAX_PER_PERIOD * 1_000_000}.00"
    assert server.ask(f"OWED {CLOSED + 1}")[-1] == owed
    review = server.close_period(CLOSED + 1)[-1]
    assert review.startswith(f"OK slips {MAX_WORKERS} pay {MAX_WORKERS * days * 120}.00 "), review
    assert server.ask(f"OWED {CLOSED + 1}")[-1] == owed


for run in [with_late_tickets, with_corrections, with_deductions]:
    with tempfile.TemporaryDirectory() as data, Server(data) as server:
        set_up(server)
        run(server)
