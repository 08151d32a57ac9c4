#!/usr/bin/env python3
"""Takes a whole pay period through the built server, with the longest names and the largest loads.

Usage: period.py [TICKETS]. The program's path is in PROGRAM, and a free port in PORT.
"""
import sys

from support.server import MAX_LATE_DAYS, MAX_PER_PERIOD, MAX_PER_SLIP, MAX_ROWS, MAX_WORKERS
from support.server import MAX_PER_OPERATION, Server, name

TICKETS = int(sys.argv[1]) if len(sys.argv) > 1 else 100_000
SEWERS = TICKETS // MAX_PER_SLIP
OPERATIONS = 20


def ticket(number, worker):
    """Each is for the most pieces at the highest rate, and so pays 1,000,000,000."""
    bundle, operation = divmod(number, OPERATIONS)
    return (
        f"TICKET {name('t', number)} {name('w', worker)} 2026-01-05"
        f" {name('b', bundle)} {name('o', operation)} 10000"
    )


def load_period(server):
    server.expect("CALENDAR 2026-01-05 2", "OK")
    server.expect("SETTINGS 1 1000000 0:00 300", "OK")
    for operation in range(OPERATIONS):
        server.expect(f"RATE {name('s', 0)} {name('o', operation)} 2026-01-05 100000", "OK")

    server.load(["WORKER ann"] * (MAX_ROWS + 1), "ERR too_many_rows")
    server.load_all(MAX_WORKERS, lambda i: f"WORKER {name('w', i)}")
    server.load(["WORKER ann"], "row 1 quota")
    server.load_all(MAX_WORKERS, lambda i: f"ATTEND {name('w', i)} 2026-01-05 24:00")

    bundles = TICKETS // OPERATIONS + 1
    server.load_all(bundles, lambda i: f"BUNDLE {name('b', i)} {name('s', 0)} 10000")
    server.load_all(TICKETS, lambda i: ticket(i, i % SEWERS))
    server.load([ticket(TICKETS, 0)], "row 1 quota")
    if TICKETS == MAX_PER_PERIOD:
        server.load([ticket(TICKETS, SEWERS)], "row 1 quota")


def close_first_period(server):
    """Returns the register."""
    register = server.close_period(1)

    # Those with no tickets get the minimum, and every hour earns a premium of 300%.
    pay = 4 * (TICKETS * 1_000_000_000 + (MAX_WORKERS - SEWERS) * 24 * 1_000_000)
    assert register[-1].startswith(f"OK slips {MAX_WORKERS} pay {pay}.00 disputes 0"), register[-1]
    return register


def load_late_days(server):
    """Period 1 has closed, so these days go on period 2's slips."""

    def late_day(number):
        day, worker = divmod(number, MAX_WORKERS)
        return f"ATTEND {name('w', worker)} 2026-01-{6 + day:02} 8:00"

    server.load_all(MAX_LATE_DAYS, late_day)
    server.load([late_day(MAX_LATE_DAYS)], "row 1 quota")
    server.load([f"ATTEND {name('w', 0)} 2026-01-19 8:00"], "OK added 1")


def correct_a_full_slip(server):
    """Pays a worker for a slip full of tickets, and then cancels them all."""
    worker = name("w", MAX_WORKERS - 1)
    tickets = [name("u", number) for number in range(MAX_PER_SLIP + 1)]
    bundles = [name("c", number // MAX_PER_OPERATION) for number in range(len(tickets))]
    rows = [f"BUNDLE {bundle} {name('s', 0)} 10000" for bundle in sorted(set(bundles))]
    for id, bundle in zip(tickets, bundles):
        date = "2026-02-02" if id == tickets[-1] else "2026-01-19"
        rows.append(f"TICKET {id} {worker} {date} {bundle} {name('o', 0)} 100")
    server.load(rows, f"OK added {len(rows)} ")
    for period in [2, 3]:
        server.close_period(period)

    for first in range(0, MAX_PER_SLIP, MAX_PER_OPERATION):
        awards = " ".join(f"{id}=0" for id in tickets[first : first + MAX_PER_OPERATION])
        server.expect(f"CORRECT {bundles[first]} {name('o', 0)} {MAX_PER_OPERATION} {awards}", "OK")
    server.expect(f"CORRECT {bundles[-1]} {name('o', 0)} 1 {tickets[-1]}=0", "ERR quota")

    server.expect(f"FORGIVE 4 {worker} 1000000", "OK")
    owed = MAX_PER_SLIP * 10_000_000 - 1_000_000
    debtors = [f"worker {worker} owes {owed}.00", f"OK owed {owed}.00"]
    assert server.ask("OWED 4") == debtors
    server.close_period(4)
    assert server.ask("OWED 4") == debtors
    slip = server.ask(f"SLIP 4 {worker}")
    assert sum(line.startswith("late-correction ") for line in slip) == MAX_PER_SLIP


def deduct_a_full_slip(server):
    """The worker earns nothing, and so comes to owe for all of it."""
    worker = name("w", 0)
    for number in range(MAX_PER_SLIP):
        server.expect(f"DEDUCT {worker} 2026-03-02 {name('i', number)} 1000000", "OK")
    server.expect(f"DEDUCT {worker} 2026-03-02 apron 1", "ERR quota")

    server.close_period(5)
    slip = server.ask(f"SLIP 5 {worker}")
    assert sum(line.startswith("deduction ") for line in slip) == MAX_PER_SLIP
    assert slip[-3:] == [f"owing {MAX_PER_SLIP * 1_000_000}.00 0.00", "total 0.00", "OK"]


with Server("data") as server:
    load_period(server)
    register = close_first_period(server)

# That server was killed, so this one starts as it would after a crash.
with Server("data") as server:
    assert server.ask("REVIEW 1") == register
    slip = server.ask(f"SLIP 1 {name('w', 0)}")
    assert slip[0].endswith(" closed"), slip[0]
    assert sum(line.startswith("ticket ") for line in slip) == MAX_PER_SLIP
    load_late_days(server)
    correct_a_full_slip(server)
    deduct_a_full_slip(server)
    server.shut_down()
