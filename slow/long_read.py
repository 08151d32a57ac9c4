#!/usr/bin/env python3
"""Checks that long reads are answered when the store compacts its files, a minute after it starts.

Each has to show one moment and hold up no writes. Once the files are damaged, a read has to fail.

Usage: PROGRAM=tmp/main PORT=7000 slow/long_read.py
"""
import concurrent.futures
import glob
import os
import sys
import tempfile
import time

sys.path.append(os.path.join(os.path.dirname(os.path.abspath(__file__)), "../test"))

from support.server import Client, Server

READ_AT = 58  # seconds after the start


def load_period(server):
    server.expect("CALENDAR 2026-11-02 1", "OK")
    server.expect("SETTINGS 1 15.00 40:00 50", "OK")
    server.expect("RATE polo collar 2026-11-02 3", "OK")
    server.load_all(100, lambda i: f"WORKER w{i}")
    server.load_all(5_000, lambda i: f"BUNDLE b{i} polo 10000")
    server.load_all(500_000, lambda i: f"TICKET t{i} w{i % 100} 2026-11-02 b{i // 100} collar 100")
    server.expect("DEDUCT w0 2026-11-02 thread 1", "OK")
    server.load_all(100, lambda i: f"ATTEND w{i} 2026-11-02 0:00")


def read(request):
    return Client().ask(request)


def read_while_writing(server):
    """Each write gives everyone the same new hours, which are too few to change their pay."""
    with concurrent.futures.ThreadPoolExecutor(3) as pool:
        reads = [pool.submit(read, request) for request in ["REVIEW 1", "REVIEW 1", "OWED 1"]]
        minutes = 0
        while concurrent.futures.wait(reads, timeout=1).not_done:
            minutes += 1
            hours = f"{minutes // 60}:{minutes % 60:02}"
            started = time.monotonic()
            server.load_all(100, lambda i: f"AMEND w{i} 2026-11-02 {hours}")
            assert time.monotonic() - started < 3, "a write was held up"

    *reviews, owed = [it.result() for it in reads]
    for review in reviews:
        assert review[-1].startswith("OK slips 100 pay 149999999.00 "), review[-1]
        assert len({line.split()[3] for line in review[:-1]}) == 1, "it shows several moments"
    assert owed == ["OK owed 0.00"], owed


def damage_files(data):
    """Overwrites a part of the largest, which has tickets in it."""
    path = max(glob.glob(f"{data}/store/*.table"), key=os.path.getsize)
    with open(path, "r+b") as file:
        for tenth in range(1, 9):
            file.seek(os.path.getsize(path) * tenth // 10)
            file.write(b"damaged" * 10)


with tempfile.TemporaryDirectory() as data:
    start = time.monotonic()
    with Server(data) as server:
        load_period(server)
        assert time.monotonic() - start < READ_AT, "this machine loads too slowly for the test"
        time.sleep(READ_AT - (time.monotonic() - start))
        read_while_writing(server)
        server.shut_down()

    damage_files(data)
    with Server(data):
        reply = read("REVIEW 1")
        assert len(reply) == 1 and reply[0].startswith("ERR not_saved "), reply
