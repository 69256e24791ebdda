#!/usr/bin/env python3
"""Stops the built program with a day's lines to log, more than a pipe holds, for a slow reader."""
import concurrent.futures
import os
import pathlib
import time

from helpers.streams import fill
from helpers.workers import DEMO_MAP, last_minute, table_name, worker


def read_slowly(descriptor):
    chunks = []
    while chunk := os.read(descriptor, 8192):
        chunks.append(chunk)
        time.sleep(0.4)
    return b"".join(chunks).decode()


# Every table is already there, so each gets a line. The last ones are in case this takes a while.
_, this_minute = last_minute()
names = [table_name(this_minute + minute * 60_000) for minute in range(-1440, 5)]
pathlib.Path("tables").mkdir()
for name in names:
    pathlib.Path("tables", name).touch()

reader, log = os.pipe()
fill(log)
with concurrent.futures.ThreadPoolExecutor() as pool:
    text = pool.submit(read_slowly, reader)
    try:
        with worker(DEMO_MAP, "--wait", "24h", stderr=log):
            pass
    finally:
        os.close(log)

lines = text.result().lstrip(".").splitlines()
expected = [f"kept {name}, which was already there" for name in names]
first = expected.index(lines[0])
assert len(lines) >= 1441 and lines == expected[first : first + len(lines)], lines[-3:]
