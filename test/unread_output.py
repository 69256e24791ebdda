#!/usr/bin/env python3
"""Stops the built program while its standard output is a full pipe that nobody reads."""
from helpers.streams import fill
from helpers.workers import DEMO_MAP, PORT, table, worker
import switches

with worker(DEMO_MAP, "--wait", "5m") as process:
    with open(f"/proc/{process.pid}/fd/1", "wb", buffering=0) as pipe:
        fill(pipe.fileno())
    started = switches.play(PORT)

for minute in range(3):
    assert table(started + minute * 60_000)[4] == "db,web,60000000,complete,top-db,"
