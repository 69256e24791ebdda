#!/usr/bin/env python3
"""Sends a burst of the largest datagrams that FORMAT.md allows, through a real socket."""
import signal

from helpers.workers import DEMO_MAP, last_minute, send, table, worker
from switches import Switch

start, end = last_minute()
switch = Switch(1, start)
flows = [("10.0.1.5", "10.0.2.5", 1, start, end)] * 373

# A layout is padded with unknown fields that have no width.
burst = [switch.records(end, flows, lag=60_000) for _ in range(2)]
burst += [switch.layout(end).ljust(9000, b"\0") for _ in range(2)]

with worker(DEMO_MAP, "--wait", "5m") as process:
    # With the worker paused, they're all waiting at once, and are read as a batch.
    process.send_signal(signal.SIGSTOP)
    send(burst)
    process.send_signal(signal.SIGCONT)

assert table(start)[2] == "web,db,746,complete,top-web,", table(start)
