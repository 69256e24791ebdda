#!/usr/bin/env python3
"""Plays the fabric in test/helpers/group_traffic.py for eight minutes in real time, and prints the cost.

The switches never wait for the worker, so if it falls behind, a row won't be complete. Run this in an
empty folder, with the built program's path in PROGRAM and a free port in PORT.
"""
import pathlib
import resource
import socket
import sys
import time

sys.path.insert(0, str(pathlib.Path(__file__).resolve().parent.parent / "test"))
from helpers.group_traffic import FABRIC, RACKS, bodies_by_switch, report, true_bytes
from helpers.workers import PORT, table, worker
from switches import Switch

MINUTES = 8


def now():
    return int(time.time() * 1000)


# Each switch spreads its datagrams over the minute, and begins with its layout.
FABRIC.write_map("wiring.txt")
reporting, schedule = bodies_by_switch(), []
for id, bodies in reporting.items():
    for index, body in enumerate([None] + bodies):
        phase = (index + id / len(reporting)) / (len(bodies) + 1)
        schedule.append((int(phase * 60_000), id, body))
schedule.sort(key=lambda entry: entry[:2])

with worker("wiring.txt", "--wait", "5m"), socket.socket(socket.AF_INET, socket.SOCK_DGRAM) as out:
    began = now()
    switches = {id: Switch(id, began - 60_000) for id in reporting}
    for minute in range(MINUTES):
        for offset, id, body in schedule:
            sent = began + minute * 60_000 + offset
            time.sleep(max(sent - now(), 0) / 1000)
            switch = switches[id]
            datagram = report(switch, sent, body) if body else switch.layout(sent, lag=60_000)
            out.sendto(datagram, ("127.0.0.1", PORT))

usage = resource.getrusage(resource.RUSAGE_CHILDREN)
print(f"{(usage.ru_utime + usage.ru_stime) / MINUTES:.0f} s of CPU a minute, {usage.ru_maxrss >> 10} MB")

# The last minutes hadn't been fully reported when the worker was stopped.
first = (began // 60_000 + 1) * 60_000
for start in range(first, first + (MINUTES - 3) * 60_000, 60_000):
    rows = table(start)[1:]
    assert len(rows) == RACKS * RACKS
    for index, row in enumerate(rows):
        a, b = divmod(index, RACKS)
        assert row == f"r{a},r{b},{true_bytes(a, b)},complete,t{a}a+t{a}b,", row
