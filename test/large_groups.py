#!/usr/bin/env python3
"""Reports one minute of the fabric in helpers/group_traffic.py, with one top switch dead, and checks each row."""
import socket

from helpers.group_traffic import FABRIC, RACKS, bodies_by_switch, report, true_bytes
from helpers.workers import PORT, last_minute, table, wait_until_read, worker
from switches import Switch

FABRIC.write_map("wiring.txt")
reporting = bodies_by_switch()
del reporting[FABRIC.ids()["t0a"]]
start, end = last_minute()

with worker("wiring.txt", "--wait", "5m"), socket.socket(socket.AF_INET, socket.SOCK_DGRAM) as out:
    for id, bodies in reporting.items():
        switch = Switch(id, start)
        out.sendto(switch.layout(end, lag=60_000), ("127.0.0.1", PORT))
        for index, body in enumerate(bodies):
            if index % 10 == 0:
                wait_until_read()
            out.sendto(report(switch, end, body), ("127.0.0.1", PORT))
        out.sendto(switch.layout(end), ("127.0.0.1", PORT))

rows = table(start)[1:]
assert len(rows) == RACKS * RACKS
assert rows[0] == f"r0,r0,{true_bytes(0, 0) // 2},partial,t0a+t0b,t0a:silent", rows[0]
for index in range(1, len(rows)):
    a, b = divmod(index, RACKS)
    source = f"complete,t{a}a+t{a}b," if a != 0 else "substituted,spines,t0a:silent"
    assert rows[index] == f"r{a},r{b},{true_bytes(a, b)},{source}", rows[index]
