#!/usr/bin/env python3
"""Reports a minute of traffic between every pair of many racks, and checks each row.

Then it reports the same traffic to a worker with --min-bytes.
"""
import shutil

from helpers.fabrics import subnet, two_tiers
from helpers.workers import last_minute, send, table, wait_until_read, worker
from switches import Switch

RACKS, SPINES, RECORDS_PER_DATAGRAM = 1000, 16, 50


def true_bytes(sender, receiver):
    return 1 + sender * RACKS + receiver


fabric = two_tiers(RACKS, SPINES)
fabric.write_map("wiring.txt")
ids = fabric.ids()
hosts = [f"{subnet(rack)}.1" for rack in range(RACKS)]


def datagrams_from(rack, start):
    switch, end = Switch(ids[f"t{rack}"], start), start + 60_000
    paths = [(rack, other) for other in range(RACKS)]
    paths += [(other, rack) for other in range(RACKS) if other != rack]
    flows = [(hosts[a], hosts[b], true_bytes(a, b), start, end) for a, b in paths]
    for at in range(0, len(flows), RECORDS_PER_DATAGRAM):
        yield switch.records(end, flows[at : at + RECORDS_PER_DATAGRAM], lag=60_000)
    yield switch.layout(end)


# Rack 0's switch is dead.
def rows_with(*options):
    start, _ = last_minute()
    with worker("wiring.txt", "--wait", "3m", *options):
        for rack in range(1, RACKS):
            send(datagrams_from(rack, start))
            wait_until_read()
    return table(start)[1:]


rows = rows_with()
assert len(rows) == RACKS * RACKS and rows[0] == "r0,r0,,missing,,t0:silent", rows[0]
for index in range(1, len(rows)):
    a, b = divmod(index, RACKS)
    source = f"complete,t{a}," if a != 0 else f"substituted,t{b},t0:silent"
    assert rows[index] == f"r{a},r{b},{true_bytes(a, b)},{source}", rows[index]

# The counts rise down the table, so what's left is the missing row and the last ten racks' rows.
shutil.rmtree("tables")
assert rows_with("--min-bytes", str(true_bytes(RACKS - 10, 0))) == rows[:1] + rows[-10 * RACKS :]
