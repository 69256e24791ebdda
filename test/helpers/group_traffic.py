"""The traffic in a fabric of 1,000 racks with two top switches each, under 16 spines.

Every path's traffic is shared evenly among all of its routes, so 20 switches report each path between
two racks. That's 20 million records for each minute.
"""
import struct

from helpers.fabrics import two_tiers
from switches import LAYOUT_ID, RECORDS

RACKS, SPINES = 1000, 16
RECORD_SIZE, RECORDS_PER_DATAGRAM = 24, 373
FABRIC = two_tiers(RACKS, SPINES, has_pairs=True)


def true_bytes(sender, receiver):
    return SPINES * (1 + sender * RACKS + receiver)


def bodies_of(paths, ways):
    """The datagrams' bodies for a switch that sees one in `ways` of each path's last 60 seconds."""
    records = b"".join(
        struct.pack(">HBBHBBQII", 2560 + a // 256, a % 256, 1, 2560 + b // 256, b % 256, 1,
                    true_bytes(a, b) // ways, 60_000, 0)
        for a, b in paths
    )
    step = RECORD_SIZE * RECORDS_PER_DATAGRAM
    return [struct.pack(">H", LAYOUT_ID) + records[at : at + step] for at in range(0, len(records), step)]


def bodies_by_switch():
    """Returns what each switch has to report of one minute, by its id. The spines come last."""
    ids, bodies = FABRIC.ids(), {}
    for rack, tops in enumerate(FABRIC.tops):
        paths = [(rack, other) for other in range(RACKS)]
        paths += [(other, rack) for other in range(RACKS) if other != rack]
        bodies |= dict.fromkeys((ids[top] for top in tops), bodies_of(paths, 2))
    between_racks = ((a, b) for a in range(RACKS) for b in range(RACKS) if a != b)
    return bodies | dict.fromkeys((ids[spine] for spine in FABRIC.highest), bodies_of(between_racks, SPINES))


def report(switch, sent, body):
    return switch.datagram(RECORDS, sent, 60_000, body)
