"""A fabric of 1,000 racks with two top switches each, under 16 spines.

Every path's traffic is shared evenly among all of its routes, so 20 switches report each path between
two racks. That's 20 million records for each minute.
"""
import struct

from switches import LAYOUT_ID, RECORDS

RACKS, SPINES = 1000, 16
RECORD_SIZE, RECORDS_PER_DATAGRAM = 24, 373
SWITCH_IDS = range(2 * RACKS + SPINES)  # Rack N's are 2N and 2N + 1, and the spines come last.


def subnet(rack):
    return f"10.{rack // 256}.{rack % 256}"


def true_bytes(sender, receiver):
    return SPINES * (1 + sender * RACKS + receiver)


def write_map(name):
    tops = [f"t{rack}a t{rack}b" for rack in range(RACKS)]
    spines = [f"s{spine}" for spine in range(SPINES)]
    with open(name, "w") as wiring:
        for id, switch in zip(SWITCH_IDS, " ".join(tops + spines).split()):
            print(f"switch {switch} {id}", file=wiring)
        for rack in range(RACKS):
            print(f"rack r{rack} {subnet(rack)}.0/24\nlink r{rack} {tops[rack]}", file=wiring)
        for spine in spines:
            print("link", spine, *tops, file=wiring)
        print("group spines", *spines, file=wiring)


def bodies_of(paths, ways):
    """The datagrams' bodies for a switch that sees one in `ways` of each path's last 60 seconds."""
    records = b"".join(
        struct.pack(">HBBHBBQII", 2560 + a // 256, a % 256, 1, 2560 + b // 256, b % 256, 1,
                    true_bytes(a, b) // ways, 60_000, 0)
        for a, b in paths
    )
    step = RECORD_SIZE * RECORDS_PER_DATAGRAM
    return [struct.pack(">H", LAYOUT_ID) + records[at : at + step] for at in range(0, len(records), step)]


def bodies_by_switch():
    """Lists what each switch has to report of one minute, in order of id."""
    bodies = []
    for rack in range(RACKS):
        paths = [(rack, other) for other in range(RACKS)]
        paths += [(other, rack) for other in range(RACKS) if other != rack]
        bodies += [bodies_of(paths, 2)] * 2
    between_racks = ((a, b) for a in range(RACKS) for b in range(RACKS) if a != b)
    return bodies + [bodies_of(between_racks, SPINES)] * SPINES


def report(switch, sent, body):
    return switch.datagram(RECORDS, sent, 60_000, body)
