#!/usr/bin/env python3
"""switches.py PORT: plays the switches of wiring.txt, and reports the last three whole minutes.

In each minute, web sends db 6 MB, db sends web 60 MB, and db sends backup 600 MB. top-db samples
one packet in 100 and sends its layout last, and top-web dies halfway through the second minute.
"""
import socket
import struct
import sys
import time

HEARTBEAT, LAYOUT, RECORDS = range(3)
LAYOUT_ID = 1
FIELDS = bytes([1, 4, 2, 4, 3, 8, 4, 4, 5, 4])


class Switch:
    """Builds one run's datagrams, as FORMAT.md describes. Times are in milliseconds."""

    def __init__(self, id, started, sampling_rate=1):
        self.id, self.started, self.sampling_rate, self.sequence = id, started, sampling_rate, 0

    def datagram(self, kind, sent, lag=0, body=b""):
        header = struct.pack(">3sBIQIQI", b"TC1", kind, self.id, self.started, self.sequence, sent, lag)
        self.sequence += 1
        return header + body

    def layout(self, sent, lag=0):
        return self.datagram(LAYOUT, sent, lag, struct.pack(">HI", LAYOUT_ID, self.sampling_rate) + FIELDS)

    def records(self, sent, flows, lag=0):
        """Each flow is a source, a destination, the true count of bytes, a start and an end."""
        body = struct.pack(">H", LAYOUT_ID)
        for source, destination, count, start, end in flows:
            body += socket.inet_aton(source) + socket.inet_aton(destination)
            body += struct.pack(">QII", count // self.sampling_rate, sent - start, sent - end)
        return self.datagram(RECORDS, sent, lag, body)


def play(port):
    web, db, backup = "10.0.1.5", "10.0.2.5", "10.0.3.5"
    bytes_per_ms = {(web, db): 100, (db, web): 1000, (db, backup): 10_000}
    started = (int(time.time()) // 60 - 3) * 60_000

    def reports(switch, paths, count):
        """Each report covers 90 seconds, so it has to be spread across two minutes."""
        return [
            switch.records(end, [(*path, bytes_per_ms[path] * 90_000, end - 90_000, end) for path in paths])
            for end in (started + 90_000, started + 180_000)[:count]
        ]

    web_and_db = [(web, db), (db, web)]
    datagrams = []
    for id, paths, count in [(1, web_and_db, 1), (3, [(db, backup)], 2), (101, web_and_db, 2)]:
        switch = Switch(id, started)
        datagrams += [switch.layout(started)] + reports(switch, paths, count)

    top_db = Switch(2, started, sampling_rate=100)
    datagrams += reports(top_db, bytes_per_ms, 2) + [top_db.layout(started + 180_000)]

    with socket.socket(socket.AF_INET, socket.SOCK_DGRAM) as out:
        for datagram in datagrams:
            out.sendto(datagram, ("127.0.0.1", port))
    return started


if __name__ == "__main__":
    play(int(sys.argv[1]))
