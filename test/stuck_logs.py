#!/usr/bin/env python3
"""Starts and stops the built program with both of its outputs stuck, in each way that they can be.

It has a line to log as it starts, for a junk datagram, and for a table that's already there.
"""
import concurrent.futures
import pathlib
import time

from helpers.streams import closed_pipe, full, pipe, terminal, unix_socket
from helpers.workers import PORT, command, last_minute, running, send, stop, table, table_name


def check(index, title, output):
    folder, port = pathlib.Path(title), PORT + index
    folder.mkdir()
    kept, due = last_minute()
    (folder / table_name(kept)).touch()

    with running(command("map.txt", "--wait", "2m", out=folder, port=port), stdout=output, stderr=output) as process:
        for _ in range(200):
            if f":{port:04X} " in pathlib.Path("/proc/net/udp").read_text():
                break
            time.sleep(0.1)
        send([b"junk"], port)
        time.sleep(2)
        assert process.poll() is None, folder
        stop(process, timeout=30)
    assert table(due, folder)[2] == "a,b,,missing,,no_witness", folder


pathlib.Path("map.txt").write_text("switch ta 1\nrack a 10.0.1.0/24\nrack b 10.0.2.0/24\nlink a ta\n")
outputs = {
    "full_pipe": full(pipe),
    "full_socket": full(unix_socket),
    "full_terminal": full(terminal),
    "closed_pipe": closed_pipe(),
}
with concurrent.futures.ThreadPoolExecutor() as pool:
    list(pool.map(check, range(len(outputs)), outputs.keys(), outputs.values()))
