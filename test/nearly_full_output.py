#!/usr/bin/env python3
"""Stops the built program while its standard output fills up, wherever in a line that happens.

It has each kind of output, and those that take nothing at all. None may change the exit code.
"""
import concurrent.futures
import os

from helpers.streams import closed_terminal, pipe, tcp_socket, terminal, unix_socket, with_room
from helpers.workers import expect_clean_stop

outputs = {
    "closed terminal": closed_terminal(),
    "full disk": os.open("/dev/full", os.O_WRONLY),
    "pipe": with_room(pipe, 45),
    "Unix socket": with_room(unix_socket, 1),
    "TCP socket": with_room(tcp_socket, 45),
}
outputs |= {f"terminal with room for {room}": with_room(terminal, room) for room in [1, *range(28, 32), 45, 62, 63]}

with concurrent.futures.ThreadPoolExecutor(len(outputs)) as pool:
    stops = {
        title: pool.submit(expect_clean_stop, output, host=f"127.0.0.{index + 1}")
        for index, (title, output) in enumerate(outputs.items())
    }
failures = [f"{title}: {stop.exception()}" for title, stop in stops.items() if stop.exception()]
assert not failures, "\n".join(failures)
