#!/usr/bin/env python3
"""Runs the built program while its standard error is a full pipe that nobody reads."""
import contextlib
import pathlib
import time

from helpers.streams import full, pipe
from helpers.workers import LINE_OF_TWO, send, table, worker
from switches import Switch

pathlib.Path("map.txt").write_text(LINE_OF_TWO)


def minute_about_to_close():
    """Returns the last whole minute's start, and a wait that will close it in four or five seconds."""
    now = int(time.time())
    return (now // 60 - 1) * 60_000, f"{now % 60 + 5}s"


def report_with_junk(start):
    switch = Switch(1, start - 1000)
    datagrams = [switch.layout(start)]
    for end in range(start + 10_000, start + 60_001, 10_000):
        datagrams += [switch.records(end, [("10.0.1.1", "10.0.2.1", 1000, end - 10_000, end)]), b"junk"]
    send(datagrams)


def expect_table(start):
    for _ in range(120):
        with contextlib.suppress(FileNotFoundError):
            assert table(start)[2] == "a,b,6000,complete,ta,", table(start)
            return
        time.sleep(0.1)
    raise TimeoutError("the table wasn't published when it was due")


log = full(pipe)
start, wait = minute_about_to_close()
with worker("map.txt", "--wait", wait, stderr=log):
    report_with_junk(start)
    expect_table(start)
