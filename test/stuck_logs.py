#!/usr/bin/env python3
"""Starts and stops the built program with both of its outputs stuck, in each way that they can be.

It has a line to log as it starts, for a junk datagram, and for a table that's already there.
"""
import concurrent.futures
import os
import pathlib
import pty
import socket
import time

from helpers.workers import PORT, command, fill, last_minute, running, send, stop, table, table_name


def full_pipe():
    _, output = os.pipe()
    fill(output)
    return output


def full_socket():
    output, _ = (end.detach() for end in socket.socketpair())
    fill(output)
    return output


def full_terminal():
    _, output = pty.openpty()
    fill(output)
    return output


def closed_pipe():
    reader, output = os.pipe()
    os.close(reader)
    return output


def check(index, make_output):
    folder, port = pathlib.Path(make_output.__name__), PORT + index
    folder.mkdir()
    kept, due = last_minute()
    (folder / table_name(kept)).touch()

    output = make_output()
    with running(command("map.txt", "--wait", "2m", out=folder, port=port), stdout=output, stderr=output) as process:
        for _ in range(200):
            if f":{port:04X} " in pathlib.Path("/proc/net/udp").read_text():
                break
            time.sleep(0.1)
        send([b"junk"], port)
        time.sleep(2)
        assert process.poll() is None, folder
        stop(process, timeout=30)
    assert table(due, folder)[2] == "a,b,,missing,,no_witness", folder


pathlib.Path("map.txt").write_text("switch ta 1\nrack a 10.0.1.0/24\nrack b 10.0.2.0/24\nlink a ta\n")
with concurrent.futures.ThreadPoolExecutor() as pool:
    list(pool.map(check, range(4), [full_pipe, full_socket, full_terminal, closed_pipe]))
