#!/usr/bin/env python3
"""Starts and stops the built program with both of its outputs stuck, in each way that they can be.

It has a line to log as it starts, for a junk datagram, and for a table that's already there.
"""
import concurrent.futures
import os
import pathlib
import pty
import socket
import subprocess
import time

from harness import PORT, fill


def full_pipe():
    _, output = os.pipe()
    fill(output)
    return output


def full_socket():
    output, _ = (end.detach() for end in socket.socketpair())
    fill(output)
    return output


def full_terminal():
    _, output = pty.openpty()
    fill(output)
    return output


def closed_pipe():
    reader, output = os.pipe()
    os.close(reader)
    return output


def check(index, make_output):
    folder, port = pathlib.Path(make_output.__name__), PORT + index
    folder.mkdir()
    minute = int(time.time()) // 60
    kept, due = (time.strftime("%Y-%m-%dT%H%MZ.csv", time.gmtime((minute - ago) * 60)) for ago in (1, 0))
    (folder / kept).touch()

    output = make_output()
    command = [os.environ["PROGRAM"], "--wiring", "map.txt", "--out", folder, "--wait", "2m"]
    with subprocess.Popen(command + ["--listen", f"127.0.0.1:{port}"], stdout=output, stderr=output) as process:
        try:
            for _ in range(200):
                if f":{port:04X} " in pathlib.Path("/proc/net/udp").read_text():
                    break
                time.sleep(0.1)
            with socket.socket(socket.AF_INET, socket.SOCK_DGRAM) as out:
                out.sendto(b"junk", ("127.0.0.1", port))
            time.sleep(2)
            assert process.poll() is None, folder
            process.terminate()
            assert process.wait(timeout=30) == 0, folder
        finally:
            process.kill()
    assert (folder / due).read_text().splitlines()[2] == "a,b,,missing,,no_witness", folder


pathlib.Path("map.txt").write_text("switch ta 1\nrack a 10.0.1.0/24\nrack b 10.0.2.0/24\nlink a ta\n")
with concurrent.futures.ThreadPoolExecutor() as pool:
    list(pool.map(check, range(4), [full_pipe, full_socket, full_terminal, closed_pipe]))
