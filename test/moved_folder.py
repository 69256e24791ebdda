#!/usr/bin/env python3
"""Moves, removes and replaces a running worker's folder, with real locks and the program's limits."""
import concurrent.futures
import os
import pathlib
import socket
import subprocess
import time

from harness import PORT
from switches import Switch

# Each has a command to run first, the worker's --out, and the command that changes what that names.
CHANGES = [
    ("", "tables", "mv tables tables.old"),
    ("", "tables", "rm -r tables"),
    ("", "tables", "mv tables tables.old && mkdir -p tables"),
    ("", "data/tables", "mv data/tables tables.old && rm -r data"),
    ("mkdir tables.old new && ln -s tables.old tables", "tables", "ln -sfn new tables"),
]


def check(index, change):
    setup, out, shell_command = change
    home, port = pathlib.Path(str(index)), PORT + index
    home.mkdir()
    subprocess.run(setup, shell=True, cwd=home, check=True)
    start = (int(time.time()) // 60 - 1) * 60_000
    switch, end = Switch(1, start), start + 60_000

    command = [os.environ["PROGRAM"], "--wiring", "../map.txt", "--out", out, "--listen", f"127.0.0.1:{port}"]
    with subprocess.Popen(command, cwd=home, stdout=subprocess.PIPE) as process:
        try:
            assert process.stdout.readline().startswith(b"listening")
            with socket.socket(type=socket.SOCK_DGRAM) as sender:
                for datagram in switch.layout(start), switch.records(end, [("10.0.1.1", "10.0.2.1", 6000, start, end)]):
                    sender.sendto(datagram, ("127.0.0.1", port))
            subprocess.run(shell_command, shell=True, cwd=home, check=True)
            time.sleep(6)

            # A worker takes its folder before its port.
            second = subprocess.run(command, cwd=home, capture_output=True, text=True, timeout=30)
            assert second.returncode == 2 and "another worker is publishing" in second.stderr, (change, second)
            process.terminate()
            assert process.wait(timeout=60) == 0, change
        finally:
            process.kill()

    name = time.strftime("%Y-%m-%dT%H%MZ.csv", time.gmtime(start // 1000))
    assert (home / out / name).read_text().splitlines()[2] == "a,b,6000,complete,ta,", change
    assert not (home / "tables.old" / name).exists(), change


pathlib.Path("map.txt").write_text(
    "switch ta 1\nswitch tb 2\nrack a 10.0.1.0/24\nrack b 10.0.2.0/24\nlink a ta\nlink b tb\nlink ta tb\n"
)
with concurrent.futures.ThreadPoolExecutor(len(CHANGES)) as pool:
    list(pool.map(check, range(len(CHANGES)), CHANGES))
