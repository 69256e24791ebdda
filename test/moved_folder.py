#!/usr/bin/env python3
"""Moves, removes and replaces a running worker's folder, with real locks and the program's limits."""
import concurrent.futures
import pathlib
import subprocess
import time

from helpers.workers import LINE_OF_TWO, PORT, command, last_minute, send, table, table_name, worker
from switches import Switch

# Each has a command to run first, the worker's --out, and the command that changes what that names.
CHANGES = [
    ("", "tables", "mv tables tables.old"),
    ("", "tables", "rm -r tables"),
    ("", "tables", "mv tables tables.old && mkdir -p tables"),
    ("", "data/tables", "mv data/tables tables.old && rm -r data"),
    ("mkdir tables.old new && ln -s tables.old tables", "tables", "ln -sfn new tables"),
]


def check(index, change):
    setup, out, shell_command = change
    home, port = pathlib.Path(str(index)), PORT + index
    home.mkdir()
    subprocess.run(setup, shell=True, cwd=home, check=True)
    start, end = last_minute()
    switch = Switch(1, start)

    with worker("../map.txt", out=out, port=port, stop_timeout=60, cwd=home):
        send([switch.layout(start), switch.records(end, [("10.0.1.1", "10.0.2.1", 6000, start, end)])], port)
        subprocess.run(shell_command, shell=True, cwd=home, check=True)
        time.sleep(6)

        # A worker takes its folder before its port.
        again = command("../map.txt", out=out, port=port)
        second = subprocess.run(again, cwd=home, capture_output=True, text=True, timeout=30)
        assert second.returncode == 2 and "another worker is publishing" in second.stderr, (change, second)

    assert table(start, home / out)[2] == "a,b,6000,complete,ta,", change
    assert not (home / "tables.old" / table_name(start)).exists(), change


pathlib.Path("map.txt").write_text(LINE_OF_TWO)
with concurrent.futures.ThreadPoolExecutor(len(CHANGES)) as pool:
    list(pool.map(check, range(len(CHANGES)), CHANGES))
