#!/usr/bin/env python3
"""Checks the demo's map with the built program, which mustn't touch the folder or the port."""
import os
import socket
import subprocess

from helpers.workers import DEMO_MAP, PORT, PROGRAM

command = [PROGRAM, "--wiring", DEMO_MAP, "--witnesses"]
with socket.socket(socket.AF_INET, socket.SOCK_DGRAM) as taken:
    taken.bind(("127.0.0.1", PORT))
    for options in [[], ["--listen", f"127.0.0.1:{PORT}", "--out", "tables"]]:
        rows = subprocess.check_output(command + options, text=True, timeout=60).splitlines()
        assert rows[:3] == ["from,to,witnesses", "web,web,top-web", "web,db,top-web top-db spines"], rows
        assert len(rows) == 10 and not os.path.exists("tables"), rows
