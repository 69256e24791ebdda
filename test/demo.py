#!/usr/bin/env python3
"""Plays the demo to the built program, with a real socket, disk and signal."""
from helpers.workers import DEMO_MAP, PORT, table, worker
import switches

with worker(DEMO_MAP, "--wait", "5m"):
    started = switches.play(PORT)

first, second, third = (table(started + minute * 60_000) for minute in range(3))
assert first == [
    "from,to,bytes,status,witness,gaps",
    "web,web,0,complete,top-web,",
    "web,db,6000000,complete,top-web,",
    "web,backup,0,complete,top-web,",
    "db,web,60000000,complete,top-db,",
    "db,db,0,complete,top-db,",
    "db,backup,600000000,complete,top-db,",
    "backup,web,0,complete,top-backup,",
    "backup,db,0,complete,top-backup,",
    "backup,backup,0,complete,top-backup,",
], first
assert second[1:4] == [
    "web,web,,missing,,top-web:silent",
    "web,db,6000000,substituted,top-db,top-web:silent",
    "web,backup,0,substituted,top-backup,top-web:silent",
], second
assert second[4:] == first[4:] and third == second, (second, third)
