#!/usr/bin/env python3
"""Stops the built program with 661 tables to announce, on a terminal that nobody reads.

Run this in an empty folder, with the built program's path in PROGRAM and a free port in PORT.
"""
import pathlib
import sys

sys.path.insert(0, str(pathlib.Path(__file__).resolve().parent.parent / "test"))
from helpers.streams import terminal
from helpers.workers import expect_clean_stop

expect_clean_stop(terminal(), wait_minutes=11 * 60)
