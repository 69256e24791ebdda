#!/usr/bin/env python3
"""Does what test/missing_links.py does, for three tiers with 968 racks and 484 cores.

Run this in an empty folder, with the built program's path in PROGRAM and a free port in PORT.
"""
import pathlib
import sys

sys.path.insert(0, str(pathlib.Path(__file__).resolve().parent.parent / "test"))
from helpers.fabrics import three_tiers
from helpers.start_times import expect_at_most_triple

expect_at_most_triple("968 racks in three tiers", three_tiers(22))
