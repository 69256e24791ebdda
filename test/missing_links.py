#!/usr/bin/env python3
"""Checks that leaving a few links out of a map at most triples the time that it takes to start."""
from start_times import expect_at_most_triple, two_tiers

expect_at_most_triple("1,000 racks under 64 spines", two_tiers(1000, 64))
