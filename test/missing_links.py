#!/usr/bin/env python3
"""Checks that leaving a few links out of a map at most triples the time that it takes to start."""
from helpers.fabrics import three_tiers, two_tiers
from helpers.start_times import expect_at_most_triple

expect_at_most_triple("1,000 racks under 64 spines", two_tiers(1000, 64))
linked_pairs = two_tiers(300, 64, has_pairs=True, are_pairs_linked=True)
for share in 0.01, 0.05, 0.2:
    expect_at_most_triple(f"32 spines, less {share:.0%}", two_tiers(400, 32), share)
    expect_at_most_triple(f"linked pairs of top switches, less {share:.0%}", linked_pairs, share)
    expect_at_most_triple(f"three tiers, less {share:.0%}", three_tiers(12), share)
