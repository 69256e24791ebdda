#!/usr/bin/env python3
"""Stops the built program while its standard output is a terminal that fills up during a line."""
from outputs import capacity, expect_clean_stop, filled, terminal

expect_clean_stop(filled(terminal, capacity(terminal) - 45))
