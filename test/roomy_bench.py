#!/usr/bin/env python3
"""Expects about the wait that README.md gives for ten thousand seeds, where there's room to spare."""
from waits import plan_within

# Three times that wait, for a slower machine.
SECONDS = 15

assert plan_within(SECONDS, "50 48.8 50 1 1 100000") == (5396, 5593, 2685, 2732, 5484)
assert plan_within(SECONDS, "55 53.9 50 1 1 22227") == (6295, 6633, 3448, 3500, 7099)
