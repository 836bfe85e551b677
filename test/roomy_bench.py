#!/usr/bin/env python3
"""Expects about the wait that README.md gives for ten thousand seeds, where there's room to spare.

slow/long_waits.sh passes --all, to draw many more requests.
"""
import random
import sys

from waits import draw_bench, draw_test, plan_within, run_within

DRAWS = 60 if "--all" in sys.argv else 8

# README.md gives up to 15 s for the slowest of these. The rest is for a slower machine.
SECONDS = 25

assert plan_within(SECONDS, "50 48.8 50 1 1 100000") == (5396, 5593, 2685, 2732, 5484)
assert plan_within(SECONDS, "55 53.9 50 1 1 22227") == (6295, 6633, 3448, 3500, 7099)

draws = random.Random(1)
for _ in range(DRAWS):
    test, fewest = draw_test(draws, 8000, 10000)
    seeds = draws.choice([fewest * 4 // 3, fewest * 2, 10**12])
    run_within(SECONDS, f"{test} {draw_bench(draws, seeds)}")
