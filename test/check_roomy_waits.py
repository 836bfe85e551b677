#!/usr/bin/env python3
"""Expects about the wait that README.md gives for ten thousand seeds, where there's room to spare.

slow/long_waits.sh passes --all, to draw many more requests.
"""
import random
import sys

from draws import draw_bench, draw_test
from program import plan_within, run_within
from terms import Plan, Request

DRAWS = 60 if "--all" in sys.argv else 8

# README.md gives up to 15 s for the slowest of these. The rest is for a slower machine.
SECONDS = 25

plan = plan_within(SECONDS, Request.parse("50 48.8 50 1 1 100000"))
assert plan == Plan(first=5396, second=5593, fail_below=2685, pass_from=2732, mark=5484), plan
plan = plan_within(SECONDS, Request.parse("55 53.9 50 1 1 22227"))
assert plan == Plan(first=6295, second=6633, fail_below=3448, pass_from=3500, mark=7099), plan

draws = random.Random(1)
for _ in range(DRAWS):
    request, fewest = draw_test(draws, 8000, 10000)
    seeds = draws.choice([fewest * 4 // 3, fewest * 2, 10**12])
    run_within(SECONDS, draw_bench(draws, request, seeds))
