#!/usr/bin/env python3
"""Expects the waits that README.md gives, where the bench is only just large enough or too small.

slow/long_waits.sh passes --all, to draw many more requests.
"""
import random
import sys

from draws import draw_bench, draw_test
from program import plan_within, run_within
from terms import Plan, Request

DRAWS = 60 if "--all" in sys.argv else 8
SEARCH_SECONDS = 30
WAYS_FORWARD_SECONDS = 10

plan = plan_within(SEARCH_SECONDS, Request.parse("80 78 0.1 10 1 7886"))
assert plan == Plan(first=7849, second=36, fail_below=6164, pass_from=6173, mark=6198), plan

ways = run_within(WAYS_FORWARD_SECONDS, Request.parse("50 45 0.0001 75 1 400")).stderr
assert "The smallest bench that would do is 1,665 seeds" in ways, ways

draws = random.Random(1)
for _ in range(DRAWS):
    # Just above the fewest seeds that might do, no quick bound can tell whether a plan fits.
    request, fewest = draw_test(draws, 7000, 10000)
    spare = draws.choice([0, 2, 4, 8, 16, 30, 60, 100, 200])
    run_within(SEARCH_SECONDS, draw_bench(draws, request, fewest + spare))

    # Looking for the smallest bench leads to just those benches.
    request, fewest = draw_test(draws, 1200, 2000)
    run_within(WAYS_FORWARD_SECONDS, draw_bench(draws, request, draws.randrange(1, fewest)))
