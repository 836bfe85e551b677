#!/usr/bin/env python3
"""Expects the waits that README.md gives, where the bench is only just large enough or too small.

slow/long_waits.sh passes --all, to draw many more requests.
"""
import random
import sys

from waits import draw_bench, draw_test, plan_within, run_within

DRAWS = 60 if "--all" in sys.argv else 8
SEARCH_SECONDS = 30
WAYS_FORWARD_SECONDS = 10

assert plan_within(SEARCH_SECONDS, "80 78 0.1 10 1 7886") == (7849, 36, 6164, 6173, 6198)

ways = run_within(WAYS_FORWARD_SECONDS, "50 45 0.0001 75 1 400").stderr
assert "The smallest bench that would do is 1,665 seeds" in ways, ways

draws = random.Random(1)
for _ in range(DRAWS):
    # Just above the fewest seeds that might do, no quick bound can tell whether a plan fits.
    test, fewest = draw_test(draws, 7000, 10000)
    spare = draws.choice([0, 2, 4, 8, 16, 30, 60, 100, 200])
    run_within(SEARCH_SECONDS, f"{test} {draw_bench(draws, fewest + spare)}")

    # Looking for the smallest bench leads to just those benches.
    test, fewest = draw_test(draws, 1200, 2000)
    run_within(WAYS_FORWARD_SECONDS, f"{test} {draw_bench(draws, draws.randrange(1, fewest))}")
