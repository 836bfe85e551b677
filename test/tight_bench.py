#!/usr/bin/env python3
"""Expects the waits that README.md gives, where the bench is only just large enough or too small."""
from waits import plan_within, run_within

SEARCH_SECONDS = 30
WAYS_FORWARD_SECONDS = 10

assert plan_within(SEARCH_SECONDS, "80 78 0.1 10 1 7886") == (7849, 36, 6164, 6173, 6198)

ways = run_within(WAYS_FORWARD_SECONDS, "50 45 0.0001 75 1 400").stderr
assert "The smallest bench that would do is 1,665 seeds" in ways, ways
