#!/usr/bin/env python3
"""Compares the built program's cards with an exact search, on a lab's usual requests.

They have 200 to 800 seeds in trays of 25, 50 or 100, and rates that are 5 points apart. At the lower
rates, the program cuts unlikely counts off both ends of its distributions.

The gate tries every fifth combination, and some on small benches with --clear-bench or a
second-batch limit. slow/lab_sizes.sh passes --all, to try each.
"""
import sys
from itertools import cycle, product

from cards import check_answer
from exact import try_every_pair_of_batches
from terms import Request

RATES = ["99 94", "95 90", "90 85", "85 80", "80 75", "70 65", "55 50"]
LIMITS = ["5 5", "5 10", "10 20", "1 25"]
BENCHES = ["25 8", "25 20", "25 32", "50 8", "50 16", "100 6", "100 8"]
COMBINATIONS = [" ".join(parts) for parts in product(RATES, LIMITS, BENCHES)]
EDGES = [
    # The last bench that's too small, and the first that isn't.
    "90 85 5 5 25 18",
    "90 85 5 5 25 19",
    "80 75 5 10 25 23",
    "80 75 5 10 25 24",
    # Rates that aren't round, and counts with commas.
    "92.5 87.5 2.5 7.5 50 16",
    "60 55 5 5 100 14",
]
OPTIONS = ["--clear-bench", "--second-batch-limit 15", "--clear-bench --second-batch-limit 32.5"]
WITH_OPTIONS = [f"{request} {options}" for request, options in zip(COMBINATIONS, cycle(OPTIONS))]
ON_SMALL_BENCHES = [text for text in WITH_OPTIONS if Request.parse(text).bench_seeds() <= 400]

requests = COMBINATIONS + WITH_OPTIONS if "--all" in sys.argv else COMBINATIONS[::5] + ON_SMALL_BENCHES[::5]
for request in map(Request.parse, requests + EDGES):
    check_answer(request, try_every_pair_of_batches(request))
