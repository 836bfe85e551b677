#!/usr/bin/env python3
"""Compares the built program's cards with an unpruned search in exact fractions, up to 200 seeds."""
from cards import check_answer
from exact import try_every_pair_of_batches, try_every_plan
from terms import Request

REQUESTS = [
    "90 80 5 10 25 8",
    "90 80 5 10 25 4",
    "90 80 5 10 10 13",
    "95 85 5 5 12 10",
    "98.5 92.25 2.5 7.5 20 8",
    "85 70 1 10 16 8",
    "75 50 10 1 6 13",
    "60 35 5 5 4 13",
    "20 5 10 10 5 10",
    "90 70 10 10 1 25",
    "90 70 10 10 1 24",
    "50 20 50 1 1 22",
    "100 90 5 5 10 5",
    "10 0 5 5 3 14",
    "90 80 5 10 25 2 --clear-bench",
    "90 80 5 10 25 3 --clear-bench",
    "90 80 5 10 10 7 --clear-bench",
    "90 70 10 10 1 13 --clear-bench",
    "100 90 5 5 4 5 --clear-bench",
    "10 0 5 5 3 6 --clear-bench",
    "90 80 5 10 25 8 --second-batch-limit 14.6",
    "90 80 5 10 10 13 --second-batch-limit 30",
    "20 5 10 10 5 10 --second-batch-limit 12.5",
    "90 70 10 10 1 25 --second-batch-limit 5",
    "90 80 5 10 25 3 --clear-bench --second-batch-limit 20",
    "90 80 5 10 25 3 --clear-bench --second-batch-limit 10",
    "100 90 5 5 4 5 --clear-bench --second-batch-limit 100",
    "100 90 5 5 4 5 --clear-bench --second-batch-limit 99.9999",
]

for request in map(Request.parse, REQUESTS):
    best = try_every_plan(request)
    check_answer(request, best)

    # check_lab_cards.py relies on this quicker search.
    assert try_every_pair_of_batches(request) == best, request
