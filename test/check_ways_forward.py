#!/usr/bin/env python3
"""Compares the ways forward with an exact search of every bench in turn, and follows each one."""
from cards import check_answer
from exact import try_every_pair_of_batches
from program import run_program
from terms import Request

REQUESTS = [
    "90 85 5 5 50 8",
    "90 80 5 10 25 1",
    "90 80 5 10 25 1 --clear-bench",
    "90 80 5 10 20 5 --second-batch-limit 10",
    "90 80 5 10 20 6 --second-batch-limit 1",
    "90 80 5 10 20 6 --second-batch-limit 5",
    "90 80 5 10 25 3 --clear-bench --second-batch-limit 10",
    "90 70 10 10 1 20",
    "20 5 10 10 3 4 --clear-bench --second-batch-limit 40",
    "100 90 5 1 25 1 --second-batch-limit 99",
    "90 87 5 5 250 3",
]


def gives_card(request):
    """Asks the exact search, and expects the program to agree."""
    best = try_every_pair_of_batches(request)
    check_answer(request, best)
    return best is not None


for request in map(Request.parse, REQUESTS):
    benches = range(request.bench, 2000 // request.tray + 1)
    smallest = next(bench for bench in benches if gives_card(request._replace(bench=bench)))
    expected = [f"The smallest bench that would do is {smallest * request.tray:,} seeds ({smallest} trays)."]
    if gives_card(request._replace(clear_bench=True)):
        expected.append("A test fits this bench with --clear-bench.")
    if gives_card(request._replace(second_batch_limit=None)):
        expected.append("A test fits this bench without --second-batch-limit.")

    run = run_program(request)
    assert run.stderr.splitlines()[1:] == expected, (run, expected)
