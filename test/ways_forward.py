#!/usr/bin/env python3
"""Compares the ways forward with an exact search of every bench in turn, and follows each one."""
from cards import check, parse, run_program
from exact import try_every_pair_of_batches

REQUESTS = [
    ("90 85 5 5 50", 8, []),
    ("90 80 5 10 25", 1, []),
    ("90 80 5 10 25", 1, ["--clear-bench"]),
    ("90 80 5 10 20", 5, ["--second-batch-limit 10"]),
    ("90 80 5 10 20", 6, ["--second-batch-limit 1"]),
    ("90 80 5 10 20", 6, ["--second-batch-limit 5"]),
    ("90 80 5 10 25", 3, ["--clear-bench", "--second-batch-limit 10"]),
    ("90 70 10 10 1", 20, []),
    ("20 5 10 10 3", 4, ["--clear-bench", "--second-batch-limit 40"]),
    ("100 90 5 1 25", 1, ["--second-batch-limit 99"]),
    ("90 87 5 5 250", 3, []),
]


def gives_card(start, bench, options):
    """Asks the exact search, and expects the program to agree."""
    request = " ".join([start, str(bench), *options])
    best = try_every_pair_of_batches(*parse(request))
    check(request, best)
    return best is not None


for start, bench, options in REQUESTS:
    tray = int(start.split()[-1])
    smallest = next(trays for trays in range(bench, 2000 // tray + 1) if gives_card(start, trays, options))
    expected = [f"The smallest bench that would do is {smallest * tray:,} seeds ({smallest} trays)."]
    if gives_card(start, bench, sorted({*options, "--clear-bench"})):
        expected.append("A test fits this bench with --clear-bench.")
    if gives_card(start, bench, [option for option in options if option == "--clear-bench"]):
        expected.append("A test fits this bench without --second-batch-limit.")

    run = run_program(" ".join([start, str(bench), *options]))
    assert run.stderr.splitlines()[1:] == expected, (run, expected)
