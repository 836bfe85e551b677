#!/usr/bin/env python3
"""Expects known answers to requests that are too large for the exact search."""
from program import nothing_fits, run_program
from terms import Request


def expect_card(text, *parts):
    run = run_program(Request.parse(text))
    assert run.returncode == 0, run
    for part in parts:
        assert part in run.stdout, (part, run)


# Ten thousand seeds, chosen one at a time, on a bench with no end.
expect_card("90 89 5 5 1 1000000000000", "1. Sow 4,933 seeds", "2. Sow another 6,738 seeds")

# Many plans have a risk of exactly 50%, and each is a close call.
expect_card("50 45 50 1 1 10000", "1. Sow 307 seeds")

# Every way to divide these seeds is a tie. The number is ln(0.05) / ln(0.9999), rounded up.
expect_card("100 99.99 5 5 1 100000", "1. Sow 29,956 seeds")

# They tie when they have to be divided too, and then the larger first batch wins.
divided = "100 99.99 5 5 1 20000 --clear-bench"
expect_card(divided, "1. Sow 20,000 seeds", "2. Clear the bench. Sow another 9,956 seeds")

# One dead seed fails this lot, though the count still rounds to 100%.
expect_card(
    f"{divided} --percent",
    "Use the count itself here: a whole percentage of 20,000 seeds",
    "0 to 29,955  FAIL the lot",
)

# These benches are too small, but just large enough that no quick bound rules them out.
for bench in 470, 471:
    run = run_program(Request.parse(f"90 85 5 5 1 {bench}"))
    assert nothing_fits(run) and "The smallest bench that would do is 472 seeds (472 trays)." in run.stderr, run
expect_card("90 85 5 5 1 472")
