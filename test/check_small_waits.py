#!/usr/bin/env python3
"""Expects a quick answer wherever the test that's asked for is small."""
import random

from exact import alone, average, risks, try_every_plan
from program import plan_within
from terms import Percent, Plan, Request

# Over five times what these requests take.
MAX_SECONDS = 3

RATES = "0 0.0001 0.01 0.1 1 10 50 90 99 99.9 99.99 99.999 99.9999 100".split()
LIMITS = "0.0001 0.001 0.1 1 5 10 50 90 99.9 99.9999".split()


def quick_plan(text):
    return plan_within(MAX_SECONDS, Request.parse(text))


def check_endless_bench(text):
    """If a plan fits the request's few seeds, expects one that's no dearer from a bench with no end."""
    small = Request.parse(text)
    best = try_every_plan(small)
    if best is not None:
        plan = plan_within(MAX_SECONDS, small._replace(bench=10**12))
        assert average(plan, small.good) <= best, small


def draw_options(draws):
    """Returns --clear-bench, a second-batch limit or both."""
    limit = f"--second-batch-limit {draws.choice(['0', '100', *LIMITS])}"
    return draws.choice(["--clear-bench", limit, f"--clear-bench {limit}"])


def draw_rates(draws):
    """Returns a good rate and a poor one. Half of the time, they're neighbors in RATES."""
    good = draws.randrange(1, len(RATES))
    return RATES[good], RATES[draws.choice([good - 1, draws.randrange(good)])]


def draw_limits(draws, rates):
    """Half of the time, a limit is exactly the risk of a cut on a few seeds, if it can be."""
    good, poor = map(Percent.parse, rates)
    seeds = draws.randint(1, 3)
    cut = draws.randint(1, seeds)
    for risk in risks(alone(seeds, cut), good, poor):
        units = risk * 10**6
        can_be_typed = 0 < risk < 1 and units.denominator == 1
        yield f"{int(units)}e-4" if can_be_typed and draws.random() < 0.5 else draws.choice(LIMITS)


draws = random.Random(1)

# On a bench of a thousand seeds, any rates and limits are quick.
for _ in range(300):
    quick_plan(" ".join([*draw_rates(draws), *draws.choices(LIMITS, k=2), "1 1000"]))

# If a plan fits in a few seeds, a bench with no end is quick too.
for _ in range(600):
    rates = draw_rates(draws)
    check_endless_bench(" ".join([*rates, *draw_limits(draws, rates), "1 6"]))

# The same goes with a second-batch limit, or a bench that's cleared.
for _ in range(200):
    rates = draw_rates(draws)
    check_endless_bench(" ".join([*rates, *draw_limits(draws, rates), "1 4", draw_options(draws)]))

# With trays of 25, the ways forward are quick, even where they take thousands of seeds to find.
for _ in range(200):
    good = draws.choice([5, 20, 50, 70, 90, 95, 100])
    rates = f"{good} {good - draws.randint(5, 45) / 10:.1f}"
    limits = " ".join(draws.choices(["0.1", "1", "5", "10", "50"], k=2))
    quick_plan(f"{rates} {limits} 25 {draws.randint(1, 80)} {draws.choice(['', draw_options(draws)])}")

# A test that tossed a coin could meet these limits with far fewer seeds than any plan.
plan = quick_plan("99.99 99.9 75 10 1 3000")
assert plan == Plan(first=1119, second=1183, fail_below=1119, pass_from=1120, mark=2302), plan
assert quick_plan("1 0.1 0.001 99.9 1 1000") is None

# Passing a lot when its first two seeds come up takes exactly the buyer's 1%.
plan = quick_plan("99.999 10 0.001 1 1 100000")
assert plan == Plan(first=3, second=1, fail_below=2, pass_from=3, mark=3), plan

# One tray is so much more than these tests need that their risks are too small for floating point.
plan = quick_plan("90 10 5 5 20001 1")
assert plan == Plan(first=20001, second=0, fail_below=10001, pass_from=10001, mark=10001), plan
plan = quick_plan("90 0 5 5 20000 1")
assert plan == Plan(first=20000, second=0, fail_below=1, pass_from=1, mark=1), plan
plan = quick_plan("100 0 5 5 20000 1")
assert plan == Plan(first=20000, second=0, fail_below=20000, pass_from=20000, mark=20000), plan
