#!/usr/bin/env python3
"""Compares the built program's cards with an unpruned search in exact fractions, at a lab's sizes."""
import os
import re
import subprocess
from fractions import Fraction
from functools import cache
from itertools import accumulate
from math import comb

OPTIONS = ["--good", "--poor", "--grower-risk", "--buyer-risk", "--tray", "--bench"]
REQUESTS = [
    "90 80 5 10 25 8",
    "90 80 5 10 25 4",
    "90 80 5 10 10 13",
    "95 85 5 5 12 10",
    "98.5 92.25 2.5 7.5 20 8",
    "85 70 1 10 16 8",
    "75 50 10 1 6 13",
    "60 35 5 5 4 13",
    "20 5 10 10 5 10",
    "90 70 10 10 1 25",
    "90 70 10 10 1 24",
    "50 20 50 1 1 22",
    "100 90 5 5 10 5",
    "10 0 5 5 3 14",
]


@cache
def weights(seeds, rate):
    """The chance of each count, times the rate's denominator for each seed."""
    up, down = rate.numerator, rate.denominator - rate.numerator
    return [comb(seeds, k) * up**k * down ** (seeds - k) for k in range(seeds + 1)]


def sums_below(values):
    return list(accumulate(values, initial=0))


@cache
def pass_sums(first, second, mark, rate):
    """Running sums over the first count: of all outcomes, and of those that reach the mark."""
    again = weights(second, rate)
    return (
        sums_below(weight * sum(again) for weight in weights(first, rate)),
        sums_below(weight * sum(again[max(mark - k, 0):]) for k, weight in enumerate(weights(first, rate))),
    )


def figures(plan, rate):
    """Returns the weight of passing, the weight of sowing again, and the weight of everything."""
    first, second, fail_below, pass_from, mark = plan
    every, reaching = pass_sums(first, second, mark, rate)
    passing = every[-1] - every[pass_from] + reaching[pass_from] - reaching[fail_below]
    return passing, every[pass_from] - every[fail_below], every[-1]


def risks(plan, good, poor):
    good_passing, _, good_all = figures(plan, good)
    poor_passing, _, poor_all = figures(plan, poor)
    return Fraction(good_all - good_passing, good_all), Fraction(poor_passing, poor_all)


def average(plan, rate):
    _, again, everything = figures(plan, rate)
    return plan[0] + Fraction(plan[1] * again, everything)


def lowest_average(good, poor, limits, tray, bench):
    """Tries every plan. It skips only cuts that break a limit before any second batch is sown."""
    best = None
    for first in range(tray, tray * bench + 1, tray):
        alone = [risks((first, 0, cut, cut, 0), good, poor) for cut in range(first + 2)]
        fail_cuts = [cut for cut, risk in enumerate(alone) if risk[0] <= limits[0]]
        pass_cuts = [cut for cut, risk in enumerate(alone) if risk[1] <= limits[1]]
        for second in range(0, tray * bench - first + 1, tray):
            for cuts in ((low, high) for low in fail_cuts for high in pass_cuts if low <= high):
                cost = average((first, second, *cuts, 0), good)
                if best is not None and cost >= best:
                    continue
                for mark in range(cuts[0], cuts[1] + second + 1):
                    grower, buyer = risks((first, second, *cuts, mark), good, poor)
                    if grower <= limits[0] and buyer <= limits[1]:
                        best = cost
    return best


def read_step(step):
    """Returns a step's seeds, and its instruction for each count from 0 up."""
    instructions = []
    for low, high, word in re.findall(r"^ +(\d+)(?: to (\d+))?  (FAIL|SOW|PASS)", step, re.M):
        assert int(low) == len(instructions), step
        instructions += [word] * (int(high or low) - int(low) + 1)
    assert instructions == sorted(instructions, key=["FAIL", "SOW", "PASS"].index), step
    return int(re.search(r"(\d+) seed", step)[1]), instructions


def read_plan(card):
    steps = [read_step(part) for part in card.split("\n\n") if re.match(r"\d\. Sow", part)]
    first, after_first = steps[0]
    assert len(after_first) == first + 1 and ("SOW" in after_first) == (len(steps) == 2), card
    second, after_second = steps[-1] if len(steps) == 2 else (0, after_first)
    assert len(after_second) == first + second + 1 and "SOW" not in after_second, card
    return first, second, after_first.count("FAIL"), first + 1 - after_first.count("PASS"), after_second.count("FAIL")


def check(request):
    words = request.split()
    good, poor, *limits = (Fraction(word) / 100 for word in words[:4])
    tray, bench = map(int, words[4:])
    arguments = [part for pair in zip(OPTIONS, words) for part in pair]
    run = subprocess.run([os.environ["PROGRAM"], *arguments], capture_output=True, text=True)
    best = lowest_average(good, poor, limits, tray, bench)
    if best is None:
        assert (run.returncode, run.stdout) == (1, "") and "nothing fits" in run.stderr, run
        return

    assert run.returncode == 0, run
    plan = read_plan(run.stdout)
    assert plan[0] % tray == plan[1] % tray == 0 and plan[0] + plan[1] <= tray * bench, run
    assert average(plan, good) == best, (run, float(best))
    shown = [Fraction(figure) / 100 for figure in re.findall(r"([\d.]+)%  limit", run.stdout)]
    for risk, figure, limit in zip(risks(plan, good, poor), shown, limits, strict=True):
        assert figure - Fraction(1, 10**6) < risk <= figure <= limit, run


for request in REQUESTS:
    check(request)
    pass_sums.cache_clear()
