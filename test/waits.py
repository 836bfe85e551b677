"""Runs the built program against the clock, and draws requests that keep it busy."""
import resource
from bisect import bisect_left
from math import exp, lgamma, log, sqrt
from statistics import NormalDist

from cards import parse, read_card, read_plan, run_program

RATES = [0.5, 2, 10, 30, 50, 50, 55, 66.6667, 75, 80, 90, 95, 99, 99.8]
LIMITS = [0.0001, 0.01, 0.1, 1, 5, 10, 25, 40, 50, 50, 75, 90, 99]


def run_within(seconds, request):
    """Expects an answer within this much time on the processor, so that a busy machine can pass."""
    run = run_program(request, preexec_fn=lambda: resource.setrlimit(resource.RLIMIT_CPU, (seconds, seconds)))
    assert run.returncode >= 0, f"{request} was stopped after {seconds} s"
    assert run.returncode == 0 or (run.returncode == 1 and "nothing fits" in run.stderr), run
    return run


def plan_within(seconds, request):
    """Returns the card's plan, or None if nothing fits."""
    run = run_within(seconds, request)
    return read_plan(read_card(run)) if run.returncode == 0 else None


def chances(seeds, rate):
    """Returns the chance of each likely count, in floating point."""
    reach = 7 * sqrt(seeds * rate * (1 - rate)) + 15
    counts = range(max(int(seeds * rate - reach), 0), min(int(seeds * rate + reach), seeds) + 1)
    log_ways = {k: lgamma(seeds + 1) - lgamma(k + 1) - lgamma(seeds - k + 1) for k in counts}
    return {k: exp(log_ways[k] + k * log(rate) + (seeds - k) * log(1 - rate)) for k in counts}


def coin_would_do(seeds, good, poor, limits):
    """Whether these seeds are enough for the best test there is, which may toss a coin."""
    of_good, of_poor = chances(seeds, float(good)), chances(seeds, float(poor))
    may_fail, passing = float(limits[0]), 0
    for count in sorted(of_good.keys() | of_poor.keys()):
        chance = of_good.get(count, 0)
        failed = min(chance, may_fail)
        may_fail -= failed
        passing += of_poor.get(count, 0) * (1 - failed / chance if chance else may_fail == 0)
    return passing <= limits[1]


def draw_test(draws, least, most):
    """Returns rates and limits that need from `least` to `most` seeds, and the fewest that might do."""
    while True:
        good, limits = draws.choice(RATES), draws.choices(LIMITS, k=2)
        apart = -sum(NormalDist().inv_cdf(limit / 100) for limit in limits)
        gap = apart * sqrt(good * (100 - good) / draws.randint(least, most))
        poor = round(good - gap, draws.choice([1, 2, 4]))
        if not 0 < poor < good:
            continue
        test = f"{good} {poor} {limits[0]} {limits[1]}"
        asked = parse(f"{test} 1 1")[:3]
        fewest = bisect_left(range(most + 1), True, lo=1, key=lambda seeds: coin_would_do(seeds, *asked))
        if least <= fewest <= most:
            return test, fewest


def draw_bench(draws, seeds):
    """Returns trays of one seed, with a bench and options that allow this many in both batches."""
    limit = draws.choice([1, 5, 20, 50, 90])
    plain = f"1 {seeds}"
    return draws.choice([plain, plain, f"1 {(seeds + 1) // 2} --clear-bench", f"{plain} --second-batch-limit {limit}"])
