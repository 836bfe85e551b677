"""Draws requests for large tests, which keep the program busy."""
from bisect import bisect_left
from math import exp, lgamma, log, sqrt
from statistics import NormalDist

from terms import Percent, Request

RATES = [0.5, 2, 10, 30, 50, 50, 55, 66.6667, 75, 80, 90, 95, 99, 99.8]
LIMITS = [0.0001, 0.01, 0.1, 1, 5, 10, 25, 40, 50, 50, 75, 90, 99]


def chances(seeds, rate):
    """Returns the chance of each likely count, in floating point."""
    reach = 7 * sqrt(seeds * rate * (1 - rate)) + 15
    counts = range(max(int(seeds * rate - reach), 0), min(int(seeds * rate + reach), seeds) + 1)
    log_ways = {k: lgamma(seeds + 1) - lgamma(k + 1) - lgamma(seeds - k + 1) for k in counts}
    return {k: exp(log_ways[k] + k * log(rate) + (seeds - k) * log(1 - rate)) for k in counts}


def coin_would_do(seeds, request):
    """Whether these seeds are enough for the best test there is, which may toss a coin."""
    of_good, of_poor = chances(seeds, float(request.good)), chances(seeds, float(request.poor))
    may_fail, passing = float(request.grower_risk), 0
    for count in sorted(of_good.keys() | of_poor.keys()):
        chance = of_good.get(count, 0)
        failed = min(chance, may_fail)
        may_fail -= failed
        passing += of_poor.get(count, 0) * (1 - failed / chance if chance else may_fail == 0)
    return passing <= request.buyer_risk


def draw_test(draws, least, most):
    """Returns a request whose limits need from `least` to `most` seeds, and the fewest that might do.

    Its trays hold one seed, and `draw_bench` gives it a bench.
    """
    while True:
        good, (grower_risk, buyer_risk) = draws.choice(RATES), draws.choices(LIMITS, k=2)
        apart = -sum(NormalDist().inv_cdf(limit / 100) for limit in (grower_risk, buyer_risk))
        gap = apart * sqrt(good * (100 - good) / draws.randint(least, most))
        poor = round(good - gap, draws.choice([1, 2, 4]))
        if not 0 < poor < good:
            continue
        request = Request.parse(f"{good} {poor} {grower_risk} {buyer_risk} 1 1")
        fewest = bisect_left(range(most + 1), True, lo=1, key=lambda seeds: coin_would_do(seeds, request))
        if least <= fewest <= most:
            return request, fewest


def draw_bench(draws, request, seeds):
    """Returns the request with a bench and options that allow this many seeds in both batches."""
    plain = request._replace(bench=seeds)
    cleared = request._replace(bench=(seeds + 1) // 2, clear_bench=True)
    limited = plain._replace(second_batch_limit=Percent.parse(draws.choice(["1", "5", "20", "50", "90"])))
    return draws.choice([plain, plain, cleared, limited])
