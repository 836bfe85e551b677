"""Searches in exact fractions, which share nothing with the program. Every count keeps its chance."""
from bisect import bisect_left
from fractions import Fraction
from functools import cache, lru_cache
from itertools import accumulate
from math import comb
from typing import NamedTuple

from terms import Plan


@cache
def weights(seeds, rate):
    """The chance of each count, times the rate's denominator for each seed."""
    up, down = rate.numerator, rate.denominator - rate.numerator
    return [comb(seeds, k) * up**k * down ** (seeds - k) for k in range(seeds + 1)]


def sums_below(values):
    return list(accumulate(values, initial=0))


@lru_cache(8)
def all_sums(first, second, rate):
    return [total * rate.denominator**second for total in sums_below(weights(first, rate))]


@lru_cache(1024)
def pass_sums(first, second, mark, rate):
    """Running sums over the first count: of all outcomes, and of those that reach the mark."""
    below = sums_below(weights(second, rate))
    return (
        all_sums(first, second, rate),
        sums_below(
            weight * (below[-1] - below[min(max(mark - k, 0), second + 1)])
            for k, weight in enumerate(weights(first, rate))
        ),
    )


class Outcomes(NamedTuple):
    """The weights of what may become of a lot."""

    passing: int
    sowing_again: int
    all: int


def outcomes(plan, rate):
    every, reaching = pass_sums(plan.first, plan.second, plan.mark, rate)
    return Outcomes(
        passing=every[-1] - every[plan.pass_from] + reaching[plan.pass_from] - reaching[plan.fail_below],
        sowing_again=every[plan.pass_from] - every[plan.fail_below],
        all=every[-1],
    )


def alone(seeds, cut):
    """The test that judges one batch by itself."""
    return Plan(seeds, 0, fail_below=cut, pass_from=cut)


def risks(plan, good_rate, poor_rate):
    """Returns the grower's risk and the buyer's."""
    good, poor = outcomes(plan, good_rate), outcomes(plan, poor_rate)
    return Fraction(good.all - good.passing, good.all), Fraction(poor.passing, poor.all)


def average(plan, rate):
    lots = outcomes(plan, rate)
    return plan.first + Fraction(plan.second * lots.sowing_again, lots.all)


def is_at_most(weight, whole, limit):
    return weight * limit.denominator <= limit.numerator * whole


def suits_grower(plan, request):
    good = outcomes(plan, request.good)
    return is_at_most(good.all - good.passing, good.all, request.grower_risk)


def suits_buyer(plan, request):
    poor = outcomes(plan, request.poor)
    return is_at_most(poor.passing, poor.all, request.buyer_risk)


def keeps_second_batch_limit(plan, request):
    if request.second_batch_limit is None:
        return True
    both = outcomes(plan, request.good), outcomes(plan, request.poor)
    return all(is_at_most(lots.sowing_again, lots.all, request.second_batch_limit) for lots in both)


def first_batches(request):
    return range(request.tray, request.bench_seeds() + 1, request.tray)


def second_batches(request, first):
    room = request.bench_seeds() - (0 if request.clear_bench else first)
    return range(request.tray, room + 1, request.tray)


def try_every_plan(request):
    """Returns the least average of any plan that qualifies, or None.

    It skips only cuts that break a limit before any second batch is sown.
    """
    best = None
    for first in first_batches(request):
        fail_cuts = [cut for cut in range(first + 2) if suits_grower(alone(first, cut), request)]
        pass_cuts = [cut for cut in range(first + 2) if suits_buyer(alone(first, cut), request)]
        for second in [0, *second_batches(request, first)]:
            for low, high in ((low, high) for low in fail_cuts for high in pass_cuts if low <= high):
                unmarked = Plan(first, second, low, high)
                cost = average(unmarked, request.good)
                if best is not None and cost >= best:
                    continue
                if not keeps_second_batch_limit(unmarked, request):
                    continue
                for mark in range(low, high + second + 1):
                    grower, buyer = risks(Plan(first, second, low, high, mark), request.good, request.poor)
                    if grower <= request.grower_risk and buyer <= request.buyer_risk:
                        best = cost
    return best


def first_where(values, test):
    """The first value in a range that passes a test which all later ones pass, or else its end."""
    return values.start + bisect_left(values, True, key=test)


def try_every_pair_of_batches(request):
    """Gives try_every_plan's answer at a lab's sizes.

    It relies only on this: raising a cut or the mark passes fewer lots, widening the cuts or
    enlarging a batch sows more seeds, and widening the cuts sows a second batch more often.
    """
    best = None
    for first in first_batches(request):
        if best is not None and first >= best:
            break
        cuts = range(first + 2)
        most_low = first_where(cuts, lambda cut: not suits_grower(alone(first, cut), request)) - 1
        least_high = first_where(cuts, lambda cut: suits_buyer(alone(first, cut), request))
        if least_high <= most_low:
            return first
        if not keeps_second_batch_limit(Plan(first, request.tray, most_low, least_high), request):
            continue
        for second in second_batches(request, first):
            if best is not None and average(Plan(first, second, most_low, least_high), request.good) >= best:
                break
            marks = range(first + second + 2)
            strictest, most_lenient = Plan(first, second, most_low, first + 1), Plan(first, second, 0, least_high)
            start = first_where(marks, lambda mark: suits_buyer(strictest._replace(mark=mark), request))
            stop = first_where(marks, lambda mark: not suits_grower(most_lenient._replace(mark=mark), request))
            for mark in range(start, stop):
                for low in range(most_low + 1):
                    highs = range(least_high, first + 2)
                    high = first_where(highs, lambda cut: suits_buyer(Plan(first, second, low, cut, mark), request))
                    plan = Plan(first, second, low, high, mark)
                    if high > first + 1 or not suits_grower(plan, request):
                        continue
                    if keeps_second_batch_limit(plan, request):
                        cost = average(plan, request.good)
                        best = cost if best is None else min(best, cost)
    return best


def fairest_mark(plan, request):
    """Of all final pass marks, the highest one whose larger ratio of a risk to its limit is least."""
    def larger_ratio(mark):
        other = plan._replace(mark=mark) if plan.second else alone(plan.first, mark)
        grower, buyer = risks(other, request.good, request.poor)
        return max(grower / request.grower_risk, buyer / request.buyer_risk)

    return min(reversed(range(plan.first + plan.second + 2)), key=larger_ratio)


def smallest_single_stage(request):
    """Returns the smallest single-stage test, with its fairest pass mark, or None."""
    for seeds in first_batches(request):
        for cut in range(seeds + 2):
            plan = alone(seeds, cut)
            if suits_grower(plan, request) and suits_buyer(plan, request):
                mark = fairest_mark(plan, request)
                return Plan(seeds, 0, fail_below=mark, pass_from=mark, mark=mark)
    return None
