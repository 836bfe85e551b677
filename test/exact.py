"""Searches in exact fractions, which share nothing with the program. Every count keeps its chance.

A plan is (first, second, fail_below, pass_from, mark).
"""
from bisect import bisect_left
from fractions import Fraction
from functools import cache, lru_cache
from itertools import accumulate
from math import comb


@cache
def weights(seeds, rate):
    """The chance of each count, times the rate's denominator for each seed."""
    up, down = rate.numerator, rate.denominator - rate.numerator
    return [comb(seeds, k) * up**k * down ** (seeds - k) for k in range(seeds + 1)]


def sums_below(values):
    return list(accumulate(values, initial=0))


@lru_cache(8)
def all_sums(first, second, rate):
    return [total * rate.denominator**second for total in sums_below(weights(first, rate))]


@lru_cache(1024)
def pass_sums(first, second, mark, rate):
    """Running sums over the first count: of all outcomes, and of those that reach the mark."""
    below = sums_below(weights(second, rate))
    return (
        all_sums(first, second, rate),
        sums_below(
            weight * (below[-1] - below[min(max(mark - k, 0), second + 1)])
            for k, weight in enumerate(weights(first, rate))
        ),
    )


def figures(plan, rate):
    """Returns the weight of passing, the weight of sowing again, and the weight of everything."""
    first, second, fail_below, pass_from, mark = plan
    every, reaching = pass_sums(first, second, mark, rate)
    passing = every[-1] - every[pass_from] + reaching[pass_from] - reaching[fail_below]
    return passing, every[pass_from] - every[fail_below], every[-1]


def risks(plan, good, poor):
    good_passing, _, good_all = figures(plan, good)
    poor_passing, _, poor_all = figures(plan, poor)
    return Fraction(good_all - good_passing, good_all), Fraction(poor_passing, poor_all)


def average(plan, rate):
    _, again, everything = figures(plan, rate)
    return plan[0] + Fraction(plan[1] * again, everything)


def meets_limit(plan, rate, limit, is_grower):
    passing, _, everything = figures(plan, rate)
    wrong = everything - passing if is_grower else passing
    return wrong * limit.denominator <= limit.numerator * everything


def keeps_second_batch_limit(plan, good, poor, limit):
    return all(again <= limit * everything for _, again, everything in (figures(plan, good), figures(plan, poor)))


def try_every_plan(good, poor, limits, tray, bench, clear_bench, second_batch_limit):
    """Tries every plan. It skips only cuts that break a limit before any second batch is sown."""
    best = None
    for first in range(tray, tray * bench + 1, tray):
        alone = [risks((first, 0, cut, cut, 0), good, poor) for cut in range(first + 2)]
        fail_cuts = [cut for cut, risk in enumerate(alone) if risk[0] <= limits[0]]
        pass_cuts = [cut for cut, risk in enumerate(alone) if risk[1] <= limits[1]]
        for second in range(0, tray * bench - (0 if clear_bench else first) + 1, tray):
            for cuts in ((low, high) for low in fail_cuts for high in pass_cuts if low <= high):
                cost = average((first, second, *cuts, 0), good)
                if best is not None and cost >= best:
                    continue
                if not keeps_second_batch_limit((first, second, *cuts, 0), good, poor, second_batch_limit):
                    continue
                for mark in range(cuts[0], cuts[1] + second + 1):
                    grower, buyer = risks((first, second, *cuts, mark), good, poor)
                    if grower <= limits[0] and buyer <= limits[1]:
                        best = cost
    return best


def first_where(values, test):
    """The first value in a range that passes a test which all later ones pass, or else its end."""
    return values.start + bisect_left(values, True, key=test)


def try_every_pair_of_batches(good, poor, limits, tray, bench, clear_bench, second_batch_limit):
    """Gives try_every_plan's answer at a lab's sizes.

    It relies only on this: raising a cut or the mark passes fewer lots, widening the cuts or
    enlarging a batch sows more seeds, and widening the cuts sows a second batch more often.
    """
    def suits_grower(*plan):
        return meets_limit(plan, good, limits[0], True)

    def suits_buyer(*plan):
        return meets_limit(plan, poor, limits[1], False)

    best = None
    for first in range(tray, tray * bench + 1, tray):
        if best is not None and first >= best:
            break
        cuts = range(first + 2)
        most_low = first_where(cuts, lambda cut: not suits_grower(first, 0, cut, cut, 0)) - 1
        least_high = first_where(cuts, lambda cut: suits_buyer(first, 0, cut, cut, 0))
        if least_high <= most_low:
            return first
        if not keeps_second_batch_limit((first, tray, most_low, least_high, 0), good, poor, second_batch_limit):
            continue
        for second in range(tray, tray * bench - (0 if clear_bench else first) + 1, tray):
            if best is not None and average((first, second, most_low, least_high, 0), good) >= best:
                break
            marks = range(first + second + 2)
            start = first_where(marks, lambda mark: suits_buyer(first, second, most_low, first + 1, mark))
            stop = first_where(marks, lambda mark: not suits_grower(first, second, 0, least_high, mark))
            for mark in range(start, stop):
                for low in range(most_low + 1):
                    high = first_where(
                        range(least_high, first + 2), lambda cut: suits_buyer(first, second, low, cut, mark)
                    )
                    plan = (first, second, low, high, mark)
                    if high > first + 1 or not suits_grower(*plan):
                        continue
                    if keeps_second_batch_limit(plan, good, poor, second_batch_limit):
                        cost = average(plan, good)
                        best = cost if best is None else min(best, cost)
    return best


def fairest_mark(plan, good, poor, limits):
    """Of all final pass marks, the highest one whose larger ratio of a risk to its limit is least."""
    def larger_ratio(mark):
        other = (*plan[:4], mark) if plan[1] else (plan[0], 0, mark, mark, 0)
        return max(risk / limit for risk, limit in zip(risks(other, good, poor), limits))

    return min(reversed(range(plan[0] + plan[1] + 2)), key=larger_ratio)


def smallest_single_stage(good, poor, limits, tray, bench):
    """Returns the seeds and the fairest pass mark of the smallest single-stage test, or None."""
    for seeds in range(tray, tray * bench + 1, tray):
        for mark in range(seeds + 2):
            plan = (seeds, 0, mark, mark, 0)
            if meets_limit(plan, good, limits[0], True) and meets_limit(plan, poor, limits[1], False):
                return seeds, fairest_mark(plan, good, poor, limits)
    return None
