#!/usr/bin/env python3
"""Shows that the limit which README.md puts on "no plan uses fewer seeds" is a real one.

The program searches plans with one pass mark on the total. Here are two cards whose mark depends on
the first count. One is cheaper than the program's plan, and the other fits where no such plan does.
If the search ever takes in such cards, change README.md and NOTES.md along with this test.
"""
from fractions import Fraction
from typing import NamedTuple

from cards import check_answer
from exact import try_every_pair_of_batches, weights
from terms import Request


class OtherCard(NamedTuple):
    first: int
    second: int
    marks: dict[int, int]  # the total to pass, for each first count that sows again


def follow(card, rate):
    """Returns the chance of a pass, and the average seeds."""
    passing = seeds = 0
    for count, weight in enumerate(weights(card.first, rate)):
        for more, more_weight in enumerate(weights(card.second, rate)):
            chance = Fraction(weight * more_weight, rate.denominator ** (card.first + card.second))
            passes = count + more >= card.marks[count] if count in card.marks else count > max(card.marks)
            passing += chance * passes
            seeds += chance * (card.first + card.second * (count in card.marks))
    return passing, seeds


def compare(text, card):
    """Expects the card to qualify. Returns its average and the program's, to one decimal place."""
    request = Request.parse(text)
    assert card.first % request.tray == card.second % request.tray == 0
    assert card.first + card.second <= request.bench_seeds()
    good_passing, good_seeds = follow(card, request.good)
    poor_passing, _ = follow(card, request.poor)
    assert 1 - good_passing <= request.grower_risk and poor_passing <= request.buyer_risk
    best = try_every_pair_of_batches(request)
    check_answer(request, best)
    return round(float(good_seeds), 1), best and round(float(best), 1)


assert compare("90 80 5 10 25 8", OtherCard(50, 75, {41: 106, 42: 107, 43: 107, 44: 107})) == (77.0, 78.1)
assert compare("95 85 5 10 25 3", OtherCard(50, 25, {44: 69, 45: 68, 46: 68, 47: 68})) == (61.2, None)
