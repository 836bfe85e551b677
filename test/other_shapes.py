#!/usr/bin/env python3
"""Shows that the limit which README.md puts on "no plan uses fewer seeds" is a real one.

The program searches plans with one pass mark on the total. Here are two cards whose mark depends on
the first count. One is cheaper than the program's plan, and the other fits where no such plan does.
If the search ever takes in such cards, change README.md and NOTES.md along with this test.
"""
from fractions import Fraction

from cards import check, parse
from exact import try_every_pair_of_batches, weights


def follow(card, rate):
    """Returns the chance of a pass, and the average seeds. `marks` has the counts that sow again."""
    first, second, marks = card
    passing = seeds = 0
    for count, weight in enumerate(weights(first, rate)):
        for more, more_weight in enumerate(weights(second, rate)):
            chance = Fraction(weight * more_weight, rate.denominator ** (first + second))
            passes = count + more >= marks[count] if count in marks else count > max(marks)
            passing += chance * passes
            seeds += chance * (first + second * (count in marks))
    return passing, seeds


def compare(request, card):
    """Expects the card to qualify. Returns its average and the program's, to one decimal place."""
    good, poor, limits, tray, bench, *_ = parse(request)
    assert card[0] % tray == card[1] % tray == 0 and card[0] + card[1] <= tray * bench
    assert 1 - follow(card, good)[0] <= limits[0] and follow(card, poor)[0] <= limits[1]
    best = try_every_pair_of_batches(*parse(request))
    check(request, best)
    return round(float(follow(card, good)[1]), 1), best and round(float(best), 1)


assert compare("90 80 5 10 25 8", (50, 75, {41: 106, 42: 107, 43: 107, 44: 107})) == (77.0, 78.1)
assert compare("95 85 5 10 25 3", (50, 25, {44: 69, 45: 68, 46: 68, 47: 68})) == (61.2, None)
