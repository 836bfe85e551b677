"""Checks all that the built program's card says, in exact fractions."""
import re
from fractions import Fraction
from itertools import combinations
from math import floor

from exact import average, fairest_mark, keeps_second_batch_limit, risks, smallest_single_stage
from program import is_step, nothing_fits, read_card, read_plan, read_step, run_program


def check_figures(pattern, card, *values):
    """Expects the figures that the pattern finds to be these values, correctly rounded."""
    for figure, value in zip(re.search(pattern, card).groups(), values, strict=True):
        half_unit = Fraction(1, 2 * 10 ** len(figure.partition(".")[2]))
        assert abs(Fraction(figure) - value) <= half_unit, (card, figure, float(value))


def check_savings(card, plan, request):
    single = smallest_single_stage(request)
    if plan.second == 0:
        assert plan == single and "This is a single-stage test." in card, card
        return

    for lot, rate in ("Good", request.good), ("Poor", request.poor):
        seeds = average(plan, rate)
        again = 100 * (seeds - plan.first) / plan.second
        check_figures(rf"{lot} lot +(\S+) +(\S+) +(\S+)% of lots", card, seeds, seeds / request.tray, again)
    if single is None:
        assert "No single-stage test fits" in card, card
        return

    seeds, trays = single.first, single.first // request.tray
    saved = seeds - average(plan, request.good)
    check_figures(r"takes (\d+) seeds? \((\d+) tray.* passes at (\d+)", card, seeds, trays, single.mark)
    check_figures(r"saves (\S+) seeds on average \((\S+)%", card, saved, 100 * saved / seeds)


def check_step_in_percent(plain, shown, seeds):
    """Expects the same rows in percent, or in counts if a percentage would have two instructions."""
    percents = {}
    for count, word in enumerate(read_step(plain).instructions):
        percents.setdefault(word, set()).add(floor(Fraction(100 * count, seeds) + Fraction(1, 2)))
    heading, note, *rows = shown.splitlines()
    if any(one & other for one, other in combinations(percents.values(), 2)):
        assert note.startswith("   Use the count itself") and [heading, *rows] == plain.splitlines(), shown
        return

    assert heading == plain.splitlines()[0] and f"Take it as a percentage of {seeds} seed" in note, shown
    for row, (word, expected) in zip(rows, percents.items(), strict=True):
        low, high = re.match(rf" +(\d+)%(?: to (\d+)%)?  {word}", row).groups()
        assert (int(low), int(high or low)) == (min(expected), max(expected)), shown


def check_in_percent(request, card):
    """Expects --percent to change how the card's steps are shown, and nothing else."""
    run = run_program(request._replace(percent=True))
    assert (run.returncode, run.stderr) == (0, ""), run
    seeds = 0
    for plain, shown in zip(card.split("\n\n"), read_card(run).split("\n\n"), strict=True):
        if is_step(plain):
            seeds += read_step(plain).seeds
            check_step_in_percent(plain, shown, seeds)
        else:
            assert shown == plain, run


def check_batches(card, plan, request):
    """Expects whole trays that fit the bench, and that the card says how many and when to clear it."""
    at_once = max(plan.first, plan.second) if request.clear_bench else plan.first + plan.second
    assert plan.first % request.tray == plan.second % request.tray == 0, card
    assert at_once <= request.bench_seeds(), card
    assert ("2. Clear the bench. Sow another" in card) == (request.clear_bench and plan.second > 0), card
    shown = [int(trays) * request.tray for trays in re.findall(r"Sow .*\((\d+) tray", card)]
    assert shown == [seeds for seeds in (plan.first, plan.second) if seeds], card


def check_risks(card, plan, request):
    """Expects each risk to be rounded up, and within its limit."""
    shown = [Fraction(figure) / 100 for figure in re.findall(r"([\d.]+)%  limit", card)]
    limits = request.grower_risk, request.buyer_risk
    for risk, figure, limit in zip(risks(plan, request.good, request.poor), shown, limits, strict=True):
        assert figure - Fraction(1, 10**6) < risk <= figure <= limit, card


def check_answer(request, best):
    """Expects a card that averages `best` seeds for a good lot, or no card if that's None."""
    run = run_program(request)
    if best is None:
        assert nothing_fits(run), run
        return

    assert run.returncode == 0, run
    card = read_card(run)
    plan = read_plan(card)
    assert average(plan, request.good) == best, (run, float(best))
    assert keeps_second_batch_limit(plan, request), run
    assert plan.mark == fairest_mark(plan, request), run
    check_batches(card, plan, request)
    check_risks(card, plan, request)
    check_savings(card, plan, request)
    check_in_percent(request, card)
