"""Runs the built program, reads its card back, and checks all that it says in exact fractions."""
import os
import re
import subprocess
from fractions import Fraction
from itertools import combinations
from math import floor

from exact import average, fairest_mark, keeps_second_batch_limit, risks, smallest_single_stage

OPTIONS = ["--good", "--poor", "--grower-risk", "--buyer-risk", "--tray", "--bench"]


def parse(request):
    """Turns the options' values, as in "90 80 5 10 25 8 --clear-bench", into a search's arguments."""
    words = request.split()
    good, poor, *limits = (Fraction(word) / 100 for word in words[:4])
    share = dict(zip(words, words[1:])).get("--second-batch-limit", 100)
    return good, poor, limits, int(words[4]), int(words[5]), "--clear-bench" in words, Fraction(share) / 100


def read_step(step):
    """Returns a step's seeds, and its instruction for each count from 0 up."""
    instructions = []
    for low, high, word in re.findall(r"^ +(\d+)(?: to (\d+))?  (FAIL|SOW|PASS)", step, re.M):
        assert int(low) == len(instructions), step
        instructions += [word] * (int(high or low) - int(low) + 1)
    assert instructions == sorted(instructions, key=["FAIL", "SOW", "PASS"].index), step
    return int(re.search(r"(\d+) seed", step)[1]), instructions


def read_plan(card):
    steps = [read_step(part) for part in card.split("\n\n") if re.match(r"\d\. ", part)]
    first, after_first = steps[0]
    assert len(after_first) == first + 1 and ("SOW" in after_first) == (len(steps) == 2), card
    second, after_second = steps[-1] if len(steps) == 2 else (0, after_first)
    assert len(after_second) == first + second + 1 and "SOW" not in after_second, card
    return first, second, after_first.count("FAIL"), first + 1 - after_first.count("PASS"), after_second.count("FAIL")


def check_figures(pattern, card, *values):
    """Expects the figures that the pattern finds to be these values, correctly rounded."""
    for figure, value in zip(re.search(pattern, card).groups(), values, strict=True):
        half_unit = Fraction(1, 2 * 10 ** len(figure.partition(".")[2]))
        assert abs(Fraction(figure) - value) <= half_unit, (card, figure, float(value))


def check_savings(card, plan, request):
    good, poor, limits, tray, bench, *_ = request
    single = smallest_single_stage(good, poor, limits, tray, bench)
    if plan[1] == 0:
        assert (plan[0], plan[2]) == single and "This is a single-stage test." in card, card
        return

    for lot, rate in ("Good", good), ("Poor", poor):
        seeds = average(plan, rate)
        again = 100 * (seeds - plan[0]) / plan[1]
        check_figures(rf"{lot} lot +(\S+) +(\S+) +(\S+)% of lots", card, seeds, seeds / tray, again)
    if single is None:
        assert "No single-stage test fits" in card, card
        return

    seeds, mark = single
    saved = seeds - average(plan, good)
    check_figures(r"takes (\d+) seeds? \((\d+) tray.* passes at (\d+)", card, seeds, seeds // tray, mark)
    check_figures(r"saves (\S+) seeds on average \((\S+)%", card, saved, 100 * saved / seeds)


def check_step_in_percent(plain, shown, seeds):
    """Expects the same rows in percent, or in counts if a percentage would have two instructions."""
    percents = {}
    for count, word in enumerate(read_step(plain)[1]):
        percents.setdefault(word, set()).add(floor(Fraction(100 * count, seeds) + Fraction(1, 2)))
    heading, note, *rows = shown.splitlines()
    if any(one & other for one, other in combinations(percents.values(), 2)):
        assert note.startswith("   Use the count itself") and [heading, *rows] == plain.splitlines(), shown
        return

    assert heading == plain.splitlines()[0] and f"Take it as a percentage of {seeds} seed" in note, shown
    for row, (word, expected) in zip(rows, percents.items(), strict=True):
        low, high = re.match(rf" +(\d+)%(?: to (\d+)%)?  {word}", row).groups()
        assert (int(low), int(high or low)) == (min(expected), max(expected)), shown


def check_in_percent(request, card):
    """Expects --percent to change how the card's steps are shown, and nothing else."""
    run = run_program(f"{request} --percent")
    assert (run.returncode, run.stderr) == (0, ""), run
    seeds = 0
    for plain, shown in zip(card.split("\n\n"), read_card(run).split("\n\n"), strict=True):
        if re.match(r"\d\. ", plain):
            seeds += read_step(plain)[0]
            check_step_in_percent(plain, shown, seeds)
        else:
            assert shown == plain, run


def run_program(request, **options):
    words = request.split()
    arguments = [part for pair in zip(OPTIONS, words) for part in pair] + words[len(OPTIONS) :]
    return subprocess.run([os.environ["PROGRAM"], *arguments], capture_output=True, text=True, **options)


def read_card(run):
    """Returns the card that a run printed, without the commas in its numbers."""
    return re.sub(r"(?<=\d),(?=\d{3})", "", run.stdout)


def check(request, best):
    """Expects a card that averages `best` seeds for a good lot, or no card if that's None."""
    good, poor, limits, tray, bench, clear_bench, second_batch_limit = parse(request)
    run = run_program(request)
    if best is None:
        assert (run.returncode, run.stdout) == (1, "") and "nothing fits" in run.stderr, run
        return

    assert run.returncode == 0, run
    card = read_card(run)
    plan = read_plan(card)
    at_once = max(plan[:2]) if clear_bench else sum(plan[:2])
    assert plan[0] % tray == plan[1] % tray == 0 and at_once <= tray * bench, run
    assert ("2. Clear the bench. Sow another" in card) == (clear_bench and plan[1] > 0), run
    assert keeps_second_batch_limit(plan, good, poor, second_batch_limit), run
    assert average(plan, good) == best, (run, float(best))
    assert plan[4] == fairest_mark(plan, good, poor, limits), run
    trays = re.findall(r"Sow .*\((\d+) tray", card)
    assert [int(count) * tray for count in trays] == [seeds for seeds in plan[:2] if seeds], run
    shown = [Fraction(figure) / 100 for figure in re.findall(r"([\d.]+)%  limit", card)]
    for risk, figure, limit in zip(risks(plan, good, poor), shown, limits, strict=True):
        assert figure - Fraction(1, 10**6) < risk <= figure <= limit, run
    check_savings(card, plan, parse(request))
    check_in_percent(request, card)
