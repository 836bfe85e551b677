"""Runs the built program, $PROGRAM, and reads its card back."""
import os
import re
import resource
import subprocess
from typing import NamedTuple

from terms import Plan


def run_with(arguments, **options):
    return subprocess.run([os.environ["PROGRAM"], *arguments], capture_output=True, text=True, **options)


def run_program(request, **options):
    return run_with(request.arguments(), **options)


def nothing_fits(run):
    return (run.returncode, run.stdout) == (1, "") and "nothing fits on the bench" in run.stderr


def run_within(seconds, request):
    """Expects an answer within this much time on the processor, so that a busy machine can pass."""
    run = run_program(request, preexec_fn=lambda: resource.setrlimit(resource.RLIMIT_CPU, (seconds, seconds)))
    assert run.returncode >= 0, f"{request} was stopped after {seconds} s"
    assert run.returncode == 0 or nothing_fits(run), run
    return run


def plan_within(seconds, request):
    """Returns the card's plan, or None if nothing fits."""
    run = run_within(seconds, request)
    return read_plan(read_card(run)) if run.returncode == 0 else None


def read_card(run):
    """Returns the card that a run printed, without the commas in its numbers."""
    return re.sub(r"(?<=\d),(?=\d{3})", "", run.stdout)


class Step(NamedTuple):
    seeds: int
    instructions: list[str]  # FAIL, SOW or PASS, for each count from 0 up


def is_step(paragraph):
    return re.match(r"\d\. ", paragraph)


def read_step(step):
    instructions = []
    for low, high, word in re.findall(r"^ +(\d+)(?: to (\d+))?  (FAIL|SOW|PASS)", step, re.M):
        assert int(low) == len(instructions), step
        instructions += [word] * (int(high or low) - int(low) + 1)
    assert instructions == sorted(instructions, key=["FAIL", "SOW", "PASS"].index), step
    return Step(int(re.search(r"(\d+) seed", step)[1]), instructions)


def read_plan(card):
    steps = [read_step(paragraph) for paragraph in card.split("\n\n") if is_step(paragraph)]
    first, after_first = steps[0]
    assert len(after_first) == first + 1 and ("SOW" in after_first) == (len(steps) == 2), card
    second, after_second = steps[-1] if len(steps) == 2 else (0, after_first)
    assert len(after_second) == first + second + 1 and "SOW" not in after_second, card
    return Plan(
        first,
        second,
        fail_below=after_first.count("FAIL"),
        pass_from=first + 1 - after_first.count("PASS"),
        mark=after_second.count("FAIL"),
    )
