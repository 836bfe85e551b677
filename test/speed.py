#!/usr/bin/env python3
"""Expects a quick answer wherever the test that's asked for is small."""
import resource

from cards import read_card, read_plan, run_program

# Over ten times what these requests take. It's time on the processor, so a busy machine can pass.
MAX_SECONDS = 3


def limit_time():
    resource.setrlimit(resource.RLIMIT_CPU, (MAX_SECONDS, MAX_SECONDS))


def quick_plan(request):
    """Returns the card's plan, or None if nothing fits."""
    run = run_program(request, preexec_fn=limit_time)
    assert run.returncode >= 0, f"{request} was stopped after {MAX_SECONDS} s"
    if run.returncode == 1 and "nothing fits" in run.stderr:
        return None
    assert run.returncode == 0, run
    return read_plan(read_card(run))


# A test that tossed a coin could meet these limits with far fewer seeds than any plan.
assert quick_plan("99.99 99.9 75 10 1 3000") == (1119, 1183, 1119, 1120, 2302)
assert quick_plan("1 0.1 0.001 99.9 1 1000") is None
