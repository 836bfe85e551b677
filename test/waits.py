"""Runs the built program against the clock."""
import resource

from cards import read_card, read_plan, run_program


def run_within(seconds, request):
    """Expects an answer within this much time on the processor, so that a busy machine can pass."""
    run = run_program(request, preexec_fn=lambda: resource.setrlimit(resource.RLIMIT_CPU, (seconds, seconds)))
    assert run.returncode >= 0, f"{request} was stopped after {seconds} s"
    assert run.returncode == 0 or (run.returncode == 1 and "nothing fits" in run.stderr), run
    return run


def plan_within(seconds, request):
    """Returns the card's plan, or None if nothing fits."""
    run = run_within(seconds, request)
    return read_plan(read_card(run)) if run.returncode == 0 else None
