#!/usr/bin/env python3
"""Expects the built program's --help to name its options."""
from program import run_with

run = run_with(["--help"])
assert run.returncode == 0, run
for option in ["--grower-risk PERCENT", "--clear-bench", "--second-batch-limit PERCENT", "--percent"]:
    assert option in run.stdout, (option, run)
